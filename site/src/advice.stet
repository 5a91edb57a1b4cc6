// Chooses the setting to recommend, and explains the verdicts that it breaks.
import ./lamp { Mode, stays_off }
import ./timeline { Timeline }
import ./verdict { Outcome, Verdict, breaks, keeps, leaves_unchecked }

part proofs/advice

// One way to set a part of the day, and how long it's lit in that part. `changes` is how many of
// its two numbers differ from those in use.
pub data Choice { mode: Mode, lit_seconds: Int, changes: Int }
pub type Grid = List<Choice> where not it.is_empty()

pub data Score { choice: Choice, broken: Int, unchecked: Int }

pub data Advice {
  best: Choice,
  broken: List<Verdict>,
  unchecked: List<Verdict>,
  scores: List<Score>,
}

// The order that README.md gives for settings that break equally many verdicts.
spec fn wins_tie(a: Choice, a_unchecked: Int, b: Choice, b_unchecked: Int) -> Bool {
  if (a.mode == stays_off) != (b.mode == stays_off) { return b.mode == stays_off }
  if a_unchecked != b_unchecked { return a_unchecked < b_unchecked }
  if (a.changes > 0) != (b.changes > 0) { return b.changes > 0 }
  if a.lit_seconds != b.lit_seconds { return a.lit_seconds < b.lit_seconds }
  a.changes < b.changes
}

pub fn advise(timeline: Timeline, grid: Grid, verdicts: [Verdict]) -> Advice {
  // The recommended setting breaks no more verdicts than any other in the grid.
  claim grid.has(result.best)
  claim every other in grid {
    result.broken.size <= verdicts.count(verdict => breaks(timeline, other.mode, verdict))
  }

  // Every verdict that it breaks is listed, and no other.
  claim result.broken == verdicts.filter(verdict => breaks(timeline, result.best.mode, verdict))

  // So is every verdict that a gap leaves in doubt.
  claim result.unchecked
    == verdicts.filter(verdict => leaves_unchecked(timeline, result.best.mode, verdict))

  // Every setting of the grid has its true score, and no other has one.
  claim result.scores.map(score => score.choice) == grid
  claim every score in result.scores {
    score.broken == verdicts.count(verdict => breaks(timeline, score.choice.mode, verdict))
      and score.unchecked
        == verdicts.count(verdict => leaves_unchecked(timeline, score.choice.mode, verdict))
  }

  claim every score in result.scores {
    score.broken > result.broken.size
      or not wins_tie(score.choice, score.unchecked, result.best, result.unchecked.size)
  }

  // Nobody is left in the dark, or lit against their wish, if some setting would have spared them.
  claim every other in grid {
    if (every verdict in verdicts { not breaks(timeline, other.mode, verdict) }) {
      every verdict in verdicts { not breaks(timeline, result.best.mode, verdict) }
    }
  }

  // The light only stays off if every setting would break more verdicts.
  claim every other in grid {
    if result.best.mode == stays_off and other.mode != stays_off {
      result.broken.size < verdicts.count(verdict => breaks(timeline, other.mode, verdict))
    }
  }

  proof skips_are_unbroken(timeline, verdicts)
  weigh(timeline, grid, verdicts.filter(verdict => verdict.answer != :skipped))
}

// Skipped moments count for nothing: verdicts that differ only in those get the very same advice.
pub proof fn skips_count_for_nothing(timeline: Timeline, grid: Grid, a: [Verdict], b: [Verdict]) {
  require a.filter(it => it.answer != :skipped) == b.filter(it => it.answer != :skipped)
  claim advise(timeline, grid, a) == advise(timeline, grid, b)
}

fn weigh(timeline: Timeline, grid: Grid, wishes: [Verdict]) -> Advice {
  claim grid.has(result.best)
  claim result.scores.map(score => score.choice) == grid
  claim result.broken == wishes.filter(it => breaks(timeline, result.best.mode, it))
  claim every other in grid {
    result.broken.size <= wishes.filter(it => breaks(timeline, other.mode, it)).size
  }

  claim result.unchecked == wishes.filter(it => leaves_unchecked(timeline, result.best.mode, it))
  claim every score in result.scores {
    score.broken == wishes.filter(it => breaks(timeline, score.choice.mode, it)).size
      and score.unchecked
        == wishes.filter(it => leaves_unchecked(timeline, score.choice.mode, it)).size
  }

  claim every score in result.scores {
    score.broken > result.broken.size
      or not wins_tie(score.choice, score.unchecked, result.best, result.unchecked.size)
  }

  scores = grid.map(choice => Score {
    choice,
    broken: having(:broken, timeline, choice.mode, wishes).size,
    unchecked: having(:unchecked, timeline, choice.mode, wishes).size,
  })

  best = scores.min_by(rank)?.choice else panic("a grid isn't empty")
  broken = having(:broken, timeline, best.mode, wishes)
  Advice { best, broken, unchecked: having(:unchecked, timeline, best.mode, wishes), scores }
}

// Staying off loses every tie, since darkness is worse than a wasted light. Otherwise a tie goes to
// the setting that surely keeps the most, then to the one in use, then to the one that burns least,
// and then to the one that changes least.
fn rank(score: Score) -> (Int, Bool, Int, Bool, Int, Int) {
  choice = score.choice
  is_off = choice.mode == stays_off
  (score.broken, is_off, score.unchecked, choice.changes > 0, choice.lit_seconds, choice.changes)
}

fn having(outcome: Outcome, timeline: Timeline, mode: Mode, wishes: [Verdict]) -> List<Verdict> {
  claim if outcome == :broken { result == wishes.filter(it => breaks(timeline, mode, it)) }
  claim if outcome == :unchecked {
    result == wishes.filter(it => leaves_unchecked(timeline, mode, it))
  }

  wishes.filter(wish => wish.outcome(timeline, mode) == outcome)
}

// The setting that would be recommended if staying off weren't a choice.
pub fn Advice.best_setting(self) -> Score? {
  claim (result is none) == (every score in @scores { score.choice.mode == stays_off })
  claim if result is some(best) { @scores.has(best) and best.choice.mode != stays_off }
  claim every score in @scores {
    if result is some(best) and score.choice.mode != stays_off { not beats(score, best) }
  }

  @scores.filter(score => score.choice.mode != stays_off).min_by(rank)
}

pub spec fn beats(a: Score, b: Score) -> Bool {
  if a.broken != b.broken { return a.broken < b.broken }
  wins_tie(a.choice, a.unchecked, b.choice, b.unchecked)
}

// How many more verdicts each setting of the grid breaks than the recommended one does.
pub fn Advice.lags(self) -> List<Int> { @scores.map(score => score.broken - @broken.size) }

// Why a verdict is broken. It's `impossible` if every setting breaks it, and it `clashes` if every
// setting breaks either it or one that's kept. Otherwise keeping it would break various others.
pub type Reason = impossible | clashes(Verdict) | outweighed

spec fn Advice.is_clash(self, broken: Verdict, rival: Verdict, timeline: Timeline) -> Bool {
  keeps(timeline, @best.mode, rival) and every score in @scores {
    breaks(timeline, score.choice.mode, broken) or breaks(timeline, score.choice.mode, rival)
  }
}

pub fn Advice.reason_for(self, broken: Verdict, timeline: Timeline, verdicts: [Verdict]) -> Reason {
  claim (result == :impossible)
    == (every score in @scores { breaks(timeline, score.choice.mode, broken) })
  claim if result is :clashes(rival) { verdicts.has(rival) and @is_clash(broken, rival, timeline) }
  claim if result == :outweighed {
    every rival in verdicts { not @is_clash(broken, rival, timeline) }
  }

  modes = @scores.map(score => score.choice.mode)
  hopes = modes.filter(mode => broken.outcome(timeline, mode) != :broken)
  if hopes.is_empty() { return :impossible }
  for rival in verdicts {
    if rival.outcome(timeline, @best.mode) != :kept { continue }
    if hopes.all(mode => rival.outcome(timeline, mode) == :broken) { return :clashes(rival) }
  }

  :outweighed
}
