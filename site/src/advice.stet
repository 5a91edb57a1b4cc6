// Chooses the setting to recommend, and explains the verdicts that it breaks.
import ./lamp { Setting }
import ./timeline { Timeline }
import ./verdict { Outcome, Verdict, breaks }

// One cell of the grid. `changes` is how many of its two numbers differ from those in use.
pub data Choice { setting: Setting, lit_seconds: Int, changes: Int = 2 }
pub type Grid = List<Choice> where not it.is_empty()

pub data Score { choice: Choice, broken: Int, unchecked: Int }

pub data Advice {
  best: Choice,
  broken: List<Verdict>,
  unchecked: List<Verdict>,
  scores: List<Score>,
}

pub fn advise(timeline: Timeline, grid: Grid, verdicts: [Verdict]) -> Advice {
  // The recommended setting breaks no more verdicts than any other in the grid.
  claim grid.has(result.best)
  claim every other in grid {
    result.broken.size <= verdicts.count(verdict => breaks(timeline, other.setting, verdict))
  }

  // Every verdict that it breaks is listed, and no other.
  claim result.broken == verdicts.filter(verdict => breaks(timeline, result.best.setting, verdict))

  // Every setting of the grid has a score, and no other.
  claim result.scores.map(score => score.choice) == grid

  // Nobody is left in the dark, or lit against their wish, if some setting would have spared them.
  claim every other in grid {
    if (every verdict in verdicts { not breaks(timeline, other.setting, verdict) }) {
      every verdict in verdicts { not breaks(timeline, result.best.setting, verdict) }
    }
  }

  proof skips_are_unbroken(timeline, verdicts)
  weigh(timeline, grid, verdicts.filter(verdict => verdict.answer != :skipped))
}

// Skipped moments count for nothing: verdicts that differ only in those get the very same advice.
pub proof fn skips_count_for_nothing(timeline: Timeline, grid: Grid, a: [Verdict], b: [Verdict]) {
  require a.filter(it => it.answer != :skipped) == b.filter(it => it.answer != :skipped)
  claim advise(timeline, grid, a) == advise(timeline, grid, b)
}

proof fn skips_are_unbroken(timeline: Timeline, verdicts: [Verdict]) {
  claim every setting: Setting {
    verdicts.filter(it => it.answer != :skipped).filter(it => breaks(timeline, setting, it))
      == verdicts.filter(it => breaks(timeline, setting, it))
  }

  claim every setting: Setting {
    verdicts.filter(it => it.answer != :skipped).filter(it => breaks(timeline, setting, it)).size
      == verdicts.count(it => breaks(timeline, setting, it))
  }

  if verdicts.size > 0 { skips_are_unbroken(timeline, verdicts[..verdicts.size - 1]) }
}

fn weigh(timeline: Timeline, grid: Grid, wishes: [Verdict]) -> Advice {
  claim grid.has(result.best)
  claim result.scores.map(score => score.choice) == grid
  claim result.broken == wishes.filter(it => breaks(timeline, result.best.setting, it))
  claim every other in grid {
    result.broken.size <= wishes.filter(it => breaks(timeline, other.setting, it)).size
  }

  scores = grid.map(choice => Score {
    choice,
    broken: having(:broken, timeline, choice.setting, wishes).size,
    unchecked: having(:unchecked, timeline, choice.setting, wishes).size,
  })

  best = scores.min_by(rank)?.choice else panic("a grid isn't empty")
  broken = having(:broken, timeline, best.setting, wishes)
  Advice { best, broken, unchecked: having(:unchecked, timeline, best.setting, wishes), scores }
}

// A tie goes to the setting that surely keeps the most, then to the one in use, then to the one
// that burns least, and then to the one that changes least.
fn rank(score: Score) -> (Int, Int, Bool, Int, Int) {
  choice = score.choice
  (score.broken, score.unchecked, choice.changes > 0, choice.lit_seconds, choice.changes)
}

fn having(
  outcome: Outcome,
  timeline: Timeline,
  setting: Setting,
  wishes: [Verdict],
) -> List<Verdict> {
  claim if outcome == :broken { result == wishes.filter(it => breaks(timeline, setting, it)) }

  wishes.filter(wish => wish.outcome(timeline, setting) == outcome)
}

// How many more verdicts each setting of the grid breaks than the recommended one does.
pub fn Advice.lags(self) -> List<Int> { @scores.map(score => score.broken - @broken.size) }

// Why a verdict is broken. It's `impossible` if every setting breaks it, and it `clashes` if every
// setting breaks either it or one that's kept. Otherwise keeping it would break various others.
pub type Reason = impossible | clashes(Verdict) | outweighed

pub fn Advice.reason_for(self, broken: Verdict, timeline: Timeline, verdicts: [Verdict]) -> Reason {
  claim (result == :impossible)
    == (every score in @scores { breaks(timeline, score.choice.setting, broken) })

  settings = @scores.map(score => score.choice.setting)
  hopes = settings.filter(setting => broken.outcome(timeline, setting) != :broken)
  if hopes.is_empty() { return :impossible }
  for rival in verdicts {
    if rival.outcome(timeline, @best.setting) != :kept { continue }
    if hopes.all(setting => rival.outcome(timeline, setting) == :broken) { return :clashes(rival) }
  }

  :outweighed
}
