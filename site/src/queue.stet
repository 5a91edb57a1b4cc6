// Puts a room's questions in order, and says how far the questioning has come.
import ./moments { Question }
import ./sensor { minute }
import ./verdict { Verdict }

const nearness = 30 * minute

// It's `stuck` when the only moments that could settle the room have been skipped. It's `unsure`
// when no more answers are needed, but the logs are too patchy for that to settle anything.
pub type Stage = nothing_to_ask | narrowing | stuck | unsure | settled

pub data Queue { stage: Stage, waiting: List<Question> }

// How many more verdicts each choice of a part breaks than its best does. The leaders have 0. The
// night's last choice is staying off, and the others are settings.
pub data Race { day_lags: List<Int>, night_lags: List<Int>, is_off_best: Bool, has_night_yes: Bool }

fn Race.lags_for(self, question: Question) -> [Int] {
  if question.part == :day { @day_lags } else { @night_lags }
}

// A flicker that's waiting is asked about even in a room that's settled, since it may be a wish
// that no setting satisfies.
pub fn Queue.is_asking(self) -> Bool {
  @stage == :narrowing or @waiting.any(question => question.occasion == :flicker)
}

spec fn has_leader_with(question: Question, lags: [Int], is_lit: Bool, most_lag: Int) -> Bool {
  any i, lag in lags { lag <= most_lag and question.is_lit.get(i) == is_lit }
}

spec fn divides(question: Question, lags: [Int], most_lag: Int) -> Bool {
  has_leader_with(question, lags, true, most_lag)
    and has_leader_with(question, lags, false, most_lag)
}

// Once someone wants light at night, and a setting is recommended, a moment that lights every
// leading setting can't choose between them. A no there would only be a vote for darkness.
pub spec fn must_be_held_back(question: Question, race: Race) -> Bool {
  question.part == :night
    and race.has_night_yes
    and not race.is_off_best
    and every i in 0..race.night_lags.size - 1 {
      race.night_lags[i] > 0 or question.is_lit.get(i) == true
    }
}

spec fn must_be_answered(question: Question, race: Race) -> Bool {
  not must_be_held_back(question, race)
    and ((question.part == :day and divides(question, race.day_lags, 0))
      or (question.part == :night and divides(question, race.night_lags, 0))
      or (question.confirms_off and race.is_off_best))
}

// Whether there's something to decide, and each question that must be answered has a yes or a no. A
// flicker lights every setting, so by day it decides nothing.
pub spec fn is_decided(questions: [Question], verdicts: [Verdict], race: Race) -> Bool {
  (any question in questions { question.occasion != :flicker or question.part == :night })
    and every question in questions {
      if must_be_answered(question, race) {
        any verdict in verdicts { verdict.at == question.at and verdict.answer is :on | :off }
      }
    }
}

pub spec fn is_open(question: Question, all: [Question], verdicts: [Verdict], race: Race) -> Bool {
  all.has(question)
    and not must_be_held_back(question, race)
    and every verdict in verdicts { verdict.at != question.at }
}

spec fn is_near_skip(question: Question, verdicts: [Verdict]) -> Bool {
  any verdict in verdicts {
    verdict.answer == :skipped and -30 * minute < verdict.at - question.at < 30 * minute
  }
}

// The questions that must be answered come first, and of those, the ones away from a skip. Then
// comes a flicker, and only then any other double check.
spec fn may_precede(earlier: Question, later: Question, verdicts: [Verdict], race: Race) -> Bool {
  if must_be_answered(later, race) {
    must_be_answered(earlier, race)
      and (is_near_skip(later, verdicts) or not is_near_skip(earlier, verdicts))
  } else {
    later.occasion != :flicker or earlier.occasion == :flicker or must_be_answered(earlier, race)
  }
}

pub spec fn is_in_order(waiting: [Question], verdicts: [Verdict], race: Race) -> Bool {
  every later in 0..waiting.size {
    every earlier in 0..later {
      may_precede(waiting[earlier], waiting[later], verdicts, race)
    }
  }
}

// Whoever hasn't asked for more is only kept answering by a question that's needed, or by a
// flicker.
pub spec fn Queue.wastes_no_answer(self, race: Race) -> Bool {
  if @is_asking() {
    @waiting.first() is some(next) and (must_be_answered(next, race) or next.occasion == :flicker)
  }
}

pub fn Queue.new(questions: [Question], verdicts: [Verdict], race: Race, is_patchy: Bool) -> Queue {
  claim (result.stage == :settled) == (is_decided(questions, verdicts, race) and not is_patchy)
  claim (result.stage == :unsure) == (is_decided(questions, verdicts, race) and is_patchy)
  claim every question: Question {
    result.waiting.has(question) == is_open(question, questions, verdicts, race)
  }

  claim is_in_order(result.waiting, verdicts, race)
  claim result.wastes_no_answer(race)

  answered = Set.of(verdicts.map(it => Int(it.at)))
  open = questions.filter(it => not answered.has(it.at) and not is_held_back(it, race))
  stage: Stage = if questions.all(it => it.occasion == :flicker and it.part == :day) {
    :nothing_to_ask
  } else if open.any(it => is_needed(it, race)) {
    :narrowing
  } else if questions.any(it => is_needed(it, race) and not is_judged(it, verdicts)) {
    :stuck
  } else if is_patchy {
    :unsure
  } else {
    :settled
  }

  Queue { stage, waiting: in_order(open, verdicts, race) }
}

// The queue is sorted by this. Places are compared field by field and the lesser goes first, so
// false comes before true, and a field only orders the questions that tie on those above it.
data Place {
  // The questions that the room needs, then a flicker, and then any other double check.
  rank: Int,
  // Someone who can't remember a moment won't remember the minute after it either.
  is_near_skip: Bool,
  // It's near a skip, or near a more urgent question of any rank that isn't crowded itself.
  is_crowded: Bool,
  // How many questions have a lesser `Urgency`.
  more_urgent: Int,
}

Place is Ordered

// It's compared in the same way, so a number is negated where more of it goes first.
data Urgency {
  // The question that splits its part's leaders most evenly comes first.
  minus_split: Int,
  // The one that confirms staying off leads its equals when it's due. Until then it's kept for last
  // among those that split the leaders as evenly, so that it's one more answer.
  can_wait: Bool,
  is_no_flicker: Bool,
  // If the leaders all agree, this is how evenly it splits them and the runners-up together.
  minus_wider_split: Int,
  // Nobody came back after a hush, so it's less likely that someone was sitting still.
  is_hush: Bool,
  // The latest moments are the easiest to remember.
  minus_time: Int,
}

Urgency is Ordered

// Crowding depends on the more urgent questions, so the places are worked out from the most urgent
// down, and then sorted. A year has thousands of questions, so they're taken and not copied.
fn in_order(take questions: List<Question>, verdicts: [Verdict], race: Race) -> List<Question> {
  claim every question: Question { result.has(question) == (old questions).has(question) }
  claim is_in_order(result, verdicts, race)

  skipped = verdicts.filter(it => it.answer == :skipped).map(it => Int(it.at)).sorted()
  by_urgency = questions.sorted_by(it => urgency(it, race))
  spec in_turn = by_urgency
  var covered = copy skipped, placed = List<(Place, Question)>()
  for more_urgent, question in take by_urgency {
    invariant covered.is_sorted()
    invariant placed.map(it => it.1) == in_turn[..more_urgent]
    invariant every it in placed {
      it.0.rank == rank(it.1, race) and it.0.is_near_skip == is_near(it.1, skipped)
    }

    // No other question can stand in for one that's due.
    is_crowded = not is_due(question, race) and is_near(question, covered)
    if not is_crowded {
      covered.insert(covered.partition_point(at => at < question.at), question.at)
    }

    place = Place {
      rank: rank(question, race),
      is_near_skip: is_near(question, skipped),
      is_crowded,
      more_urgent,
    }

    placed.push((place, question))
  }

  placed.sort_by(it => it.0)

  // A place's first two fields mean what `may_precede` does, so sorting by them is enough.
  prove every it in placed { (it.0.rank == 0) == must_be_answered(it.1, race) }
  prove every it in placed { it.0.is_near_skip == is_near_skip(it.1, verdicts) }

  without_places(placed)
}

// `map` would copy each question.
fn without_places(take placed: List<(Place, Question)>) -> List<Question> {
  claim result == (old placed).map(it => it.1)

  var questions = List<Question>()
  for (_, question) in take placed { questions.push(question) }
  questions
}

fn rank(question: Question, race: Race) -> Int {
  if is_needed(question, race) { 0 } else if question.occasion == :flicker { 1 } else { 2 }
}

fn urgency(question: Question, race: Race) -> Urgency {
  lags = race.lags_for(question)
  split = dissent(question, lags, 0)
  Urgency {
    minus_split: -split,
    can_wait: if race.is_off_best {
      not question.confirms_off
    } else {
      question.confirms_off and split > 0
    },
    is_no_flicker: question.occasion != :flicker,
    minus_wider_split: if split > 0 { 0 } else { -dissent(question, lags, 1) },
    is_hush: question.occasion == :hush,
    minus_time: -question.at,
  }
}

fn is_near(question: Question, moments: [Int]) -> Bool {
  proved require moments.is_sorted()
  claim result == any at in moments { -nearness < at - question.at < nearness }

  too_early = moments.partition_point(at => at <= question.at - nearness)
  moments.get(too_early) is some(next) and next < question.at + nearness
}

// The question that confirms staying off is due while that's the night's best choice.
fn is_due(question: Question, race: Race) -> Bool { question.confirms_off and race.is_off_best }

fn is_needed(question: Question, race: Race) -> Bool {
  claim result == must_be_answered(question, race)

  if is_held_back(question, race) { return false }
  dissent(question, race.lags_for(question), 0) > 0 or is_due(question, race)
}

fn is_held_back(question: Question, race: Race) -> Bool {
  claim result == must_be_held_back(question, race)

  if question.part == :day or not race.has_night_yes or race.is_off_best { return false }
  (_, unlit) = sides(question, race.night_lags[..race.night_lags.size - 1])
  unlit == 0
}

fn is_judged(question: Question, verdicts: [Verdict]) -> Bool {
  verdicts.any(verdict => verdict.at == question.at and verdict.answer != :skipped)
}

// The size of the smaller side, among the settings that lag by no more than `most_lag`.
fn dissent(question: Question, lags: [Int], most_lag: Int) -> Int {
  claim (result > 0) == divides(question, lags, most_lag)

  (lit, unlit) = sides(question, lags, most_lag)
  min(lit, unlit)
}

// How many of those settings have the light on, and how many have it off.
pub fn sides(question: Question, lags: [Int], most_lag: Int = 0) -> (Int, Int) {
  claim (result.0 > 0) == has_leader_with(question, lags, true, most_lag)
  claim (result.1 > 0) == has_leader_with(question, lags, false, most_lag)

  var lit = 0, unlit = 0
  for i, lag in lags {
    if lag > most_lag { continue }
    if question.is_lit[i] { lit += 1 } else { unlit += 1 }
  }

  (lit, unlit)
}
