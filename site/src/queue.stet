// Puts a room's questions in order, and says how far the questioning has come.
import ./moments { Question }
import ./sensor { minute }
import ./verdict { Verdict }

const nearness = 30 * minute

// It's `stuck` when the only moments that could settle the room have been skipped. It's `unsure`
// when no more answers are needed, but the logs are too patchy for that to settle anything.
pub type Stage = nothing_to_ask | narrowing | stuck | unsure | settled

pub data Queue { stage: Stage, waiting: List<Question> }

// How many more verdicts each choice of a part breaks than its best does. The leaders have 0. The
// night's last choice is staying off, and the others are settings.
pub data Race {
  day_lags: List<Int>,
  night_lags: List<Int> = [],
  is_off_best: Bool = false,
  has_night_yes: Bool = false,
}

fn Race.lags_for(self, question: Question) -> [Int] {
  if question.part == :day { @day_lags } else { @night_lags }
}

// A flicker that's waiting is asked about even in a room that's settled, since it may be a wish
// that no setting satisfies.
pub fn Queue.is_asking(self) -> Bool {
  @stage == :narrowing or @waiting.any(question => question.occasion == :flicker)
}

spec fn has_leader_with(question: Question, lags: [Int], is_lit: Bool, most_lag: Int) -> Bool {
  any i, lag in lags { lag <= most_lag and question.is_lit.get(i) == is_lit }
}

spec fn divides(question: Question, lags: [Int], most_lag: Int) -> Bool {
  has_leader_with(question, lags, true, most_lag)
    and has_leader_with(question, lags, false, most_lag)
}

// Once someone wants light at night, and a setting is recommended, a moment that lights every
// leading setting can't choose between them. A no there would only be a vote for darkness.
pub spec fn must_be_held_back(question: Question, race: Race) -> Bool {
  question.part == :night
    and race.has_night_yes
    and not race.is_off_best
    and every i in 0..race.night_lags.size - 1 {
      race.night_lags[i] > 0 or question.is_lit.get(i) == true
    }
}

spec fn must_be_answered(question: Question, race: Race) -> Bool {
  not must_be_held_back(question, race)
    and ((question.part == :day and divides(question, race.day_lags, 0))
      or (question.part == :night and divides(question, race.night_lags, 0))
      or (question.confirms_off and race.is_off_best))
}

// Whether there's something to decide, and each question that must be answered has a yes or a no. A
// flicker lights every setting, so by day it decides nothing.
pub spec fn is_decided(questions: [Question], verdicts: [Verdict], race: Race) -> Bool {
  (any question in questions { question.occasion != :flicker or question.part == :night })
    and every question in questions {
      if must_be_answered(question, race) {
        any verdict in verdicts { verdict.at == question.at and verdict.answer is :on | :off }
      }
    }
}

pub spec fn is_open(question: Question, all: [Question], verdicts: [Verdict], race: Race) -> Bool {
  all.has(question)
    and not must_be_held_back(question, race)
    and every verdict in verdicts { verdict.at != question.at }
}

spec fn is_near_skip(question: Question, verdicts: [Verdict]) -> Bool {
  any verdict in verdicts {
    verdict.answer == :skipped and -30 * minute < verdict.at - question.at < 30 * minute
  }
}

// The questions that must be answered come first, and of those, the ones away from a skip. Then
// comes a flicker, and only then any other double check.
spec fn may_precede(earlier: Question, later: Question, verdicts: [Verdict], race: Race) -> Bool {
  if must_be_answered(later, race) {
    must_be_answered(earlier, race)
      and (is_near_skip(later, verdicts) or not is_near_skip(earlier, verdicts))
  } else {
    later.occasion != :flicker or earlier.occasion == :flicker or must_be_answered(earlier, race)
  }
}

pub spec fn is_in_order(waiting: [Question], verdicts: [Verdict], race: Race) -> Bool {
  every later in 0..waiting.size {
    every earlier in 0..later {
      may_precede(waiting[earlier], waiting[later], verdicts, race)
    }
  }
}

// Whoever hasn't asked for more is only kept answering by a question that's needed, or by a
// flicker.
pub spec fn Queue.wastes_no_answer(self, race: Race) -> Bool {
  if @is_asking() {
    @waiting.first() is some(next) and (must_be_answered(next, race) or next.occasion == :flicker)
  }
}

pub fn Queue.new(
  questions: [Question],
  verdicts: [Verdict],
  race: Race,
  is_patchy: Bool = false,
) -> Queue {
  claim (result.stage == :settled) == (is_decided(questions, verdicts, race) and not is_patchy)
  claim (result.stage == :unsure) == (is_decided(questions, verdicts, race) and is_patchy)
  claim every question: Question {
    result.waiting.has(question) == is_open(question, questions, verdicts, race)
  }

  claim is_in_order(result.waiting, verdicts, race)
  claim result.wastes_no_answer(race)

  answered = Set.of(verdicts.map(it => Int(it.at)))
  waiting = questions
    .filter(it => not answered.has(it.at) and not is_held_back(it, race))
    .sorted_by(it => urgency(it, race))
  stage: Stage = if questions.all(it => it.occasion == :flicker and it.part == :day) {
    :nothing_to_ask
  } else if waiting.any(it => is_needed(it, race)) {
    :narrowing
  } else if questions.any(it => is_needed(it, race) and not is_judged(it, verdicts)) {
    :stuck
  } else if is_patchy {
    :unsure
  } else {
    :settled
  }

  Queue { stage, waiting: in_order(waiting, verdicts, race) }
}

fn in_order(by_urgency: [Question], verdicts: [Verdict], race: Race) -> List<Question> {
  claim every question: Question { result.has(question) == by_urgency.has(question) }
  claim is_in_order(result, verdicts, race)

  skipped = verdicts.filter(verdict => verdict.answer == :skipped).map(verdict => Int(verdict.at))
  spread_out(by_urgency, skipped, race).sorted_by(it => (rank(it, race), is_near(it, skipped)))
}

// Nearness only orders the questions of one rank.
fn rank(question: Question, race: Race) -> Int {
  if is_needed(question, race) { 0 } else if question.occasion == :flicker { 1 } else { 2 }
}

fn is_near(question: Question, moments: [Int]) -> Bool {
  moments.any(at => (at - question.at).abs() < nearness)
}

fn is_needed(question: Question, race: Race) -> Bool {
  claim result == must_be_answered(question, race)

  if is_held_back(question, race) { return false }
  dissent(question, race.lags_for(question), 0) > 0 or (question.confirms_off and race.is_off_best)
}

fn is_held_back(question: Question, race: Race) -> Bool {
  claim result == must_be_held_back(question, race)

  if question.part == :day or not race.has_night_yes or race.is_off_best { return false }
  (_, unlit) = sides(question, race.night_lags[..race.night_lags.size - 1])
  unlit == 0
}

fn is_judged(question: Question, verdicts: [Verdict]) -> Bool {
  verdicts.any(verdict => verdict.at == question.at and verdict.answer != :skipped)
}

// Someone who can't remember a moment won't remember the minute after it either. So a question goes
// to the back if it's near one that was skipped, or near one that's ahead of it. The one that
// confirms staying off keeps its place when it's due, since no other can stand in for it.
fn spread_out(questions: [Question], take covered: List<Int>, race: Race) -> List<Question> {
  claim every question: Question { result.has(question) == questions.has(question) }

  var front = List<Question>(), back = List<Question>()
  for i, question in questions {
    invariant every it: Question { (front.has(it) or back.has(it)) == questions[..i].has(it) }

    is_due = question.confirms_off and race.is_off_best
    if not is_due and is_near(question, covered) {
      back.push(question)
    } else {
      front.push(question)
      covered.push(question.at)
    }
  }

  front + back
}

// The question that splits its part's leaders most evenly comes first. When they all agree, the one
// that confirms staying off is next if that's best, then a flicker, and then the questions that
// could give the runners-up another chance.
fn urgency(question: Question, race: Race) -> (Int, Bool, Bool, Int, Bool, Int) {
  lags = race.lags_for(question)
  split = dissent(question, lags, 0)
  wider_split = if split > 0 { 0 } else { dissent(question, lags, 1) }

  // The confirmation is kept for last among its equals, so that it's one more answer.
  can_wait = if race.is_off_best {
    not question.confirms_off
  } else {
    question.confirms_off and split > 0
  }

  (
    -split,
    can_wait,
    question.occasion != :flicker,
    -wider_split,
    question.occasion == :hush,
    -question.at,
  )
}

// The size of the smaller side, among the settings that lag by no more than `most_lag`.
fn dissent(question: Question, lags: [Int], most_lag: Int) -> Int {
  claim (result > 0) == divides(question, lags, most_lag)

  (lit, unlit) = sides(question, lags, most_lag)
  min(lit, unlit)
}

// How many of those settings have the light on, and how many have it off.
pub fn sides(question: Question, lags: [Int], most_lag: Int = 0) -> (Int, Int) {
  claim (result.0 > 0) == has_leader_with(question, lags, true, most_lag)
  claim (result.1 > 0) == has_leader_with(question, lags, false, most_lag)

  var lit = 0, unlit = 0
  for i, lag in lags {
    if lag > most_lag { continue }
    if question.is_lit[i] { lit += 1 } else { unlit += 1 }
  }

  (lit, unlit)
}
