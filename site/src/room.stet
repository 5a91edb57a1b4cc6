// Puts a room's study and its verdicts together into advice, counts and a queue of questions.
// room_rules.stet has the rules that compare two rooms, or the advice with other settings.
import ./advice { Advice, advise, beats, skips_count_for_nothing }
import ./cut_outs { find_cut_outs, is_cut_out }
import ./extremes { light_between_extremes }
import ./grid { as_replayed, is_in_grid, measure }
import ./lamp { Mode, Setting, light_in_mode, stays_off }
import ./moments { Question, is_fair }
import ./night { Part, no_nights }
import ./queue { Queue, Race, is_decided, is_in_order, is_open, must_be_held_back }
import ./sensor { minute }
import ./study { Study }
import ./timeline { Timeline }
import ./usable { lit_by_part_before, parts_add_up }
import ./verdict { Answer, Outcome, Verdict, breaks, keeps, leaves_unchecked }

part room_rules
part proofs/room

// What a room is taken to be set to, until its owner says otherwise.
pub const assumed_setting = Setting { timeout: 2 * minute, threshold: 40 }

// study.stet says what `night_moments` are for, and why the study's `nights` won't do.
pub type Room {
  pub readonly key name: Text,
  pub readonly study: Frozen<Study>,
  pub readonly verdicts: List<Verdict>,
  night_moments: Set<Int>,
  day_advice: Advice,
  night_advice: Advice,
  race: Race,
  pub readonly queue: Queue,
}
  // No room is settled on less than three quarters of its logged time.
  claim if @queue.stage == :settled {
    4 * @study.costs.counted_seconds >= 3 * @study.costs.logged_seconds
  }

  // Otherwise it's settled just when its own verdicts decide between each part's leading choices.
  claim (@queue.stage == :settled)
    == (is_decided(@study.questions, @verdicts, @race) and not @study.costs.is_patchy())

  // The queue has each question that has no answer, unless it could only be a vote for darkness.
  claim every question: Question {
    @queue.waiting.has(question) == is_open(question, @study.questions, @verdicts, @race)
  }

  // No skip lets a question that can decide nothing get ahead of one that the room needs.
  claim is_in_order(@queue.waiting, @verdicts, @race) and @queue.wastes_no_answer(@race)

  // Whoever may get up at night is asked before the light is settled on staying off.
  claim every question in @study.questions {
    if question.confirms_off and @night_advice.best.mode == stays_off and @queue.stage == :settled {
      any verdict in @verdicts { verdict.at == question.at and verdict.answer is :on | :off }
    }
  }

  // Each part's advice is about that part's verdicts, and is never left over from earlier ones.
  claim advise_on(:day, @study, @verdicts, @night_moments) returns _
  claim advise_on(:night, @study, @verdicts, @night_moments) returns _
  claim @day_advice == advise_on(:day, @study, @verdicts, @night_moments)
  claim @night_advice == advise_on(:night, @study, @verdicts, @night_moments)
  claim race_of(
    @day_advice,
    @night_advice,
    verdicts_of(:night, @verdicts, @night_moments),
  ) returns _
  claim @race == race_of(@day_advice, @night_advice, verdicts_of(:night, @verdicts, @night_moments))
  claim if @study.night_hours is none { @night_moments.is_empty() }

pub fn Room.new(
  name: Str,
  study: Frozen<Study>,
  verdicts: [Verdict],
  on_wall: fn(Int) -> Int,
) -> Room {
  claim result.name == name and result.study == study and result.verdicts == verdicts

  var night_moments = Set<Int>()
  if study.night_hours is some(hours) {
    night_moments = Set.of(verdicts.map(it => Int(it.at)).filter(at => hours.has(on_wall(at))))
  }

  day_advice = advise_on(:day, study, verdicts, night_moments)
  night_advice = advise_on(:night, study, verdicts, night_moments)
  race = race_of(day_advice, night_advice, verdicts_of(:night, verdicts, night_moments))
  queue = Queue(study.questions, verdicts, race, is_patchy: study.costs.is_patchy())
  Room { name, study, verdicts, night_moments, day_advice, night_advice, race, queue }
}

fn advise_on(part: Part, study: Study, verdicts: [Verdict], night_moments: Set<Int>) -> Advice {
  advise(study.timeline, study.costs.choices(part), verdicts_of(part, verdicts, night_moments))
}

fn verdicts_of(part: Part, verdicts: [Verdict], night_moments: Set<Int>) -> List<Verdict> {
  verdicts.filter(verdict => night_moments.has(verdict.at) == (part == :night))
}

fn race_of(by_day: Advice, by_night: Advice, night_verdicts: [Verdict]) -> Race {
  Race {
    day_lags: by_day.lags(),
    night_lags: by_night.lags(),
    is_off_best: by_night.best.mode == stays_off,
    has_night_yes: night_verdicts.any(verdict => verdict.answer == :on),
  }
}

pub fn Room.has_night(self) -> Bool { @study.night_hours is not none }

pub fn Room.part_of(self, verdict: Verdict) -> Part {
  if @night_moments.has(verdict.at) { :night } else { :day }
}

pub fn Room.verdicts_in(self, part: Part) -> List<Verdict> {
  claim result == @verdicts.filter(verdict => @part_of(verdict) == part)

  verdicts_of(part, @verdicts, @night_moments)
}

pub fn Room.advice(self, part: Part) -> read Advice {
  if part == :day { @day_advice } else { @night_advice }
}

// What's recommended for a part.
pub fn Room.mode(self, part: Part) -> Mode { @advice(part).best.mode }

// Whether what's recommended for a verdict's own part does as it wishes.
pub fn Room.outcome_of(self, verdict: Verdict) -> Outcome {
  verdict.outcome(@study.timeline, @mode(@part_of(verdict)))
}

pub fn Room.broken(self) -> List<Verdict> {
  claim result == @verdicts.filter(it => breaks(@study.timeline, @mode(@part_of(it)), it))

  @verdicts.filter(verdict => @outcome_of(verdict) == :broken)
}

pub fn Room.unchecked(self) -> List<Verdict> {
  claim result == @verdicts.filter(it => leaves_unchecked(@study.timeline, @mode(@part_of(it)), it))

  @verdicts.filter(verdict => @outcome_of(verdict) == :unchecked)
}

pub fn Room.is_patchy(self) -> Bool { @study.costs.is_patchy() }

pub spec fn Room.is_judged(self) -> Bool {
  any verdict in @verdicts { verdict.answer is :on | :off }
}

pub fn Room.verdict_count(self) -> Int {
  claim result == @verdicts.count(verdict => verdict.answer is :on | :off)
  claim (result > 0) == @is_judged()

  @verdicts.count(verdict => verdict.answer != :skipped)
}

// How many verdicts the recommended settings surely keep.
pub fn Room.kept_count(self) -> Int {
  claim result
    == @verdicts.count(verdict => keeps(@study.timeline, @mode(@part_of(verdict)), verdict))

  @verdicts.count(verdict => @outcome_of(verdict) == :kept)
}

// How many verdicts the setting in use breaks.
pub fn Room.broken_as_set(self) -> Int {
  claim result
    == @verdicts.count(verdict => breaks(@study.timeline, @study.costs.current().setting, verdict))

  current = @study.costs.current().setting
  @verdicts.count(verdict => verdict.outcome(@study.timeline, current) == :broken)
}

// How long the recommended settings are lit, each in its own part.
pub fn Room.lit_seconds(self) -> Int {
  @day_advice.best.lit_seconds + @night_advice.best.lit_seconds
}

pub fn Room.extra_minutes(self) -> Int? { @study.costs.extra_minutes(@lit_seconds()) }

// When the recommended settings go out on someone, from the earliest.
pub fn Room.cut_outs(self) -> List<Int> {
  claim every at: Int {
    result.has(at) == is_cut_out(@study.timeline, @mode(:day), @mode(:night), @study.nights, at)
  }

  claim every i in 1..result.size { result[i - 1] < result[i] }

  find_cut_outs(@study.timeline, @mode(:day), @mode(:night), @study.nights)
}

// The setting in use is one for all hours, so it has no switch.
pub fn Room.cut_outs_as_set(self) -> List<Int> {
  spec in_use = @study.costs.current().setting

  claim every at: Int {
    result.has(at) == is_cut_out(@study.timeline, in_use, in_use, no_nights, at)
  }

  claim every i in 1..result.size { result[i - 1] < result[i] }

  current = @study.costs.current().setting
  find_cut_outs(@study.timeline, current, current, no_nights)
}

pub fn Room.leader_count(self, part: Part) -> Int { @advice(part).lags().count(lag => lag == 0) }

// The moment that still needs a yes or a no before the night can settle on staying off.
pub fn Room.unconfirmed_at(self) -> Int? {
  if @mode(:night) != stays_off { return none }
  at = try @study.questions.first_where(question => question.confirms_off)?.at
  if @answer_at(at) is some(:on | :off) { none } else { at }
}

// The night's best setting, if staying off is recommended though someone wished for light.
pub fn Room.instead_of_darkness(self) -> Setting? {
  spec scores = @advice(:night).scores

  claim (result is not none)
    == (@mode(:night) == stays_off and any it in @verdicts_in(:night) { it.answer == :on })
  claim if result is some(setting) {
    any best in scores {
      best.choice.mode == setting
        and every other in scores { other.choice.mode == stays_off or not beats(other, best) }
    }
  }

  if not (@race.is_off_best and @race.has_night_yes) { return none }
  @night_advice.best_setting()?.choice.mode else panic("the grid has a setting")
}

pub fn Room.answer_at(self, at: Int) -> Answer? {
  @verdicts.first_where(verdict => verdict.at == at)?.answer
}
