// Puts together all that the page knows about a room.
import ./advice { Advice, advise, beats, skips_count_for_nothing }
import ./cut_outs { find_cut_outs, is_cut_out, spans_for_cut_outs }
import ./extremes { light_between_extremes }
import ./grid { Costs, as_replayed, is_in_grid, measure }
import ./lamp { Mode, Setting, light_in_mode, stays_off }
import ./moments { Question, find_questions, is_fair }
import ./night { NightHours, Nights, Part, no_nights }
import ./queue { Queue, Race, is_decided, is_in_order, is_open, must_be_held_back }
import ./sensor { Sensor, day, minute }
import ./timeline { Timeline, spans_where }
import ./usable { lit_by_part_before, parts_add_up }
import ./verdict { Answer, Outcome, Verdict, breaks, keeps, leaves_unchecked }

part proofs/room

// What a room is taken to be set to, until its owner says otherwise.
pub const assumed_setting = Setting { timeout: 2 * minute, threshold: 40 }

// The slow part, which doesn't depend on any verdict. It only has the `nights` outside the gaps.
// The switch can cause a cut-out in a gap too, so those have their own `cut_out_nights`.
pub type Study {
  pub readonly timeline: Timeline,
  pub readonly night_hours: NightHours?,
  pub readonly nights: Nights,
  cut_out_nights: Nights,
  pub readonly costs: Costs,
  pub readonly questions: List<Question>,
  pub readonly sensors_with_gaps: List<Text>,
  pub readonly needs_silent_day: Bool,
  pub readonly needs_three_silent_days: Bool,
}
  claim every question in @questions { is_fair(question, @timeline, @costs, @nights) }

pub fn Study.new(
  sensors: [Sensor],
  current: Setting,
  night_hours: NightHours?,
  on_wall: fn(Int) -> Int,
) -> Study {
  claim result.timeline == Timeline(sensors)
  claim result.costs == measure(result.timeline, current, result.nights)
  claim result.night_hours == night_hours
  claim if night_hours is none {
    result.nights == no_nights and result.cut_out_nights == no_nights
  }

  timeline = Timeline(sensors)
  nights = Nights(night_hours, spans_where(timeline.stretches, it => not it.has_gap), on_wall)
  costs = measure(timeline, current, nights)
  with_gaps = sensors.filter(it => it.kind != :unused and not it.gaps_in_room(sensors).is_empty())
  Study {
    questions: find_questions(timeline, costs, nights),
    timeline,
    night_hours,
    nights,
    cut_out_nights: Nights(night_hours, spans_for_cut_outs(timeline), on_wall),
    costs,
    sensors_with_gaps: with_gaps.map(sensor => sensor.name),
    needs_silent_day: with_gaps.any(sensor => sensor.needs_silence_of(day)),
    needs_three_silent_days: with_gaps.any(sensor => sensor.needs_silence_of(3 * day)),
  }
}

// `night_moments` are those of its verdicts that are at night, in a gap or not.
pub type Room {
  pub readonly key name: Text,
  pub readonly study: Frozen<Study>,
  pub readonly verdicts: List<Verdict>,
  night_moments: Set<Int>,
  day_advice: Advice,
  night_advice: Advice,
  race: Race,
  pub readonly queue: Queue,
}
  // No room is settled on less than three quarters of its logged time.
  claim if @queue.stage == :settled {
    4 * @study.costs.counted_seconds >= 3 * @study.costs.logged_seconds
  }

  // Otherwise it's settled just when its own verdicts decide between each part's leading choices.
  claim (@queue.stage == :settled)
    == (is_decided(@study.questions, @verdicts, @race) and not @study.costs.is_patchy())

  // The queue has each question that has no answer, unless it could only be a vote for darkness.
  claim every question: Question {
    @queue.waiting.has(question) == is_open(question, @study.questions, @verdicts, @race)
  }

  // No skip lets a question that can decide nothing get ahead of one that the room needs.
  claim is_in_order(@queue.waiting, @verdicts, @race) and @queue.wastes_no_answer(@race)

  // Whoever may get up at night is asked before the light is settled on staying off.
  claim every question in @study.questions {
    if question.confirms_off and @night_advice.best.mode == stays_off and @queue.stage == :settled {
      any verdict in @verdicts { verdict.at == question.at and verdict.answer is :on | :off }
    }
  }

  // Each part's advice is about that part's verdicts, and is never left over from earlier ones.
  claim advise_on(:day, @study, @verdicts, @night_moments) returns _
  claim advise_on(:night, @study, @verdicts, @night_moments) returns _
  claim @day_advice == advise_on(:day, @study, @verdicts, @night_moments)
  claim @night_advice == advise_on(:night, @study, @verdicts, @night_moments)
  claim race_of(
    @day_advice,
    @night_advice,
    verdicts_of(:night, @verdicts, @night_moments),
  ) returns _
  claim @race == race_of(@day_advice, @night_advice, verdicts_of(:night, @verdicts, @night_moments))
  claim if @study.night_hours is none { @night_moments.is_empty() }

pub fn Room.new(
  name: Str,
  study: Frozen<Study>,
  verdicts: [Verdict],
  on_wall: fn(Int) -> Int,
) -> Room {
  claim result.name == name and result.study == study and result.verdicts == verdicts

  var night_moments = Set<Int>()
  if study.night_hours is some(hours) {
    night_moments = Set.of(verdicts.map(it => Int(it.at)).filter(at => hours.has(on_wall(at))))
  }

  day_advice = advise_on(:day, study, verdicts, night_moments)
  night_advice = advise_on(:night, study, verdicts, night_moments)
  race = race_of(day_advice, night_advice, verdicts_of(:night, verdicts, night_moments))
  queue = Queue(study.questions, verdicts, race, is_patchy: study.costs.is_patchy())
  Room { name, study, verdicts, night_moments, day_advice, night_advice, race, queue }
}

fn advise_on(part: Part, study: Study, verdicts: [Verdict], night_moments: Set<Int>) -> Advice {
  advise(study.timeline, study.costs.choices(part), verdicts_of(part, verdicts, night_moments))
}

fn verdicts_of(part: Part, verdicts: [Verdict], night_moments: Set<Int>) -> List<Verdict> {
  verdicts.filter(verdict => night_moments.has(verdict.at) == (part == :night))
}

fn race_of(by_day: Advice, by_night: Advice, night_verdicts: [Verdict]) -> Race {
  Race {
    day_lags: by_day.lags(),
    night_lags: by_night.lags(),
    is_off_best: by_night.best.mode == stays_off,
    has_night_yes: night_verdicts.any(verdict => verdict.answer == :on),
  }
}

pub fn Room.has_night(self) -> Bool { @study.night_hours is not none }

pub fn Room.part_of(self, verdict: Verdict) -> Part {
  if @night_moments.has(verdict.at) { :night } else { :day }
}

pub fn Room.verdicts_in(self, part: Part) -> List<Verdict> {
  claim result == @verdicts.filter(verdict => @part_of(verdict) == part)

  verdicts_of(part, @verdicts, @night_moments)
}

pub fn Room.advice(self, part: Part) -> read Advice {
  if part == :day { @day_advice } else { @night_advice }
}

// What's recommended for a part.
pub fn Room.mode(self, part: Part) -> Mode { @advice(part).best.mode }

// Whether what's recommended for a verdict's own part does as it wishes.
pub fn Room.outcome_of(self, verdict: Verdict) -> Outcome {
  verdict.outcome(@study.timeline, @mode(@part_of(verdict)))
}

pub fn Room.broken(self) -> List<Verdict> {
  claim result == @verdicts.filter(it => breaks(@study.timeline, @mode(@part_of(it)), it))

  @verdicts.filter(verdict => @outcome_of(verdict) == :broken)
}

pub fn Room.unchecked(self) -> List<Verdict> {
  claim result == @verdicts.filter(it => leaves_unchecked(@study.timeline, @mode(@part_of(it)), it))

  @verdicts.filter(verdict => @outcome_of(verdict) == :unchecked)
}

// Whether the room's grid and lit times are those of its own logs and this setting in use.
spec fn Room.is_set_to(self, current: Setting) -> Bool {
  measure(@study.timeline, current, @study.nights) returns _
    and @study.costs == measure(@study.timeline, current, @study.nights)
}

spec fn is_listed(setting: Setting, current: Setting, timeline: Timeline) -> Bool {
  is_in_grid(setting, current, timeline) or setting == as_replayed(current, timeline)
}

spec fn Room.broken_under(self, by_day: Mode, by_night: Mode) -> Int {
  @verdicts.count(
    it => breaks(@study.timeline, if @part_of(it) == :day { by_day } else { by_night }, it)
  )
}

// No pair of choices that README.md lists does better than the advice, and nor does changing
// nothing.
pub proof fn no_listed_setting_does_better(
  room: Room,
  current: Setting,
  by_day: Setting,
  by_night: Mode,
) {
  spec timeline = room.study.timeline

  require room.is_set_to(current) and is_listed(by_day, current, timeline)
  require if by_night is some(setting) { is_listed(setting, current, timeline) }

  claim room.mode(:day) is some(best) and is_in_grid(best, current, timeline)
  claim if room.mode(:night) is some(best) { is_in_grid(best, current, timeline) }
  claim room.broken().size <= room.broken_under(by_day, by_night)

  no_pair_does_better(room, by_day, by_night)
}

// Night hours never make the advice break more verdicts.
pub proof fn night_hours_never_break_more(split: Room, whole: Room, current: Setting) {
  require split.is_set_to(current) and whole.is_set_to(current) and not whole.has_night()
  require split.study.timeline == whole.study.timeline and split.verdicts == whole.verdicts
  claim split.broken().size <= whole.broken().size

  is_advised(whole, :day)
  no_pair_does_better(split, whole.mode(:day), whole.mode(:day))
  one_mode_breaks(split, whole.mode(:day))
  without_night_hours_all_is_day(whole)
}

// Nor do they change how much of the logs can be used, or so whether a room is patchy.
pub proof fn night_hours_change_no_usable_time(
  timeline: Timeline,
  current: Setting,
  nights: Nights,
) {
  claim if measure(timeline, current, nights) returns split {
    if measure(timeline, current) returns whole {
      split.counted_seconds == whole.counted_seconds
        and split.logged_seconds == whole.logged_seconds
    }
  }
}

// A verdict about one part never changes the other's advice.
pub proof fn each_part_decides_alone(a: Room, b: Room, part: Part) {
  require a.study == b.study and a.verdicts_in(part) == b.verdicts_in(part)
  claim a.advice(part) == b.advice(part)

  is_advised(a, part)
  is_advised(b, part)
}

// With no night hours, one setting is chosen by all the verdicts.
pub proof fn without_night_hours_all_is_day(room: Room) {
  require not room.has_night()
  claim room.verdicts_in(:day) == room.verdicts and room.broken() == room.advice(:day).broken
}

// Nobody is left in the dark all night if some setting would have broken no more of its verdicts.
pub proof fn staying_off_is_a_last_resort(room: Room, current: Setting, other: Setting) {
  spec timeline = room.study.timeline

  require room.is_set_to(current) and is_listed(other, current, timeline)
  require room.mode(:night) == stays_off

  claim room.verdicts_in(:night).count(it => it.answer == :on)
    < room.verdicts_in(:night).count(it => breaks(timeline, other, it))

  off_breaks_fewer(room, other)
}

// Once the night has a yes, no answer to a question in the queue turns its setting into staying
// off.
pub proof fn no_answer_brings_darkness(
  asked: Room,
  answered: Room,
  question: Question,
  reply: Verdict,
) {
  spec so_far = asked.verdicts_in(:night)

  require asked.mode(:night) != stays_off and any verdict in so_far { verdict.answer == :on }
  require asked.queue.waiting.has(question) and reply.at == question.at
  require answered.study == asked.study
  require is_permutation(
    answered.verdicts_in(:night),
    if question.part == :night { so_far + [reply] } else { so_far },
  )

  // Replaying that moment doesn't panic.
  require every cell in asked.study.costs.grid {
    light_in_mode(asked.study.timeline, cell.setting, reply.at) returns _
  }

  claim answered.mode(:night) != stays_off

  // Some leading setting is dark at any night moment that's asked about,
  is_advised(asked, :night)
  a_leader_is_dark(asked, question)

  // so the reply costs it no more than it costs staying off, which loses a tie.
  spec added = if question.part == :night { [reply] } else { [] }
  prove every cell in asked.study.costs.grid {
    if is_dark_leader(asked, cell.setting, question) { answered.mode(:night) != stays_off }
  } by {
    if is_dark_leader(asked, cell.setting, question) {
      dark_leader_stays_ahead(asked, answered, cell.setting, added)
    }
  }
}

// A part with no yes or no keeps the setting in use.
pub proof fn silence_changes_no_setting(room: Room, current: Setting, part: Part) {
  require room.is_set_to(current)
  require every verdict in room.verdicts_in(part) { verdict.answer == :skipped }
  claim room.mode(part) == as_replayed(current, room.study.timeline)

  in_use_wins_silence(room, part)
}

// Each usable second counts under what's recommended for its own part.
pub proof fn each_second_counts_in_its_part(room: Room) {
  spec (timeline, nights, costs) = (room.study.timeline, room.study.nights, room.study.costs)
  spec settings = costs.grid.map(cell => cell.setting)

  require costs.are_counted_from(timeline, nights)

  claim room.lit_seconds() == lit_by_part_before(
    timeline,
    settings,
    room.mode(:day),
    room.mode(:night),
    nights,
    timeline.end(),
  )
  claim 0 <= room.lit_seconds() <= costs.counted_seconds

  is_advised(room, :day)
  is_advised(room, :night)
  if room.mode(:day) is some(by_day) {
    parts_add_up(timeline, settings, by_day, room.mode(:night), nights, timeline.end())
  }
}

pub fn Room.is_patchy(self) -> Bool { @study.costs.is_patchy() }

pub spec fn Room.is_judged(self) -> Bool {
  any verdict in @verdicts { verdict.answer is :on | :off }
}

pub fn Room.verdict_count(self) -> Int {
  claim result == @verdicts.count(verdict => verdict.answer is :on | :off)
  claim (result > 0) == @is_judged()

  @verdicts.count(verdict => verdict.answer != :skipped)
}

// How many verdicts the recommended settings surely keep.
pub fn Room.kept_count(self) -> Int {
  claim result
    == @verdicts.count(verdict => keeps(@study.timeline, @mode(@part_of(verdict)), verdict))

  @verdicts.count(verdict => @outcome_of(verdict) == :kept)
}

// How many verdicts the setting in use breaks.
pub fn Room.broken_as_set(self) -> Int {
  claim result
    == @verdicts.count(verdict => breaks(@study.timeline, @study.costs.current().setting, verdict))

  current = @study.costs.current().setting
  @verdicts.count(verdict => verdict.outcome(@study.timeline, current) == :broken)
}

// How long the recommended settings are lit, each in its own part.
pub fn Room.lit_seconds(self) -> Int {
  @day_advice.best.lit_seconds + @night_advice.best.lit_seconds
}

pub fn Room.extra_minutes(self) -> Int? { @study.costs.extra_minutes(@lit_seconds()) }

// When the recommended settings go out on someone, from the earliest.
pub fn Room.cut_outs(self) -> List<Int> {
  claim every at: Int {
    result.has(at)
      == is_cut_out(@study.timeline, @mode(:day), @mode(:night), @study.cut_out_nights, at)
  }

  claim every i in 1..result.size { result[i - 1] < result[i] }

  find_cut_outs(@study.timeline, @mode(:day), @mode(:night), @study.cut_out_nights)
}

// The setting in use is one for all hours, so it has no switch.
pub fn Room.cut_outs_as_set(self) -> List<Int> {
  spec in_use = @study.costs.current().setting

  claim every at: Int {
    result.has(at) == is_cut_out(@study.timeline, in_use, in_use, no_nights, at)
  }

  claim every i in 1..result.size { result[i - 1] < result[i] }

  current = @study.costs.current().setting
  find_cut_outs(@study.timeline, current, current, no_nights)
}

pub fn Room.leader_count(self, part: Part) -> Int { @advice(part).lags().count(lag => lag == 0) }

// The moment that still needs a yes or a no before the night can settle on staying off.
pub fn Room.unconfirmed_at(self) -> Int? {
  if @mode(:night) != stays_off { return none }
  at = try @study.questions.first_where(question => question.confirms_off)?.at
  if @answer_at(at) is some(:on | :off) { none } else { at }
}

// The night's best setting, if staying off is recommended though someone wished for light.
pub fn Room.instead_of_darkness(self) -> Setting? {
  spec scores = @advice(:night).scores

  claim (result is not none)
    == (@mode(:night) == stays_off and any it in @verdicts_in(:night) { it.answer == :on })
  claim if result is some(setting) {
    any best in scores {
      best.choice.mode == setting
        and every other in scores { other.choice.mode == stays_off or not beats(other, best) }
    }
  }

  if not (@race.is_off_best and @race.has_night_yes) { return none }
  @night_advice.best_setting()?.choice.mode else panic("the grid has a setting")
}

pub fn Room.answer_at(self, at: Int) -> Answer? {
  @verdicts.first_where(verdict => verdict.at == at)?.answer
}

pub spec fn differ_only_in_skips(a: Room, b: Room) -> Bool {
  a.name == b.name
    and a.study == b.study
    and a.verdicts.filter(it => it.answer != :skipped)
      == b.verdicts.filter(it => it.answer != :skipped)
    and every it in a.verdicts { it.answer == :skipped or a.part_of(it) == b.part_of(it) }
}

// Skips change neither a room's advice, nor any count of its verdicts.
pub proof fn skips_change_no_count(a: Room, b: Room) {
  require differ_only_in_skips(a, b)
  claim every part: Part {
    a.advice(part) == b.advice(part) and a.leader_count(part) == b.leader_count(part)
  }

  claim a.broken() == b.broken() and a.unchecked() == b.unchecked()
  claim a.is_judged() == b.is_judged()
  claim a.verdict_count() == b.verdict_count() and a.kept_count() == b.kept_count()
  claim a.broken_as_set() == b.broken_as_set()
  claim a.cut_outs() == b.cut_outs() and a.cut_outs_as_set() == b.cut_outs_as_set()

  skips_change_no_advice(a, b, :day)
  skips_change_no_advice(a, b, :night)
  skips_change_no_outcome(a, b)
}

// Nor do they change whether it's called settled.
pub proof fn skips_settle_no_room(a: Room, b: Room) {
  require differ_only_in_skips(a, b)
  claim (a.queue.stage == :settled) == (b.queue.stage == :settled)

  skips_change_no_race(a, b)
  skips_decide_nothing(a.study.questions, a.verdicts, b.verdicts, a.race)
}
