// Puts together all that the page knows about a room.
import ./advice { Advice, advise, skips_count_for_nothing }
import ./grid { Costs, as_replayed, is_in_grid, measure }
import ./lamp { Setting }
import ./moments { Question, find_questions }
import ./queue { Queue, Race, is_decided }
import ./sensor { Sensor, day, minute }
import ./timeline { Timeline }
import ./verdict { Answer, Verdict, breaks, each_counts_once, keeps }

// What a room is taken to be set to, until its owner says otherwise.
pub const assumed_setting = Setting { timeout: 2 * minute, threshold: 40 }

// The slow part, which doesn't depend on any verdict.
pub data Study {
  timeline: Timeline,
  costs: Costs,
  questions: List<Question>,
  sensors_with_gaps: List<Text>,
  needs_silent_day: Bool,
  needs_three_silent_days: Bool,
}

pub fn Study.new(sensors: [Sensor], current: Setting) -> Study {
  claim result.timeline == Timeline(sensors)
  claim result.costs == measure(result.timeline, current)

  timeline = Timeline(sensors)
  costs = measure(timeline, current)
  with_gaps = sensors.filter(it => it.kind != :unused and not it.gaps_in_room(sensors).is_empty())
  Study {
    questions: find_questions(timeline, costs),
    timeline,
    costs,
    sensors_with_gaps: with_gaps.map(sensor => sensor.name),
    needs_silent_day: with_gaps.any(sensor => sensor.needs_silence_of(day)),
    needs_three_silent_days: with_gaps.any(sensor => sensor.needs_silence_of(3 * day)),
  }
}

pub type Room {
  pub readonly key name: Text,
  pub readonly study: Frozen<Study>,
  pub readonly verdicts: List<Verdict>,
  pub readonly advice: Advice,
  pub readonly queue: Queue,
}
  // No room is settled on less than three quarters of its logged time.
  claim if @queue.stage == :settled {
    4 * @study.costs.counted_seconds >= 3 * @study.costs.logged_seconds
  }

  // Otherwise it's settled just when its own verdicts decide between its leading settings.
  claim (@queue.stage == :settled)
    == (is_decided(@study.questions, @verdicts, Race { day_lags: @advice.lags() }) and not @study.costs.is_patchy())

  // Its advice is about its own verdicts, and is never left over from earlier ones.
  claim advise(@study.timeline, @study.costs.choices(:day), @verdicts) returns _
  claim @advice == advise(@study.timeline, @study.costs.choices(:day), @verdicts)

pub fn Room.new(name: Str, study: Frozen<Study>, verdicts: [Verdict]) -> Room {
  claim result.name == name and result.study == study and result.verdicts == verdicts

  advice = advise(study.timeline, study.costs.choices(:day), verdicts)
  queue = Queue(study.questions, verdicts, Race { day_lags: advice.lags() }, is_patchy: study.costs.is_patchy())
  Room { name, study, verdicts, queue, advice }
}

// No setting that README.md lists does better than the advice, and nor does changing nothing.
pub proof fn no_listed_setting_does_better(
  timeline: Timeline,
  current: Setting,
  verdicts: [Verdict],
  other: Setting,
) {
  require is_in_grid(other, current, timeline) or other == as_replayed(current, timeline)
  claim if measure(timeline, current) returns costs {
    if advise(timeline, costs.choices(:day), verdicts) returns advice {
      advice.best.mode is some(best)
        and is_in_grid(best, current, timeline)
        and advice.broken.size <= verdicts.count(verdict => breaks(timeline, other, verdict))
    }
  }
}

pub fn Room.is_patchy(self) -> Bool { @study.costs.is_patchy() }

pub spec fn Room.is_judged(self) -> Bool {
  any verdict in @verdicts { verdict.answer is :on | :off }
}

pub fn Room.verdict_count(self) -> Int {
  claim result == @verdicts.count(verdict => verdict.answer is :on | :off)
  claim (result > 0) == @is_judged()

  @verdicts.count(verdict => verdict.answer != :skipped)
}

// How many verdicts the recommended setting surely keeps.
pub fn Room.kept_count(self) -> Int {
  claim result == @verdicts.count(verdict => keeps(@study.timeline, @advice.best.mode, verdict))

  proof each_counts_once(@study.timeline, @advice.best.mode, @verdicts)
  @verdict_count() - @advice.broken.size - @advice.unchecked.size
}

// How many verdicts the setting in use breaks.
pub fn Room.broken_as_set(self) -> Int {
  claim result
    == @verdicts.count(verdict => breaks(@study.timeline, @study.costs.current().setting, verdict))

  current = @study.costs.current().setting
  @verdicts.count(verdict => verdict.outcome(@study.timeline, current) == :broken)
}

pub fn Room.extra_minutes(self) -> Int? { @study.costs.extra_minutes(@advice.best.lit_seconds) }

pub fn Room.leader_count(self) -> Int { @advice.lags().count(lag => lag == 0) }

pub fn Room.answer_at(self, at: Int) -> Answer? {
  @verdicts.first_where(verdict => verdict.at == at)?.answer
}

pub spec fn differ_only_in_skips(a: Room, b: Room) -> Bool {
  a.name == b.name
    and a.study == b.study
    and a.verdicts.filter(it => it.answer != :skipped)
      == b.verdicts.filter(it => it.answer != :skipped)
}

// Skips change neither a room's advice, nor any count of its verdicts.
pub proof fn skips_change_no_count(a: Room, b: Room) {
  require differ_only_in_skips(a, b)
  claim a.advice == b.advice and a.is_judged() == b.is_judged()
  claim a.verdict_count() == b.verdict_count() and a.kept_count() == b.kept_count()
  claim a.broken_as_set() == b.broken_as_set() and a.leader_count() == b.leader_count()

  prove a.verdicts.count(it => it.answer != :skipped)
    == a.verdicts.filter(it => it.answer != :skipped).size
  prove b.verdicts.count(it => it.answer != :skipped)
    == b.verdicts.filter(it => it.answer != :skipped).size

  skips_count_for_nothing(a.study.timeline, a.study.costs.choices(:day), a.verdicts, b.verdicts)
}

// Nor do they change whether it's called settled.
pub proof fn skips_settle_no_room(a: Room, b: Room) {
  require differ_only_in_skips(a, b)
  claim (a.queue.stage == :settled) == (b.queue.stage == :settled)

  skips_change_no_count(a, b)
}
