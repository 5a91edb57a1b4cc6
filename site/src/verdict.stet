// What a person said about a moment, and whether a setting does as they wished.
import json { Json }
import ./evidence { activity_at, is_lux_at, logs_reach }
import ./extremes { lit_by_activity, out_after_stillness }
import ./lamp { Light, Mode, Setting, light_in_mode }
import ./sensor { Second, Sensor }
import ./timeline { Timeline }

pub type Answer = on | off | skipped
pub data Verdict { key at: Second, answer: Answer }
pub Verdict is Json

// A verdict is `unchecked` if a gap in the logs hides what the light would have done.
pub type Outcome = kept | broken | unchecked | ignored

table outcome_of(answer: Answer, light: Light) -> Outcome {
  :skipped | _        => :ignored
  _        | :unknown => :unchecked
  :on      | :on      => :kept
  :off     | :off     => :kept
  _        | _        => :broken
}

pub fn Verdict.outcome(self, timeline: Timeline, mode: Mode) -> Outcome {
  claim (result == :kept) == keeps(timeline, mode, self)
  claim (result == :broken) == breaks(timeline, mode, self)
  claim (result == :unchecked) == leaves_unchecked(timeline, mode, self)

  outcome_of(@answer, light_in_mode(timeline, mode, @at))
}

// The claims use these three, so that they don't rest on the table above.
pub spec fn breaks(timeline: Timeline, mode: Mode, verdict: Verdict) -> Bool {
  light = light_in_mode(timeline, mode, verdict.at)
  (verdict.answer == :on and light == :off) or (verdict.answer == :off and light == :on)
}

pub spec fn keeps(timeline: Timeline, mode: Mode, verdict: Verdict) -> Bool {
  light = light_in_mode(timeline, mode, verdict.at)
  (verdict.answer == :on and light == :on) or (verdict.answer == :off and light == :off)
}

pub spec fn leaves_unchecked(timeline: Timeline, mode: Mode, verdict: Verdict) -> Bool {
  verdict.answer != :skipped and light_in_mode(timeline, mode, verdict.at) == :unknown
}

// Each yes or no is kept, broken or unchecked, and only one of those.
pub proof fn each_counts_once(timeline: Timeline, mode: Mode, verdicts: [Verdict]) {
  claim verdicts.count(it => it.answer is :on | :off)
    == verdicts.count(it => keeps(timeline, mode, it))
      + verdicts.filter(it => breaks(timeline, mode, it)).size
      + verdicts.filter(it => leaves_unchecked(timeline, mode, it)).size

  if verdicts.size > 0 {
    each_counts_once(timeline, mode, verdicts[..verdicts.size - 1])
  }
}

// A light that came on for the cat isn't let off: activity in known darkness breaks a "no".
pub proof fn activity_breaks_off(sensors: [Sensor], setting: Setting, at: Second, lux: Int?) {
  require logs_reach(sensors, at)
    and activity_at(sensors, at) == :active
    and is_lux_at(sensors, at, lux)
  require setting.threshold is none
    or (lux is some(known) and setting.threshold is some(limit) and known < limit)
  claim if Timeline(sensors) returns timeline {
    breaks(timeline, setting, Verdict { at, answer: :off })
  }

  if Timeline(sensors) returns timeline { lit_by_activity(sensors, timeline, setting, at, lux) }
}

// Nor is one that went out on a reader: a whole timeout of stillness breaks a wish for light.
pub proof fn stillness_breaks_on(sensors: [Sensor], setting: Setting, at: Second) {
  require every second in at - setting.timeout..=at {
    logs_reach(sensors, second) and activity_at(sensors, second) == :still
  }

  claim if Timeline(sensors) returns timeline {
    breaks(timeline, setting, Verdict { at, answer: :on })
  }

  if Timeline(sensors) returns timeline {
    out_after_stillness(sensors, timeline, setting, at - setting.timeout, at + 1)
  }
}

// A moment has one answer at most. Passing none takes it back.
pub fn set_answer(edit verdicts: List<Verdict>, at: Second, answer: Answer?) {
  claim every verdict: Verdict {
    verdicts.has(verdict)
      == (if verdict.at == at { verdict.answer == answer } else { (old verdicts).has(verdict) })
  }

  claim verdicts.count(verdict => verdict.at == at) <= 1

  verdicts.retain(verdict => verdict.at != at)
  if answer is some(given) { verdicts.push(Verdict { at, answer: given }) }
  verdicts.sort_by(verdict => verdict.at)
}

// The verdicts of two rooms that become one. Where both have answered for a moment, the room that
// stays keeps its answer, unless that's a skip.
pub fn merged(moved: [Verdict], staying: [Verdict]) -> List<Verdict> {
  claim every verdict in result { moved.has(verdict) or staying.has(verdict) }

  // A yes or a no is only ever lost to another, from the room that stays.
  claim every verdict in moved { is_spared(verdict, result, staying) }
  claim every verdict in staying { is_spared(verdict, result, staying) }

  var all: List<Verdict> = moved
  for verdict in staying {
    if verdict.answer == :skipped and all.any(it => it.at == verdict.at) { continue }
    set_answer(edit all, verdict.at, verdict.answer)
  }

  all
}

spec fn is_spared(verdict: Verdict, all: [Verdict], staying: [Verdict]) -> Bool {
  verdict.answer == :skipped or all.has(verdict) or any rival in staying {
    rival.at == verdict.at and rival.answer != :skipped and all.has(rival)
  }
}
