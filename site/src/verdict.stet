// What a person said about a moment, and whether a setting does as they wished.
import json { Json }
import ./lamp { Light, Setting, light_at }
import ./sensor { Second }
import ./timeline { Timeline }

pub type Answer = on | off | skipped
pub data Verdict { key at: Second, answer: Answer }
pub Verdict is Json

// A verdict is `unchecked` if a gap in the logs hides what the light would have done.
pub type Outcome = kept | broken | unchecked | ignored

table outcome_of(answer: Answer, light: Light) -> Outcome {
  :skipped | _        => :ignored
  _        | :unknown => :unchecked
  :on      | :on      => :kept
  :off     | :off     => :kept
  _        | _        => :broken
}

pub fn Verdict.outcome(self, timeline: Timeline, setting: Setting) -> Outcome {
  outcome_of(@answer, light_at(timeline, setting, @at))
}

// The claims use this, so that they don't rest on the table above.
pub spec fn breaks(timeline: Timeline, setting: Setting, verdict: Verdict) -> Bool {
  light = light_at(timeline, setting, verdict.at)
  (verdict.answer == :on and light == :off) or (verdict.answer == :off and light == :on)
}

// A moment has one answer at most. Passing none takes it back.
pub fn set_answer(edit verdicts: List<Verdict>, at: Second, answer: Answer?) {
  verdicts.retain(verdict => verdict.at != at)
  if answer is some(given) { verdicts.push(Verdict { at, answer: given }) }
  verdicts.sort_by(verdict => verdict.at)
}
