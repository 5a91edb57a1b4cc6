// The slow part of what the page knows about a room, which doesn't depend on any verdict.
import ./cut_outs { can_have_cut_out }
import ./grid { Costs, measure }
import ./lamp { Setting }
import ./moments { Question, find_questions, is_fair }
import ./night { NightHours, Nights, no_nights }
import ./sensor { Sensor, day }
import ./timeline { Timeline, spans_where }

// Whether a moment is night comes from the `night_hours` and the device's clock. The rules have no
// clock, so the answer is kept for them, and it takes two shapes since logs may be centuries apart:
//
// - `nights` serves questions, lit time and cut-outs. It's right in all the logs but their longest
//   gaps, where none of those can be. There, and beyond the logs, it says day.
// - `Room.night_moments` serves verdicts, which can be anywhere. It's right for just the moments
//   that have one, so ask it through `Room.part_of`.
//
// For any other time, make a `Nights` for that window, as the chart does.
pub type Study {
  pub readonly timeline: Timeline,
  pub readonly night_hours: NightHours?,
  pub readonly nights: Nights,
  pub readonly costs: Costs,
  pub readonly questions: List<Question>,
  pub readonly sensors_with_gaps: List<Text>,
  pub readonly needs_silent_day: Bool,
  pub readonly needs_three_silent_days: Bool,
}
  claim every question in @questions { is_fair(question, @timeline, @costs, @nights) }

pub fn Study.new(
  sensors: [Sensor],
  current: Setting,
  night_hours: NightHours?,
  on_wall: fn(Int) -> Int,
) -> Study {
  claim result.timeline == Timeline(sensors)
  claim result.costs == measure(result.timeline, current, result.nights)
  claim result.night_hours == night_hours
  claim if night_hours is none { result.nights == no_nights }

  timeline = Timeline(sensors)
  windows = spans_where(timeline.stretches, it => not it.has_gap or can_have_cut_out(it))
  nights = Nights(night_hours, windows, on_wall)
  costs = measure(timeline, current, nights)
  with_gaps = sensors.filter(it => it.kind != :unused and not it.gaps_in_room(sensors).is_empty())
  Study {
    questions: find_questions(timeline, costs, nights),
    timeline,
    night_hours,
    nights,
    costs,
    sensors_with_gaps: with_gaps.map(sensor => sensor.name),
    needs_silent_day: with_gaps.any(sensor => sensor.needs_silence_of(day)),
    needs_three_silent_days: with_gaps.any(sensor => sensor.needs_silence_of(3 * day)),
  }
}
