// The slow part of what the page knows about a room, which doesn't depend on any verdict.
import ./cut_outs { spans_for_cut_outs }
import ./grid { Costs, measure }
import ./lamp { Setting }
import ./moments { Question, find_questions, is_fair }
import ./night { NightHours, Nights, no_nights }
import ./sensor { Sensor, day }
import ./timeline { Timeline, spans_where }

// It only has the `nights` outside the gaps.
// The switch can cause a cut-out in a gap too, so those have their own `cut_out_nights`.
pub type Study {
  pub readonly timeline: Timeline,
  pub readonly night_hours: NightHours?,
  pub readonly nights: Nights,
  pub readonly cut_out_nights: Nights,
  pub readonly costs: Costs,
  pub readonly questions: List<Question>,
  pub readonly sensors_with_gaps: List<Text>,
  pub readonly needs_silent_day: Bool,
  pub readonly needs_three_silent_days: Bool,
}
  claim every question in @questions { is_fair(question, @timeline, @costs, @nights) }

pub fn Study.new(
  sensors: [Sensor],
  current: Setting,
  night_hours: NightHours?,
  on_wall: fn(Int) -> Int,
) -> Study {
  claim result.timeline == Timeline(sensors)
  claim result.costs == measure(result.timeline, current, result.nights)
  claim result.night_hours == night_hours
  claim if night_hours is none {
    result.nights == no_nights and result.cut_out_nights == no_nights
  }

  timeline = Timeline(sensors)
  nights = Nights(night_hours, spans_where(timeline.stretches, it => not it.has_gap), on_wall)
  costs = measure(timeline, current, nights)
  with_gaps = sensors.filter(it => it.kind != :unused and not it.gaps_in_room(sensors).is_empty())
  Study {
    questions: find_questions(timeline, costs, nights),
    timeline,
    night_hours,
    nights,
    cut_out_nights: Nights(night_hours, spans_for_cut_outs(timeline), on_wall),
    costs,
    sensors_with_gaps: with_gaps.map(sensor => sensor.name),
    needs_silent_day: with_gaps.any(sensor => sensor.needs_silence_of(day)),
    needs_three_silent_days: with_gaps.any(sensor => sensor.needs_silence_of(3 * day)),
  }
}
