// Finds the cut-outs: the seconds at which the light goes out, though activity is about to follow.
import ./extremes { light_between_extremes, stretch_over }
import ./lamp { Lamp, Light, Mode }
import ./night { Nights }
import ./sensor { Span, day, minute }
import ./timeline { Timeline, spans_where }

// Activity that comes this long after the light goes out is too late to count.
const too_late = 10 * minute

// The rule as README.md gives it. The 600 seconds are written again on purpose.
pub spec fn is_cut_out(
  timeline: Timeline,
  by_day: Mode,
  by_night: Mode,
  nights: Nights,
  at: Int,
) -> Bool {
  light_in_part(timeline, by_day, by_night, nights, at - 1) == :on
    and light_in_part(timeline, by_day, by_night, nights, at) == :off
    and any second in at..at + 600 { stretch_over(timeline, second)?.activity == :active }
}

spec fn light_in_part(
  timeline: Timeline,
  by_day: Mode,
  by_night: Mode,
  nights: Nights,
  at: Int,
) -> Light {
  setting = (if nights.has(at) { by_night } else { by_day }) else return :off
  light_between_extremes(timeline, setting, at)
}

// Each part is replayed as if its mode had been in force all along, and they change over at once.
pub fn find_cut_outs(
  timeline: Timeline,
  by_day: Mode,
  by_night: Mode,
  nights: Nights,
) -> List<Int> {
  // It has every cut-out and nothing else, each once and from the earliest.
  claim every at: Int {
    result.has(at) == is_cut_out(timeline, by_day, by_night, nights, at)
  }

  claim every i in 1..result.size { result[i - 1] < result[i] }

  start = timeline.extent()?.from else 0
  var day_lamp = first_lamp(by_day, start), night_lamp = first_lamp(by_night, start)
  var found = List<Int>(), was_on = false
  for stretch in timeline.stretches {
    if by_day is some(setting) { day_lamp.advance(setting, stretch) }
    if by_night is some(setting) { night_lamp.advance(setting, stretch) }
    var at = stretch.from
    while at < stretch.to {
      (part, end) = nights.run_from(at, stretch.to)
      lamp = if part == :day { day_lamp } else { night_lamp }
      if was_on and lamp.light(at) == :off and is_activity_coming(timeline, at) { found.push(at) }

      // Within a stretch and a part, a light that isn't on can't come on.
      was_on = lamp.light(at) == :on
      at = if was_on { min(lamp.surely_until, end) } else { end }
    }
  }

  found
}

// A light that stays off has a timer that has already run out.
fn first_lamp(mode: Mode, start: Int) -> Lamp {
  Lamp(mode else return Lamp { surely_until: start, maybe_until: start }, start)
}

fn is_activity_coming(timeline: Timeline, at: Int) -> Bool {
  timeline.within(Span { from: at, to: at + too_late }).any(it => it.activity == :active)
}

// Where it matters which seconds are night, since a room's logs may be centuries apart. No timeout
// is over a day, so nothing goes out on anyone in a stretch of over two days with no sure activity.
pub fn spans_for_cut_outs(timeline: Timeline) -> List<Span> {
  spans_where(timeline.stretches, it => it.activity == :active or it.to - it.from <= 2 * day)
}
