// Finds the cut-outs: the seconds at which the light goes out, though activity is about to follow.
import ./evidence { activity_at, is_lux_at }
import ./extremes {
  busy_lasts_longer, light_between_extremes, out_after_stillness, stretch_follows_logs,
  stretch_over, stretches_are_in_order, timer, timers_through,
}
import ./lamp { Lamp, Light, Mode, Setting, light_in_mode }
import ./night { Nights }
import ./sensor { Sensor, Span, day, minute }
import ./timeline { Stretch, Timeline, is_faithful }
import ./usable { boundary, is_lamp_at }

part proofs/cut_outs

// Activity that comes this long after the light goes out is too late to count.
const too_late = 10 * minute

// The rule as README.md gives it. The 600 seconds are written again on purpose.
pub spec fn is_cut_out(
  timeline: Timeline,
  by_day: Mode,
  by_night: Mode,
  nights: Nights,
  at: Int,
) -> Bool {
  light_in_part(timeline, by_day, by_night, nights, at - 1) == :on
    and light_in_part(timeline, by_day, by_night, nights, at) == :off
    and is_followed_by_activity(timeline, at)
}

spec fn is_followed_by_activity(timeline: Timeline, at: Int) -> Bool {
  any second in at..at + 600 { stretch_over(timeline, second)?.activity == :active }
}

spec fn light_in_part(
  timeline: Timeline,
  by_day: Mode,
  by_night: Mode,
  nights: Nights,
  at: Int,
) -> Light {
  light_under(timeline, if nights.has(at) { by_night } else { by_day }, at)
}

spec fn light_under(timeline: Timeline, mode: Mode, at: Int) -> Light {
  if mode is some(setting) { light_between_extremes(timeline, setting, at) } else { :off }
}

// Each part is replayed as if its mode had been in force all along, and they change over at once.
pub fn find_cut_outs(
  timeline: Timeline,
  by_day: Mode,
  by_night: Mode,
  nights: Nights,
) -> List<Int> {
  // It has every cut-out and nothing else, each once and from the earliest.
  claim every at: Int {
    result.has(at) == is_cut_out(timeline, by_day, by_night, nights, at)
  }

  claim every i in 1..result.size { result[i - 1] < result[i] }

  start = timeline.extent()?.from else 0
  var day_lamp = first_lamp(by_day, start), night_lamp = first_lamp(by_night, start)
  var found = List<Int>(), was_on = false
  proof none_outside_logs(timeline, by_day, by_night, nights)
  for n, stretch in timeline.stretches {
    invariant is_replayed_to(day_lamp, timeline, by_day, boundary(timeline, n))
    invariant is_replayed_to(night_lamp, timeline, by_night, boundary(timeline, n))
    invariant was_on
      == (light_in_part(timeline, by_day, by_night, nights, boundary(timeline, n) - 1) == :on)

    // Each cut-out before this stretch has been found.
    invariant are_found_before(found, timeline, by_day, by_night, nights, boundary(timeline, n))

    if by_day is some(setting) {
      proof timers_through(timeline, setting, n, stretch.to)
      day_lamp.advance(setting, stretch)
    }

    if by_night is some(setting) {
      proof timers_through(timeline, setting, n, stretch.to)
      night_lamp.advance(setting, stretch)
    }

    var at = stretch.from
    while at < stretch.to {
      invariant was_on == (light_in_part(timeline, by_day, by_night, nights, at - 1) == :on)
      invariant are_found_before(found, timeline, by_day, by_night, nights, at)

      (part, end) = nights.run_from(at, stretch.to)
      lamp = if part == :day { day_lamp } else { night_lamp }
      proof lamp_tells_run(lamp, timeline, by_day, by_night, nights, n, at, end)
      if was_on and lamp.light(at) == :off and is_activity_coming(timeline, at) { found.push(at) }

      // Within a stretch and a part, a light that isn't on can't come on.
      was_on = lamp.light(at) == :on
      at = if was_on { min(lamp.surely_until, end) } else { end }
    }
  }

  found
}

// A light that stays off has a timer that has already run out.
fn first_lamp(mode: Mode, start: Int) -> Lamp {
  Lamp(mode else return Lamp { surely_until: start, maybe_until: start }, start)
}

fn is_activity_coming(timeline: Timeline, at: Int) -> Bool {
  claim result == is_followed_by_activity(timeline, at)

  proof activity_is_in_a_stretch(timeline, at)
  timeline.within(Span { from: at, to: at + too_late }).any(it => it.activity == :active)
}

// Nothing is counted on a guess about a gap: the light is surely on and then surely off, and the
// sensors' own lines show the activity.
pub proof fn no_gap_is_a_cut_out(
  sensors: [Sensor],
  timeline: Timeline,
  by_day: Mode,
  by_night: Mode,
  nights: Nights,
  at: Int,
) {
  require every stretch in timeline.stretches { is_faithful(stretch, sensors) }
  require is_cut_out(timeline, by_day, by_night, nights, at)
  claim light_in_mode(timeline, if nights.has(at - 1) { by_night } else { by_day }, at - 1) == :on
  claim light_in_mode(timeline, if nights.has(at) { by_night } else { by_day }, at) == :off
  claim any second in at..at + 600 { activity_at(sensors, second) == :active }
}

// Nobody is told "never" who moved in the dark, sat still until the light was out, and moved again
// within 10 minutes.
pub proof fn no_reader_is_missed(
  sensors: [Sensor],
  timeline: Timeline,
  setting: Setting,
  nights: Nights,
  moved: Int,
  again: Int,
  lux: Int?,
) {
  spec out = moved + 1 + setting.timeout

  require every stretch in timeline.stretches { is_faithful(stretch, sensors) }
  require timeline.start() <= moved and again < timeline.end() and out < again < out + 600
  require activity_at(sensors, moved) == :active and activity_at(sensors, again) == :active
  require is_lux_at(sensors, moved, lux) and setting.is_surely_dark(lux)
  require every at in moved + 1..again { activity_at(sensors, at) == :still }

  claim is_cut_out(timeline, setting, setting, nights, out)

  stretch_follows_logs(sensors, timeline, moved)
  stretch_follows_logs(sensors, timeline, again)
  timer_never_goes_back(timeline, setting, moved + 1, out)
  busy_lasts_longer(timeline, setting, out)
  out_after_stillness(sensors, timeline, setting, moved + 1, out + 1)
}

// No timeout is over a day, so nothing goes out on anyone in a stretch of over two days with no
// sure activity. In any other it can, even in a gap, since the switch can put the light out there.
pub fn can_have_cut_out(stretch: Stretch) -> Bool {
  stretch.activity == :active or stretch.to - stretch.from <= 2 * day
}
