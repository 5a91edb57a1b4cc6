import ./fixtures { Layout, Step, plain_activity, plain_gap, plain_light, plain_lux, sensors_of }
import ./lamp { Setting, stays_off }
import ./night { NightHours }

fn covers(spans: [Span], at: Int) -> Bool { spans.any(span => span.from <= at < span.to) }

test "the light's lane matches a replay of each second" (
  steps: List<Step>,
  layout: Layout,
  start: u8,
) {
  sensors = each(sensors_of(steps), layout.sensors())
  setting = Setting { timeout: 4, threshold: 2 }
  window = Span { from: start % 20, to: start % 20 + 30 }
  (lane, expected) = (light(Timeline(sensors), setting, window), plain_light(sensors, setting))
  for at in window.from..window.to {
    expect covers(lane.marks, at) == (expected.get(at) == :on)
    expect covers(lane.gaps, at) == ((expected.get(at) else :unknown) == :unknown)
  }
}

test "the recommended lane matches a replay of each second's own part" (
  steps: List<Step>,
  layout: Layout,
  start: u8,
) {
  sensors = each(sensors_of(steps), layout.sensors())
  (by_day, long) = (Setting { timeout: 2, threshold: 2 }, Setting { timeout: 6, threshold: none })
  (by_night, window) = (each(some(long), stays_off), Span { from: start % 20, to: start % 20 + 30 })
  nights = Nights(NightHours { from: 15, to: 25 }, [window], at => at)
  lane = light_by_part(Timeline(sensors), by_day, by_night, nights, window)
  (day_lights, night_lights) = (plain_light(sensors, by_day), plain_light(sensors, long))
  for at in window.from..window.to {
    expected = if not (15 <= at < 25) {
      day_lights.get(at) else :unknown
    } else if by_night == stays_off {
      :off
    } else {
      night_lights.get(at) else :unknown
    }

    expect covers(lane.marks, at) == (expected == :on)
    expect covers(lane.gaps, at) == (expected == :unknown)
  }
}

test "the sensors' lanes show every gap, and all that happened" (layout: Layout, start: u8) {
  sensors = layout.sensors()
  (timeline, window) = (Timeline(sensors), Span { from: start % 20 - 2, to: start % 20 + 28 })
  (lane, unlit) = (activity(timeline, window), brightness_gaps(timeline, window))
  for at in window.from..window.to {
    expect covers(lane.marks, at) == (plain_activity(sensors, at) == :active)
    expect covers(lane.gaps, at) == (plain_activity(sensors, at) == :unknown)
    expect covers(unlit, at) == (plain_lux(sensors, at) is none)
    for door in sensors.filter(it => it.kind == :door) {
      expect covers(openings(door, window).marks, at) == (plain_activity([door], at) == :active)
      expect covers(openings(door, window).gaps, at) == plain_gap([door], at)
    }
  }
}
