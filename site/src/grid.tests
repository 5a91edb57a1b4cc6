import ./fixtures { Layout, Sketch, Step, logged, offline, plain_gap, plain_timers, sensors_of }
import ./night { NightHours }
import ./sensor { Span, hour }

const one_minute = Setting { timeout: 60, threshold: none }

test "an unusual setting in use adds a row and a column" {
  expect settings_around(one_minute).size == 10 * 8
  odd = Setting { timeout: 240, threshold: 33 }
  expect settings_around(odd).size == 11 * 9
  expect settings_around(odd).count(setting => setting == odd) == 1
}

test "each setting comes once, row by row, with both axes in order" (current: Setting) {
  lux = logged(:brightness, [(0, 5), (9, 5)])
  costs = measure(Timeline([logged(:motion, [(0, 0), (9, 0)]), lux]), current, no_nights)
  places = costs.grid.map(
    it => (it.setting.threshold is none, it.setting.threshold else 0, Int(it.setting.timeout))
  )
  for i in 1..places.size { expect places[i - 1] < places[i] }
  for row in costs.grid.chunks(costs.timeouts().size) {
    expect row.map(it => it.setting.timeout) == costs.timeouts()
  }

  expect costs.current().setting == current
}

test "a gap doesn't water down the hours a day" {
  // The first 45 minutes are in doubt, which leaves 12 hours with one minute of motion.
  lines = [(0, 0), (3000, 1), (3060, 0), (45_900, offline), (each(45_901, 57_600), 0)]
  costs = measure(Timeline([logged(:motion, lines)]), one_minute, no_nights)
  expect costs.counted_seconds == 43_200
  expect costs.minutes_a_day(costs.current().lit_seconds) == 2 * 2
  longest = costs.grid[9]
  expect costs.extra_minutes(longest.lit_seconds) == 44 * 2
}

test "nor does a gap of a month, after logs that are long enough" {
  // That leaves four days, with seven minutes of motion.
  end = 2700 + 4 * day
  lines = [(0, 0), (3000, 1), (3420, 0), (2 * day, 0), (end, offline), (end + 30 * day, 0)]
  costs = measure(Timeline([logged(:motion, lines, patience: 3 * day)]), one_minute, no_nights)
  expect costs.minutes_a_day(costs.current().lit_seconds) == 2
}

test "under three quarters of the logged time gives no hours a day" {
  (offline_at, end) = each((6300, 6301), (6300, 50_000), (45_900, 57_601), (45_900, 200_000))
  lines = [(0, 0), (3000, 1), (3060, 0), (offline_at, offline), (end, 0)]
  costs = measure(Timeline([logged(:motion, lines)]), one_minute, no_nights)
  expect costs.counted_seconds == offline_at - 2700 and costs.is_patchy()
  expect costs.minutes_a_day(costs.current().lit_seconds) is none
    and costs.extra_minutes(costs.grid[9].lit_seconds) is none
}

test "two long logs aren't patchy, though they're over a week apart" {
  lines = [0, 10 * day].flat_map(start => List.filled_by(49, i => (start + i * hour, 0)))
  costs = measure(Timeline([logged(:motion, lines, patience: 2 * hour)]), one_minute, no_nights)
  expect costs.counted_seconds == 94 * hour + 30 * minute and costs.logged_seconds == 120 * hour
  expect not costs.is_patchy()
}

test "with no logs, there are no hours to give" {
  costs = measure(Timeline([]), one_minute, no_nights)
  expect costs.extra_minutes(costs.grid[0].lit_seconds) is none
}

test "the hours match a count of each second" (steps: List<Step>, layout: Layout) {
  sensors = each(sensors_of(steps), layout.sensors())
  settings = [Setting { timeout: 2, threshold: 2 }, Setting { timeout: 5, threshold: none }]
  (short, long) = (plain_timers(sensors, settings[0]), plain_timers(sensors, settings[1]))
  counted = List.filled_by(short.size, at => at).filter(at => {
    short[at].0 == short[at].1 and long[at].0 == long[at].1 and not plain_gap(sensors, at)
  })

  // This clock goes round in twelve seconds, of which the first four and the last are night.
  hours = NightHours { from: 11, to: 4 }
  nights =
    Nights(hours, List.filled_by(short.size, at => Span { from: at, to: at + 1 }), at => at % 12)
  at_night = counted.filter(at => at % 12 is 0..=3 | 11)
  costs = measure_each(Timeline(sensors), settings, settings[0], nights)
  expect costs.counted_seconds == counted.size
  expect costs.grid[0].lit_seconds == counted.count(at => short[at].0 > 0)
  expect costs.grid[1].lit_seconds == counted.count(at => long[at].0 > 0)
  for i, timers in [short, long] {
    lit_at_night = at_night.count(at => timers[at].0 > 0)
    expect costs.choices(:night)[i].lit_seconds == lit_at_night
    expect costs.choices(:day)[i].lit_seconds == costs.grid[i].lit_seconds - lit_at_night
  }
}

test "a room with no brightness sensor only tries the timeouts" {
  costs = measure(
    Timeline([logged(:motion, [(0, 0), (9, 0)])]),
    Setting { timeout: 60, threshold: 20 },
    no_nights,
  )
  expect costs.grid.size == 10 and costs.current().setting == one_minute
}

test "no more is lit than was counted, and no more is counted than was logged" (
  sketches: List<Sketch>,
) {
  costs = measure(Timeline(sketches.map(sketch => sketch.sensor())), one_minute, no_nights)
  expect costs.grid.all(it => 0 <= it.lit_seconds <= costs.counted_seconds <= costs.logged_seconds)
}

test "a patchy room stays patchy when a gap between its logs gets longer" (
  earlier: Sketch,
  later: Sketch,
) {
  lines = earlier.sensor().readings.map(it => (Int(it.at), it.value else offline))
  end = lines[lines.size - 1].0
  more_lines = later.sensor().readings.map(it => (Int(it.at), it.value else offline))
  var was_patchy = false
  for wait in [3 * hour, day, day + 1, 30 * day] {
    moved = more_lines.map(((at, value)) => (at - more_lines[0].0 + end + wait, value))
    costs =
      measure(Timeline([logged(:motion, lines + moved, patience: 2 * hour)]), one_minute, no_nights)
    expect costs.is_patchy() or not was_patchy
    was_patchy = costs.is_patchy()
  }
}
