import ./fixtures {
  Layout, Sketch, logged, offline, plain_activity, plain_gap, plain_hours, plain_lux, plain_seconds,
  plain_value,
}
import ./sensor { Reading, hour }

fn activities(sensors: [Sensor]) -> Text {
  Timeline(sensors).stretches.map(it => "{it.from}-{it.to} {it.activity.name}").join(", ")
}

test "an offline motion sensor leaves the room unknown, and not still" {
  motion = logged(:motion, [(0, 1), (5, 0), (10, offline), (20, 0), (30, 0)])
  expect activities([motion]) == "0-1 active, 1-5 active, 5-10 still, 10-20 unknown, 20-30 still"
}

test "one sensor's motion counts during another's gap, but its stillness doesn't" {
  sensors = [logged(:motion, [(0, 1), (5, 0), (20, 0)]), logged(:motion, [(10, 0), (20, 0)])]
  expect activities(sensors) == "0-1 active, 1-5 active, 5-10 unknown, 10-20 still"
}

test "a door is active as it opens, and its gap leaves the room unknown" {
  door = logged(:door, [(0, 0), (5, 1), (10, offline), (20, 0)])
  expect activities([logged(:motion, [(0, 0), (20, 0)]), door])
    == "0-5 still, 5-6 active, 6-10 still, 10-20 unknown"
}

test "a room with no motion sensor is never still" {
  expect activities([logged(:door, [(0, 0), (9, 0)])]) == "0-9 unknown"
}

test "motion that starts and stops in one second isn't lost" {
  expect activities([logged(:motion, [(0, 0), (5, 1), (5, 0), (9, 0)])])
    == "0-5 still, 5-6 active, 6-9 still"
}

test "a sensor that isn't used changes nothing" {
  motion = logged(:motion, [(10, 0), (20, 0)])
  expect Timeline([motion, logged(:unused, [(0, 1), (15, offline)])]) == Timeline([motion])
}

test "the darkest sensor counts, and a gap in either hides the brightness" {
  desk = logged(:brightness, [(0, 40), (10, 5), (30, 5)])
  window = logged(:brightness, [(0, 20), (20, offline), (30, 1)])
  expect Timeline([desk, window]).stretches.map(it => it.lux) == [some(20), some(5), none]
}

test "the timeline says of each second what the logs do" (layout: Layout) {
  sensors = layout.sensors()
  seconds = Timeline(sensors).stretches.flat_map(it => {
    List.filled_by(it.to - it.from, i => (it.from + i, it.activity, it.lux, it.has_gap))
  })

  expect seconds == plain_seconds(sensors).map(at => {
    (at, plain_activity(sensors, at), plain_lux(sensors, at), plain_gap(sensors, at))
  })
}

test "a sensor that never says off reads as if it said so after each movement" (layout: Layout) {
  sensors = layout.sensors()
  spelled_out = sensors.map(sensor => {
    says_off = sensor.readings.any(line => line.value == 0 and not line.is_fraction)
    if sensor.kind != :motion or says_off { return copy sensor }
    sensor.with_readings(sensor.readings.flat_map(line => {
      [line, Reading { ..line, value: line.value.map(_ => 0) }]
    }))
  })

  expect Timeline(sensors) == Timeline(spelled_out)
}

test "a window cuts the stretches at its edges" {
  timeline = Timeline([logged(:motion, [(0, 0), (10, 0), (20, 0), (30, 0)])])
  expect timeline.within(Span { from: 5, to: 20 }).map(it => (it.from, it.to))
    == [(5, 10), (10, 20)]
  expect timeline.within(Span { from: 30, to: 40 }).is_empty()
  expect timeline.position_of(10) == 1 and timeline.position_of(30) is none
}

test "logged time has one day of a longer gap, and all of a silence that the limits allow" {
  lines = [(0, 0), (10, 1), (10 + day, 1), (11 + 2 * day, 0), (20 + 2 * day, 1)]
  expect Timeline([logged(:motion, lines, patience: hour)]).logged_seconds == 2 * day + 19
  expect Timeline([logged(:motion, lines, patience: 3 * day)]).logged_seconds == 2 * day + 20
}

test "logged time matches a count of each hour" (sketches: List<Sketch>) {
  sensors = sketches.map(sketch => sketch.sensor())
  used = sensors.filter(sensor => sensor.kind != :unused)
  times = used.flat_map(sensor => sensor.readings.map(reading => Int(reading.at)))
  hours = plain_hours(sensors).count(at => {
    silent_for = at - (times.filter(it => it <= at).max() else at)
    not (silent_for >= day and used.any(sensor => plain_value(sensor, at) is none))
  })

  expect Timeline(sensors).logged_seconds == hours * hour
}
