import json
import ./fixtures { logged, offline }

test "a line holds until the next one, if that comes soon enough" {
  sensor = logged(:motion, [(100, 0), (700, 1), (1301, 0)], patience: 600)
  expect sensor.value_over(100, 700) == 0
  expect sensor.value_over(700, 701) is none
  expect sensor.gaps_between_lines() == [Span { from: 700, to: 1301 }]
}

test "nothing is known before the first line or after the last" {
  sensor = logged(:motion, [(100, 0), (200, 0)])
  expect sensor.value_over(99, 100) is none
  expect sensor.value_over(200, 201) is none
  expect logged(:motion, []).value_over(0, 1) is none
}

test "being offline is a gap, however short, and gaps that touch are one" {
  sensor = logged(:motion, [(0, 0), (10, offline), (12, offline), (15, 0), (20, 0)])
  expect sensor.value_over(10, 12) is none
  expect sensor.gaps_between_lines() == [Span { from: 10, to: 15 }]
}

test "a door triggers when it opens, and not while it stays open" {
  lines = [(0, 0), (10, 1), (20, 1), (25, offline), (28, 1), (30, 0), (40, 1)]
  expect logged(:door, lines).triggers() == [10, 40]
  expect logged(:motion, lines).triggers() == [10, 20, 28, 40]
  expect logged(:brightness, lines).triggers().is_empty()
}

test "a door that's first seen open, or is open after a gap, only may have opened then" {
  door = logged(:door, [(5, 1), (10, 0), (15, offline), (90, 1), (95, 0), (99, 1)])
  expect door.triggers() == [5, 90, 99] and door.sure_triggers() == [99]
}

test "adding the same lines again changes nothing" (readings: List<Reading>) {
  once = logged(:motion, [(5, 1)]).with_readings(readings)
  expect once.with_readings(readings) == once
}

test "a sensor that isn't used neither gets gaps from its room nor gives it any" {
  sensors = [logged(:motion, [(0, 0), (20, 0)]), logged(:unused, [(10, offline), (30, 0)])]
  expect sensors[0].gaps_in_room(sensors).is_empty()
  expect sensors[1].gaps_in_room(sensors) == [Span { from: 10, to: 30 }]
}

test "72 hours are only needed for a silence that they would cover" {
  (lines, is_needed) = each(
    ([(0, 0), (3 * day, 0)], true),
    ([(0, 0), (3 * day + 1, 0)], false),
    ([(0, offline), (2 * day, 0)], false),
  )

  expect logged(:motion, lines).needs_silence_of(3 * day) == is_needed
  expect not logged(:motion, lines, patience: 3 * day).needs_silence_of(each(day, 3 * day))
}

test "a silent day is only needed for a silence that it would cover" {
  (lines, is_needed) = each(
    ([(0, 0), (day, 0), (day + 1, 0)], true),
    ([(0, 0), (3 * hour, offline), (4 * hour, 0)], true),
    ([(0, 0), (day + 1, 0), (day + 2, 0)], false),
    ([(0, 0), (2 * hour, offline), (day, 0)], false),
  )

  expect logged(:motion, lines, patience: 2 * hour).needs_silence_of(day) == is_needed
  expect not logged(:unused, lines, patience: 2 * hour).needs_silence_of(day)
}

test "a sensor that was saved before fractions were kept still opens, and is saved the same" {
  saved = `{"name":"motion","room":"Study","kind":"motion","patience":7200,`
    + `"readings":[{"at":5,"value":0},{"at":9}]}`
  sensor = json.decode<Sensor>(saved)
  expect sensor == logged(:motion, [(5, 0), (9, offline)], patience: 2 * hour)
  expect json.encode(sensor) == saved
}
