// Turns a log's text into sensors, each with its lines in order, and reports the lines that went
// wrong.
import ./log_line { Line, read_line, sensors_in }
import ./log_value { Value }
import ./sensor { Reading, Second, Sensor, hour, minute }
import ./sensor_name { guess_kind, guess_room }

pub table Fault | advice: Str {
  no_time       | "has no time such as 2027-01-05 21:14:00, so it's left out"
  no_sensor     | "needs both a sensor and a value, so it's left out"
  odd_value     | "has a value that can't be read, so it starts a gap"
}

pub data Problem { key line_number: Int, text: Text, fault: Fault }

// `above_one` names the sensors that have a number above 1, which rounding may have hidden.
pub data Log { sensors: List<Sensor>, above_one: Set<Text>, problems: List<Problem> }

// A line's time, and the later one that it may mean in the hour that repeats when the clocks go
// back.
data Written { at: Second, or_later: Second, value: Value }

// Clocks only change on the quarter hour, so one offset does for all of it.
const offset_period = 15 * minute

// `offset_at` gives how many seconds the wall clock is ahead of UTC when it shows a time.
pub fn read_log(text: Str, offset_at: fn(Int) -> Int) -> Log {
  texts = text.lines().map(it => (it.strip_prefix("\u{feff}") else it).trim_start())
  lines = texts.map(it => read_line(it))
  names = sensors_in(lines)
  var written = Map<Text, List<Written>>(), problems = List<Problem>(), offsets = Map<Int, Int>()
  for index, line in lines {
    fault = add_line(edit written, line, names, wall => {
      period = wall.floor_div(offset_period)
      offset = offsets.get(period) else offset_at(wall)
      offsets[period] = offset
      offset
    }) else continue

    problems.push(Problem { line_number: index + 1, text: texts[index].first_bytes(80), fault })
  }

  var above_one = Set<Text>()
  for name, own in written {
    if own.any(line => line.value is :above_one(_)) { above_one.add(name) }
  }

  Log { sensors: written.map((name, own) => sensor_of(name, own)), above_one, problems }
}

fn add_line(
  edit written: Map<Text, List<Written>>,
  line: Line,
  names: Set<Text>,
  offset_at: fn(Int) -> Int,
) -> Fault? {
  entry = match line {
    :entry(found) => found
    :unsure(unsure) => unsure.entry_among(names) else return :no_sensor
    :remark => return none
    :no_time => return :no_time
    :no_sensor => return :no_sensor
  }

  (first, second) = match entry.stamp {
    :exact(time) => (time, time)
    :on_wall(wall) => (wall - offset_at(wall), wall - offset_at(wall + hour))
  }

  (some(at), some(or_later)) =
    (Second.of(first), Second.of(max(first, second))) else return :no_time

  // Dropping a line that can't be read would let the line before it speak for that time.
  written.get_or_insert(entry.sensor, []).push(Written { at, or_later, value: entry.value })
  if entry.value is :ambiguous | :unreadable { :odd_value } else { none }
}

// A log that has its newest line first is turned round, to keep the order within each second.
fn sensor_of(name: Str, take lines: List<Written>) -> Sensor {
  if runs_backward(lines) { lines.reverse() }
  var readings = List<Reading>()
  for line in lines {
    // A log that steps back within the repeated hour is on its second time through.
    is_repeat = readings.last() is some(last) and line.at < last.at <= line.or_later
    readings.push(Reading {
      at: if is_repeat { line.or_later } else { line.at },
      value: line.value.number(),
      is_fraction: line.value == :fraction,
    })
  }

  Sensor(name, guess_room(name), guess_kind(name)).with_readings(readings)
}

// It goes by most of the steps, since several logs may have been pasted in any order.
fn runs_backward(lines: [Written]) -> Bool {
  var forward = 0, backward = 0
  for i in 1..lines.size {
    if lines[i].at > lines[i - 1].at { forward += 1 }
    if lines[i].at < lines[i - 1].at { backward += 1 }
  }

  backward > forward
}
