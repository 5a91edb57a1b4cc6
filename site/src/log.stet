// Turns pasted logs into sensors, and guesses from each one's name what and where it is.
import ./log_line { read_line }
import ./sensor { Kind, Reading, Second, Sensor, hour, minute }

pub table Fault | advice: Str {
  no_time       | "has no time such as 2027-01-05 21:14:00, so it's left out"
  no_sensor     | "needs both a sensor and a value, so it's left out"
  odd_value     | "has a value that can't be read, so it starts a gap"
}

pub data Problem { key line_number: Int, text: Text, fault: Fault }
pub data Log { sensors: List<Sensor>, problems: List<Problem> }

// Clocks only change on the quarter hour, so one offset does for all of it.
const offset_period = 15 * minute

// `offset_at` gives how many seconds the wall clock is ahead of UTC when it shows a time.
pub fn read_log(text: Str, offset_at: fn(Int) -> Int) -> Log {
  var readings = Map<Text, List<Reading>>(), problems = List<Problem>(), offsets = Map<Int, Int>()
  for index, untrimmed in text.lines() {
    line = (untrimmed.strip_prefix("\u{feff}") else untrimmed).trim_start()
    if line.is_blank() or line.starts_with("#") { continue }
    fault = add_line(edit readings, line, wall => {
      period = wall.floor_div(offset_period)
      offset = offsets.get(period) else offset_at(wall)
      offsets[period] = offset
      offset
    }) else continue

    problems.push(Problem { line_number: index + 1, text: line.first_bytes(80), fault })
  }

  Log { sensors: readings.map((name, lines) => sensor_of(name, lines)), problems }
}

fn add_line(
  edit readings: Map<Text, List<Reading>>,
  line: Str,
  offset_at: fn(Int) -> Int,
) -> Fault? {
  entry = match read_line(line) {
    :entry(found) => found
    :heading => return none
    :no_time => return :no_time
    :no_sensor => return :no_sensor
  }

  at = Second.of(match entry.stamp {
    :exact(second) => second
    :on_wall(wall) => {
      // The hour before the clocks go back comes twice, and a log that steps back is on its second.
      first_time = wall - offset_at(wall)
      is_repeat = readings.get(entry.sensor) is some(earlier) and steps_back(earlier, first_time)
      if is_repeat { max(first_time, wall - offset_at(wall + hour)) } else { first_time }
    }
  }) else return :no_time

  // Dropping a line that can't be read would let the line before it speak for that time.
  value = if entry.value is :known(number) { some(number) } else { none }
  readings.get_or_insert(entry.sensor, []).push(Reading { at, value })
  if entry.value == :unreadable { :odd_value } else { none }
}

fn steps_back(earlier: [Reading], at: Int) -> Bool {
  earlier is [first, .., last] and first.at <= at < last.at
}

// A log that has its newest line first is turned round, to keep the order within each second.
fn sensor_of(name: Str, readings: [Reading]) -> Sensor {
  sensor = identify(name)
  is_newest_first = readings is [first, .., last] and first.at > last.at
  if is_newest_first {
    sensor.with_readings(readings.reversed())
  } else {
    sensor.with_readings(readings)
  }
}

fn kind_of(word: Str) -> Kind? {
  match word {
    "motion" | "movement" | "occupancy" | "presence" | "pir" => :motion
    "door" | "contact" | "opening" => :door
    "brightness" | "lux" | "illuminance" | "illumination" | "luminance" => :brightness
    "battery" | "temperature" | "humidity" | "voltage" | "linkquality" | "tamper" => :unused
    else => none
  }
}

// In "sensor.hall_motion_illuminance", the room comes before the first word that names a kind, and
// the last such word is the kind.
fn identify(name: Str) -> Sensor {
  words = words_of(name)
  kinds = words.filter_map(word => kind_of(word))
  first = words.find_where(word => kind_of(word) is not none) else words.size
  place = if first > 0 {
    words[..first].join(" ")
  } else {
    words.filter(it => kind_of(it) is none).join(" ")
  }

  Sensor(
    name,
    if place.is_empty() { "Home" } else { capitalized(place) },
    kinds.last() else :unused,
  )
}

fn words_of(name: Str) -> List<Text> {
  var spaced = name.lower_ascii()
  for mark in ["_", ".", "/", "-", ":"] { spaced = spaced.replace(mark, " ") }
  spaced = spaced.replace("light level", "lux")
  spaced.words().list().filter(word => word != "sensor" and word != "binary").map(word => "{word}")
}

fn capitalized(words: Str) -> Text {
  initial = words.first_bytes(1)
  initial.upper_ascii() + words[initial.size..]
}
