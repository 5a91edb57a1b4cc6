// One sensor's log, and what it does and doesn't vouch for. Times are seconds since 1970.
import json { Json }
import ./evidence {
  ends_open, ever_says_off, has_event_at, has_line_inside, has_sure_event_at, is_event, value_at,
  value_of,
}

pub const minute = 60
pub const hour = 3600
pub const day = 86_400

// The range ends with the year 9998, so that a time near any reading still has a date.
pub type Second = Int where 0 <= it < 253_370_764_800

pub table Kind | label: Str {
  motion       | "Motion"
  door         | "Door"
  brightness   | "Brightness"
  unused       | "Not used"
}

// The value is in lux, or is 0 for no motion or a shut door. It's none if the sensor was offline.
// A number above 0 and below 1 is a 0 that `is_fraction`, whose meaning depends on the sensor's
// kind.
pub data Reading { at: Second, value: Int?, is_fraction: Bool = false }
pub Reading is Json { omits_defaults = true }

// A fraction is dark as a brightness, but is neither yes nor no for motion or a door.
fn Reading.value_as(self, kind: Kind) -> Int? {
  claim result == value_of(self, kind)

  if @is_fraction and kind is :motion | :door { none } else { @value }
}

pub type Sensor {
  pub readonly name: Text,
  pub room: Text,
  pub readonly kind: Kind,
  // The longest silence, in seconds, that still means that nothing changed.
  pub patience: Int,
  pub readonly readings: List<Reading> = [],
}
  claim every i in 1..@readings.size { @readings[i - 1].at <= @readings[i].at }

pub Sensor is Json

// A span includes its first second, and not its last.
pub data Span { from: Int, to: Int }

// A door can stay shut all day, while the other sensors usually check in every hour or so.
fn usual_patience(kind: Kind) -> Int {
  if kind == :door { day } else { 2 * hour }
}

pub fn Sensor.new(name: Str, room: Str, kind: Kind) -> Sensor {
  Sensor { name, room, kind, patience: usual_patience(kind) }
}

pub fn Sensor.set_kind(edit self, kind: Kind) {
  claim identical(self, Sensor { ..old self, kind, patience: @patience })

  // Only a door gets a day of silence unasked. No other limit changes, and none is ever raised.
  spec had_usual_limit = old @kind == :door and old @patience == 24 * hour
  claim @patience == (if had_usual_limit and kind != :door { 2 * hour } else { old @patience })

  if @patience == usual_patience(@kind) { @patience = min(@patience, usual_patience(kind)) }
  @kind = kind
}

// Whether a line of motion means motion until the next line. If the sensor never says "off", each
// counts for its own second, and then means stillness.
pub fn Sensor.has_lasting_motion(self) -> Bool {
  claim result == (@kind == :motion and ever_says_off(self))

  @kind == :motion and @readings.any(reading => reading.value_as(@kind) == 0)
}

// Whether a line with this value and the very next line enclose the span, and are close together.
pub spec fn vouches(sensor: Sensor, from: Int, to: Int, value: Int) -> Bool {
  any i in 1..sensor.readings.size {
    value_of(sensor.readings[i - 1], sensor.kind) == value
      and sensor.readings[i - 1].at <= from
      and to <= sensor.readings[i].at
      and sensor.readings[i].at - sensor.readings[i - 1].at <= sensor.patience
  }
}

// What the sensor read during a span that has no line inside it. In a gap, this is none.
pub fn Sensor.value_over(self, from: Int, to: Int) -> Int? {
  claim if result is some(value) { vouches(self, from, to, value) }
  claim if not has_line_inside(self, from, to) {
    every at in from..to { result == value_at(self, at) }
  }

  next = @readings.partition_point(reading => reading.at <= from)
  if next == 0 or next == @readings.size { return none }
  (earlier, later) = (@readings[next - 1], @readings[next])
  if to > later.at or later.at - earlier.at > @patience { return none }
  earlier.value_as(@kind)
}

// Every gap from the first line of the sensor's room to the last. `sensors` may have those of other
// rooms too. One that isn't used is no part of its room.
pub fn Sensor.gaps_in_room(self, sensors: [Sensor]) -> List<Span> {
  if @kind == :unused { return @gaps_between_lines() }
  own = @extent() else return []
  var from = own.from, to = own.to
  for other in sensors {
    if other.room != @room or other.kind == :unused { continue }
    extent = other.extent() else continue
    from = min(from, extent.from)
    to = max(to, extent.to)
  }

  var gaps = List<Span>()
  add_span(edit gaps, from, own.from)
  for gap in @gaps_between_lines() { add_span(edit gaps, gap.from, gap.to) }
  add_span(edit gaps, own.to, to)
  gaps
}

fn Sensor.extent(self) -> Span? {
  Span { from: try @readings.first()?.at, to: try @readings.last()?.at }
}

// All of a long silence is a gap, since nobody knows how early in it the sensor stopped.
pub fn Sensor.gaps_between_lines(self) -> List<Span> {
  var gaps = List<Span>()
  for i in 1..@readings.size {
    (from, to) = (@readings[i - 1].at, @readings[i].at)
    if @readings[i - 1].value_as(@kind) is none or to - from > @patience {
      add_span(edit gaps, from, to)
    }
  }

  gaps
}

// A sensor that only reports changes can be silent all day, and still be working.
pub fn Sensor.allow_silent_day(edit self) {
  claim identical(self, Sensor { ..old self, patience: @patience })
  claim @patience == (if @kind == :unused { old @patience } else { max(old @patience, 24 * hour) })

  if @kind != :unused and @patience < day { @patience = day }
}

// Whether allowing so long a silence would close a gap of a sensor in use, or a part of one.
pub fn Sensor.needs_silence_of(self, seconds: Int) -> Bool {
  allowed = Sensor { ..self, patience: max(@patience, seconds) }
  @kind != :unused and allowed.gaps_between_lines() != @gaps_between_lines()
}

// Adds a span after the others, and joins it to the last one if they touch.
pub fn add_span(edit spans: List<Span>, from: Int, to: Int) {
  if from >= to { return }
  if spans.last()?.to == from {
    spans[spans.size - 1].to = to
  } else {
    spans.push(Span { from, to })
  }
}

// The seconds at which motion was reported or the door may have been opened. A door that reports
// that it's still open hasn't been opened again.
pub fn Sensor.triggers(self) -> List<Int> {
  claim every at: Int { result.has(at) == has_event_at(self, at) }

  var triggers = List<Int>(), was_on = false
  for i, reading in @readings {
    invariant was_on == ends_open(@readings[..i], @kind)

    is_on = (reading.value_as(@kind) else continue) != 0
    if is_on and (@kind == :motion or (@kind == :door and not was_on)) { triggers.push(reading.at) }
    was_on = is_on
  }

  triggers
}

// Those that no gap puts in doubt. A door that's open after one may have been opened during it.
pub fn Sensor.sure_triggers(self) -> List<Int> {
  claim every at: Int { result.has(at) == has_sure_event_at(self, at) }

  if @kind != :door { return @triggers() }
  var openings = List<Int>()
  for i in 1..@readings.size {
    (earlier, later) = (@readings[i - 1], @readings[i])
    is_opening = earlier.value_as(@kind) == 0 and (later.value_as(@kind) else 0) != 0
    if is_opening and later.at - earlier.at <= @patience { openings.push(later.at) }
  }

  openings
}

// New lines replace the old ones of the same second, so a log that's pasted twice counts once.
pub fn Sensor.with_readings(self, added: [Reading]) -> Sensor {
  claim every line: Reading {
    result.readings.has(line)
      == (added.has(line) or (@readings.has(line) and every other in added { other.at != line.at }))
  }

  seconds = Set.of(added.map(reading => reading.at))
  var readings = @readings.filter(reading => not seconds.has(reading.at))
  readings.extend(added)
  readings.sort_by(reading => reading.at)
  Sensor { ..self, readings }
}
