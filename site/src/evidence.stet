// What the logs say about one second, in the plainest terms. None of this is run. It's here so that
// the code that works a span at a time can claim to agree with it at every second.
import ./sensor { Reading, Sensor }

// A line holds until the very next one, if that comes soon enough. In a gap, this is none.
pub spec fn value_at(sensor: Sensor, at: Int) -> Int? {
  earlier = try sensor.readings.last_where(line => line.at <= at)
  later = try sensor.readings.first_where(line => line.at > at)
  if later.at - earlier.at <= sensor.patience { earlier.value } else { none }
}

pub spec fn has_line_inside(sensor: Sensor, from: Int, to: Int) -> Bool {
  any line in sensor.readings { from < line.at < to }
}

spec fn is_on(value: Int?) -> Bool { value is not none and value != 0 }

// Whether the last of these lines that has a value says that the door is open.
pub spec fn ends_open(lines: [Reading]) -> Bool {
  last = lines.last() else return false
  if last.value is none { ends_open(lines[..lines.size - 1]) } else { is_on(last.value) }
}

// Whether a line reports motion, or that a door has been opened.
pub spec fn is_event(sensor: Sensor, line: Int) -> Bool {
  0 <= line < sensor.readings.size
    and is_on(sensor.readings[line].value)
    and (sensor.kind == :motion
      or (sensor.kind == :door and not ends_open(sensor.readings[..line])))
}

pub spec fn has_event_at(sensor: Sensor, at: Int) -> Bool {
  any i, line in sensor.readings { line.at == at and is_event(sensor, i) }
}
