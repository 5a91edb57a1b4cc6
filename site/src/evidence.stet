// What the logs say about one second, in the plainest terms. None of this is run. It's here so that
// the code that works a span at a time can claim to agree with it at every second.
import ./sensor { Kind, Reading, Sensor, day }
import ./timeline { Activity }

// For a motion sensor or a door, a number above 0 and below 1 says nothing.
pub spec fn value_of(line: Reading, kind: Kind) -> Int? {
  if kind is :brightness | :unused or not line.is_fraction { line.value } else { none }
}

// A line holds until the very next one, if that comes soon enough. In a gap, this is none.
pub spec fn value_at(sensor: Sensor, at: Int) -> Int? {
  earlier = try sensor.readings.last_where(line => line.at <= at)
  later = try sensor.readings.first_where(line => line.at > at)
  if later.at - earlier.at <= sensor.patience { value_of(earlier, sensor.kind) } else { none }
}

pub spec fn has_line_inside(sensor: Sensor, from: Int, to: Int) -> Bool {
  any line in sensor.readings { from < line.at < to }
}

spec fn is_on(value: Int?) -> Bool { value is not none and value != 0 }

// Whether the last of these lines that has a value says that the door is open.
pub spec fn ends_open(lines: [Reading], kind: Kind) -> Bool {
  last = lines.last() else return false
  value = value_of(last, kind)
  if value is none { ends_open(lines[..lines.size - 1], kind) } else { is_on(value) }
}

// Whether a line reports motion, or that a door has been opened by then.
pub spec fn is_event(sensor: Sensor, line: Int) -> Bool {
  0 <= line < sensor.readings.size
    and is_on(value_of(sensor.readings[line], sensor.kind))
    and (sensor.kind == :motion
      or (sensor.kind == :door and not ends_open(sensor.readings[..line], sensor.kind)))
}

pub spec fn has_event_at(sensor: Sensor, at: Int) -> Bool {
  any i, line in sensor.readings { line.at == at and is_event(sensor, i) }
}

// A door is only seen to open if the line before vouches that it was shut until then. Otherwise it
// may have been opened at any time in the gap.
pub spec fn is_sure_event(sensor: Sensor, line: Int) -> Bool {
  is_event(sensor, line)
    and (sensor.kind == :motion
      or (line > 0
        and value_of(sensor.readings[line - 1], sensor.kind) == 0
        and sensor.readings[line].at - sensor.readings[line - 1].at <= sensor.patience))
}

pub spec fn has_sure_event_at(sensor: Sensor, at: Int) -> Bool {
  any i, line in sensor.readings { line.at == at and is_sure_event(sensor, i) }
}

pub spec fn has_gap_at(sensors: [Sensor], at: Int) -> Bool {
  any sensor in sensors { sensor.kind != :unused and value_at(sensor, at) is none }
}

pub spec fn is_triggered_at(sensors: [Sensor], at: Int) -> Bool {
  any sensor in sensors { has_event_at(sensor, at) }
}

pub spec fn is_surely_triggered_at(sensors: [Sensor], at: Int) -> Bool {
  any sensor in sensors { has_sure_event_at(sensor, at) }
}

pub spec fn ever_says_off(sensor: Sensor) -> Bool {
  any line in sensor.readings { value_of(line, sensor.kind) == 0 }
}

// One sensor is enough to show activity, but it takes all the motion sensors and doors to show
// none. Motion only outlasts its own second if the sensor is one that says when it ends.
pub spec fn activity_at(sensors: [Sensor], at: Int) -> Activity {
  is_moving = any sensor in sensors {
    sensor.kind == :motion and ever_says_off(sensor) and is_on(value_at(sensor, at))
  }

  is_watched = (any sensor in sensors { sensor.kind == :motion }) and every sensor in sensors {
    if sensor.kind is :motion | :door { value_at(sensor, at) is not none }
  }

  if is_moving or is_surely_triggered_at(sensors, at) { return :active }
  if is_watched and not is_triggered_at(sensors, at) { :still } else { :unknown }
}

// The brightness is that of the darkest sensor. It's none if there isn't one, or any has a gap.
pub spec fn is_lux_at(sensors: [Sensor], at: Int, lux: Int?) -> Bool {
  if lux is some(darkest) {
    (any sensor in sensors {
      sensor.kind == :brightness and value_at(sensor, at) == darkest
    })
      and every sensor in sensors {
        if sensor.kind == :brightness { value_at(sensor, at) is some(other) and darkest <= other }
      }
  } else {
    (every sensor in sensors { sensor.kind != :brightness })
      or any sensor in sensors { sensor.kind == :brightness and value_at(sensor, at) is none }
  }
}

pub spec fn has_line_at(sensors: [Sensor], at: Int) -> Bool {
  any sensor in sensors {
    sensor.kind != :unused and any line in sensor.readings { line.at == at }
  }
}

// The logs run from their first line to their last, whose own second counts if it has an event.
pub spec fn logs_reach(sensors: [Sensor], at: Int) -> Bool {
  is_triggered_at(sensors, at)
    or ((any first: Int { first <= at and has_line_at(sensors, first) })
      and (any last: Int { at < last and has_line_at(sensors, last) }))
}

// A second is logged if it's between two lines, unless it's in a gap and no line is under a day
// old.
pub spec fn is_logged_at(sensors: [Sensor], at: Int) -> Bool {
  any earlier: Int {
    has_line_at(sensors, earlier) and any later: Int {
      has_line_at(sensors, later)
        and earlier <= at < later
        and (at - earlier < day or not has_gap_at(sensors, at))
    }
  }
}

// Every line is earlier than this, since its time is a `Second`.
pub const calendar_end = 253_370_764_800

pub spec fn logged_before(sensors: [Sensor], end: Int) -> Int {
  range_list(0, end).count(at => is_logged_at(sensors, at))
}
