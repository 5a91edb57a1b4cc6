// Short ways to write the logs that tests use, and a slow replay to compare with.
import ./lamp { Light, Setting }
import ./sensor { Kind, Reading, Sensor, day, hour }

pub const offline = -1

// A sensor whose lines are each a second and a value.
pub fn logged(kind: Kind, lines: [(Int, Int)], patience: Int = day) -> Sensor {
  readings =
    lines.map(((at, value)) => Reading { at, value: if value != offline { value } else { none } })
  var sensor = Sensor(kind.name, "Study", kind)
  sensor.patience = patience
  sensor.with_readings(readings)
}

pub type Wait = Int where 1 <= it <= 7
pub type State = Int where offline <= it <= 1
pub type Lux = Int where offline <= it <= 3

// What both of a room's sensors report, and how long after their last reports.
pub data Step { wait: Wait, motion: State, lux: Lux }

const step_patience = 6

// A motion sensor and then a brightness sensor.
pub fn sensors_of(steps: [Step]) -> List<Sensor> {
  var motion = List<(Int, Int)>(), lux = List<(Int, Int)>(), at = 0
  for step in steps {
    at += step.wait
    motion.push((at, step.motion))
    lux.push((at, step.lux))
  }

  [logged(:motion, motion, step_patience), logged(:brightness, lux, step_patience)]
}

pub type Hour = Int where 0 <= it <= 80

pub table Limit | seconds: Int {
  two_hours     | 2 * hour
  one_day       | day
  three_days    | 3 * day
}

// A sensor of any kind, whose lines are on the hour and needn't start or stop when the others do.
pub data Sketch { kind: Kind, limit: Limit, line: (Hour, State), more_lines: List<(Hour, State)> }

pub fn Sketch.sensor(self) -> Sensor {
  lines = (@more_lines + [@line]).map(((at, value)) => (at * hour, Int(value)))
  logged(@kind, lines, @limit.seconds)
}

// The start of each hour from the first line of the sensors in use to their last.
pub fn plain_hours(sensors: [Sensor]) -> List<Int> {
  lines = sensors.filter(it => it.kind != :unused).flat_map(it => it.readings)
  List.filled_by(80, i => i * hour).filter(at => {
    lines.any(line => line.at <= at) and lines.any(line => line.at > at)
  })
}

pub fn plain_value(sensor: Sensor, at: Int) -> Int? {
  earlier = try sensor.readings.last_where(reading => reading.at <= at)
  later = try sensor.readings.first_where(reading => reading.at > at)
  if later.at - earlier.at <= sensor.patience { earlier.value } else { none }
}

pub fn plain_light(sensors: [Sensor], setting: Setting) -> List<Light> {
  plain_timers(sensors, setting).map(((least, most)) => {
    if least > 0 { Light.on } else if most > 0 { Light.unknown } else { Light.off }
  })
}

// Two countdowns at each second from 0, for the sensors of `sensors_of`. One fills the gaps with a
// bright, empty room, and the other with a dark, busy one.
pub fn plain_timers(sensors: [Sensor], setting: Setting) -> List<(Int, Int)> {
  lines = sensors[0].readings
  var timers = List<(Int, Int)>(), least = 0, most = 0
  last = lines.last() else return []

  // Motion that's reported by the very last line still counts for its own second.
  for at in 0..(if last.value == 1 { last.at + 1 } else { last.at }) {
    is_reported = lines.has(Reading { at, value: 1 })
    motion = if is_reported { some(1) } else { plain_value(sensors[0], at) }
    (lux, threshold) = (plain_value(sensors[1], at), setting.threshold else 1000)
    if motion == 1 and ((lux else 999) < threshold or least > 0) { least = setting.timeout + 1 }
    if motion != 0 and ((lux else 0) < threshold or most > 0) { most = setting.timeout + 1 }
    timers.push((max(least, 0), max(most, 0)))
    least -= 1
    most -= 1
  }

  timers
}
