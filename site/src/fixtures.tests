// Short ways to write the logs that tests use, and a slow replay to compare with.
import ./lamp { Light, Setting }
import ./sensor { Kind, Reading, Sensor, day, hour }
import ./timeline { Activity }

pub const offline = -1

// This stands for a number above 0 and below 1.
const fraction = -2

// A sensor whose lines are each a second and a value.
pub fn logged(kind: Kind, lines: [(Int, Int)], patience: Int = day) -> Sensor {
  readings = lines.map(((at, value)) => Reading {
    at,
    value: if value != offline { max(value, 0) } else { none },
    is_fraction: value == fraction,
  })

  var sensor = Sensor(kind.name, "Study", kind)
  sensor.patience = patience
  sensor.with_readings(readings)
}

pub type Wait = Int where 1 <= it <= 7
pub type State = Int where offline <= it <= 1
pub type Lux = Int where fraction <= it <= 3

// What both of a room's sensors report, and how long after their last reports.
pub data Step { wait: Wait, motion: State, lux: Lux }

const step_patience = 6

// A motion sensor and then a brightness sensor.
pub fn sensors_of(steps: [Step]) -> List<Sensor> {
  var motion = List<(Int, Int)>(), lux = List<(Int, Int)>(), at = 0
  for step in steps {
    at += step.wait
    motion.push((at, step.motion))
    lux.push((at, step.lux))
  }

  [logged(:motion, motion, step_patience), logged(:brightness, lux, step_patience)]
}

pub type Tick = Int where 0 <= it <= 40
pub type Patience = Int where 3 <= it <= 20

// A burst of lines in one second, of which `first` is written first.
pub data Burst { at: Tick, first: Lux?, last: Lux }

// A sensor's own log. A `steady` one runs from the first tick to the last and may be silent for all
// of that, since a room with several sensors would otherwise be nearly all gaps.
pub type Manner = steady | steady_and_silent | fitful(Patience) | never_off(Patience)
pub data Track { manner: Manner, bursts: List<Burst> }

fn Track.sensor(self, kind: Kind) -> Sensor {
  lines = @bursts.flat_map(burst => {
    [burst.first, burst.last].filter_map(value => (Int(burst.at), Int(try value)))
  })

  match @manner {
    :steady => logged(kind, [(0, 0)] + lines + [(40, 0)])
    :steady_and_silent => logged(kind, [(0, 0), (40, 0)] + lines.filter(line => line.1 != offline))
    :fitful(patience) => logged(kind, lines, patience)
    :never_off(patience) =>
      logged(kind, [(0, 1)] + lines.filter(line => line.1 != 0) + [(40, 1)], patience)
  }
}

pub type Others = List<(Kind, Track)> where it.size <= 3

// A room whose sensors each report when they like. Any kind can be missing or come twice, apart
// from the motion sensor that makes it a room.
pub data Layout { motion: Track, door: Track?, brightness: Track?, others: Others }

pub fn Layout.sensors(self) -> List<Sensor> {
  usual = [(Kind.door, @door), (Kind.motion, @motion), (Kind.brightness, @brightness)]
  usual.filter_map(((kind, track)) => track?.sensor(kind))
    + @others.map(((kind, track)) => track.sensor(kind))
}

pub type Hour = Int where 0 <= it <= 80

pub table Limit | seconds: Int {
  two_hours     | 2 * hour
  one_day       | day
  three_days    | 3 * day
}

// A sensor of any kind, whose lines are on the hour and needn't start or stop when the others do.
pub data Sketch { kind: Kind, limit: Limit, line: (Hour, State), more_lines: List<(Hour, State)> }

pub fn Sketch.sensor(self) -> Sensor {
  lines = (@more_lines + [@line]).map(((at, value)) => (at * hour, Int(value)))
  logged(@kind, lines, @limit.seconds)
}

// The start of each hour from the first line of the sensors in use to their last.
pub fn plain_hours(sensors: [Sensor]) -> List<Int> {
  lines = sensors.filter(it => it.kind != :unused).flat_map(it => it.readings)
  List.filled_by(80, i => i * hour).filter(at => {
    lines.any(line => line.at <= at) and lines.any(line => line.at > at)
  })
}

fn plain_line(sensor: Sensor, line: Reading) -> Int? {
  if not line.is_fraction { return line.value }
  if sensor.kind == :motion or sensor.kind == :door { none } else { 0 }
}

pub fn plain_value(sensor: Sensor, at: Int) -> Int? {
  earlier = try sensor.readings.last_where(reading => reading.at <= at)
  later = try sensor.readings.first_where(reading => reading.at > at)
  if later.at - earlier.at <= sensor.patience { plain_line(sensor, earlier) } else { none }
}

pub fn plain_light(sensors: [Sensor], setting: Setting) -> List<Light> {
  plain_timers(sensors, setting).map(((least, most)) => {
    if least > 0 { Light.on } else if most > 0 { Light.unknown } else { Light.off }
  })
}

// Motion that's reported counts for its own second, whatever the next line says. So does a door
// that's reported open, unless the last that was known of it was that it's open.
fn plain_event(sensor: Sensor, at: Int) -> Bool {
  List.filled_by(sensor.readings.size, i => i).any(i => {
    line = sensor.readings[i]
    was_open = (sensor.readings[..i].filter_map(it => plain_line(sensor, it)).last() else 0) > 0
    line.at == at
      and (plain_line(sensor, line) else 0) > 0
      and (sensor.kind == :motion or (sensor.kind == :door and not was_open))
  })
}

// Whether a motion sensor reports motion in this second, or a door goes from shut to open in it.
fn plain_sure_event(sensor: Sensor, at: Int) -> Bool {
  values = [plain_value(sensor, at - 1)]
    + sensor.readings.filter(line => line.at == at).map(line => plain_line(sensor, line))
  List.filled_by(values.size - 1, i => (values[i], values[i + 1] else 0)).any(((was, now)) => {
    now > 0 and (sensor.kind == :motion or (sensor.kind == :door and was == 0))
  })
}

fn plain_values(sensors: [Sensor], kind: Kind, at: Int) -> List<Int?> {
  sensors.filter(it => it.kind == kind).map(it => plain_value(it, at))
}

pub fn plain_activity(sensors: [Sensor], at: Int) -> Activity {
  (motion, doors) = (plain_values(sensors, :motion, at), plain_values(sensors, :door, at))
  with_off = sensors.filter(sensor => sensor.readings.any(line => plain_line(sensor, line) == 0))
  is_moving = plain_values(with_off, :motion, at).any(it => (it else 0) > 0)
  if is_moving or sensors.any(it => plain_sure_event(it, at)) { return :active }
  if sensors.any(it => plain_event(it, at)) { return :unknown }
  if motion.is_empty() or motion.has(none) or doors.has(none) { :unknown } else { :still }
}

pub fn plain_lux(sensors: [Sensor], at: Int) -> Int? {
  values = plain_values(sensors, :brightness, at)
  if values.has(none) { none } else { values.filter_map(it => it).min() }
}

pub fn plain_gap(sensors: [Sensor], at: Int) -> Bool {
  sensors.any(it => it.kind != :unused and plain_value(it, at) is none)
}

// Each second from the first line of the sensors in use to their last. That one is included only
// if something may have happened in it.
pub fn plain_seconds(sensors: [Sensor]) -> List<Int> {
  times = sensors.filter(it => it.kind != :unused).flat_map(it => it.readings).map(it => Int(it.at))
  (some(first), some(last)) = (times.min(), times.max()) else return []
  end = if sensors.any(it => plain_event(it, last)) { last + 1 } else { last }
  List.filled_by(end - first, i => first + i)
}

// Two countdowns at each second from 0. One fills the gaps with a bright, empty room, and the other
// with a dark, busy one. The time before the logs is a gap like any other.
pub fn plain_timers(sensors: [Sensor], setting: Setting) -> List<(Int, Int)> {
  var timers = List<(Int, Int)>(), least = 0, most = setting.timeout
  last = plain_seconds(sensors).last() else return []
  threshold = setting.threshold else 1000
  for at in 0..=last {
    (activity, lux) = (plain_activity(sensors, at), plain_lux(sensors, at))
    if activity == :active and ((lux else 999) < threshold or least > 0) {
      least = setting.timeout + 1
    }

    if activity != :still and ((lux else 0) < threshold or most > 0) { most = setting.timeout + 1 }
    timers.push((max(least, 0), max(most, 0)))
    least -= 1
    most -= 1
  }

  timers
}
