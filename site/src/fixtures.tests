// Short ways to write the logs that tests use.
import ./sensor { Kind, Reading, Sensor, day }

pub const offline = -1

// A sensor whose lines are each a second and a value.
pub fn logged(kind: Kind, lines: [(Int, Int)], patience: Int = day) -> Sensor {
  readings =
    lines.map(((at, value)) => Reading { at, value: if value != offline { value } else { none } })
  var sensor = Sensor(kind.name, "Study", kind)
  sensor.patience = patience
  sensor.with_readings(readings)
}
