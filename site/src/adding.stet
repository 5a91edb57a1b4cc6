// Decides what's saved when logs are added to the home.
import ./log { Log }
import ./sensor { Sensor }

// The new sensors that are named like motion or a door, but seem to measure something else, such as
// a signal's strength. They have a number above 1, and none of these logs has them say "off".
pub fn set_aside(logs: [Log], saved: Map<Text, Sensor>) -> List<Text> {
  claim every name in result { not saved.has(name) }

  var suspects = Set<Text>(), with_off = Set<Text>()
  for log in logs {
    for sensor in log.sensors {
      if sensor.kind is not :motion | :door { continue }
      if log.above_one.has(sensor.name) { suspects.add(sensor.name) }
      if sensor.readings.any(it => it.value == 0 and not it.is_fraction) {
        with_off.add(sensor.name)
      }
    }
  }

  suspects.keys().filter(name => not with_off.has(name) and not saved.has(name))
}

// The sensors to save when these logs are added. Those of the same name become one.
pub fn sensors_to_save(logs: [Log], saved: Map<Text, Sensor>) -> Map<Text, Sensor> {
  // No log undoes what its owner has said about a sensor.
  claim every name, sensor in result {
    if saved.get(name) is some(known) {
      sensor.kind == known.kind and sensor.room == known.room and sensor.patience == known.patience
    }
  }

  var sensors = Map<Text, Sensor>()
  for log in logs {
    for sensor in log.sensors {
      known: read Sensor? = sensors.get(sensor.name) else saved.get(sensor.name)
      sensors[sensor.name] = known?.with_readings(sensor.readings) else sensor
    }
  }

  for name in set_aside(logs, saved) {
    if edit sensors.get(name) is some(sensor) { sensor.set_kind(:unused) }
  }

  sensors
}
