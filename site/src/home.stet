// What's saved about the home, and the rooms that are worked out from it.
import storage
import ./clock
import ./log { read_log }
import ./sample
import ./sensor { Sensor }

live saved_sensors = storage.records<Sensor>("sensors")
live saved_is_sample = storage.slot("is-sample", false, area: :unsent)

pub live is_loading = @saved_sensors.is_loading
pub live is_sample = @saved_is_sample.value

pub live sensors =
  @saved_sensors.all.values().sorted_by(it => (it.room[..], Int(it.kind), it.name[..]))

pub fn add_logs(added: [Sensor]) {
  if @is_sample { forget_everything() }
  for sensor in added {
    merged = @saved_sensors.all.get(sensor.name).map(known => known.with_readings(sensor.readings))
    @saved_sensors.set(sensor.name, merged else sensor)
  }
}

pub fn load_sample() {
  add_logs(read_log(sample.log_text(), clock.offset_on_wall).sensors)
  @saved_is_sample.set(true)
}

pub fn forget_everything() {
  for name in @saved_sensors.all.keys() { @saved_sensors.remove(name) }
  @saved_is_sample.set(false)
}
