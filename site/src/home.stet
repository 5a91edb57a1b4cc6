// What's saved about the home, and the rooms that are worked out from it.
import storage
import ./adding { sensors_to_save, set_aside }
import ./answers
import ./clock
import ./lamp { Setting }
import ./log { Log, read_log }
import ./nav
import ./night { NightHours }
import ./room { Room, assumed_setting }
import ./sample
import ./sensor { Kind, Sensor }
import ./study { Study }

live saved_sensors = storage.records<Sensor>("sensors")
live saved_settings = storage.slot("settings", Map<Text, Setting>(), area: :unsent)
live saved_night_hours = storage.slot("night-hours", Map<Text, NightHours>(), area: :unsent)
live saved_is_sample = storage.slot("is-sample", false, area: :unsent)

pub live is_loading = @saved_sensors.is_loading

// The flag is saved apart from the sensors, so it may be out of date. It's never enough by itself,
// since new logs erase the sample.
pub live is_sample = @saved_is_sample.value and sample.has_all(@sensors)

pub live sensors =
  @saved_sensors.all.values().sorted_by(it => (it.room[..], Int(it.kind), it.name[..]))

// A room can only be replayed if it has a motion sensor.
live room_names = Map.of(@sensors.filter(it => it.kind == :motion), it => (it.room, true)).keys()

live studies = @room_names.map(name => {
  (
    name,
    Frozen.of(
      Study(
        @sensors.filter(it => it.room == name),
        setting_of(name),
        night_hours_of(name),
        clock.on_wall,
      )
    ),
  )
})

pub live rooms = @studies.map(
  ((name, study)) => Room(name, study, answers.by_room.get(name) else [], clock.on_wall)
)

pub live has_patchy_room = @rooms.any(it => it.is_patchy())

pub live chosen_room: Room? = @rooms.first_where(it => it.name == nav.room_name) else @rooms.first()

pub fn add_logs(logs: [Log]) {
  if @is_sample { forget_everything() }
  for name, sensor in sensors_to_save(logs, @saved_sensors.all) { @saved_sensors.set(name, sensor) }
}

// New logs erase the sample, so none of its sensors counts as saved.
pub fn would_set_aside(logs: [Log]) -> List<Text> {
  if @is_sample { set_aside(logs, Map()) } else { set_aside(logs, @saved_sensors.all) }
}

pub fn set_kind(name: Str, kind: Kind) { @saved_sensors.change(name, it => it.set_kind(kind)) }

pub fn set_patience(name: Str, seconds: Int) {
  @saved_sensors.change(name, it => it.patience = seconds)
}

pub fn allow_silent_day(room: Str) {
  for name in @sensors.filter(it => it.room == room).map(it => it.name) {
    @saved_sensors.change(name, it => it.allow_silent_day())
  }
}

// Moving a room's last motion sensor is how a room is renamed, so its verdicts go along.
pub data Move { from: Text, to: Text, is_whole_room: Bool }

pub fn plan_move(name: Str, typed: Str) -> Move? {
  sensor = try @saved_sensors.all.get(name)
  if typed.is_blank() { return none }
  others = @sensors.filter(it => it.name != name)
  to = others.last_where(it => it.room.equals_no_case_ascii(typed.trim()))?.room else typed.trim()
  is_last =
    sensor.kind == :motion and not others.any(it => it.kind == :motion and it.room == sensor.room)
  Move { from: sensor.room, to, is_whole_room: is_last and to != sensor.room }
}

// Whether it would mix up two rooms' verdicts or settings, so that moving back wouldn't undo it.
pub fn is_merger(move: Move) -> Bool {
  move.is_whole_room
    and if @room_names.has(move.to) { has_work(move.from) } else { has_work(move.to) }
}

fn has_work(room: Str) -> Bool {
  has_setting(room)
    or night_hours_of(room) is not none
    or not (answers.by_room.get(room) else []).is_empty()
}

pub fn move_sensor(name: Str, typed: Str) {
  Move { from, to, is_whole_room } = plan_move(name, typed) else return
  @saved_sensors.change(name, it => it.room = to)
  if not is_whole_room { return }
  answers.move_all(from, to)
  @saved_settings.change(it => hand_over(edit it, from, to))
  @saved_night_hours.change(it => hand_over(edit it, from, to))
}

// The room that stays keeps what it has.
fn hand_over<T>(edit by_room: Map<Text, T>, from: Str, to: Str) {
  if by_room.swap_remove(from) is some(moved) and not by_room.has(to) { by_room[to] = moved }
}

// With the last sensor gone, nothing may be left to leak into the next logs.
pub fn remove_sensor(name: Str) {
  @saved_sensors.remove(name)
  if @sensors.is_empty() { forget_everything() }
}

pub fn has_setting(room: Str) -> Bool { @saved_settings.value.has(room) }

// It has its threshold even while the room has no brightness to replay that with.
pub fn setting_of(room: Str) -> Setting { @saved_settings.value.get(room) else assumed_setting }

pub fn set_current(room: Str, setting: Setting) { @saved_settings.change(it => it[room] = setting) }

fn night_hours_of(room: Str) -> NightHours? { @saved_night_hours.value.get(room) }

pub fn set_night_hours(room: Str, hours: NightHours) {
  @saved_night_hours.change(it => it[room] = hours)
}

pub fn remove_night_hours(room: Str) { @saved_night_hours.change(it => _ = it.swap_remove(room)) }

pub fn load_sample() {
  add_logs([read_log(sample.log_text(), clock.offset_on_wall)])
  @saved_is_sample.set(true)
  nav.ask_about("Study")
}

pub fn forget_everything() {
  for name in @saved_sensors.all.keys() { @saved_sensors.remove(name) }
  @saved_is_sample.set(false)
  @saved_settings.set(Map())
  @saved_night_hours.set(Map())
  answers.forget_all()
}
