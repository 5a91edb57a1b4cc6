test "a name tells the room and the kind" {
  names = [
    "sensor.living_room_motion_sensor_light_level", "sensor.hall_motion_battery", "door", "sun.sun",
    "île pir",
  ]

  expect names.map(it => "{guess_room(it)} {guess_kind(it).name}")
    == ["Living room brightness", "Hall unused", "Home door", "Sun sun unused", "île motion"]
}
