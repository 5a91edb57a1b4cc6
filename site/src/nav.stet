// Which screen and which room are showing.
pub table Screen | label: Str {
  questions      | "Questions"
  results        | "Results"
  logs           | "Logs"
}

pub var screen = Screen.questions
pub var room_name = ""

pub fn show(chosen: Screen) { @screen = chosen }

pub fn choose_room(name: Str) { @room_name = name }

pub fn ask_about(room: Str) {
  choose_room(room)
  show(:questions)
}
