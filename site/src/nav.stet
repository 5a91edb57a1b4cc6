// Which screen, room and moment are showing.
import ./room { Room }

pub table Screen | label: Str {
  questions      | "Questions"
  replay         | "Replay"
  results        | "Results"
  logs           | "Logs"
}

pub var screen = Screen.questions
pub var room_name = ""
var picked: Int? = none

pub fn show(chosen: Screen) {
  @screen = chosen
  @picked = none
}

pub fn choose_room(name: Str) {
  if name != @room_name { @picked = none }
  @room_name = name
}

pub fn ask_about(room: Str) {
  choose_room(room)
  show(:questions)
}

pub fn replay(room: Str, at: Int) {
  choose_room(room)
  show(:replay)
  @picked = at
}

// Replays the nearest moment that the room's logs reach.
pub fn pick(room: Room, at: Int) {
  extent = room.study.timeline.extent() else return
  replay(room.name, at.clamp(extent.from, extent.to - 1))
}

// Until a moment is picked, it's the room's latest activity.
pub fn replayed_moment(room: Room) -> Int? {
  stretches = room.study.timeline.stretches
  @picked else (stretches.last_where(it => it.activity == :active) else stretches.last())?.from
}
