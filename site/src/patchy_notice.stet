// Warns that too little of a room's logs can be used. It draws nothing for any other room.
import ./home
import ./report
import ./room { Room }

pub view PatchyNotice(room: Room) {
  warning = report.warning(room) else return

  <div class="alert warning patchy" role="alert" aria-label="Patchy logs in {room.name}">
    <div class="stack">
      <strong>{warning.headline}</strong>
      <p>{warning.detail}</p>
      if room.study.needs_silent_day {
        <Offer room={room.name}/>
      } else if room.study.needs_three_silent_days {
        <p>
          "If the room is seldom used, Logs offers a 72 h limit for a sensor's longest silence."
        </p>
      }
    </div>
  </div>
}

// The second click of a double click could land on the next room's button, as that moves up.
view Offer(room: Str) {
  <p>
    "A sensor that only reports changes can be silent for hours. This button raises each longest "
    "silence in {room} that's under 24 h to 24 h. Your verdicts stay, and you can put the limits "
    "back under Logs. Any hours that were cut out of a log would then count as an empty room."
  </p>
  <div>
    <button class="primary" on.click={if event.click_count < 2 { home.allow_silent_day(room) }}>
      "These sensors only report changes"
    </button>
  </div>
}
