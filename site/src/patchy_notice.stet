// Warns that too little of a room's logs can be used. It draws nothing for any other room.
import ./report
import ./room { Room }

pub view PatchyNotice(room: Room) {
  warning = report.warning(room) else return

  <div class="alert warning patchy" role="alert" aria-label="Patchy logs in {room.name}">
    <div class="stack">
      <strong>{warning.headline}</strong>
      <p>{warning.detail}</p>
    </div>
  </div>
}
