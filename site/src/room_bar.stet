// Chooses the room, and takes back the last answer.
import icons { Icon }
import ./answers
import ./home
import ./nav

pub view RoomBar() {
  <div class="row">
    <div class="row rooms" role="group" aria-label="Room">
      for room in home.rooms {
        <button
          aria-pressed={room.name == home.chosen_room?.name}
          on.click={nav.choose_room(room.name)}
        >
          {room.name}
          if room.queue.stage == :settled { <Icon name={icons.check}/> }
        </button>
      }
    </div>
    <button class="ghost end" disabled={not answers.can_undo} on.click={answers.undo_last()}>
      <Icon name={icons.undo_2}/>
      "Undo"
    </button>
  </div>
}
