// Sets, changes and removes a room's night hours.
import time
import widgets/dialog
import ./home
import ./night { NightHours }
import ./room { Room }
import ./sensor { hour }
import ./words

const usual_hours = NightHours { from: 23 * hour, to: 7 * hour }

pub view NightSetting(room: Room) {
  var is_editing = false

  verb = if room.has_night() { "Change" } else { "Set" }

  <p class="night-hours muted">
    if room.study.night_hours is some(hours) {
      "Night hours are {words.night_hours(hours)}. "
    } else {
      "There are no night hours. "
    }
    <button
      class="link"
      aria-label="{verb} night hours for {room.name}"
      on.click={@is_editing = true}
    >
      {verb}
    </button>
  </p>
  if @is_editing {
    <NightDialog key={room.name} room={room} on.close={@is_editing = false}/>
  }
}

view NightDialog(room: Room, on.close) {
  var start = words.time_of_day((room.study.night_hours else usual_hours).from)
  var end = words.time_of_day((room.study.night_hours else usual_hours).to)
  var is_refused = false

  fn save() {
    (some(from), some(to)) = (seconds_of(@start), seconds_of(@end)) else return
    @is_refused = from == to
    if @is_refused { return }
    home.set_night_hours(room.name, NightHours { from, to })
    on.close()
  }

  fn remove() {
    home.remove_night_hours(room.name)
    on.close()
  }

  <dialog.Dialog aria-label="Night hours" on.close={on.close()}>
    <form on.submit={save()} on.input={@is_refused = false}>
      <h2>"Night hours for {room.name}"</h2>
      <p class="muted">
        "The night gets a setting of its own, or stays off. Changing these hours loses no answer."
      </p>
      <label>"Night starts" <input type="time" required value={edit @start}/></label>
      <label>"Night ends" <input type="time" required value={edit @end}/></label>
      if @is_refused {
        <p class="danger" role="alert">"The night can't start and end at the same time."</p>
      }
      <footer>
        if room.has_night() {
          <button type="button" on.click={remove()}>"Remove"</button>
        }
        <button type="button" on.click={on.close()}>"Cancel"</button>
        <button class="primary">"Save"</button>
      </footer>
    </form>
  </dialog.Dialog>
}

fn seconds_of(typed: Str) -> Int? { (try time.TimeOfDay.parse(typed)).ms_since_midnight() / 1000 }
