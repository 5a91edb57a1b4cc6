// Says what a room is set to now, which is what the extra lit time is measured from.
import widgets/dialog
import ./home
import ./lamp { Setting }
import ./room { Room }
import ./sensor { minute }
import ./words

type Tenths = Decimal(1)
type Minutes = Tenths where 0.1 <= it <= 1440, "Enter from 0.1 to 1440 minutes."
type Lux = Int where it >= 1, "Enter 1 or more, or leave it blank."

pub view CurrentSetting(room: Room) {
  var is_editing = false

  current = room.study.costs.current().setting

  <p class="current muted">
    if home.has_setting(room.name) {
      "The light is set now to "
    } else {
      "The light is assumed to be set to "
    }
    "{words.setting(current)}. "
    <button
      class="link"
      aria-label="Change what {room.name} is set to"
      on.click={@is_editing = true}
    >
      "Change"
    </button>
  </p>
  if @is_editing {
    <SettingDialog room={room} current={home.setting_of(room.name)} on.close={@is_editing = false}/>
  }
}

view SettingDialog(room: Room, current: Setting, on.close) {
  var minutes: Minutes? = Minutes.of(Tenths.units(current.timeout * 10 / minute))
  var lux: Lux? = Lux.of(current.threshold else 0)

  fn save() {
    timeout = (@minutes else return).units * minute / 10
    home.set_current(room.name, Setting { timeout, threshold: @lux.map(it => Int(it)) })
    on.close()
  }

  <dialog.Dialog aria-label="The setting in use" on.close={on.close()}>
    <form on.submit={save()}>
      <h2>"{room.name}, as it's set now"</h2>
      <label>
        "Timeout in minutes" <input inputmode="decimal" required value={edit @minutes}/>
      </label>
      if room.study.timeline.has_brightness() {
        <label>
          "Threshold in lux"
          <input inputmode="numeric" placeholder="Any brightness" value={edit @lux}/>
        </label>
      }
      <footer>
        <button type="button" on.click={on.close()}>"Cancel"</button>
        <button class="primary">"Save"</button>
      </footer>
    </form>
  </dialog.Dialog>
}
