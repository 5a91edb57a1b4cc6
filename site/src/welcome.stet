// The first screen, for a home that has no logs yet.
import ./home
import ./nav
import ./paste_form { PasteForm }
import ./scene { Scene }
import ./sensor { hour, minute }

// Logs that have gaps, or a sensor that wasn't recognized, deserve a look before any question.
// Sensors seldom start and stop together, so gaps at their ends only count if a room is patchy.
fn begin() {
  is_plain =
    home.sensors.all(sensor => sensor.kind != :unused and sensor.gaps_between_lines().is_empty())
  nav.show(if is_plain and not home.has_patchy_room { :questions } else { :logs })
}

pub view Welcome() {
  <div class="hero">
    <div class="stack">
      <h1>"It goes out while you read. " <em>"It comes on for the cat."</em></h1>
      <p class="lead">
        "Answer a few yes-or-no questions about moments in your own sensor logs, and find the "
        "motion timeout and darkness threshold that suit each room."
      </p>
      <div>
        <button class="primary" on.click={home.load_sample()}>"Try a sample week"</button>
      </div>
    </div>
    <Scene wall_time={3 * hour + 10 * minute} lux={0} has_cat={true}/>
  </div>
  <div class="start">
    <div class="card"><PasteForm on.add={begin()}/></div>
    <ol>
      <li>
        <b>"Paste your logs."</b>
        "Motion, doors and brightness are replayed under a grid of settings."
      </li>
      <li>
        <b>"Give your verdicts."</b>
        "Where the settings disagree most, say if the light should have been on."
      </li>
      <li>
        <b>"Take the settings."</b>
        "See what they cost in lit hours, and which wishes none can grant."
      </li>
    </ol>
  </div>
}
