// The grid of settings, as bulbs that dim as they fall behind.
import ./advice { Score }
import ./room { Room }
import ./sensor { minute }
import ./words

pub view BulbGrid(room: Room) {
  timeouts = room.study.costs.timeouts()

  <div class="bulbs" role="table" aria-label="Settings by threshold and timeout">
    for i, row in room.advice.scores.chunks(timeouts.size).list().reversed() key i {
      <div role="row">
        <span role="rowheader">
          if row[0].choice.setting.threshold is some(lux) { "{lux}" } else { "any" }
        </span>
        for j, score in row key j { <Bulb room={room} score={score}/> }
      </div>
    }
    <div role="row">
      <span role="columnheader"></span>
      for timeout in timeouts {
        <span role="columnheader">
          if timeout % minute == 0 { "{timeout / minute}" } else { "{F64(timeout) / F64(minute)}" }
        </span>
      }
    </div>
  </div>
  <p class="axes"><span>"↑ Threshold, in lux"</span> <span>"Timeout, in minutes →"</span></p>
}

view Bulb(room: Room, score: Score) {
  lag = score.broken - room.advice.broken.size
  label = "{words.setting(score.choice.setting)}: breaks {words.verdicts(score.broken)}"

  <span
    role="cell"
    class="bulb"
    class.leader={lag == 0}
    class.runner-up={lag == 1}
    class.best={room.verdict_count() > 0 and score.choice == room.advice.best}
    aria-label={label}
    data-tip={label}
  ></span>
}
