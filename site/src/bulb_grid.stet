// The grid of settings, as bulbs that dim as they fall behind.
import widgets/list_keys
import ./advice { Score }
import ./lamp { Mode }
import ./room { Room }
import ./sensor { minute }
import ./words

pub view BulbGrid(room: Room) {
  // It's the setting that's kept, since the grid changes with the room and the setting in use.
  var chosen: Mode? = none

  timeouts = room.study.costs.timeouts()
  rows = room.advice(:day).scores.chunks(timeouts.size).list().reversed()
  picked = room.advice(:day).scores.first_where(score => some(score.choice.mode) == @chosen)
  tab_stop = picked else rows[0][0]
  row_count = rows.size

  <small class="bulb-count" class.muted={picked is none}>
    if picked is some(score) { {label_of(score)} } else { "Pick a bulb to see its count." }
  </small>
  <div class="bulbs" role="grid" aria-label="Settings by threshold and timeout">
    for i, row in rows key i {
      <div role="row">
        <span role="rowheader">
          if row[0].choice.mode?.threshold is some(lux) { "{lux}" } else { "any" }
        </span>
        for j, score in row key j {
          <Bulb
            room={room}
            score={score}
            id="bulb-{i}-{j}"
            tabindex={if score == tab_stop { 0 } else { -1 }}
            aria-selected={score == picked}
            on.focus={@chosen = some(score.choice.mode)}
            on.click={@chosen = some(score.choice.mode)}
            on.keydown={move_focus(event, i, j, row_count, timeouts.size)}
          />
        }
      </div>
    }
    <div role="row">
      <span role="columnheader"></span>
      for timeout in timeouts {
        <span role="columnheader">
          if timeout % minute == 0 { "{timeout / minute}" } else { "{F64(timeout) / F64(minute)}" }
        </span>
      }
    </div>
  </div>
  <p class="axes"><span>"↑ Threshold, in lux"</span> <span>"Timeout, in minutes →"</span></p>
}

// Home and End keep to the row.
fn move_focus(event: KeyEvent, row: Size, column: Size, rows: Size, columns: Size) {
  if list_keys.move_for(event.key, :row) is some(move) {
    Window.focus(
      "bulb-{row}-{list_keys.item_after(move, column, columns, :stop, _ => true) else column}"
    )
  } else if list_keys.move_for(event.key, :column) is some(move) {
    Window.focus("bulb-{list_keys.item_after(move, row, rows, :stop, _ => true) else row}-{column}")
  } else {
    return
  }

  event.prevent_default()
}

fn label_of(score: Score) -> Text {
  "{words.mode(score.choice.mode)}: breaks {words.verdicts(score.broken)}"
}

view Bulb(room: Room, score: Score, ...span) {
  lag = score.broken - room.advice(:day).broken.size
  label = label_of(score)

  <span
    role="gridcell"
    class="bulb"
    class.leader={lag == 0}
    class.runner-up={lag == 1}
    class.best={room.verdict_count() > 0 and score.choice == room.advice(:day).best}
    aria-label={label}
    data-tip={label}
    ...
  ></span>
}
