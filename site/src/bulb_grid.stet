// The grid of settings, as bulbs that dim as they fall behind.
import widgets/list_keys
import ./advice { Score }
import ./lamp { Mode, stays_off }
import ./night { Part }
import ./room { Room }
import ./sensor { minute }
import ./words

pub view BulbGrid(room: Room, part: Part) {
  // It's the setting that's kept, since the grid changes with the room and the setting in use.
  var chosen: Mode? = none

  timeouts = room.study.costs.timeouts()
  scores = room.advice(part).scores
  rows = rows_of(scores, timeouts.size)
  picked = scores.first_where(score => some(score.choice.mode) == @chosen)
  tab_stop = picked else rows[0][0]
  row_sizes = rows.map(row => row.size)

  <small class="bulb-count" class.muted={picked is none}>
    if picked is some(score) { {label_of(score)} } else { "Pick a bulb to see its count." }
  </small>
  <div class="bulbs" role="grid" aria-label="Settings by threshold and timeout">
    for i, row in rows key i {
      <div role="row">
        <span role="rowheader">
          if row[0].choice.mode is some(setting) {
            if setting.threshold is some(lux) { "{lux}" } else { "any" }
          } else {
            "off"
          }
        </span>
        for j, score in row key j {
          <Bulb
            room={room}
            part={part}
            score={score}
            id="bulb-{i}-{j}"
            tabindex={if score == tab_stop { 0 } else { -1 }}
            aria-selected={score == picked}
            on.focus={@chosen = some(score.choice.mode)}
            on.click={@chosen = some(score.choice.mode)}
            on.keydown={move_focus(event, i, j, row_sizes)}
          />
        }
      </div>
    }
    <div role="row">
      <span role="columnheader"></span>
      for timeout in timeouts {
        <span role="columnheader">
          if timeout % minute == 0 { "{timeout / minute}" } else { "{F64(timeout) / F64(minute)}" }
        </span>
      }
    </div>
  </div>
  <p class="axes"><span>"↑ Threshold, in lux"</span> <span>"Timeout, in minutes →"</span></p>
}

// From the highest threshold down. Staying off is darker than any, so it has the last row.
fn rows_of(scores: [Score], columns: Int) -> List<List<Score>> {
  settings = scores.filter(score => score.choice.mode != stays_off)
  off = scores.filter(score => score.choice.mode == stays_off)
  rows: List<List<Score>> = settings.chunks(columns).list().reversed().map(row => row.map(it => it))
  if off.is_empty() { rows } else { rows + [off] }
}

// Home and End keep to the row.
fn move_focus(event: KeyEvent, row: Size, column: Size, row_sizes: [Int]) {
  if list_keys.move_for(event.key, :row) is some(move) {
    next = list_keys.item_after(move, column, row_sizes[row], :stop, _ => true) else column
    Window.focus("bulb-{row}-{next}")
  } else if list_keys.move_for(event.key, :column) is some(move) {
    next = list_keys.item_after(move, row, row_sizes.size, :stop, _ => true) else row
    Window.focus("bulb-{next}-{min(column, row_sizes[next] - 1)}")
  } else {
    return
  }

  event.prevent_default()
}

fn label_of(score: Score) -> Text {
  "{words.mode(score.choice.mode)}: breaks {words.verdicts(score.broken)}"
}

view Bulb(room: Room, part: Part, score: Score, ...span) {
  lag = score.broken - room.advice(part).broken.size
  label = label_of(score)

  <span
    role="gridcell"
    class="bulb"
    class.off={score.choice.mode == stays_off}
    class.leader={lag == 0}
    class.runner-up={lag == 1}
    class.best={room.verdict_count() > 0 and score.choice == room.advice(part).best}
    aria-label={label}
    data-tip={label}
    ...
  >
    if score.choice.mode == stays_off { "The light stays off" }
  </span>
}
