// The sensors that have been found, with what the page guessed about each, and a form for more.
import fields
import icons { Icon }
import extra/data_table
import widgets/dialog
import ./clock
import ./home
import ./nav
import ./paste_form { PasteForm }
import ./patchy_notice { PatchyNotice }
import ./sensor { Kind, Sensor, Span, day, hour, minute }
import ./words

const patiences = [5 * minute, 15 * minute, hour, 2 * hour, 6 * hour, 12 * hour, day, 3 * day]

data SensorRow is fields.Fields {
  name: Text,
  room: Text,
  kind: Kind,
  patience: Int,
  coverage: Text,
  never_says_off: Bool,
  gap_count: Int,
  gap_seconds: Int,
}

fn rows_of(sensors: [Sensor]) -> List<SensorRow> {
  sensors.map(sensor => row_of(sensor, sensor.gaps_in_room(sensors)))
}

fn row_of(sensor: Sensor, gaps: [Span]) -> SensorRow {
  var coverage = sensor.readings.size.with_noun("reading", "readings")
  if sensor.readings is [first, .., last] {
    coverage.add(", {clock.date(first.at)} to {clock.date(last.at)}")
  }

  SensorRow {
    name: sensor.name,
    room: sensor.room,
    kind: sensor.kind,
    patience: sensor.patience,
    coverage,
    never_says_off: sensor.kind == :motion and not sensor.has_lasting_motion(),
    gap_count: gaps.size,
    gap_seconds: gaps.sum(gap => gap.to - gap.from),
  }
}

action move(name: Text, typed: Text) {
  skip if running

  plan = home.plan_move(name, typed) else return
  if home.is_merger(plan) {
    is_agreed = await dialog.confirm(
      "Make {plan.from} part of {plan.to}?",
      detail: "Their verdicts are put together, and can't be parted again."
        + " Where the two differ, {plan.to} keeps its verdict, its setting and its night hours.",
      accept: "Join them",
      is_destructive: true,
    )

    if not is_agreed { return }
  }

  home.move_sensor(name, typed)
}

action remove(name: Text) {
  skip if running

  detail = if home.sensors.size == 1 {
    "It's the last sensor, so your verdicts go too."
  } else {
    ""
  }

  if await dialog.confirm(
    "Remove {name} and its log?",
    detail: detail,
    accept: "Remove",
    is_destructive: true,
  ) {
    home.remove_sensor(name)
  }
}

action start_over() {
  skip if running

  if await dialog.confirm(
    "Erase all the logs and verdicts?",
    accept: "Erase",
    is_destructive: true,
  ) {
    home.forget_everything()
  }
}

pub view LogsScreen() {
  <header class="row">
    <h1>"Your sensors"</h1>
    <button class="ghost end" on.click={start_over()}>"Start over"</button>
    <button class="primary" on.click={nav.show(:questions)}>"Go to the questions"</button>
  </header>
  for room in home.rooms { <PatchyNotice room={room}/> }
  <p class="muted">
    "Check each one's room and kind, which were guessed from its name. A sensor that was offline, "
    "or silent for too long, has a gap, and a gap is never taken for an empty room. If a sensor "
    "only reports changes, as in Home Assistant's history, allow it a longer silence."
  </p>
  <SensorTable/>
  <section class="card stack">
    <h2>
      if home.is_sample { "Use your own logs" } else { "Add more logs" }
    </h2>
    <PasteForm/>
  </section>
}

view SensorTable() {
  live columns = [
    data_table.column("name", "Sensor", width: 340, cell_class: "wrap"),
    data_table.column("room", "Room"),
    data_table.column("kind", "Kind"),
    data_table.column("patience", "Longest silence"),
    data_table.column("gap_seconds", "Gaps", cell_class: "wrap"),
    data_table.actions_column("Actions"),
  ]
  live table = data_table.table(rows_of(home.sensors), row => row.name, @columns, is_paged: false)

  <data_table.Table table={@table} label="Sensors">
    view cell(row, field) { <SensorCell row={row} field={field}/> }
  </data_table.Table>
}

view SensorCell(row: SensorRow, field: Str) {
  name = row.name

  match field {
    "name" => <div>
      <div>{name}</div>
      <small class="muted coverage">{row.coverage}</small>
      if row.never_says_off {
        <div class="never-off">
          <small>
            "It never says “off”, so each line of motion counts for one second, and then means "
            "stillness."
          </small>
        </div>
      }
    </div>
    "room" => <input aria-label="Room of {name}" value={row.room} on.change={move(name, value)}/>
    "kind" => <select
      aria-label="Kind of {name}"
      value={row.kind}
      on.change={home.set_kind(name, value)}
    >
      for kind in Kind.all { <option value={kind.name}>{kind.label}</option> }
    </select>
    "patience" => <select
      aria-label="Longest silence of {name}"
      value={row.patience}
      on.change={home.set_patience(name, value)}
    >
      for seconds in patiences { <option value="{seconds}">{words.length(seconds)}</option> }
    </select>
    "gap_seconds" => <span class="gaps" class.warning={row.gap_count > 0}>
      if row.gap_count == 0 {
        "None"
      } else {
        "{words.length(row.gap_seconds)} in {row.gap_count.with_noun("gap", "gaps")}"
      }
    </span>
    else => <button class="ghost icon" aria-label="Remove {name}" on.click={remove(name)}>
      <Icon name={icons.x}/>
    </button>
  }
}
