// A whole day under both settings. Any moment of it can be given a verdict, or have one changed.
import fields
import icons { Icon }
import time
import extra/data_table
import ./answers
import ./chart { Chart }
import ./clock
import ./nav
import ./question_card { QuestionCard }
import ./room { Room }
import ./sensor { day }
import ./verdict { Answer, Outcome }

pub view ReplayScreen(room: Room) {
  if nav.replayed_moment(room) is some(at) {
    <Replay room={room} at={at}/>
  } else {
    <p class="empty">"This room's logs are too short to replay."</p>
  }
}

view Replay(room: Room, at: Int) {
  <section class="card stack day">
    <header class="row">
      <hgroup>
        <h2>"The whole day"</h2>
        <p>"Remember a time when the light was wrong? Pick it here, and give your verdict."</p>
      </hgroup>
      <TimeFields room={room} at={at}/>
    </header>
    <Chart room={room} window={clock.day_around(at)} at={at} is_replay={true}/>
  </section>
  <div class="with-aside">
    <QuestionCard room={room} at={at} is_replay={true}/>
    <section class="card stack">
      <h2>"Your answers"</h2>
      <VerdictTable room={room}/>
    </section>
  </div>
}

view TimeFields(room: Room, at: Int) {
  extent = room.study.timeline.extent() else return
  (today, wall) = (clock.day_around(at), clock.on_wall(at))

  <div class="row end">
    <button
      class="icon"
      aria-label="Day before"
      disabled={today.from <= extent.from}
      on.click={nav.pick(room, clock.from_wall(wall - day))}
    >
      <Icon name={icons.chevron_left}/>
    </button>
    <b>{clock.date(at)}</b>
    <button
      class="icon"
      aria-label="Day after"
      disabled={today.to >= extent.to}
      on.click={nav.pick(room, clock.from_wall(wall + day))}
    >
      <Icon name={icons.chevron_right}/>
    </button>
    <input
      type="time"
      aria-label="Time"
      style.width="auto"
      value={clock.time_of_day(at)}
      on.change={pick_time(room, wall, value)}
    />
  </div>
}

fn pick_time(room: Room, wall: Int, typed: Str) {
  seconds = (time.TimeOfDay.parse(typed) else return).ms_since_midnight() / 1000
  nav.pick(room, clock.from_wall(wall.floor_div(day) * day + seconds))
}

data VerdictRow is fields.Fields { at: Int, answer: Answer, outcome: Outcome }

view VerdictTable(room: Room) {
  live rows = room.verdicts.map(verdict => VerdictRow {
    at: verdict.at,
    answer: verdict.answer,
    outcome: room.outcome_of(verdict),
  })

  live columns = [
    data_table.column("moment", "Moment", width: 150, has_data: false),
    data_table.column("outcome", "Verdict"),
    data_table.actions_column("Actions", width: 48),
  ]
  live table = data_table.table(@rows, row => "{row.at}", @columns, is_paged: false)

  <data_table.Table
    table={@table}
    label="Your answers"
    empty="There are none yet."
    cards={false}
    style.max-height="28rem"
  >
    view cell(row, field) {
      <VerdictCell room={room.name} row={row} field={field}/>
    }
  </data_table.Table>
}

view VerdictCell(room: Str, row: VerdictRow, field: Str) {
  when = clock.date_and_time(row.at)

  match field {
    "moment" => <button class="link" on.click={nav.replay(room, row.at)}>{when}</button>
    "outcome" => <span
      class="badge"
      class.success={row.outcome == :kept}
      class.danger={row.outcome == :broken}
    >
      if row.answer == :skipped { "skipped" } else { "{row.answer.name}, {row.outcome.name}" }
    </span>
    else => <button
      class="ghost icon small"
      aria-label="Take back {when}"
      on.click={if event.click_count < 2 { answers.give(room, row.at, none) }}
    >
      <Icon name={icons.x}/>
    </button>
  }
}
