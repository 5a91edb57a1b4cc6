// The setting for each room, what it costs, and the wishes that it doesn't grant.
import browser
import icons { Icon }
import ./clock
import ./grid { Costs }
import ./home
import ./lamp { Mode }
import ./nav
import ./night { Part, TimeOfDay }
import ./night_form { NightSetting }
import ./patchy_notice { PatchyNotice }
import ./report
import ./room { Room }
import ./setting_form { CurrentSetting }
import ./total { Total, has_total }
import ./words

pub view ResultsScreen() {
  <header class="row">
    <hgroup>
      <h1>"What to set"</h1>
      if has_total(home.rooms) { <p class="total">{report.sum_up(Total(home.rooms))}</p> }
    </hgroup>
    <button
      class="end"
      on.click={Files.download(File([report.text_of(home.rooms)], "light-settings.txt"))}
    >
      <Icon name={icons.download}/>
      "Download the report"
    </button>
  </header>
  for room in home.rooms { <RoomResult room={room}/> }
}

// The question is at the top of its screen, and the room's button may be a long way down.
fn answer_questions(room: Str) {
  nav.ask_about(room)
  Window.scroll("html", 0, 0)
}

view RoomResult(room: Room) {
  <section class="card stack result" aria-label={room.name}>
    <header class="row">
      <h2>{room.name}</h2>
      if room.queue.stage == :settled and room.verdict_count() > 0 {
        <span class="badge success">"Settled"</span>
      } else {
        <span class="badge warning">"Not settled yet"</span>
        <button
          class="end"
          aria-label="Answer questions about {room.name}"
          on.click={answer_questions(room.name)}
        >
          "Answer questions"
        </button>
      }
    </header>
    <PatchyNotice room={room}/>
    if room.verdict_count() == 0 {
      <p>"There's nothing to recommend until you've given a verdict."</p>
      if room.has_night() {
        <p>"Until then, day and night both keep the setting in use."</p>
      }
      <CurrentSetting room={room}/>
      <NightSetting room={room}/>
    } else {
      <div class="halves">
        <Recommendation room={room}/>
        <Wishes room={room}/>
      </div>
    }
  </section>
}

view Recommendation(room: Room) {
  (lit_seconds, costs) = (room.lit_seconds(), room.study.costs)
  longest = max(lit_seconds, costs.current().lit_seconds)

  <div class="stack">
    if room.study.night_hours is some(hours) {
      <PartFigures room={room} part={:day} from={hours.to} to={hours.from}/>
      <PartFigures room={room} part={:night} from={hours.from} to={hours.to}/>
    }
    <dl class="figures">
      if not room.has_night() { <ModeFigures mode={room.mode(:day)}/> }
      <div class="cost"><dt>"Extra lit time"</dt><dd>{report.cost(room)}</dd></div>
    </dl>
    <LitBar
      label="As set now"
      costs={costs}
      lit_seconds={costs.current().lit_seconds}
      longest={longest}
    />
    <LitBar
      label="Recommended"
      costs={costs}
      lit_seconds={lit_seconds}
      longest={longest}
      class="advised"
    />
    if not room.is_patchy() { <small class="muted">{report.basis(room)}</small> }
    <CutOuts room={room}/>
    <CurrentSetting room={room}/>
    <NightSetting room={room}/>
  </div>
}

view PartFigures(room: Room, part: Part, from: TimeOfDay, to: TimeOfDay) {
  <div class="part">
    <h3>
      <Icon name={if part == :day { icons.sun } else { icons.moon }}/>
      "{part.label}, {words.time_of_day(from)} to {words.time_of_day(to)}"
    </h3>
    <dl class="figures"><ModeFigures mode={room.mode(part)}/></dl>
    if report.unjudged(room, part) is some(line) { <p class="muted">{line}</p> }
    if part == :night and report.darkness_warning(room) is some(warning) {
      <div class="alert warning darkness" role="alert">
        <p><strong>{warning.headline}</strong> " {warning.detail}"</p>
      </div>
    }
  </div>
}

view ModeFigures(mode: Mode) {
  if mode is some(setting) {
    <div><dt>"Motion timeout"</dt><dd>{words.exact_length(setting.timeout)}</dd></div>
    <div><dt>"Comes on"</dt><dd>{words.darkness(setting.threshold)}</dd></div>
  } else {
    <div><dt>"The light"</dt><dd>"stays off"</dd></div>
  }
}

view LitBar(label: Str, costs: Costs, lit_seconds: Int, longest: Int, ...div) {
  minutes = costs.minutes_a_day(lit_seconds) else return
  <div class="lit-bar" ...>
    <span>"{label} "</span>
    <i style.width="{100 * lit_seconds / max(longest, 1)}%"></i>
    <span>"{words.minutes(minutes)} a day"</span>
  </div>
}

view CutOuts(room: Room) {
  line = report.cut_out_line(room)

  <div class="stack cut-outs">
    <p>
      {line.opening}
      if line.latest is some(at) {
        <button class="link" on.click={nav.replay(room.name, at)}>{clock.date_and_time(at)}</button>
      }
      {line.closing}
    </p>
    <small class="muted">
      "That's each time in the logs that the light goes out, and motion or a door's opening follows"
      " in under 10 minutes."
    </small>
  </div>
}

view Wishes(room: Room) {
  <div class="stack wishes">
    <div class="pips" aria-hidden="true">
      for verdict in room.verdicts if verdict.answer != :skipped {
        outcome = room.outcome_of(verdict)
        <span class="pip-{outcome.name}" data-tip="{report.wish(verdict)}: {outcome.name}">
          <Icon name={if verdict.answer == :on { icons.lightbulb } else { icons.moon }}/>
        </span>
      }
    </div>
    <h3>{report.tally(room)}</h3>
    <p class="muted">{report.tally_as_set(room)}</p>
    <ul class="regrets">
      for regret in report.regrets(room) {
        <li>
          <button class="link" on.click={nav.replay(room.name, regret.at)}>{regret.wish}</button>
          ". "
          <p>{regret.why}</p>
        </li>
      }
    </ul>
  </div>
}
