// The queue of moments, beside the settings that are still in the running.
import icons { Icon }
import ./answers
import ./bulb_grid { BulbGrid }
import ./clock
import ./home
import ./moments { Question }
import ./nav
import ./night { Part }
import ./night_form { NightSetting }
import ./patchy_notice { PatchyNotice }
import ./question_card { QuestionCard }
import ./queue { sides }
import ./report
import ./room { Room }
import ./words

const queue_shown = 4

// The rooms whose owner asked for more questions than it took to settle them.
var going_on = Set<Text>()

// The question that's being asked, if any.
live asked: Question? = if home.chosen_room is some(room)
    and (room.queue.is_asking() or @going_on.has(room.name)) {
  room.queue.waiting.first()
} else {
  none
}

pub live asking: Int? = @asked?.at

pub view QuestionsScreen(room: Room) {
  <PatchyNotice room={room}/>
  <div class="with-aside">
    if @asking is some(at) { <QuestionCard room={room} at={at}/> } else { <Pause room={room}/> }
    <aside class="stack">
      <Standings room={room}/>
      if @asking is not none { <Upcoming room={room}/> }
    </aside>
  </div>
}

view Standings(room: Room) {
  var switched_to: Part? = none

  // Each new question turns the bulbs back to its own part.
  task follow_question {
    restart on room.name, @asking

    @switched_to = none
  }

  part = if room.has_night() { @switched_to else @asked?.part else :day } else { Part.day }

  <section class="card stack">
    if room.has_night() {
      <div class="segmented" role="group" aria-label="Part that the bulbs show">
        for it in Part.all {
          <button aria-pressed={it == part} on.click={@switched_to = it}>{it.label}</button>
        }
      </div>
    }
    <h2 class="running">
      if room.has_night() { "{part.label}: " }
      "{room.leader_count(part)} of {room.advice(part).scores.size} settings in the lead"
    </h2>
    <BulbGrid room={room} part={part}/>
    <p class="standing">
      if room.verdict_count() == 0 {
        "Each bulb is a setting. Your verdicts dim the ones that get it wrong."
      } else {
        "Best so far: " <b>{report.recommendation(room)}</b>
        ". It breaks {room.broken().size} of {words.verdicts(room.verdict_count())}."
      }
    </p>
    if room.unconfirmed_at() is some(at) {
      <p class="unconfirmed muted">
        "Someone may get up at night, so staying off needs a yes or a no about the night's longest "
        "activity, on {clock.date_and_time(at)}."
      </p>
    }
    <NightSetting room={room}/>
    if @asking is not none and not room.queue.is_asking() {
      <button on.click={@going_on.swap_remove(room.name)}>"That's enough questions"</button>
    }
  </section>
}

view Upcoming(room: Room) {
  waiting = room.queue.waiting

  <section class="card stack">
    <h2>"The queue"</h2>
    <ol class="upcoming">
      for question in waiting[..min(waiting.size, queue_shown)] {
        <li>"{clock.date_and_time(question.at)} " <span>{split_of(question, room)}</span></li>
      }
    </ol>
    <small class="muted">
      "It's sorted again after each verdict, by how evenly the leaders split."
    </small>
  </section>
}

fn split_of(question: Question, room: Room) -> Text {
  (lit, unlit) = sides(question, room.advice(question.part).lags())
  if lit > 0 and unlit > 0 { "{lit} on, {unlit} off" } else { "a double check" }
}

view Pause(room: Room) {
  <section class="card pause">
    <Icon name={if room.queue.stage == :settled { icons.lightbulb } else { icons.lightbulb_off }}/>
    <div class="stack" role="status"><Progress room={room}/></div>
    <div class="row">
      if home.rooms.first_where(other => other.queue.is_asking()) is some(next) {
        <button class="primary" on.click={nav.choose_room(next.name)}>
          "Next room: {next.name}"
        </button>
        <button on.click={nav.show(:results)}>"See the results"</button>
      } else {
        <button class="primary" on.click={nav.show(:results)}>"See the results"</button>
      }
      if not room.queue.waiting.is_empty() {
        <button on.click={@going_on.add(room.name)}>"Ask me more"</button>
      }
      if room.verdicts.size > room.verdict_count() {
        <button on.click={answers.forget_skips(room.name)}>"Bring back skipped moments"</button>
      }
    </div>
  </section>
}

view Progress(room: Room) {
  match room.queue.stage {
    :nothing_to_ask => {
      <h2>"Nothing to ask yet"</h2>
      <p>
        "Outside the gaps in this room's logs, no moment was found where the settings disagree. "
        "Add a longer log, or check its sensors under Logs."
      </p>
    }
    :stuck => {
      <h2>"Only skipped moments can decide"</h2>
      <p>
        "A skip counts for nothing, so "
        if room.unconfirmed_at() is not none {
          "the night can't settle on staying off."
        } else if room.has_night() {
          "some settings are still level."
        } else {
          "{room.leader_count(:day)} settings are still level."
        }
      </p>
    }
    :unsure => {
      <h2>"These logs are too patchy to be sure"</h2>
      <p>
        "After {words.verdicts(room.verdict_count())}, nothing in the queue divides the leaders. "
        "But the time that can't be used may hide moments that would."
      </p>
    }
    :narrowing | :settled => {
      <h2>"Settled on {report.recommendation(room)}"</h2>
      <p>
        "After {words.verdicts(room.verdict_count())}, nothing in the queue divides the leaders. "
        "If you weren't sure of an answer, more questions can outvote it."
      </p>
    }
  }
}
