// Shows one moment, and asks whether the light should have been on.
import icons { Icon }
import widgets/shortcuts
import ./answers
import ./chart { Chart }
import ./clock
import ./home
import ./room { Room }
import ./sample
import ./scene { Scene }
import ./sensor { Span, minute }
import ./setting_form { CurrentSetting }
import ./verdict { Answer }
import ./words

// How much of the logs is drawn on each side of the moment.
const context = 50 * minute

pub view QuestionCard(room: Room, at: Int, is_replay: Bool = false) {
  timeline = room.study.timeline
  diary = if home.is_sample { sample.diary(room.name, clock.on_wall(at)) } else { none }

  <section class="card stack question" class.lit={room.answer_at(at) == :on} aria-label="Question">
    <div class="moment">
      <Scene
        wall_time={clock.on_wall(at)}
        lux={timeline.stretch_at(at)?.lux}
        has_cat={diary?.is_cat == true}
      />
      <div class="stack" aria-live="polite">
        <hgroup>
          <p class="when">"{room.name} · {clock.date_and_time(at)}"</p>
          <h2>"Should the light have been on?"</h2>
        </hgroup>
        <p class="circumstances">{words.circumstances(timeline, at)}</p>
        if diary is some(entry) {
          <p class="diary"><small>"From Walter's diary "</small> <q>{entry.text}</q></p>
        }
      </div>
    </div>
    <div class="answers">
      <AnswerButton room={room} at={at} answer={:on} class="primary yes" aria-label="Yes, on">
        <Icon name={icons.lightbulb}/> "Yes, on" <shortcuts.KeyCaps keys="y"/>
      </AnswerButton>
      <AnswerButton room={room} at={at} answer={:off} class="no" aria-label="No, off">
        <Icon name={icons.moon}/> "No, off" <shortcuts.KeyCaps keys="n"/>
      </AnswerButton>
      <AnswerButton room={room} at={at} answer={:skipped} aria-label="Skip">
        "Skip" <shortcuts.KeyCaps keys="s"/>
      </AnswerButton>
    </div>
    <Chart
      room={room}
      window={Span { from: at - context, to: at + context }}
      at={at}
      is_replay={is_replay}
    />
    <CurrentSetting room={room}/>
  </section>
}

// The second click of a double click would answer a question that nobody has read.
view AnswerButton(room: Room, at: Int, answer: Answer, children: view(), ...button) {
  <button
    aria-pressed={room.answer_at(at).map(given => given == answer)}
    on.click={if event.click_count < 2 { answers.give(room.name, at, answer) }}
    ...
  >
    children()
  </button>
}
