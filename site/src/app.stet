import browser
import icons { Icon }
import site
import widgets/dialog
import widgets/shortcuts { Command }
import widgets/tabs
import widgets/toasts
import widgets/tooltips
import ./answers
import ./home
import ./logs_screen { LogsScreen }
import ./nav { Screen }
import ./questions_screen { QuestionsScreen }
import ./replay_screen { ReplayScreen }
import ./results_screen { ResultsScreen }
import ./room_bar { RoomBar }
import ./verdict { Answer }
import ./welcome { Welcome }

const config = site.Config { base: "./" }

type Shortcut = answer(Answer) | undo

const commands: List<Command<Shortcut>> = [
  Command { id: :answer(:on), label: "Yes, on", keys: "y" },
  Command { id: :answer(:off), label: "No, off", keys: "n" },
  Command { id: :answer(:skipped), label: "Skip", keys: "s" },
  Command { id: :undo, label: "Undo", keys: "mod+z" },
]

// A key only acts on what's on the screen.
fn run(shortcut: Shortcut) {
  room = home.chosen_room else return
  showing = match nav.screen {
    :questions => questions_screen.asking
    :replay => nav.replayed_moment(room)
    :results | :logs => return
  }

  match shortcut {
    :answer(answer) => if showing is some(at) { answers.give(room.name, at, answer) }
    :undo => answers.undo_last()
  }
}

// The panel gets the focus when a control in it goes away, or its text is clicked. A ring around
// the whole screen shows nothing, so a heading takes the focus. Only the keyboard scrolls to it.
fn focus_heading() {
  // Moving the focus during a press would stop that press from selecting text.
  panel = document.query_selector("#screens-panel:focus:not(:active)") else return
  heading = panel.query_selector("h1, h2, .empty")?.as<HTMLElement>() else return
  heading.tab_index = -1
  heading.focus(prevent_scroll: not panel.matches(":focus-visible"))
}

view Page() {
  var listener = shortcuts.Listener()

  <div
    class="page dark"
    on.keydown={if not event.repeat and @listener.press(event, commands) is some(id) { run(id) }}
  >
    <header class="masthead">
      <span class="title"><Icon name={icons.lamp_floor}/>"Was the Light Right"</span>
      if not home.sensors.is_empty() {
        <tabs.Tabs
          id="screens"
          aria-label="Screens"
          items={Screen.all}
          selected={nav.screen}
          on.select={nav.show(value)}
        >
          view label(screen) { {screen.label} }
        </tabs.Tabs>
      }
    </header>
    <main class="screen">
      if home.is_loading {
        <p class="muted">"Opening your logs…"</p>
      } else if home.sensors.is_empty() {
        <Welcome/>
      } else {
        <tabs.Panel
          id="screens"
          class="screen"
          tabindex="-1"
          on.focus={focus_heading()}
          on.mouseup={focus_heading()}
        >
          <CurrentScreen/>
        </tabs.Panel>
      }
    </main>
    <dialog.ConfirmDialog/>
    <toasts.ToastList/>
    <tooltips.Tooltips/>
  </div>
}

view CurrentScreen() {
  match (nav.screen, home.chosen_room) {
    (:logs, _) => <LogsScreen/>
    (_, none) => <p class="empty">
      "No room has a motion sensor yet. Say which sensor is which under Logs."
    </p>
    (:results, _) => <ResultsScreen/>
    (:replay, some(room)) => {
      <RoomBar/>
      <ReplayScreen room={room}/>
    }
    (:questions, some(room)) => {
      <RoomBar/>
      <QuestionsScreen room={room}/>
    }
  }
}
