// Takes logs that are pasted, chosen or dropped, and shows what it made of them before adding them.
import icons { Icon }
import uploads
import widgets/toasts
import ./clock
import ./home
import ./log { Log, read_log }

const example = """
  2027-01-05 21:14:03, study, motion, on
  2027-01-05 21:14:31, study, motion, off
  2027-01-05 21:15:00, study, lux, 12
  2027-01-05 21:40:12, study, door, open
  """

const problems_shown = 5

data Attachment { key name: Text, log: Log }

fn add_file(edit files: List<Attachment>, name: Str, log: Log) {
  // No file takes the place of another, and each has a name of its own to be left out by.
  claim files.size == (old files).size + 1 and files[..files.size - 1] == old files
  claim files.last() is some(added)
    and added.log == log
    and every other in old files { other.name != added.name }

  var label: Text = name, count = 1
  while files.any(other => other.name == label) {
    count += 1
    label = "{name} ({count})"
  }

  files.push(Attachment { name: label, log })
}

// These are outside the view, so that they outlast a look at another screen.
var text = ""
var attachments = List<Attachment>()

pub view PasteForm(on.add) {
  live pasted = read_log(@text, clock.offset_on_wall)
  live logs = [@pasted] + @attachments.map(attachment => attachment.log)
  live is_empty = @logs.all(log => log.sensors.is_empty())

  action attach(file: File) {
    queue if running

    name = Files.name(file)
    contents =
      await Files.read_text(file) else return toasts.show("{name} isn't a text file.", kind: :error)

    add_file(edit @attachments, name, read_log(contents, clock.offset_on_wall))
  }

  fn add() {
    if @is_empty { return }
    home.add_logs(@logs)
    @text = ""
    @attachments = []
    on.add()

    // The notice is at the top of Logs, and this form may be a long way down.
    if home.has_patchy_room { Window.scroll("html", 0, 0) }
  }

  <form class="paste" on.submit={add()}>
    <uploads.DropZone on.files={for file in value { attach(file) }}>
      <label>
        "Sensor logs"
        <textarea placeholder={example} spellcheck="false" wrap="off" value={edit @text}></textarea>
      </label>
    </uploads.DropZone>
    <small class="muted">
      "Each line needs a time, a sensor and a value. Home Assistant's history CSV has that form. "
      "Nothing leaves this browser."
    </small>
    if not @text.is_blank() { <Findings source="Pasted" log={@pasted}/> }
    for attachment in @attachments {
      <Findings source={attachment.name} log={attachment.log}>
        <button
          type="button"
          class="link"
          aria-label="Leave out {attachment.name}"
          on.click={@attachments.retain(other => other.name != attachment.name)}
        >
          "Leave out"
        </button>
      </Findings>
    }
    <SetAside names={home.would_set_aside(@logs)}/>
    <div class="row">
      <button class.primary={not @is_empty} disabled={@is_empty or attach.running}>
        if home.is_sample { "Replace the sample with these" } else { "Add these logs" }
      </button>
      <uploads.FileButton class="ghost" on.files={for file in value { attach(file) }}>
        <Icon name={icons.file_up}/>
        "Choose files"
      </uploads.FileButton>
    </div>
  </form>
}

view Findings(source: Str, log: Log, children: view()) {
  readings = log.sensors.sum(sensor => sensor.readings.size).with_noun("reading", "readings")

  <div class="findings">
    <p class="row">
      <span role="status">
        "{source}: {readings} from {log.sensors.size.with_noun("sensor", "sensors")}."
      </span>
      children()
    </p>
    if not log.problems.is_empty() {
      <ul class="problems warning">
        for problem in log.problems[..min(log.problems.size, problems_shown)] {
          <li>"Line {problem.line_number} {problem.fault.advice}: " <code>{problem.text}</code></li>
        }
        if log.problems.size > problems_shown {
          <li>
            "And {(log.problems.size - problems_shown).with_noun("more line", "more lines")}."
          </li>
        }
      </ul>
    }
  </div>
}

view SetAside(names: [Text]) {
  if names.is_empty() { return }

  <div class="set-aside warning" role="status">
    <p>
      "A sensor that has a number above 1 and never says “off” may be a signal's strength, and not "
      "motion or a door. So these start as not used, which you can change under Logs:"
    </p>
    <ul>
      for name in names { <li><code>{name}</code></li> }
    </ul>
  </div>
}
