// Puts lengths of time, settings and moments into words.
import ./lamp { Mode, Setting }
import ./night { NightHours, TimeOfDay }
import ./sensor { hour, minute }
import ./timeline { Timeline }

// Beyond ten minutes, the seconds are dropped.
pub fn length(seconds: Int) -> Text {
  if seconds >= 10 * minute { minutes(seconds / minute) } else { exact_length(seconds) }
}

pub fn exact_length(seconds: Int) -> Text {
  (whole, rest) = (seconds / minute, seconds % minute)
  if rest == 0 { return minutes(whole) }
  if whole == 0 { "{rest} s" } else { "{whole} min {rest} s" }
}

pub fn minutes(count: Int) -> Text {
  (hours, rest) = (count / 60, count % 60)
  if hours == 0 { return "{rest} min" }
  if rest == 0 { "{hours} h" } else { "{hours} h {rest} min" }
}

pub fn time_of_day(seconds: TimeOfDay) -> Text {
  "{(seconds / hour).zero_pad(2)}:{(seconds % hour / minute).zero_pad(2)}"
}

pub fn night_hours(it: NightHours) -> Text { "{time_of_day(it.from)} to {time_of_day(it.to)}" }

pub fn darkness(threshold: Int?) -> Text {
  if threshold is some(lux) { "below {lux} lux" } else { "at any brightness" }
}

pub fn setting(it: Setting) -> Text { "{exact_length(it.timeout)}, {darkness(it.threshold)}" }

pub fn mode(it: Mode) -> Text { it.map(setting) else "stays off" }

pub fn verdicts(count: Int) -> Text { count.with_noun("verdict", "verdicts") }

pub table times(count: Int) -> Text {
  0    => "never"
  1    => "once"
  else => "{count} times"
}

pub fn listed(names: [Text]) -> Text {
  [_, .., last] = names else return names.join("")
  "{names[..names.size - 1].join(", ")} and {last}"
}

// What the sensors say about a moment.
pub fn circumstances(timeline: Timeline, at: Int) -> Text {
  (some(stretch), some(run)) =
    (timeline.stretch_at(at), timeline.run_at(at)) else return "The logs don't reach this moment."
  activity = match stretch.activity {
    :unknown => "The logs have a gap here, so someone may have been in the room."
    :active => "Something was moving, for {length(run.to - run.from)} in all."
    :still => {
      since = if timeline.stretch_at(run.from - 1)?.activity == :active { "" } else { "at least " }
      sequel = if timeline.stretch_at(run.to)?.activity == :active {
        "The next movement came"
      } else {
        "The log breaks off"
      }

      "Nothing had moved for {since}{length(at - run.from)}. {sequel} {length(run.to - at)} later."
    }
  }

  if stretch.lux is some(lux) { "{activity} It was {feel(lux)}, at {lux} lux." } else { activity }
}

fn feel(lux: Int) -> Text {
  if lux < 10 { "dark" } else if lux < 100 { "dim" } else { "bright" }
}
