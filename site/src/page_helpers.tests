// The steps that the page tests share, and ways to read back what the page shows.
import test_tabs { BrowserTab, css, open_blank_tab, open_tab }
import ./den { den_log }

pub fn open_den(more_lines: Str = "") -> BrowserTab { open_logs("{den_log}\n{more_lines}") }

// It stops before the logs are added.
pub fn paste(text: Str) -> BrowserTab {
  tab = open_tab("/")
  tab.type("Sensor logs", text)
  tab
}

pub fn open_logs(text: Str) -> BrowserTab {
  tab = paste(text)
  tab.click("Add these logs")
  tab
}

pub fn open_logs_in(zone: Str, text: Str) -> BrowserTab {
  tab = open_blank_tab()
  tab.set_time_zone(zone)
  tab.visit("/")
  tab.type("Sensor logs", text)
  tab.click("Add these logs")
  tab
}

pub fn press_each(tab: BrowserTab, keys: Str) {
  for key in keys.words() { tab.press(key) }
}

// Gives a verdict on the day that Replay is showing.
pub fn judge(tab: BrowserTab, time_of_day: Str, button: Str) {
  tab.type("Time", time_of_day)
  tab.press("enter")
  tab.click(button)
}

// The recommended timeout, threshold and cost, and then each verdict that's broken or unchecked.
pub fn advice_shown(tab: BrowserTab) -> List<Text> {
  tab.click("Results")
  tab.texts(css("dd, .regrets li"))
}

// Where each bar of a chart starts and how long it is, in seconds.
pub fn bars(tab: BrowserTab, selector: Str) -> List<Text> {
  (_, kind) = selector.cut_last(' ')
  List.filled_by(tab.count(css(selector)), i => {
    bar = css("{selector}:nth-child({i + 1} of {kind else "*"})")
    "{tab.attribute(bar, "x") else ""}+{tab.attribute(bar, "width") else ""}"
  })
}

// Every sensor may be silent for 24 hours. It ends on Results, and the room has no night hours yet.
pub fn open_sparse(text: Str) -> BrowserTab {
  tab = open_logs(text)
  tab.click("Results")
  tab.click("These sensors only report changes")
  tab
}

// Types minutes or lux into the form for the setting in use, and saves it.
pub fn change_setting(
  tab: BrowserTab,
  timeout: Str? = none,
  threshold: Str? = none,
  room: Str = "Den",
) {
  tab.click("Change what {room} is set to")
  if timeout is some(minutes) { tab.type("Timeout in minutes", minutes) }
  if threshold is some(lux) { tab.type("Threshold in lux", lux) }
  tab.click("Save")
}

pub fn move_to(tab: BrowserTab, name: Str, room: Str) {
  tab.type("Room of {name}", room)
  tab.press("enter")
}

pub fn set_night(tab: BrowserTab, from: Str = "23:00", to: Str = "07:00", room: Str = "Den") {
  tab.click(css(`.night-hours [aria-label$="for ` + room + `"]`))
  tab.type("Night starts", from)
  tab.type("Night ends", to)
  tab.click("Save")
}

// Gives verdicts under Replay, such as "yes 20:12, no 02:00". Evenings are on January 5.
pub fn judge_night(tab: BrowserTab, verdicts: Str) {
  tab.click("Replay")
  for verdict in verdicts.split(',') {
    [answer, time_of_day] = verdict.words().list() else panic("it's an answer and a time")
    (date, button) = if time_of_day >= "12:00" {
      ("Jan 5", "Day before")
    } else {
      ("Jan 6", "Day after")
    }

    if not tab.has_text(css(".when"), date) { tab.click(button) }
    judge(tab, time_of_day, if answer == "yes" { "Yes, on" } else { "No, off" })
  }
}

// It ends on Results.
pub fn download_report(tab: BrowserTab) -> Text {
  tab.click("Results")
  tab.click("Download the report")
  tab.downloads().last()?.text() else panic("the report was downloaded")
}

// The report's lines, without their indents.
pub fn report_of(tab: BrowserTab) -> List<Text> {
  download_report(tab).lines().map(line => "{line.trim()}")
}

// It ends on Replay.
pub fn judged_at(text: Str, time_of_day: Str, button: Str) -> BrowserTab {
  tab = open_logs(text)
  tab.click("Replay")
  judge(tab, time_of_day, button)
  tab
}

// It ends on Logs.
pub fn gaps_shown(tab: BrowserTab) -> List<Text> {
  tab.click("Logs")
  tab.texts(css(".gaps"))
}

// What became of each verdict, such as "off, kept".
pub fn outcomes(tab: BrowserTab) -> List<Text> {
  tab.click("Replay")
  tab.texts(css("td .badge"))
}
