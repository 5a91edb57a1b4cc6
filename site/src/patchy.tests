// What the screens and the report say about a room when too little of its logs can be used.
import test_tabs { BrowserTab, css }
import ./den { loft_log, open_den, open_logs, press_each }

// Logs and Replay need a real browser, which can be slow to start, so these tests get more time.
with test_tabs

// A log that has only changes. Its two long silences leave 15 minutes that can be used.
const changes_log = """
  binary_sensor.den_motion,off,2027-01-05T00:00:00Z
  binary_sensor.den_motion,on,2027-01-05T19:00:00Z
  binary_sensor.den_motion,off,2027-01-05T19:01:00Z
  binary_sensor.den_motion,on,2027-01-05T19:13:00Z
  binary_sensor.den_motion,off,2027-01-05T19:14:00Z
  binary_sensor.den_motion,on,2027-01-06T00:44:00Z
  binary_sensor.den_motion,off,2027-01-06T00:45:00Z
  """

fn judge_den(tab: BrowserTab) {
  tab.click("Questions")
  tab.click(css(".rooms button", text: "Den"))
  press_each(tab, "y y")
}

fn judge_loft(tab: BrowserTab) {
  tab.click("Replay")
  tab.click(css(".rooms button", text: "Loft"))
  tab.type("Time", "18:05")
  tab.press("enter")
  tab.click("Yes, on")
  tab.click("Results")
}

fn report_of(tab: BrowserTab) -> List<Text> {
  tab.click("Results")
  tab.click("Download the report")
  tab.downloads()[0].text().lines().map(line => "{line.trim()}")
}

test "a sliver of the logs isn't passed off as the whole day" {
  set_time_limit(120s)
  tab = open_logs(changes_log)
  judge_den(tab)
  expect tab.texts(css(".pause h2")) == ["These logs are too patchy to be sure"]
  expect tab.count(css(".rooms svg")) == 0
  tab.click("Results")
  expect tab.texts(css(".badge, dd"))
    == ["Not settled yet", "15 min", "at any brightness", "Unknown"]
  expect not tab.screen().contains("a day")
  report = report_of(tab)
  expect report[0] == "Den: 15 min, at any brightness (not settled yet)"
  expect report.has("Extra lit time: Unknown") and not report.any(line => line.contains("a day"))
}

test "a patchy room asks more questions if it's told to, and stops again" {
  set_time_limit(120s)
  tab = open_den("2027-01-06 12:00, den motion, off")
  tab.click("Questions")
  press_each(tab, "y n y n n")
  tab.click("Ask me more")
  expect tab.is_visible("Should the light have been on?")
  tab.click("That's enough questions")
  expect tab.is_visible("These logs are too patchy to be sure")
  expect tab.texts(css(".standing"))
    == ["Best so far: 15 min, below 40 lux. It breaks 1 of 5 verdicts."]
}

test "the total leaves out a patchy room, and says so" {
  set_time_limit(120s)
  tab = open_logs("{changes_log}\n{loft_log}")
  judge_den(tab)
  judge_loft(tab)
  expect tab.texts(css(".total")) == [
    "Extra lit time over 1 room: +32 min a day. That leaves out Den, whose logs are too patchy.",
  ]
}

test "a total that leaves out every room is unknown, and not nothing" {
  set_time_limit(120s)
  tab = open_logs("{changes_log}\n{loft_log.replace("20:00", "19:59")}")
  judge_den(tab)
  judge_loft(tab)
  expect tab.texts(css(".total"))
    == ["Extra lit time: Unknown. That leaves out Den and Loft, whose logs are too patchy."]
}
