// What the screens and the report say about a room when too little of its logs can be used.
import test_tabs { BrowserTab, css }
import ./den { open_logs, press_each }

// Logs and Replay need a real browser, which can be slow to start, so these tests get more time.
with test_tabs

// A log that has only changes. Its two long silences leave 15 minutes that can be used.
const changes_log = """
  binary_sensor.den_motion,off,2027-01-05T00:00:00Z
  binary_sensor.den_motion,on,2027-01-05T19:00:00Z
  binary_sensor.den_motion,off,2027-01-05T19:01:00Z
  binary_sensor.den_motion,on,2027-01-05T19:13:00Z
  binary_sensor.den_motion,off,2027-01-05T19:14:00Z
  binary_sensor.den_motion,on,2027-01-06T00:44:00Z
  binary_sensor.den_motion,off,2027-01-06T00:45:00Z
  """

fn judge_den(tab: BrowserTab) {
  tab.click("Questions")
  tab.click(css(".rooms button", text: "Den"))
  press_each(tab, "y y")
}

test "a sliver of the logs isn't passed off as the whole day" {
  set_time_limit(120s)
  tab = open_logs(changes_log)
  judge_den(tab)
  tab.click("Results")
  expect tab.texts(css(".badge, dd"))
    == ["Not settled yet", "15 min", "at any brightness", "Unknown"]
  expect not tab.screen().contains("a day")
}
