// Logs from loggers with other habits, from the paste box to the results.
import test_tabs { BrowserTab, css }
import ./den { advice_shown, judge, open_logs }

// Logs and Replay need a real browser, which can be slow to start, so these tests get more time.
with test_tabs

// A line for each movement, and none that says "off".
const movements_log = """
  2027-01-05 17:00, den motion, detected
  2027-01-05 18:00, den motion, detected
  2027-01-05 18:12, den motion, detected
  2027-01-05 19:30, den motion, detected
  2027-01-05 21:00, den motion, detected
  """

fn judged_movements(text: Str) -> BrowserTab {
  tab = open_logs(text)
  tab.click("Replay")
  judge(tab, "18:11", "Yes, on")
  judge(tab, "19:00", "No, off")
  tab
}

test "a sensor that never says off isn't in motion between its lines" {
  set_time_limit(120s)
  tab = judged_movements(movements_log)
  expect advice_shown(tab) == ["15 min", "at any brightness", "+4 h 54 min a day"]
  expect tab.is_visible("It keeps 2 of your 2 verdicts, and no setting breaks fewer.")
  expect tab.texts(css(".lit-bar")) == ["As set now 48 min a day", "Recommended 5 h 42 min a day"]
}
