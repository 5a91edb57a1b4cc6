import test_tabs { css }
import ./den { one_movement }
import ./page_helpers { advice_shown, bars, judge, judged_at, open_den, outcomes, report_of }

// The table needs a real browser, which can be slow to start, so these tests get more time.
with test_tabs

test "the day shows the light under both settings, and what the logs don't reach" {
  set_time_limit(120s)
  tab = open_den()
  tab.press("y")
  tab.click("Replay")
  expect bars(tab, ".day .as-set .mark") == ["68400+180", "69180+180", "79200+180"]
  expect bars(tab, ".day .advised .mark") == ["68400+660", "69180+660", "79200+660"]
  expect bars(tab, ".day .activity .gap") == ["0+62100"]
  expect bars(tab, ".day .brightness .gap") == ["0+62100"]
  expect tab.is_disabled("Day before") and tab.is_disabled("Day after")
}

test "two wishes that clash are explained, and a verdict can be changed from the results" {
  set_time_limit(120s)
  tab = open_den()
  tab.click("Replay")
  judge(tab, "19:09", "Yes, on")
  judge(tab, "22:05", "No, off")
  expect tab.texts(css(".badge")) == ["on, broken", "off, kept"]
  tab.click("Results")
  expect tab.is_visible("No setting satisfies both this and “Light off, Tue Jan 5, 22:05”.")
  tab.click("Light on, Tue Jan 5, 19:09")
  tab.press("n")
  expect tab.texts(css(".badge")) == ["off, kept", "off, kept"]
  tab.click("Take back Tue Jan 5, 22:05")
  expect tab.count(css(".badge")) == 1
  tab.press("ctrl+z")
  expect tab.count(css(".badge")) == 2
}

test "a click or an arrow picks the nearest moment that's logged" {
  set_time_limit(120s)
  tab = open_den("2027-01-06 01:00, den motion, off")
  tab.click("Replay")

  // A click lands on a whole pixel, which is more than a minute wide.
  minutes = (900.0 / tab.bounding_box(css(".day .activity")).width * 1440.0).floor().to_int() else 0
  for (x, shown) in [(900.0, "{minutes / 60}:{(minutes % 60).zero_pad(2)}"), (9.0, "17:15")] {
    tab.point_at(css(".day .picker"), x, 9.0)
    tab.pointer_down()
    tab.pointer_up()
    expect tab.is_visible("Den · Tue Jan 5, {shown}")
  }

  tab.click("Day after")
  expect tab.is_visible("Den · Wed Jan 6, 00:59")
}

// The gap is from 23:00 to 23:10, and nobody moves between 19:14 and the cat's visit at 22:00.
test "the results and the report list every verdict that's broken or unchecked, and no skip" {
  set_time_limit(120s)
  tab = open_den("2027-01-05 23:00, den motion, unavailable\n2027-01-05 23:10, den motion, off")
  tab.click("Replay")
  for time_of_day in ["23:05", "21:30", "19:09"] { judge(tab, time_of_day, "Yes, on") }
  for time_of_day in ["23:06", "22:00"] { judge(tab, time_of_day, "No, off") }
  for time_of_day in ["23:07", "21:31"] { judge(tab, time_of_day, "Skip") }
  tab.click("Results")
  listed: List<Text> = [
    "Light on, Tue Jan 5, 21:30. No setting satisfies this. The sensor had seen nobody for too long, so try moving it.",
    "Light off, Tue Jan 5, 22:00. No setting satisfies this. The sensor saw activity in the dark. If that was a pet, try aiming it higher. Or set night hours, when the light can stay off.",
    "Light on, Tue Jan 5, 23:05. It can't be checked, because of a gap in the logs.",
    "Light off, Tue Jan 5, 23:06. It can't be checked, because of a gap in the logs.",
  ]

  tally = "It keeps 1 of your 5 verdicts, and no setting breaks fewer."
  expect tab.texts(css(".regrets li")) == listed
  expect tab.is_visible(tally) and tab.is_visible("As it's set now, the light breaks 3 verdicts.")
  cut_outs = "Goes out on someone: never as set now, and once as recommended"
    + " (latest: Tue Jan 5, 19:11). Gaps in the logs may hide more."
  expect report_of(tab)[4..] == [cut_outs, tally] + listed.map(line => "- {line}")
}

test "Skip erases a moment's yes, and Undo brings it back" {
  set_time_limit(120s)
  tab = judged_at(one_movement, "19:05", "Yes, on")
  expect advice_shown(tab) == ["5 min", "at any brightness", "+17 min a day"]
  report = report_of(tab)
  tab.click("Replay")
  judge(tab, "19:05", "Skip")
  expect outcomes(tab) == ["skipped"] and report_of(tab) == ["Den: no verdicts yet"]
  tab.click("Replay")
  tab.click("Undo")
  expect report_of(tab) == report
}

test "a time that's typed past the logs' end is judged as their last second" {
  set_time_limit(120s)
  tab = judged_at(one_movement, "23:30", "Yes, on")
  expect tab.is_visible("Den · Tue Jan 5, 21:59")
  expect report_of(tab)
    .any(line => line.starts_with("- Light on, Tue Jan 5, 21:59. No setting satisfies this."))
}
