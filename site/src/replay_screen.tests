import test_tabs { BrowserTab, css }
import ./den { bars, open_den }

// The table needs a real browser, which can be slow to start, so these tests get more time.
with test_tabs

fn judge(tab: BrowserTab, time_of_day: Str, button: Str) {
  tab.type("Time", time_of_day)
  tab.press("enter")
  tab.click(button)
}

test "the day shows the light under both settings, and what the logs don't reach" {
  set_time_limit(120s)
  tab = open_den()
  tab.press("y")
  tab.click("Replay")
  expect bars(tab, ".day .as-set .mark") == ["68400+180", "69180+180", "79200+180"]
  expect bars(tab, ".day .advised .mark") == ["68400+660", "69180+660", "79200+660"]
  expect bars(tab, ".day .activity .gap") == ["0+62100"]
  expect bars(tab, ".day .brightness .gap") == ["0+62100"]
  expect tab.is_disabled("Day before") and tab.is_disabled("Day after")
}

test "two wishes that clash are explained, and a verdict can be changed from the results" {
  set_time_limit(120s)
  tab = open_den()
  tab.click("Replay")
  judge(tab, "19:09", "Yes, on")
  judge(tab, "22:05", "No, off")
  expect tab.texts(css(".badge")) == ["on, broken", "off, kept"]
  tab.click("Results")
  expect tab.is_visible("No setting satisfies both this and “Light off, Tue Jan 5, 22:05”.")
  tab.click("Light on, Tue Jan 5, 19:09")
  tab.press("n")
  expect tab.texts(css(".badge")) == ["off, kept", "off, kept"]
  tab.click("Take back Tue Jan 5, 22:05")
  expect tab.count(css(".badge")) == 1
  tab.press("ctrl+z")
  expect tab.count(css(".badge")) == 2
}

test "a click or an arrow picks the nearest moment that's logged" {
  set_time_limit(120s)
  tab = open_den("2027-01-06 01:00, den motion, off")
  tab.click("Replay")

  // A click lands on a whole pixel, which is more than a minute wide.
  minutes = (900.0 / tab.bounding_box(css(".day .activity")).width * 1440.0).floor().to_int() else 0
  for (x, shown) in [(900.0, "{minutes / 60}:{(minutes % 60).zero_pad(2)}"), (9.0, "17:15")] {
    tab.point_at(css(".day .picker"), x, 9.0)
    tab.pointer_down()
    tab.pointer_up()
    expect tab.is_visible("Den · Tue Jan 5, {shown}")
  }

  tab.click("Day after")
  expect tab.is_visible("Den · Wed Jan 6, 00:59")
}
