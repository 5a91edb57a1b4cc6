import test_tabs { BrowserTab, css }
import ./page_helpers { open_den, set_night }

with test_tabs

fn count_shown(tab: BrowserTab) -> Text { tab.texts(css(".bulb-count")).join("") }

test "the keyboard reaches every bulb's count, through one tab stop" {
  set_time_limit(120s)
  tab = open_den()
  tab.press("y")
  expect tab.count(css(`.bulb[tabindex="0"]`)) == 1
  tab.focus(css(`.bulb[tabindex="0"]`))
  for row, threshold in ["any", "200", "120", "70", "40", "20", "10", "5"] {
    darkness = if row == 0 { "at any brightness" } else { "below {threshold} lux" }
    for timeout in [1, 2, 3, 5, 7, 10, 15, 20, 30, 45] {
      label =
        "{timeout} min, {darkness}: breaks {if timeout < 10 { "1 verdict" } else { "0 verdicts" }}"
      expect count_shown(tab) == label and tab.is_focused(css(`.bulb[tabindex="0"]`))
      tab.press("right")
    }

    tab.press("home")
    tab.press("down")
  }

  tab.press("up")
  tab.press("end")
  tab.press("left")
  expect count_shown(tab) == "30 min, below 10 lux: breaks 0 verdicts"
}

test "a touch shows a bulb's count, which follows the verdicts" {
  set_time_limit(120s)
  tab = open_den()
  tab.resize(360, 740)
  bulb = css(".bulbs > :nth-child(2) > :nth-child(3)")
  tab.tap(bulb)
  expect count_shown(tab) == "2 min, below 200 lux: breaks 0 verdicts"
  tab.tap("Yes, on")
  expect count_shown(tab) == "2 min, below 200 lux: breaks 1 verdict"

  // A bulb that has dimmed is drawn smaller, but is no harder to hit.
  box = tab.bounding_box(bulb)
  expect box.width >= 24.0 and box.height >= 24.0
}

// The den's first question is about 19:09.
test "the bulbs show the part that's asked about, and can be switched until the next question" {
  set_time_limit(120s)
  tab = open_den()
  expect tab.count(css(".segmented")) == 0
  set_night(tab, "18:00", "21:30")
  expect tab.is_visible("Den · Tue Jan 5, 19:09")
  expect tab.texts(css(".running")) == ["Night: 81 of 81 settings in the lead"]
  tab.click("Day")
  expect tab.texts(css(".running")) == ["Day: 80 of 80 settings in the lead"]
  expect tab.count(css(".bulb")) == 80 and tab.attribute("Day", "aria-pressed") == "true"
  tab.click("Night")
  tab.press("y")
  expect tab.is_visible("Den · Tue Jan 5, 22:09")
  expect tab.texts(css(".running")) == ["Day: 80 of 80 settings in the lead"]
  tab.click("Night")
  expect tab.texts(css(".running")) == ["Night: 40 of 81 settings in the lead"]
  expect tab.count(css(".leader")) == 40
  expect tab.attribute(css(".best"), "aria-label") == "10 min, below 40 lux: breaks 0 verdicts"
}

test "staying off has a bulb, which the arrow keys reach from any column" {
  set_time_limit(120s)
  tab = open_den()
  set_night(tab, "18:00", "21:30")
  tab.press("y")
  tab.click("Night")
  tab.focus(css("#bulb-7-4"))
  tab.press("down")
  expect count_shown(tab) == "stays off: breaks 1 verdict" and tab.is_focused(css(".off"))
  tab.press("right")
  tab.press("up")
  expect count_shown(tab) == "1 min, below 5 lux: breaks 1 verdict"
}
