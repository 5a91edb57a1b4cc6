import test_tabs { BrowserTab, css, open_tab }
import ./den { den_log, loft_log }
import ./page_helpers { move_to, open_den, press_each, set_night }

// Logs needs a real browser, which can be slow to start, so the tests that open it get more time.
with test_tabs

const no_hours = "There are no night hours. Set"

fn hours_shown(tab: BrowserTab) -> List<Text> { tab.texts(css(".night-hours")) }

test "night hours are set, changed and removed from Questions, settled or not, and from Results" {
  tab = open_den()
  (keys, screen) =
    each(("", "Questions"), ("y n y n n", "Questions"), ("", "Results"), ("y", "Results"))
  press_each(tab, keys)
  tab.click(screen)
  expect hours_shown(tab) == [no_hours]
  tab.click("Set night hours for Den")
  expect not tab.is_visible("Remove")
  tab.click("Save")
  expect hours_shown(tab) == ["Night hours are 23:00 to 07:00. Change"]
  set_night(tab, "00:00", "05:30")
  tab.reload()
  tab.click(screen)
  expect hours_shown(tab) == ["Night hours are 00:00 to 05:30. Change"]
  tab.click("Change night hours for Den")
  expect tab.value("Night starts") == "00:00" and tab.value("Night ends") == "05:30"
  tab.click("Remove")
  expect hours_shown(tab) == [no_hours]
}

test "equal or missing times are refused, and change nothing" {
  tab = open_den()
  set_night(tab)
  from = each("05:00", "")
  set_night(tab, from, "05:00")
  expect tab.is_visible("The night can't start and end at the same time.") == (from == "05:00")
  tab.click("Cancel")
  expect hours_shown(tab) == ["Night hours are 23:00 to 07:00. Change"]
}

test "two tabs that each have the form open keep each other's hours" {
  set_time_limit(120s)
  tab = open_den(den_log.replace("den", "loft"))
  other = open_tab("/")
  other.click("Results")
  other.click("Set night hours for Loft")
  set_night(tab, "22:00", "06:00")
  other.click("Save")
  tab.click("Results")
  expect hours_shown(tab)
    == ["Night hours are 22:00 to 06:00. Change", "Night hours are 23:00 to 07:00. Change"]
}

test "joining two rooms asks first, and the one that stays keeps its hours or takes the other's" {
  set_time_limit(120s)
  tab = open_den(loft_log)
  tab.click("Results")
  set_night(tab, "22:00", "06:00")
  kept = each("22:00", "21:00")
  if kept == "21:00" { set_night(tab, kept, "06:00", room: "Loft") }
  tab.click("Logs")
  move_to(tab, "den motion", "Loft")
  tab.click("Join them")
  tab.click("Results")
  expect hours_shown(tab) == ["Night hours are {kept} to 06:00. Change"]
  expect not (tab.stored(:unsent, "night-hours") else "Den").contains("Den")
}

test "starting over erases the night hours" {
  set_time_limit(120s)
  tab = open_den()
  set_night(tab)
  tab.click("Logs")
  tab.click("Start over")
  tab.click("Erase")
  tab.type("Sensor logs", den_log)
  tab.click("Add these logs")
  tab.click("Results")
  expect hours_shown(tab) == [no_hours]
}
