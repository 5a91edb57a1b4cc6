import json
import test_tabs { BrowserTab, css }
import ./den { den_log, loft_log }
import ./lamp { Setting }
import ./page_helpers { change_setting, download_report, open_den, open_logs, press_each }

with test_tabs

fn settled_den() -> BrowserTab {
  tab = open_den()
  press_each(tab, "y n y n n")
  tab.click("See the results")
  tab
}

// Of the six hours that count, 2 minutes lights 3 + 3 + 3, and 15 minutes lights 29 + 16.
test "the result has the setting, its cost and each verdict that it breaks" {
  tab = settled_den()
  expect tab.texts(css("dd")) == ["15 min", "below 40 lux", "+2 h 24 min a day"]
  expect tab.texts(css(".lit-bar")) == ["As set now 36 min a day", "Recommended 3 h a day"]
  expect tab.attribute(css(".lit-bar:not(.advised) i"), "style") == "width: 20%;"
  expect tab.is_visible("It keeps 4 of your 5 verdicts, and no setting breaks fewer.")
  expect tab.is_visible("As it's set now, the light breaks 3 verdicts.")
  expect tab.count(css(".pip-kept")) == 4 and tab.count(css(".pip-broken")) == 1
  expect tab.texts(css(".regrets li")) == [
    "Light off, Tue Jan 5, 22:00. No setting satisfies this. The sensor saw activity in the dark."
      + " If that was a pet, try aiming it higher. Or set night hours, when the light can stay off.",
  ]
}

test "the report says the same as the screen" {
  tab = settled_den()
  expect download_report(tab).lines() == [
    "Den: 15 min, below 40 lux",
    "  Compared with: 2 min, below 40 lux",
    "  Extra lit time: +2 h 24 min a day",
    "  Measured over 6 h of logs. That leaves out 45 min that a gap, or the start of the logs, puts in doubt.",
    "  Goes out on someone: never as set now, and never as recommended",
    "  It keeps 4 of your 5 verdicts, and no setting breaks fewer.",
    "  - {tab.texts(css(".regrets li"))[0]}",
  ]
}

test "a longer timeout in use turns the cost into a saving" {
  tab = settled_den()
  change_setting(tab, timeout: "25.5", threshold: "")
  tab.reload()
  tab.click("Results")
  expect tab.texts(css(".current"))
    == ["The light is set now to 25 min 30 s, at any brightness. Change"]
  expect tab.texts(css("dd")) == ["15 min", "at any brightness", "−1 h 24 min a day"]
}

test "a setting that's wrong or canceled isn't saved" {
  tab = settled_den()
  each(
    change_setting(tab, timeout: ""),
    change_setting(tab, timeout: "0"),
    change_setting(tab, threshold: "dim"),
  )
  tab.click("Cancel")
  expect tab.texts(css(".current"))
    == ["The light is assumed to be set to 2 min, below 40 lux. Change"]
}

test "skips alone get no recommendation, and keys give no verdicts here" {
  tab = open_den()
  tab.press("s")
  tab.click("Results")
  tab.press("y")
  expect tab.is_visible("There's nothing to recommend until you've given a verdict.")
  tab.click("Answer questions about Den")
  tab.press("y")
  tab.click("Results")
  expect tab.is_visible("Not settled yet") and tab.texts(css("dd"))[0] == "10 min"
}

// A 10-minute timeout lights the loft for 3 × 11 minutes in six hours, which is 96 more a day.
test "the total adds up the rooms that have verdicts" {
  set_time_limit(120s)
  tab = open_den("{den_log.replace("den", "loft")}\n{den_log.replace("den", "shed")}")
  press_each(tab, "y n y n n")
  tab.click("Next room: Loft")
  tab.press("y")
  tab.click("Results")
  expect tab.texts(css(".total")) == ["Extra lit time over 2 rooms: +4 h a day"]
}

fn screen_and_report(tab: BrowserTab) -> (Text, Text) {
  report = download_report(tab)
  (tab.screen(), report)
}

test "skips change nothing in the results, their total or the report" {
  set_time_limit(120s)
  tab = open_den("{den_log.replace("den", "loft")}\n{den_log.replace("den", "shed")}")
  press_each(tab, "y n y n n")
  tab.click("Next room: Loft")
  is_loft_judged = each(false, true)
  if is_loft_judged { tab.press("y") }
  without_skips = screen_and_report(tab)
  tab.click("Questions")
  for name in ["Loft", "Shed", "Den"] {
    tab.click(css(".rooms button", text: name))
    if name == "Den" { tab.click("Ask me more") }
    tab.click("Skip")
  }

  expect screen_and_report(tab) == without_skips
  expect tab.count(css(".total")) == (if is_loft_judged { 1 } else { 0 })
  expect tab.count(css(".pips > span")) == (if is_loft_judged { 6 } else { 5 })
}

test "skipping the cat's visit doesn't change whether the room is called settled" {
  tab = open_den()
  press_each(tab, "y n y n")
  unanswered = screen_and_report(tab)
  tab.click("Questions")
  expect tab.is_visible("Den · Tue Jan 5, 22:00")
  tab.press("s")
  expect screen_and_report(tab) == unanswered
}

test "changing the timeout while there's no brightness keeps the threshold that was given" {
  set_time_limit(120s)
  tab = open_den()
  change_setting(tab, threshold: "25")
  tab.click("Logs")
  tab.type("Kind of den lux", "Not used")
  tab.click("Results")
  change_setting(tab, timeout: "5")
  tab.click("Logs")
  tab.type("Kind of den lux", "Brightness")
  tab.click("Results")
  expect tab.texts(css(".current")) == ["The light is set now to 5 min, below 25 lux. Change"]
}

test "saving the dialog as it opens changes nothing, whatever sensors the room has" {
  set_time_limit(120s)
  tab = open_logs(each(den_log.replace("den", "loft"), loft_log))
  (timeout, threshold) = each((6, some(1)), (1530, none), (86_400, some(25)))
  saved = json.encode(Map.of(["Loft"], name => (name, Setting { timeout, threshold })))
  tab.click("Results")
  tab.store(:unsent, "settings", saved)
  change_setting(tab, room: "Loft")
  expect tab.stored(:unsent, "settings") == saved and not tab.is_visible("Save")
}
