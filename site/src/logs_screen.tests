import test_tabs { BrowserTab, css, open_tab }
import ./den { den_log, loft_log, one_movement }
import ./fixtures { Sketch, plain_hours, plain_value }
import ./page_helpers {
  advice_shown, change_setting, judged_at, move_to, open_den, open_logs, report_of,
}

// The table needs a real browser, which can be slow to start, so these tests get more time.
with test_tabs

fn judged_den() -> BrowserTab {
  tab = open_den()
  tab.press("y")
  tab.click("Logs")
  tab
}

test "a log that's pasted again counts once, and keeps its verdicts" {
  set_time_limit(120s)
  tab = judged_den()
  tab.type("Sensor logs", "{den_log}\n2027-01-06 05:00, den lux, 2")
  tab.click("Add these logs")
  expect tab.texts(css(".coverage"))
    == ["9 readings, Tue Jan 5 to Wed Jan 6", "6 readings, Tue Jan 5 to Wed Jan 6"]
  expect tab.texts(css(".gaps")) == ["5 h in 1 gap", "5 h in 1 gap"]
  expect tab.value("Sensor logs") == ""
  tab.click("Go to the questions")
  expect tab.is_visible("40 of 80 settings in the lead")
}

test "a verdict that falls into a new gap is listed as one that can't be checked" {
  set_time_limit(120s)
  tab = judged_den()
  tab.type("Sensor logs", "2027-01-05 19:00, den motion, unavailable")
  tab.click("Add these logs")
  tab.click("Results")
  expect tab.is_visible("It keeps 0 of your 1 verdict, and no setting breaks fewer.")
  expect tab.texts(css(".regrets li"))
    == ["Light on, Tue Jan 5, 19:09. It can't be checked, because of a gap in the logs."]
}

test "allowing a shorter silence opens gaps" {
  set_time_limit(120s)
  tab = judged_den()
  tab.type("Longest silence of den motion", "5 min")
  expect tab.texts(css(".gaps")) == ["6 h 42 min in 4 gaps", "None"]
  tab.click("Questions")
  expect tab.is_visible("Nothing to ask yet")
}

test "a motion sensor that was taken for a door doesn't keep a door's day of silence" {
  set_time_limit(120s)
  tab = open_logs("2027-01-05 01:00, pir by door, off\n2027-01-05 23:00, pir by door, off")
  tab.click("Logs")
  expect tab.value("Kind of pir by door") == "door" and tab.texts(css(".gaps")) == ["None"]
  tab.type("Kind of pir by door", "Motion")
  expect tab.texts(css(".gaps")) == ["22 h in 1 gap"]
}

test "verdicts and the setting follow a room that's renamed, however its new name is typed" {
  set_time_limit(120s)
  tab = judged_den()
  tab.click("Results")
  change_setting(tab, timeout: "5")
  tab.click("Logs")
  move_to(tab, "den motion", " ")
  expect tab.value("Room of den motion") == "Den"
  move_to(tab, "den motion", "Snug")
  move_to(tab, "den lux", " snug ")
  tab.click("Questions")
  expect tab.has_text(css(".when"), "Snug") and tab.is_visible("40 of 80 settings in the lead")
  expect tab.texts(css(".current")) == ["The light is set now to 5 min, below 40 lux. Change"]
}

test "a room that's renamed leaves its brightness behind, until that's moved too" {
  set_time_limit(120s)
  lux = ["17:00", "19:00", "20:30", "22:00"].map(at => "2027-01-05 {at} den lux 12")
  tab = judged_at("{one_movement}\n{lux.join("\n")}", "19:05", "Yes, on")
  expect advice_shown(tab)[..2] == ["5 min", "below 40 lux"]
  tab.click("Logs")
  move_to(tab, "den motion", "Study")
  expect tab.value("Room of den lux") == "Den"
  expect report_of(tab)[0].starts_with("Study: 5 min, at any brightness")
  tab.click("Logs")
  move_to(tab, "den lux", "Study")
  expect report_of(tab)[0].starts_with("Study: 5 min, below 40 lux")
}

test "when two rooms become one, a skip doesn't erase the other's verdict" {
  set_time_limit(120s)
  tab = open_den(den_log.replace("den", "loft"))
  tab.press("y")
  tab.click("Loft")
  tab.press("s")
  tab.click("Logs")
  move_to(tab, "den motion", "Loft")
  tab.click("Join them")
  tab.click("Questions")
  expect tab.texts(css(".standing"))
    == ["Best so far: 10 min, below 40 lux. It breaks 0 of 1 verdict."]
}

fn results(tab: BrowserTab) -> Text {
  tab.click("Results")
  shown = tab.screen()
  tab.click("Logs")
  shown
}

test "a room's verdicts aren't given to another without asking" {
  set_time_limit(120s)
  tab = open_den(loft_log)
  tab.press("y")
  before = results(tab)
  move_to(tab, "den motion", "Loft")
  expect tab.is_visible("Make Den part of Loft?")
  tab.click("Cancel")
  expect results(tab) == before
}

type Work = verdict | setting

fn do_work(tab: BrowserTab, room: Str, work: Work) {
  tab.click("Questions")
  tab.click(css(".rooms button", text: room))
  if work == :verdict { return tab.press("y") }
  change_setting(tab, room: room)
}

// A loft with no motion sensor isn't shown, but its verdicts are still saved.
test "a move asks first, unless moving back would undo it" {
  set_time_limit(240s)
  (work, to, loft_kind, is_asked) = each(
    (Work.verdict, "Snug", "Motion", false),
    (Work.setting, " loft ", "Motion", true),
    (Work.verdict, "Loft", "Not used", true),
  )

  tab = open_den(loft_log)
  do_work(tab, "Loft", :verdict)
  do_work(tab, "Den", work)
  tab.click("Logs")
  tab.type("Kind of loft motion", loft_kind)
  before = results(tab)
  move_to(tab, "den motion", to)
  expect tab.is_visible("Cancel") == is_asked
  if is_asked { tab.click("Cancel") } else { move_to(tab, "den motion", "Den") }
  expect tab.value("Room of den motion") == "Den" and results(tab) == before
}

test "a home with no motion sensor is told what's missing" {
  set_time_limit(120s)
  tab = judged_den()
  tab.type("Kind of den motion", "Not used")
  tab.click("Questions")
  expect tab.has_text(css(".empty"), "No room has a motion sensor yet.")
}

test "without a brightness sensor, only the timeouts are tried" {
  set_time_limit(120s)
  tab = judged_den()
  tab.click("Remove den lux")
  tab.click("Remove")
  tab.click("Questions")
  expect tab.is_visible("5 of 10 settings in the lead")
}

test "starting over asks first, and erases the verdicts too" {
  set_time_limit(120s)
  tab = judged_den()
  tab.click("Start over")
  tab.press("escape")
  expect tab.count(css(".coverage")) == 2
  tab.click("Start over")
  tab.click("Erase")
  expect open_den().is_visible("80 of 80 settings in the lead")
}

test "real logs replace the sample and its verdicts" {
  set_time_limit(120s)
  tab = open_tab("/")
  tab.click("Try a sample week")
  tab.press("y")
  tab.click("Logs")
  tab.type("Sensor logs", den_log.replace("den", "study"))
  tab.click("Replace the sample with these")
  expect tab.count(css(".coverage")) == 2
  tab.click("Results")
  expect tab.is_visible("There's nothing to recommend until you've given a verdict.")
}

test "real logs aren't taken for the sample after a save that failed" {
  set_time_limit(120s)
  tab = open_tab("/")
  tab.click("Try a sample week")
  tab.click("Logs")
  tab.set_storage_full(true)
  tab.type("Sensor logs", den_log)
  tab.click("Replace the sample with these")
  tab.set_storage_full(false)
  tab.type("Longest silence of den lux", "6 h")
  tab.reload()
  tab.click("Logs")
  expect tab.count(css(".coverage")) == 2
  expect tab.texts(css(".paste .row > button:first-child")) == ["Add these logs"]
}

test "adding logs erases none but the sample's, whatever flag was saved" {
  set_time_limit(120s)
  tab = open_logs(den_log.replace("den", each("den", "study")))
  tab.press("y")
  tab.store(:unsent, "is-sample", "true")
  tab.click("Logs")
  tab.type("Sensor logs", loft_log)
  tab.click(css(".paste .primary"))
  expect tab.count(css(".coverage")) == 3
  expect results(tab).contains("It keeps 1 of your 1 verdict")
}

test "logs with a sensor that wasn't recognized are shown before any question" {
  set_time_limit(120s)
  tab = open_den("2027-01-05 19:00, gadget, on")
  expect tab.value("Kind of gadget") == "unused"
}

test "a sensor whose log stops early has a gap" {
  set_time_limit(120s)
  door = "2027-01-05 17:00, loft door, closed\n2027-01-05 18:30, loft door, closed"
  tab = open_logs("{loft_log}\n{door}")
  tab.click("Logs")
  expect tab.texts(css(".gaps")) == ["None", "1 h 30 min in 1 gap"]
}

test "the gaps are just the hours of a room that a sensor doesn't vouch for" (
  sketches: List<(Sketch, Bool)>,
) {
  sensors = sketches.map(((sketch, is_in_hall)) => {
    var sensor = sketch.sensor()
    if is_in_hall { sensor.room = "Hall" }
    sensor
  })

  for i, row in rows_of(sensors) {
    sensor = sensors[i]
    if sensor.kind == :unused { continue }
    hours = plain_hours(sensors.filter(other => other.room == sensor.room))
    missing = hours.filter(at => plain_value(sensor, at) is none)
    expect row.gap_seconds == missing.size * hour
    expect row.gap_count == missing.count(at => not missing.has(at - hour))
  }
}

test "a log that only starts late and stops early still goes straight to the questions" {
  set_time_limit(120s)
  tab = open_den("2027-01-05 17:20, den door, closed\n2027-01-05 23:50, den door, closed")
  expect tab.is_visible("Should the light have been on?")
  tab.click("Logs")
  expect tab.texts(css(".gaps")) == ["None", "15 min in 2 gaps", "None"]
}

test "a sensor's gaps aren't cut off, however long their text" {
  set_time_limit(120s)
  (count, minutes, shown) = each(
    (32, 114 * 60 + 18, "114 h 18 min in 32 gaps"),
    (100, 80_000 * 60 + 59, "80000 h 59 min in 100 gaps"),
  )

  // Every gap but the last is three hours long, and a minute comes before each.
  times = List.filled_by(count, i => i * 181).flat_map(at => [at, at + 1]) + [minutes + count]
  tab = open_tab("/")
  tab.paste(
    "Sensor logs",
    times.map(at => "{1_799_182_800 + at * minute},den motion,off").join("\n"),
  )
  tab.click("Add these logs")
  expect tab.texts(css(".gaps")) == [shown]
  for width in [1280, 1024] {
    tab.resize(width, 800)
    expect not tab.overflows_horizontally(css("td:has(.gaps)"))
    (text, cell) = (tab.bounding_box(css(".gaps")), tab.bounding_box(css("td:has(.gaps)")))
    expect text.x + text.width <= cell.x + cell.width
  }
}
