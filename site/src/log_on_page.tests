// Logs from loggers with other habits, from the paste box to the results. log.tests has the reading
// itself, with no page.
import test_tabs { BrowserTab, css }
import ./den { loft_log, one_movement }
import ./page_helpers {
  advice_shown, gaps_shown, judge, judged_at, open_logs, outcomes, paste, report_of,
}

// Logs and Replay need a real browser, which can be slow to start, so these tests get more time.
with test_tabs

const unchecked = "It can't be checked, because of a gap in the logs."

// A line for each movement, and none that says "off".
const movements_log = """
  2027-01-05 17:00, den motion, detected
  2027-01-05 18:00, den motion, detected
  2027-01-05 18:12, den motion, detected
  2027-01-05 19:30, den motion, detected
  2027-01-05 21:00, den motion, detected
  """

fn den_visit() -> Text { loft_log.replace("loft", "den") }

fn judged_movements(text: Str) -> BrowserTab {
  tab = judged_at(text, "18:11", "Yes, on")
  judge(tab, "19:00", "No, off")
  tab
}

test "a sensor that never says off isn't in motion between its lines" {
  set_time_limit(120s)
  tab = judged_movements(movements_log)
  expect advice_shown(tab) == ["15 min", "at any brightness", "+4 h 54 min a day"]
  expect tab.is_visible("It keeps 2 of your 2 verdicts, and no setting breaks fewer.")
  expect tab.texts(css(".lit-bar")) == ["As set now 48 min a day", "Recommended 5 h 42 min a day"]
}

test "Logs says how such a sensor is read, until one line says off" {
  set_time_limit(120s)
  tab = judged_movements(movements_log)
  tab.click("Logs")
  expect tab.texts(css(".never-off")) == [
    "It never says “off”, so each line of motion counts for one second, and then means stillness.",
  ]
  tab.type("Sensor logs", "2027-01-05 21:01, den motion, off")
  tab.click("Add these logs")
  expect tab.count(css(".never-off")) == 0
  expect advice_shown(tab)[3].starts_with("Light off, Tue Jan 5, 19:00. No setting satisfies this.")
}

test "too long a silence of such a sensor is a gap, and not an empty room" {
  set_time_limit(120s)
  tab = judged_movements(movements_log.replace("21:00", "21:31"))
  judge(tab, "20:30", "No, off")
  expect advice_shown(tab)
    == ["15 min", "at any brightness", "Unknown", "Light off, Tue Jan 5, 20:30. {unchecked}"]
  expect tab.is_visible("Den has patchy logs: 2 h 30 min of 4 h 31 min can be used.")
}

test "an empty cell at the end of a line isn't part of the sensor's name" {
  set_time_limit(120s)
  text = den_visit().replace("den motion", "den, motion").replace("\n", ",\n") + ","
  tab = open_logs(text)
  expect gaps_shown(tab) == ["None"] and tab.value("Kind of den motion") == "motion"
  expect tab.texts(css(".coverage")) == ["4 readings, Tue Jan 5 to Tue Jan 5"]
  tab.click("Replay")
  judge(tab, "18:05", "Yes, on")
  expect advice_shown(tab) == ["5 min", "at any brightness", "+32 min a day"]
  tab.click("Logs")
  tab.type("Sensor logs", "2027-01-05 19:00, den, motion{each(", unavailable,", ",", ",,")}")
  tab.click("Add these logs")
  expect gaps_shown(tab) == ["1 h in 1 gap"]
}

fn visit_at(lux: Str) -> Text {
  lines = [("17:00", "900"), ("17:59", lux), ("18:30", "900"), ("20:00", "900")]
  "{den_visit()}\n{lines.map(((at, value)) => "2027-01-05 {at};den lux;{value}").join("\n")}"
}

test "1,200 lux isn't read as dark" {
  set_time_limit(120s)
  tab = paste(visit_at("1,200"))
  expect tab.texts(css(".problems li"))
    == ["Line 6 has a value that can't be read, so it starts a gap: 2027-01-05 17:59;den lux;1,200"]
  tab.click("Add these logs")
  expect gaps_shown(tab) == ["None", "31 min in 1 gap"]
  tab.click("Replay")
  judge(tab, "18:00", "No, off")
  expect advice_shown(tab)[3..] == ["Light off, Tue Jan 5, 18:00. {unchecked}"]
}

test "12,5 lux is still twelve and a half" {
  set_time_limit(120s)
  tab = paste(visit_at("12,5"))
  expect tab.is_visible("Pasted: 8 readings from 2 sensors.") and tab.count(css(".problems")) == 0
  tab.click("Add these logs")
  tab.click("Replay")
  judge(tab, "18:00", "No, off")
  expect advice_shown(tab)[..2] == ["2 min", "below 5 lux"]
}

fn unsure_visit() -> Text { den_visit().replace(", off", ", 0").replace(", on", ", 0.7") }

test "motion of 0.7 isn't taken for an empty room" {
  set_time_limit(120s)
  tab = judged_at(unsure_visit(), "18:02", "Yes, on")
  expect gaps_shown(tab) == ["1 min in 1 gap"]
  expect advice_shown(tab)[3..] == ["Light on, Tue Jan 5, 18:02. {unchecked}"]
}

test "0.7 is a gap for as long as its sensor is called Motion, even after a reload" {
  set_time_limit(120s)
  tab = open_logs(unsure_visit().replace("den motion", "den lux"))
  expect gaps_shown(tab) == ["None"]
  tab.type("Kind of den lux", "Motion")
  expect gaps_shown(tab) == ["1 min in 1 gap"]
  tab.reload()
  tab.click("Replay")
  judge(tab, "18:02", "Yes, on")
  expect advice_shown(tab)[3..] == ["Light on, Tue Jan 5, 18:02. {unchecked}"]
  expect gaps_shown(tab) == ["1 min in 1 gap"]
  tab.type("Kind of den lux", "Brightness")
  expect gaps_shown(tab) == ["None"]
}

test "PM doesn't end up in a sensor's name" {
  lines = ["2027-01-05 09:14:03 PM den motion on", "2027-01-05, 09:15:03, am, den motion, off"]
  tab = paste("{den_visit()}\n{lines[0]}\n{lines[1]}")
  expect tab.texts(css(".problems li")) == [
    "Line 5 has no time such as 2027-01-05 21:14:00, so it's left out: {lines[0]}",
    "Line 6 has no time such as 2027-01-05 21:14:00, so it's left out: {lines[1]}",
  ]
  expect tab.is_visible("Pasted: 4 readings from 1 sensor.")
}

// The line goes among those of `one_movement`.
fn paste_with(line: Str, line_number: Int) -> BrowserTab {
  var lines = one_movement.lines().map(it => "{it}")
  lines.insert(line_number - 1, line)
  paste(lines.join("\n"))
}

// The line has to start a gap until 20:30.
fn expect_gap_from(line: Str, line_number: Int) {
  tab = paste_with(line, line_number)
  expect tab.texts(css(".problems li"))
    == ["Line {line_number} has a value that can't be read, so it starts a gap: {line}"]
  tab.click("Add these logs")
  expect gaps_shown(tab) == ["1 h 20 min in 1 gap"]
  tab.click("Replay")
  judge(tab, "20:00", "Yes, on")
  expect advice_shown(tab)[3..] == ["Light on, Tue Jan 5, 20:00. {unchecked}"]
  expect tab.is_visible("Den has patchy logs: 2 h 10 min of 5 h can be used.")
}

test "a line that has lost its value isn't an empty room" {
  set_time_limit(240s)
  (line, line_number) = each(
    ("2027-01-05 19:10 den motion", 4),
    ("2027-01-05 19:10:00, den, motion", 4),
    ("2027-01-05 19:10, den motion", 4),
    ("2027-01-05 19:10 den motion", 1),
  )

  expect_gap_from(line, line_number)
}

const detections = """
  2027-01-05 18:00 den motion detected
  2027-01-05 18:01 den motion not detected
  2027-01-05 19:00 den motion not detected
  2027-01-05 19:05 den motion not detected
  2027-01-05 20:00 den motion detected
  2027-01-05 20:01 den motion not detected
  """

test "not detected is stillness" {
  set_time_limit(240s)
  tab = paste(
    each(
      "{detections}",
      detections.replace("not detected", "Not Occupied"),
      detections.replace(" den motion ", ", den motion, "),
    )
  )

  expect tab.is_visible("Pasted: 6 readings from 1 sensor.") and tab.count(css(".problems")) == 0
  tab.click("Add these logs")
  expect gaps_shown(tab) == ["None"]
  tab.click("Replay")
  judge(tab, "19:00", "No, off")
  expect outcomes(tab) == ["off, kept"]
  expect report_of(tab).has("Goes out on someone: never as set now, and never as recommended")
}

test "not available is a gap" {
  set_time_limit(120s)
  expect_gap_from("2027-01-05 19:10 den motion not available", 4)
}

test "a value of several words is a gap if it's in one cell" {
  set_time_limit(120s)
  expect_gap_from("2027-01-05 19:10;den motion;not yet detected", 4)
}

test "cells that aren't known for a value or a unit end up in the name, unreported" {
  set_time_limit(240s)
  (rest, name) = each(
    (" den motion not yet detected", "den motion not yet"),
    (";study light;12;lux", "study light"),
    (";study light;12;lux;", "study light 12 lux"),
  )

  tab = paste_with("2027-01-05 19:10{rest}", 4)
  expect tab.is_visible("Pasted: 6 readings from 2 sensors.") and tab.count(css(".problems")) == 0
  tab.click("Add these logs")
  tab.click("Logs")
  expect tab.is_visible("Kind of den motion") and tab.is_visible("Kind of {name}")
}

test "a decimal comma loses its line if spaces part the cells, and starts no gap" {
  set_time_limit(120s)
  line = "2027-01-05 19:10 den lux 12,5"
  tab = paste_with(line, 4)
  expect tab.texts(css(".problems li"))
    == ["Line 4 has no time such as 2027-01-05 21:14:00, so it's left out: {line}"]
  tab.click("Add these logs")
  expect gaps_shown(tab) == ["None"]
}

test "names that differ in their capitals are two sensors of one room" {
  set_time_limit(120s)
  lines = ["17:00", "18:30"].map(at => "2027-01-05 {at} Den Motion off")
  tab = open_logs("{one_movement}\n{lines.join("\n")}")
  expect gaps_shown(tab) == ["3 h 30 min in 1 gap", "None"]
  expect tab.value("Room of Den Motion") == "Den" and tab.value("Room of den motion") == "Den"
  expect tab.is_visible("Den has patchy logs: 45 min of 5 h can be used.")
}

test "an empty cell between a name and its value makes a second sensor" {
  set_time_limit(120s)
  log = """
    2027-01-05 17:00;den motion;off
    2027-01-05 19:00;den motion;on
    2027-01-05 19:01;den motion;off
    2027-01-05 17:00;den lux;12
    2027-01-05 18:00;den lux;;12
    2027-01-05 19:01;den lux;12
    """

  tab = paste(log)
  expect tab.is_visible("Pasted: 6 readings from 3 sensors.") and tab.count(css(".problems")) == 0
  tab.click("Add these logs")
  tab.click("Logs")
  expect tab.texts(css("td:has(.coverage)")) == [
    "den motion 3 readings, Tue Jan 5 to Tue Jan 5",
    "den lux 2 readings, Tue Jan 5 to Tue Jan 5",
    "den lux 1 reading",
  ]
}

fn with_units(line_7_ending: Str) -> Text {
  """
    2027-01-05 17:00;den motion;off
    2027-01-05 19:00;den motion;on
    2027-01-05 19:01;den motion;off
    2027-01-05 21:00;den motion;off
    2027-01-05 17:00;den lux;300;lx
    2027-01-05 18:00;den lux;300;lx
    2027-01-05 18:50;den lux;{line_7_ending}
    2027-01-05 19:30;den lux;12;lx
    2027-01-05 21:00;den lux;12;lx
    """
}

test "a brightness that's missing before its unit is a gap of its own sensor" {
  set_time_limit(240s)
  (ending, is_reported) = each(("unavailable;lx", false), (";lx", false), ("???;lx", true))
  tab = paste(with_units(ending))
  problem = "Line 7 has a value that can't be read, so it starts a gap:"
    + " 2027-01-05 18:50;den lux;{ending}"
  expect tab.texts(css(".problems li")) == (if is_reported { [problem] } else { [] })
  tab.click("Add these logs")
  expect gaps_shown(tab) == ["None", "40 min in 1 gap"]
  tab.click("Replay")
  judge(tab, "19:00", "Yes, on")
  tab.click("Results")
  expect tab.is_visible("Den has patchy logs: 2 h 19 min of 4 h can be used.")
}

test "a decimal comma before a unit, or a capital in it, is read as usual" {
  set_time_limit(240s)
  tab = paste(with_units(each("12,5;lx", "12;Lux")))
  expect tab.count(css(".problems")) == 0
  tab.click("Add these logs")
  expect gaps_shown(tab) == ["None", "None"]
  tab.click("Replay")
  judge(tab, "19:00", "Yes, on")
  expect tab.has_text(css(".circumstances"), "at 12 lux")
  expect advice_shown(tab)[..2] == ["2 min", "below 40 lux"]
  expect report_of(tab).any(line => line.contains("over 3 h 15 min of logs"))
}
