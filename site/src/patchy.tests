// What the screens and the report say about a room when too little of its logs can be used.
import test_tabs { BrowserTab, css, open_tab }
import ./den { loft_log }
import ./page_helpers { gaps_shown, judge, open_den, open_logs, press_each, report_of }

// Logs and Replay need a real browser, which can be slow to start, so these tests get more time.
with test_tabs

// A log that has only changes. Its two long silences leave 15 minutes that can be used.
const changes_log = """
  binary_sensor.den_motion,off,2027-01-05T00:00:00Z
  binary_sensor.den_motion,on,2027-01-05T19:00:00Z
  binary_sensor.den_motion,off,2027-01-05T19:01:00Z
  binary_sensor.den_motion,on,2027-01-05T19:13:00Z
  binary_sensor.den_motion,off,2027-01-05T19:14:00Z
  binary_sensor.den_motion,on,2027-01-06T00:44:00Z
  binary_sensor.den_motion,off,2027-01-06T00:45:00Z
  """

fn judge_den(tab: BrowserTab) {
  tab.click("Questions")
  tab.click(css(".rooms button", text: "Den"))
  press_each(tab, "y y")
}

fn judge_loft(tab: BrowserTab) {
  tab.click("Replay")
  tab.click(css(".rooms button", text: "Loft"))
  judge(tab, "18:05", "Yes, on")
  tab.click("Results")
}

fn limit_in_hours(tab: BrowserTab, name: Str) -> Int? {
  (try tab.value("Longest silence of {name}").to_int()) / 3600
}

fn headlines(tab: BrowserTab) -> List<Text> { tab.texts(css(".patchy strong")) }

const offer = "These sensors only report changes"
const warning = "Any hours that were cut out of a log would then count as an empty room."
const hint = "If the room is seldom used, Logs offers a 72 h limit for a sensor's longest silence."
const den_headline = "Den has patchy logs: 15 min of 24 h 45 min can be used."

const consequence =
  "That's under three quarters, so the lit time is unknown and the setting may be wrong."

test "a sliver of the logs isn't passed off as the whole day" {
  set_time_limit(120s)
  tab = open_logs(changes_log)
  judge_den(tab)
  expect tab.texts(css(".pause h2")) == ["These logs are too patchy to be sure"]
  expect tab.count(css(".rooms svg")) == 0
  tab.click("Results")
  expect tab.texts(css(".badge, dd"))
    == ["Not settled yet", "15 min", "at any brightness", "Unknown"]
  expect not tab.screen().contains("a day")
  report = report_of(tab)
  expect report[0] == "Den: 15 min, at any brightness (not settled yet)"
  expect report.has("Extra lit time: Unknown") and not report.any(line => line.contains("a day"))
  expect report.has("{den_headline} {consequence} There are gaps in binary_sensor.den_motion.")
}

test "a patchy room asks more questions if it's told to, and stops again" {
  set_time_limit(120s)
  tab = open_den("2027-01-06 12:00, den motion, off")
  tab.click("Questions")
  press_each(tab, "y n y n n")
  tab.click("Ask me more")
  expect tab.is_visible("Should the light have been on?")
  tab.click("That's enough questions")
  expect tab.is_visible("These logs are too patchy to be sure")
  expect tab.texts(css(".standing"))
    == ["Best so far: 15 min, below 40 lux. It breaks 1 of 5 verdicts."]
}

test "the total leaves out a patchy room, and says so" {
  set_time_limit(120s)
  tab = open_logs("{changes_log}\n{loft_log}")
  judge_den(tab)
  judge_loft(tab)
  expect tab.texts(css(".total")) == [
    "Extra lit time over 1 room: +32 min a day. That leaves out Den, whose logs are too patchy.",
  ]
  tab.click(offer)
  expect tab.texts(css(".total")) == ["Extra lit time over 2 rooms: +55 min a day"]
  tab.click("Logs")
  expect limit_in_hours(tab, "loft motion") == 2
}

test "a total that leaves out every room is unknown, and not nothing" {
  set_time_limit(120s)
  tab = open_logs("{changes_log}\n{loft_log.replace("20:00", "19:59")}")
  judge_den(tab)
  judge_loft(tab)
  expect tab.texts(css(".total"))
    == ["Extra lit time: Unknown. That leaves out Den and Loft, whose logs are too patchy."]
}

test "the notice is in sight on a phone, and in the report, before any verdict" {
  set_time_limit(120s)
  tab = open_tab("/")
  tab.resize(360, 740)
  tab.type("Sensor logs", changes_log)
  tab.click("Add these logs")
  expect tab.is_visible("Your sensors") and tab.bounding_box(css(".patchy")).y >= 0.0
  detail = "{consequence} There are gaps in binary_sensor.den_motion."
  for screen in ["Questions", "Results", "Logs"] {
    tab.click(screen)
    expect headlines(tab) == [den_headline] and tab.is_visible(detail) and tab.is_visible(offer)
    expect tab.has_text(
      css(".patchy"),
      "raises each longest silence in Den that's under 24 h to 24 h",
    )
    expect tab.has_text(css(".patchy"), warning)
    box = tab.bounding_box(css(".patchy"))
    expect box.y >= 0.0 and box.y + box.height <= 740.0
    expect not tab.overflows_horizontally(css("html"))
  }

  expect report_of(tab) == ["Den: no verdicts yet", "{den_headline} {detail}"]
}

test "just three quarters isn't patchy" {
  set_time_limit(120s)
  tab = open_logs(loft_log)
  judge_loft(tab)
  expect headlines(tab).is_empty()
  expect tab.texts(css("dd")) == ["5 min", "at any brightness", "+32 min a day"]
}

test "two such logs a month apart are patchy, since the month counts as a day" {
  set_time_limit(120s)
  tab = open_logs("{loft_log}\n{loft_log.replace("-01-", "-02-")}")
  expect headlines(tab) == ["Loft has patchy logs: 4 h 30 min of 30 h can be used."]
  expect not tab.is_visible(offer) and not tab.is_visible(hint)
}

test "a log that's a minute shorter is patchy, though it has no gaps" {
  set_time_limit(120s)
  tab = open_logs(loft_log.replace("20:00", "19:59"))
  expect tab.texts(css(".gaps")) == ["None"]
  judge_loft(tab)
  expect tab.texts(css("dd")) == ["5 min", "at any brightness", "Unknown"]
  expect tab.texts(css(".patchy .stack > *")) == [
    "Loft has patchy logs: 2 h 14 min of 2 h 59 min can be used.",
    "{consequence} No sensor has a gap, but the start of the logs is always in doubt, so add a longer log.",
  ]
  expect not tab.is_visible(offer)
}

test "the notice names only the sensors that are used and have gaps" {
  set_time_limit(120s)
  door = "2027-01-05 17:00, loft door, closed\n2027-01-05 18:30, loft door, closed"
  battery = "2027-01-05 09:00, loft battery, 80\n2027-01-05 23:00, loft battery, 79"
  tab = open_logs("{loft_log}\n{door}\n{each("", battery)}")
  expect tab.is_visible("Your sensors")
  expect tab.texts(css(".patchy .stack > *")) == [
    "Loft has patchy logs: 45 min of 3 h can be used.",
    "{consequence} There are gaps in loft door.",
  ]
  expect not tab.is_visible(offer)
}

test "the button gives the true cost, which lasts until the limit is put back" {
  set_time_limit(120s)
  tab = open_logs(changes_log)
  judge_den(tab)
  tab.click("Results")
  while_patchy = tab.screen()
  tab.click(offer)
  for _ in 0..2 {
    tab.click("Results")
    expect headlines(tab).is_empty()
    expect tab.is_visible("It keeps 2 of your 2 verdicts, and no setting breaks fewer.")
    expect tab.texts(css("dd")) == ["15 min", "at any brightness", "+23 min a day"]
    expect tab.texts(css(".lit-bar")) == ["As set now 7 min a day", "Recommended 30 min a day"]
    tab.reload()
  }

  tab.click("Logs")
  tab.type("Longest silence of binary_sensor.den_motion", "2 h")
  tab.click("Results")
  expect tab.screen() == while_patchy
}

test "the button doesn't close the gap of a sensor that was unavailable" {
  set_time_limit(120s)
  tab = open_logs("{changes_log}\nbinary_sensor.den_motion,unavailable,2027-01-05T06:00:00Z")
  tab.click(offer)
  expect headlines(tab) == ["Den has patchy logs: 11 h of 24 h 45 min can be used."]
  expect not tab.is_visible(offer) and tab.texts(css(".gaps")) == ["13 h in 1 gap"]
}

test "the button raises each short limit that its room uses, and no other" {
  set_time_limit(120s)
  others = ["den lux", "den door", "den battery"]
  lines = others.map(name => "2027-01-05 19:00, {name}, 0").join("\n")
  tab = open_logs("{changes_log}\n{lines}")
  tab.type("Longest silence of den door", "72 h")
  tab.click(offer)
  expect limit_in_hours(tab, "binary_sensor.den_motion") == 24
  expect others.map(name => limit_in_hours(tab, name)) == [some(24), some(72), some(2)]
}

test "a double click doesn't raise the next room's limits" {
  set_time_limit(120s)
  tab = open_logs("{changes_log}\n{changes_log.replace("den", "gym")}")
  tab.double_click(css(`[aria-label="Patchy logs in Den"] button`))
  expect headlines(tab) == [den_headline.replace("Den", "Gym")]
}

// A guest room that's used for 14 minutes every third day.
fn guest_log() -> Text {
  visit = """
    2027-01-05 19:00, den motion, on
    2027-01-05 19:01, den motion, off
    2027-01-05 19:13, den motion, on
    2027-01-05 19:14, den motion, off
    """

  ["-05", "-08", "-11"].map(date => visit.replace("-05", date)).join("\n")
}

test "a room that's seldom used isn't said to burn all day" {
  set_time_limit(120s)
  tab = open_logs(guest_log())
  tab.click("Replay")
  for _ in 0..6 { tab.click("Day before") }
  judge(tab, "19:12", "Yes, on")
  tab.click("Results")
  expect tab.texts(css(".badge, dd"))
    == ["Not settled yet", "15 min", "at any brightness", "Unknown"]
  expect headlines(tab) == ["Den has patchy logs: 42 min of 48 h 42 min can be used."]
  expect not tab.is_visible(offer) and not tab.screen().contains("a day")
  expect tab.is_visible(hint)
  tab.click("Logs")
  tab.type("Longest silence of den motion", "72 h")
  tab.click("Results")
  expect headlines(tab).is_empty()
  expect tab.texts(css("dd")) == ["15 min", "at any brightness", "+9 min a day"]
  expect tab.texts(css(".lit-bar")) == ["As set now 3 min a day", "Recommended 12 min a day"]
}

test "the 72 h limit is only mentioned once the button has nothing left to do" {
  set_time_limit(120s)
  tab = open_logs("{guest_log()}\n2027-01-11 23:00, den motion, off")
  expect not tab.is_visible(hint)
  tab.click(offer)
  expect tab.is_visible(hint) and not tab.is_visible(offer)
}

test "the report leaves out all of a month's gap, though it's only a day of logged time" {
  set_time_limit(120s)
  tab = open_logs("""
    2027-01-05 00:00 den motion off
    2027-01-05 19:00 den motion on
    2027-01-05 19:01 den motion off
    2027-01-08 00:00 den motion off
    2027-02-05 00:00 den motion off
    2027-02-07 00:00 den motion off
    """)
  tab.type("Longest silence of den motion", "72 h")
  expect gaps_shown(tab) == ["672 h in 1 gap"] and headlines(tab).is_empty()
  tab.click("Replay")
  judge(tab, "19:40", "Yes, on")
  report = report_of(tab)
  expect report[0] == "Den: 45 min, at any brightness"
    and report[2] == "Extra lit time: +8 min a day"
  expect report[3].starts_with("Measured over 118 h 30 min of logs. That leaves out 673 h 30 min ")
}
