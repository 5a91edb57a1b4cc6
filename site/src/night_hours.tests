// Rooms with night hours, from the questions to Results and the report.
import test_tabs { BrowserTab, css }
import ./den { night_log }
import ./page_helpers {
  advice_shown, judge, judge_night, move_to, open_logs_in, open_sparse, report_of, set_night,
}

// Replay needs a real browser, which can be slow to start, so these tests get more time.
with test_tabs

const reader_and_cat = "yes 20:12, no 02:00, no 02:12"
const any_lux = "at any brightness"

fn night_judged(verdicts: Str, more_lines: Str = "") -> BrowserTab {
  tab = open_sparse("{night_log}\n{more_lines}")
  set_night(tab)
  judge_night(tab, verdicts)
  tab
}

fn expect_lit(tab: BrowserTab, as_set: Int, advised: Int) {
  expect tab.texts(css(".lit-bar"))
    == ["As set now {as_set} min a day", "Recommended {advised} min a day"]
}

fn keeps(tab: BrowserTab, kept: Int, given: Int) -> Bool {
  tab.is_visible("It keeps {kept} of your {given} verdicts, and no setting breaks fewer.")
}

fn expect_both_served(tab: BrowserTab) {
  expect advice_shown(tab) == ["15 min", any_lux, "stays off", "+17 min a day"] and keeps(tab, 3, 3)
  expect_lit(tab, 12, 29)
}

test "night hours serve both the reader and the cat, until they're removed" {
  set_time_limit(180s)
  tab = open_sparse(night_log)
  judge_night(tab, reader_and_cat)
  first = advice_shown(tab)
  expect keeps(tab, 1, 3)
    and first == [
      "2 min",
      any_lux,
      "None",
      "Light on, Tue Jan 5, 20:12. No setting satisfies both this and “Light off, Wed Jan 6, 02:12”.",
      "Light off, Wed Jan 6, 02:00. No setting satisfies this. The sensor saw activity, and there is no brightness log to tell day from night. Or set night hours, when the light can stay off.",
    ]
  set_night(tab)
  expect_both_served(tab)
  expect tab.texts(css(".part h3")) == ["Day, 07:00 to 23:00", "Night, 23:00 to 07:00"]
  expect report_of(tab) == [
    "Den: 15 min, at any brightness by day; stays off at night (not settled yet)",
    "Night hours: 23:00 to 07:00",
    "Lit time: 12 min a day as set now, and 29 min as recommended",
    "Compared with: 2 min, at any brightness",
    "Extra lit time: +17 min a day",
    "Measured over 24 h of logs. That leaves out 45 min that a gap, or the start of the logs, puts in doubt.",
    "Goes out on someone: never as set now, and never as recommended",
    "It keeps 3 of your 3 verdicts, and no setting breaks fewer.",
  ]

  tab.reload()
  expect_both_served(tab)
  tab.click("Logs")
  move_to(tab, "den motion", "Snug")
  expect_both_served(tab)
  set_night(tab, "01:00", "05:00", room: "Snug")
  expect_both_served(tab)
  set_night(tab, "05:00", "05:00", room: "Snug")
  tab.click("Cancel")
  expect_both_served(tab)
  expect tab.texts(css(".part h3")) == ["Day, 05:00 to 01:00", "Night, 01:00 to 05:00"]
  tab.click("Change night hours for Snug")
  tab.click("Remove")
  expect advice_shown(tab) == first and keeps(tab, 1, 3)
}

test "a night with no verdicts keeps the setting in use, and staying off loses a tie" {
  set_time_limit(180s)
  tab = night_judged("yes 20:12")
  unjudged = "The night has no verdicts, so it keeps the setting in use."
  expect advice_shown(tab) == ["15 min", any_lux, "2 min", any_lux, "+23 min a day"]
  expect tab.texts(css(".part p")) == [unjudged] and report_of(tab).has(unjudged)
  expect_lit(tab, 12, 35)
  judge_night(tab, "no 02:00, yes 02:04")
  expect tab.texts(css(".badge")) == ["on, kept", "off, broken", "on, kept"]
  expect advice_shown(tab) == [
    "15 min",
    any_lux,
    "5 min",
    any_lux,
    "+29 min a day",
    "Light off, Wed Jan 6, 02:00. No setting satisfies both this and “Light on, Wed Jan 6, 02:04”.",
  ]
  expect tab.count(css(".part p")) == 0 and tab.count(css(".pip-kept")) == 2
  expect_lit(tab, 12, 41)
}

test "a room with night hours and no verdicts says that both parts keep the setting in use" {
  set_time_limit(180s)
  tab = open_sparse(night_log)
  set_night(tab)
  expect tab.is_visible("Until then, day and night both keep the setting in use.")
  expect report_of(tab) == [
    "Den: no verdicts yet",
    "Night hours: 23:00 to 07:00",
    "The day has no verdicts, so it keeps the setting in use.",
    "The night has no verdicts, so it keeps the setting in use.",
  ]
}

test "a threshold that keeps the night dark beats staying off" {
  set_time_limit(180s)
  lux = ["05 11:15", "06 01:00", "06 12:00"].map(at => "2027-01-{at}, den lux, 7")
  tab = night_judged(reader_and_cat, lux.join("\n"))
  expect advice_shown(tab) == ["15 min", "below 40 lux", "2 min", "below 5 lux", "+17 min a day"]
  expect_lit(tab, 12, 29)
}

test "the night has its first second, and the day has the night's end" {
  set_time_limit(180s)
  tab = open_sparse(night_log)
  set_night(tab, "20:12", "02:12")
  judge_night(tab, "yes 20:12, no 02:12")
  expect advice_shown(tab) == ["2 min", any_lux, "15 min", any_lux, "+23 min a day"]
  expect keeps(tab, 2, 2)
  expect_lit(tab, 12, 35)
}

test "a no in a gap is unchecked under a setting, and kept by staying off" {
  set_time_limit(180s)
  tab = open_sparse(
    "{night_log}\n2027-01-06 04:00, den motion, unavailable\n2027-01-06 05:00, den motion, off"
  )
  judge_night(tab, "yes 20:12, no 04:30")
  tab.click("Results")
  expect tab.has_text(css(".result"), "Measured over 22 h 15 min of logs.")
  set_night(tab)
  expect tab.has_text(css(".result"), "Measured over 22 h 15 min of logs.")
  expect advice_shown(tab) == [
    "15 min",
    any_lux,
    "2 min",
    any_lux,
    "+25 min a day",
    "Light off, Wed Jan 6, 04:30. It can't be checked, because of a gap in the logs.",
  ]
  expect_lit(tab, 13, 38)
  judge_night(tab, "no 02:00")
  expect advice_shown(tab) == ["15 min", any_lux, "stays off", "+18 min a day"] and keeps(tab, 3, 3)
  expect_lit(tab, 13, 31)
}

test "the night follows the device's clock when that goes forward" {
  set_time_limit(180s)
  lines = [
    "26T12:00:00Z off", "27T06:30:00Z on", "27T06:31:00Z off", "28T06:30:00Z on",
    "28T06:31:00Z off", "28T12:00:00Z off",
  ]
  tab = open_logs_in(
    "Europe/London",
    lines.map(line => "2027-03-{line.replace(" ", ", den motion, ")}").join("\n"),
  )
  tab.click("These sensors only report changes")
  tab.click("Results")
  set_night(tab)
  tab.click("Replay")
  judge(tab, "07:30", "No, off")
  tab.click("Day before")
  judge(tab, "06:30", "No, off")
  expect advice_shown(tab) == [
    "2 min",
    any_lux,
    "stays off",
    "−1 min a day",
    "Light off, Sun Mar 28, 07:30. No setting satisfies this. The sensor saw activity, and there is no brightness log to tell day from night.",
  ]
  expect keeps(tab, 1, 2)
}

// A night with both a cat and someone who gets up.

const rising = "2027-01-06 05:00, den motion, on\n2027-01-06 05:04, den motion, off"
const flicker = "2027-01-06 03:30, den motion, on\n2027-01-06 03:31, den motion, off"
const before_rising = "yes 20:12, no 20:31, no 02:00"

// It ends on Questions.
fn judged_after_rising(more_lines: Str) -> BrowserTab {
  tab = night_judged("{before_rising}, yes 05:00, no 02:02", "{rising}\n{more_lines}")
  tab.click("Questions")
  tab
}

// The time of day of the question that's showing.
fn asked(tab: BrowserTab) -> Text? { tab.texts(css(".when")).first()?.cut_last(' ').1 }

// Says no until the questions stop. It gives all that were asked, or listed as coming.
fn say_no_to_all(tab: BrowserTab) -> Text {
  var seen = ""
  while asked(tab) is not none {
    seen.add(tab.texts(css(".when, .upcoming li")).join(" "))
    tab.press("n")
  }

  seen
}

fn is_settled_on(tab: BrowserTab, by_day: Str, at_night: Str) -> Bool {
  tab.is_visible("Settled on 15 min, {by_day} by day; {at_night} at night") and asked(tab) is none
}

fn has_no_warning(tab: BrowserTab) -> Bool {
  tab.count(css(".darkness")) == 0 and not report_of(tab).any(line => line.contains("in the dark."))
}

test "after a yes at night, honest noes about the cat end in a short timeout" {
  set_time_limit(180s)
  tab = night_judged(before_rising, rising)
  tab.click("Questions")
  expect asked(tab) == "05:00"
  tab.click("Yes, on")
  seen = say_no_to_all(tab)
  expect seen.contains("02:09") and not seen.contains("02:13")
  expect is_settled_on(tab, any_lux, "1 min, {any_lux}")
  expect advice_shown(tab) == [
    "15 min",
    any_lux,
    "1 min",
    any_lux,
    "+20 min a day",
    "Light off, Wed Jan 6, 02:00. No setting satisfies both this and “Light on, Wed Jan 6, 05:00”.",
  ]
  expect_lit(tab, 18, 38)
  expect has_no_warning(tab)
}

test "neither a lone flicker nor asking for more brings the cat back" {
  set_time_limit(240s)
  tab = judged_after_rising(flicker)
  expect is_settled_on(tab, any_lux, "1 min, {any_lux}")
  tab.click("Results")
  expect_lit(tab, 21, 40)
  tab.click("Questions")
  tab.click("Ask me more")
  seen = say_no_to_all(tab)
  expect seen.contains("Jan 6, 03:") and not seen.contains("02:13") and not seen.contains("03:30")
  expect advice_shown(tab)[2..4] == ["1 min", any_lux]
  tab.click("Questions")
  expect not tab.is_visible("Ask me more")
}

test "with the yes taken back, the night is asked about as any other that stays off" {
  set_time_limit(180s)
  tab = judged_after_rising(flicker)
  tab.click("Replay")
  tab.click("Take back Wed Jan 6, 05:00")
  expect advice_shown(tab)[2] == "stays off" and tab.is_visible("Not settled yet")
  expect has_no_warning(tab)
  tab.click("Questions")
  expect asked(tab) == "05:00"
  tab.click("Skip")
  expect advice_shown(tab)[2] == "stays off" and tab.is_visible("Not settled yet")
  expect has_no_warning(tab)
  tab.click("Questions")
  tab.click("Undo")
  expect asked(tab) == "05:00"
  tab.click("No, off")
  expect asked(tab) == "03:30"
}

test "a flicker that divides the leading settings is still asked about" {
  set_time_limit(180s)
  lux = [("05 11:15", 1), ("06 03:00", 7), ("06 04:00", 1), ("06 12:00", 1)].map(
    ((at, level)) => "2027-01-{at}, den lux, {level}"
  )

  tab = judged_after_rising("{flicker}\n{lux.join("\n")}")
  tab.click("Results")
  expect tab.is_visible("Not settled yet")
  tab.click("Questions")
  expect asked(tab) == "03:30"
  (answer, threshold, minutes) = each(("No, off", 5, 38), ("Yes, on", 40, 40))
  tab.click(answer)
  expect is_settled_on(tab, "below 40 lux", "1 min, below {threshold} lux")
  tab.click("Results")
  expect_lit(tab, 21, minutes)
}

test "staying off against a yes is still settled, but warns and names the best setting" {
  set_time_limit(240s)
  tab = judged_after_rising("")
  judge_night(tab, "no 02:13")
  expect advice_shown(tab) == [
    "15 min",
    any_lux,
    "stays off",
    "+11 min a day",
    "Light on, Wed Jan 6, 05:00. No setting satisfies both this and “Light off, Wed Jan 6, 02:00”.",
  ]
  expect tab.is_visible("Settled")
  expect_lit(tab, 18, 29)
  warning = "Staying off leaves someone in the dark. You said yes to the light at night."
    + " The other choice is the night's best setting: 1 min, at any brightness."
  expect tab.texts(css(".darkness")) == [warning]
  expect report_of(tab)[..2] == ["Den: 15 min, {any_lux} by day; stays off at night", warning]
  tab.resize(360, 740)
  expect not tab.overflows_horizontally(css("html, .darkness"))
  tab.click("Replay")
  tab.click("Take back Wed Jan 6, 02:13")
  expect advice_shown(tab)[..5] == ["15 min", any_lux, "1 min", any_lux, "+20 min a day"]
  expect tab.is_visible("Settled") and has_no_warning(tab)
  expect_lit(tab, 18, 38)
}
