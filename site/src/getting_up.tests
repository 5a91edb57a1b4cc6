// A night with both a cat and someone who gets up, from the questions to Results.
import test_tabs { BrowserTab, css }
import ./page_helpers { advice_shown, expect_lit, judge_night, night_judged, report_of }

// Replay needs a real browser, which can be slow to start, so these tests get more time.
with test_tabs

const rising = "2027-01-06 05:00, den motion, on\n2027-01-06 05:04, den motion, off"
const flicker = "2027-01-06 03:30, den motion, on\n2027-01-06 03:31, den motion, off"
const reader_and_cat = "yes 20:12, no 20:31, no 02:00"
const any_lux = "at any brightness"

// It ends on Questions.
fn judged_after_rising(more_lines: Str) -> BrowserTab {
  tab = night_judged("{reader_and_cat}, yes 05:00, no 02:02", "{rising}\n{more_lines}")
  tab.click("Questions")
  tab
}

// The time of day of the question that's showing.
fn asked(tab: BrowserTab) -> Text? { tab.texts(css(".when")).first()?.cut_last(' ').1 }

// Says no until the questions stop. It gives all that were asked, or listed as coming.
fn say_no_to_all(tab: BrowserTab) -> Text {
  var seen = ""
  while asked(tab) is not none {
    seen.add(tab.texts(css(".when, .upcoming li")).join(" "))
    tab.press("n")
  }

  seen
}

fn is_settled_on(tab: BrowserTab, by_day: Str, at_night: Str) -> Bool {
  tab.is_visible("Settled on 15 min, {by_day} by day; {at_night} at night") and asked(tab) is none
}

fn has_no_warning(tab: BrowserTab) -> Bool {
  tab.count(css(".darkness")) == 0 and not report_of(tab).any(line => line.contains("in the dark."))
}

test "after a yes at night, honest noes about the cat end in a short timeout" {
  set_time_limit(180s)
  tab = night_judged(reader_and_cat, rising)
  tab.click("Questions")
  expect asked(tab) == "05:00"
  tab.click("Yes, on")
  seen = say_no_to_all(tab)
  expect seen.contains("02:09") and not seen.contains("02:13")
  expect is_settled_on(tab, any_lux, "1 min, {any_lux}")
  expect advice_shown(tab) == [
    "15 min",
    any_lux,
    "1 min",
    any_lux,
    "+20 min a day",
    "Light off, Wed Jan 6, 02:00. No setting satisfies both this and “Light on, Wed Jan 6, 05:00”.",
  ]
  expect_lit(tab, 18, 38)
  expect has_no_warning(tab)
}

test "neither a lone flicker nor asking for more brings the cat back" {
  set_time_limit(240s)
  tab = judged_after_rising(flicker)
  expect is_settled_on(tab, any_lux, "1 min, {any_lux}")
  tab.click("Results")
  expect_lit(tab, 21, 40)
  tab.click("Questions")
  tab.click("Ask me more")
  seen = say_no_to_all(tab)
  expect seen.contains("Jan 6, 03:") and not seen.contains("02:13") and not seen.contains("03:30")
  expect advice_shown(tab)[2..4] == ["1 min", any_lux]
  tab.click("Questions")
  expect not tab.is_visible("Ask me more")
}

test "with the yes taken back, the night is asked about as any other that stays off" {
  set_time_limit(180s)
  tab = judged_after_rising(flicker)
  tab.click("Replay")
  tab.click("Take back Wed Jan 6, 05:00")
  expect advice_shown(tab)[2] == "stays off" and tab.is_visible("Not settled yet")
  expect has_no_warning(tab)
  tab.click("Questions")
  expect asked(tab) == "05:00"
  tab.click("Skip")
  expect advice_shown(tab)[2] == "stays off" and tab.is_visible("Not settled yet")
  expect has_no_warning(tab)
  tab.click("Questions")
  tab.click("Undo")
  expect asked(tab) == "05:00"
  tab.click("No, off")
  expect asked(tab) == "03:30"
}

test "a flicker that divides the leading settings is still asked about" {
  set_time_limit(180s)
  lux = [("05 11:15", 1), ("06 03:00", 7), ("06 04:00", 1), ("06 12:00", 1)].map(
    ((at, level)) => "2027-01-{at}, den lux, {level}"
  )

  tab = judged_after_rising("{flicker}\n{lux.join("\n")}")
  tab.click("Results")
  expect tab.is_visible("Not settled yet")
  tab.click("Questions")
  expect asked(tab) == "03:30"
  (answer, threshold, minutes) = each(("No, off", 5, 38), ("Yes, on", 40, 40))
  tab.click(answer)
  expect is_settled_on(tab, "below 40 lux", "1 min, below {threshold} lux")
  tab.click("Results")
  expect_lit(tab, 21, minutes)
}

test "staying off against a yes is still settled, but warns and names the best setting" {
  set_time_limit(240s)
  tab = judged_after_rising("")
  judge_night(tab, "no 02:13")
  expect advice_shown(tab) == [
    "15 min",
    any_lux,
    "stays off",
    "+11 min a day",
    "Light on, Wed Jan 6, 05:00. No setting satisfies both this and “Light off, Wed Jan 6, 02:00”.",
  ]
  expect tab.is_visible("Settled")
  expect_lit(tab, 18, 29)
  warning = "Staying off leaves someone in the dark. You said yes to the light at night."
    + " The other choice is the night's best setting: 1 min, at any brightness."
  expect tab.texts(css(".darkness")) == [warning]
  expect report_of(tab)[..2] == ["Den: 15 min, {any_lux} by day; stays off at night", warning]
  tab.resize(360, 740)
  expect not tab.overflows_horizontally(css("html, .darkness"))
  tab.click("Replay")
  tab.click("Take back Wed Jan 6, 02:13")
  expect advice_shown(tab)[..5] == ["15 min", any_lux, "1 min", any_lux, "+20 min a day"]
  expect tab.is_visible("Settled") and has_no_warning(tab)
  expect_lit(tab, 18, 38)
}
