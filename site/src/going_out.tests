// How often the light goes out on someone, from the verdicts to Results and the report.
import test_tabs { BrowserTab, css }
import ./den { loft_log }
import ./page_helpers {
  advice_shown, change_setting, judge, judge_night, judged_at, open_logs, open_sparse, report_of,
  set_night,
}

// Replay needs a real browser, which can be slow to start, so these tests get more time.
with test_tabs

const reading_log = """
  2027-01-05 11:15:00, den motion, off
  2027-01-05 20:00:00, den motion, on
  2027-01-05 20:01:00, den motion, off
  2027-01-05 20:09:00, den motion, on
  2027-01-05 20:10:00, den motion, off
  2027-01-05 20:21:59, den motion, on
  2027-01-05 20:23:00, den motion, off
  2027-01-05 20:35:00, den motion, on
  2027-01-05 20:36:00, den motion, off
  2027-01-05 22:50:00, den motion, on
  2027-01-05 22:51:00, den motion, off
  2027-01-05 23:02:00, den motion, on
  2027-01-05 23:03:00, den motion, off
  2027-01-06 02:00:00, den motion, on
  2027-01-06 02:01:00, den motion, off
  2027-01-06 02:06:00, den motion, on
  2027-01-06 02:07:00, den motion, off
  2027-01-06 12:00:00, den motion, off
  """

const link = css(".cut-outs button")

fn after_a_yes(more_lines: Str = "") -> BrowserTab {
  tab = open_sparse("{reading_log}\n{more_lines}")
  judge_night(tab, "yes 20:19")
  tab
}

// The lines of Results, which the report has to have too.
fn lines_shown(tab: BrowserTab) -> List<Text> {
  tab.click("Results")
  lines = tab.texts(css(".cut-outs p"))
  expect report_of(tab).filter(line => line.starts_with("Goes out")) == lines
  lines
}

fn expect_counts(
  tab: BrowserTab,
  as_set: Str,
  advised: Str,
  latest: Str? = none,
  ending: Str = "",
) {
  counts = "Goes out on someone: {as_set} as set now, and {advised} as recommended"
  expect lines_shown(tab) == ["{counts}{latest.map(it => " (latest: {it})") else ""}{ending}"]
  expect tab.texts(link) == (if latest is some(when) { ["{when}"] } else { [] })
}

test "a skip gets no line, and a yes gets both counts and the latest, even on a phone" {
  set_time_limit(180s)
  tab = open_sparse(reading_log)
  tab.click("Replay")
  tab.click("Day before")
  judge(tab, "20:19", "Skip")
  expect lines_shown(tab) == [] and tab.count(css(".cut-outs")) == 0
  judge_night(tab, "yes 20:19")
  expect advice_shown(tab)[0] == "10 min"
  expect_counts(tab, "4 times", "3 times", "Tue Jan 5, 23:01")
  expect tab.texts(css(".cut-outs small")) == [
    "That's each time in the logs that the light goes out, and motion or a door's opening follows"
      + " in under 10 minutes.",
  ]
  tab.resize(360, 740)
  expect not tab.overflows_horizontally(css("html, .cut-outs"))
}

test "a yes at the link cures it, and Undo brings the link back" {
  set_time_limit(180s)
  tab = after_a_yes()
  tab.click("Results")
  tab.click(link)
  expect tab.is_visible("Den · Tue Jan 5, 23:01")
  tab.click("Yes, on")
  expect advice_shown(tab)[0] == "15 min"
  expect_counts(tab, "4 times", "never")
  tab.click("Replay")
  tab.click("Undo")
  expect_counts(tab, "4 times", "3 times", "Tue Jan 5, 23:01")
}

test "the link opens its own room, at the very second" {
  set_time_limit(180s)
  attic = loft_log.replace("loft", "attic")
  tab = open_sparse("{attic}\n{reading_log.replace("22:51:00", "22:51:40")}")
  tab.click("Replay")
  tab.click("Den")
  judge_night(tab, "yes 20:19")
  tab.click("Attic")
  expect_counts(tab, "4 times", "3 times", "Tue Jan 5, 23:01")
  tab.click(link)
  expect tab.is_visible("Den · Tue Jan 5, 23:01")
  expect tab.has_text(css(".circumstances"), "The next movement came 20 s later.")
}

test "the switch to night can put the light out on someone" {
  set_time_limit(240s)
  tab = after_a_yes()
  tab.click("Results")
  set_night(tab)
  expect advice_shown(tab)[..3] == ["10 min", "at any brightness", "2 min"]
  expect_counts(tab, "4 times", "4 times", "Wed Jan 6, 02:03")
  judge_night(tab, "yes 20:21, no 02:00")
  expect advice_shown(tab)[..3] == ["15 min", "at any brightness", "stays off"]
  expect_counts(tab, "4 times", "once", "Tue Jan 5, 23:00")
}

test "a door's opening shows that someone was there" {
  set_time_limit(180s)
  door = ["05 11:15 closed", "05 20:45 open", "05 20:46 closed", "06 12:00 closed"]
  tab = after_a_yes(door.map(it => "2027-01-{it[..8]}, den door,{it[8..]}").join("\n"))
  expect_counts(tab, "5 times", "3 times", "Tue Jan 5, 23:01")
}

test "a light that the brightness kept off doesn't go out, but motion in brightness counts" {
  set_time_limit(180s)
  lux = ["05 11:15 1", "05 20:05 300", "05 21:00 1", "06 12:00 1"]
  tab = after_a_yes(lux.map(it => "2027-01-{it[..8]}, den lux,{it[8..]}").join("\n"))
  expect advice_shown(tab)[..2] == ["10 min", "below 40 lux"]
  expect_counts(tab, "3 times", "2 times", "Tue Jan 5, 23:01")
}

test "motion just as the timeout ends keeps the light on" {
  set_time_limit(180s)
  tab = after_a_yes()
  change_setting(tab, timeout: "11")
  expect advice_shown(tab)[0] == "11 min"
  expect_counts(tab, "2 times", "2 times", "Tue Jan 5, 20:34")
  change_setting(tab, timeout: "12")
  expect_counts(tab, "never", "never")
}

// With the usual limit of 2 hours, all but the evening and the cat's visit is a gap.
test "a patchy room gets its counts too, and a word that gaps may hide more" {
  set_time_limit(180s)
  tab = open_logs(reading_log)
  judge_night(tab, "yes 20:19")
  caveat = ". Gaps in the logs may hide more."
  expect_counts(tab, "4 times", "3 times", "Tue Jan 5, 23:01", caveat)
  expect tab.has_text(css(".result"), "Den has patchy logs")
  judge_night(tab, "yes 23:01")
  expect_counts(tab, "4 times", "never", ending: caveat)
}

test "the logs' end can hide a cut-out, with no word that there may be more" {
  set_time_limit(180s)
  last = each("off", "on")
  lines = ["15:00 off", "17:00 off", "19:00 on", "19:01 off", "19:08 {last}"]
  log = lines.map(it => "2027-01-05 {it.replace(" ", " den motion ")}").join("\n")
  tab = judged_at(log, "19:00", "Yes, on")
  if last == "off" {
    expect_counts(tab, "never", "never")
  } else {
    expect_counts(tab, "once", "once", "Tue Jan 5, 19:03")
  }
}
