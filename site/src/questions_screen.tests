import test_tabs { BrowserTab, css, open_tab }
import ./den { night_log }
import ./page_helpers {
  advice_shown, judge_night, open_den, open_logs, open_sparse, press_each, set_night,
}

with test_tabs

fn standing(tab: BrowserTab) -> List<Text> { tab.texts(css(".running, .standing")) }

test "the first question splits the grid in half, and a verdict dims the wrong half" {
  tab = open_den()
  expect tab.is_visible("Den · Tue Jan 5, 19:09")
  expect tab.texts(css(".circumstances")) == [
    "Nothing had moved for 8 min 30 s. The next movement came 3 min 30 s later. It was dark, at 1 lux.",
  ]
  expect tab.attribute(css(".hour-hand"), "transform") == "rotate(214.75)"
  expect tab.texts(css(".upcoming li")) == [
    "Tue Jan 5, 19:09 40 on, 40 off",
    "Tue Jan 5, 22:09 40 on, 40 off",
    "Tue Jan 5, 19:51 8 on, 72 off",
    "Tue Jan 5, 19:22 40 on, 40 off",
  ]

  tab.click("Yes, on")
  expect standing(tab) == [
    "40 of 80 settings in the lead",
    "Best so far: 10 min, below 40 lux. It breaks 0 of 1 verdict.",
  ]
  expect tab.count(css(".leader")) == 40
  expect tab.attribute(css(".best"), "aria-label") == "10 min, below 40 lux: breaks 0 verdicts"
}

test "each bulb is in its own row and column" {
  tab = open_den()
  tab.press("n")
  expect tab.texts(css("[role=rowheader]")).join(" ") == "any 200 120 70 40 20 10 5"
  expect tab.texts(css("[role=columnheader]")).join(" ").trim() == "1 2 3 5 7 10 15 20 30 45"
  expect tab.attribute(css(".bulbs > :nth-child(2) > .runner-up:last-child"), "aria-label")
    == "45 min, below 200 lux: breaks 1 verdict"
}

test "a room settles, takes no more keys, and asks more only if it's told to" {
  tab = open_den()
  press_each(tab, "y n y n n")
  expect tab.is_visible("Settled on 15 min, below 40 lux")
  settled = standing(tab)
  expect settled[1] == "Best so far: 15 min, below 40 lux. It breaks 1 of 5 verdicts."
  expect settled[0] == "8 of 80 settings in the lead" and tab.count(css(".leader")) == 8
  tab.press("y")
  expect standing(tab) == settled
  tab.click("Ask me more")
  expect tab.is_visible("Should the light have been on?")
  tab.click("That's enough questions")
  expect tab.is_visible("See the results")
}

test "skipping everything decides nothing" {
  tab = open_den()
  untouched = standing(tab)
  while tab.is_visible("Skip") { tab.press("s") }
  expect standing(tab) == untouched
  expect tab.is_visible("A skip counts for nothing, so 80 settings are still level.")
  tab.click("Bring back skipped moments")
  expect tab.is_visible("Den · Tue Jan 5, 19:09")
}

test "bringing back the skipped moments keeps the verdicts" {
  tab = open_den()
  tab.press("y")
  while tab.is_visible("Skip") { tab.press("s") }
  tab.click("Bring back skipped moments")
  expect tab.is_visible("40 of 80 settings in the lead")
}

// How the leaders split on each question that's listed, from the one that's showing.
fn splits(tab: BrowserTab) -> List<Text> { tab.texts(css(".upcoming li span")) }

test "after four skips, the sample's study still settles without a double check" {
  set_time_limit(240s)
  tab = open_tab("/")
  tab.click("Try a sample week")
  var number = 0
  while tab.is_visible("Skip") {
    number += 1
    is_check = splits(tab).map(split => split == "a double check")
    expect number <= 15 and not is_check[0] and is_check == is_check.sorted()
    is_wanted = number == 1 or tab.has_text(css(".diary"), "Too dim to see by.")
    tab.press(if 2 <= number <= 5 { "s" } else if is_wanted { "y" } else { "n" })
  }

  expect tab.has_text(css(".pause h2"), "Settled on 20 min,")
}

const evening_and_flicker = """
  2027-01-05 11:15:00, den motion, off
  2027-01-05 20:00:00, den motion, on
  2027-01-05 20:01:00, den motion, off
  2027-01-05 20:09:00, den motion, on
  2027-01-05 20:10:00, den motion, off
  2027-01-05 20:21:59, den motion, on
  2027-01-05 20:23:00, den motion, off
  2027-01-05 20:35:00, den motion, on
  2027-01-05 20:36:00, den motion, off
  2027-01-05 22:50:00, den motion, on
  2027-01-05 22:51:00, den motion, off
  2027-01-05 23:02:00, den motion, on
  2027-01-05 23:03:00, den motion, off
  2027-01-06 02:00:00, den motion, on
  2027-01-06 02:01:00, den motion, off
  2027-01-06 12:00:00, den motion, off
  """

test "a flicker that's near a skip is the one question that a settled room still asks" {
  set_time_limit(180s)
  tab = open_logs(evening_and_flicker)
  tab.click("These sensors only report changes")
  tab.click("Questions")
  for (at, key) in [
    ("22:59", "y"),
    ("02:26", "s"),
    ("23:28", "n"),
    ("23:01", "y"),
    ("23:20", "n"),
    ("02:00", each("n", "s")),
  ] {
    expect tab.has_text(css(".when"), at)
    tab.press(key)
  }

  expect tab.is_visible("Settled on 15 min, at any brightness")
}

test "a double click gives one verdict, which Undo takes back" {
  tab = open_den()
  tab.double_click("No, off")
  expect tab.has_text(css(".standing"), "0 of 1 verdict.")
  tab.click("Undo")
  expect tab.is_visible("Den · Tue Jan 5, 19:09") and tab.is_disabled("Undo")
}

test "two tabs share their verdicts, and neither can undo the other's" {
  tab = open_den()
  tab.press("y")
  other = open_tab("/")
  other.press("n")
  expect tab.has_text(css(".standing"), "0 of 2 verdicts.") and tab.is_disabled("Undo")
  tab.reload()
  expect standing(tab) == standing(other)
}

test "each room of the sample has its own verdicts, and Undo goes back to the room it changes" {
  tab = open_tab("/")
  tab.click("Try a sample week")
  expect tab.has_text(css(".when"), "Study") and tab.is_visible(css(".diary"))
  tab.press("y")
  tab.click("Hall")
  expect tab.is_visible("80 of 80 settings in the lead")
  tab.click("Undo")
  expect tab.has_text(css(".when"), "Study")
}

test "staying off takes one more yes or no, about the night's longest activity" {
  set_time_limit(180s)
  tab = open_sparse(
    "{night_log}\n2027-01-06 05:00, den motion, on\n2027-01-06 05:04, den motion, off"
  )
  set_night(tab)
  judge_night(tab, "yes 20:12, no 20:31, no 02:00")
  (by_day, off) = ("15 min, at any brightness by day", "stays off at night")
  tab.click("Questions")
  expect standing(tab)[1] == "Best so far: {by_day}; {off}. It breaks 0 of 3 verdicts."
  expect tab.is_visible("Den · Wed Jan 6, 05:00") and tab.has_text(css(".unconfirmed"), "05:00")
  expect splits(tab)[0] == "a double check"
  tab.click("Skip")
  expect tab.is_visible("A skip counts for nothing, so the night can't settle on staying off.")
  expect advice_shown(tab)[..3] == ["15 min", "at any brightness", "stays off"]
  expect tab.is_visible("Not settled yet")
  tab.click("Questions")
  tab.click("Bring back skipped moments")
  tab.click("No, off")
  expect tab.is_visible("Settled on {by_day}; {off}") and tab.count(css(".unconfirmed")) == 0
  tab.click("Results")
  expect tab.is_visible("Settled")
  expect tab.texts(css(".lit-bar")) == ["As set now 18 min a day", "Recommended 29 min a day"]
  tab.click("Questions")
  tab.click("Undo")
  tab.click("Yes, on")
  expect advice_shown(tab)[..4] == ["15 min", "at any brightness", "2 min", "at any brightness"]
  expect tab.is_visible("Not settled yet")
  expect tab.texts(css(".lit-bar"))[1] == "Recommended 41 min a day"
}

test "skipping everything decides neither part" {
  set_time_limit(120s)
  tab = open_den()
  set_night(tab, "21:30", "07:00")
  while tab.is_visible("Skip") { tab.press("s") }
  expect tab.is_visible("A skip counts for nothing, so some settings are still level.")
}

// The extra minutes are those that sample.tests has for rooms with no night hours.
test "by the diary, the sample's hall stays off at night, and each of its rooms settles" {
  set_time_limit(240s)
  tab = open_tab("/")
  tab.click("Try a sample week")
  tab.click("Hall")
  set_night(tab, room: "Hall")
  for name in ["Hall", "Kitchen", "Study"] {
    tab.click(css(".rooms button", text: name))
    while tab.is_visible("Skip") {
      tab.press(if tab.has_text(css(".diary"), "Too dim to see by.") { "y" } else { "n" })
    }
  }

  expect advice_shown(tab) == [
    "2 min", "below 20 lux", "stays off", "−6 min a day",
    "5 min", "below 70 lux", "+38 min a day",
    "20 min", "below 120 lux", "+3 h 39 min a day",
  ]
  expect tab.texts(css(".badge")) == ["Settled", "Settled", "Settled"]
  expect tab.texts(css(".total")) == ["Extra lit time over 3 rooms: +4 h 11 min a day"]
}
