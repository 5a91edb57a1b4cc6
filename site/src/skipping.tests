// What's asked after a skip, until the room settles.
import test_tabs { BrowserTab, css, open_tab }
import ./page_helpers { open_logs }

with test_tabs

// How the leaders split on each question that's listed, from the one that's showing.
fn splits(tab: BrowserTab) -> List<Text> { tab.texts(css(".upcoming li span")) }

test "after four skips, the sample's study still settles without a double check" {
  set_time_limit(240s)
  tab = open_tab("/")
  tab.click("Try a sample week")
  var asked = 0
  while tab.is_visible("Skip") {
    asked += 1
    is_check = splits(tab).map(split => split == "a double check")
    expect asked <= 15 and not is_check[0] and is_check == is_check.sorted()
    is_wanted = asked == 1 or tab.has_text(css(".diary"), "Too dim to see by.")
    tab.press(if 2 <= asked <= 5 { "s" } else if is_wanted { "y" } else { "n" })
  }

  expect tab.has_text(css(".pause h2"), "Settled on 20 min,")
}

const evening_and_flicker = """
  2027-01-05 11:15:00, den motion, off
  2027-01-05 20:00:00, den motion, on
  2027-01-05 20:01:00, den motion, off
  2027-01-05 20:09:00, den motion, on
  2027-01-05 20:10:00, den motion, off
  2027-01-05 20:21:59, den motion, on
  2027-01-05 20:23:00, den motion, off
  2027-01-05 20:35:00, den motion, on
  2027-01-05 20:36:00, den motion, off
  2027-01-05 22:50:00, den motion, on
  2027-01-05 22:51:00, den motion, off
  2027-01-05 23:02:00, den motion, on
  2027-01-05 23:03:00, den motion, off
  2027-01-06 02:00:00, den motion, on
  2027-01-06 02:01:00, den motion, off
  2027-01-06 12:00:00, den motion, off
  """

test "a flicker that's near a skip is the one question that a settled room still asks" {
  set_time_limit(180s)
  tab = open_logs(evening_and_flicker)
  tab.click("These sensors only report changes")
  tab.click("Questions")
  for (at, key) in [
    ("22:59", "y"),
    ("02:26", "s"),
    ("23:28", "n"),
    ("23:01", "y"),
    ("23:20", "n"),
    ("02:00", each("n", "s")),
  ] {
    expect tab.has_text(css(".when"), at)
    tab.press(key)
  }

  expect tab.is_visible("Settled on 15 min, at any brightness")
}
