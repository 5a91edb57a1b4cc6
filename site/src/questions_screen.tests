import test_tabs { BrowserTab, css, open_tab }
import ./den { open_den, press_each }

with test_tabs

fn standing(tab: BrowserTab) -> List<Text> { tab.texts(css(".running, .standing")) }

test "the first question splits the grid in half, and a verdict dims the wrong half" {
  tab = open_den()
  expect tab.is_visible("Den · Tue Jan 5, 19:09")
  expect tab.texts(css(".circumstances")) == [
    "Nothing had moved for 8 min 30 s. The next movement came 3 min 30 s later. It was dark, at 1 lux.",
  ]
  expect tab.attribute(css(".hour-hand"), "transform") == "rotate(214.75)"
  expect tab.texts(css(".upcoming li")) == [
    "Tue Jan 5, 19:09 40 on, 40 off",
    "Tue Jan 5, 22:09 40 on, 40 off",
    "Tue Jan 5, 19:51 8 on, 72 off",
    "Tue Jan 5, 19:22 40 on, 40 off",
  ]

  tab.click("Yes, on")
  expect standing(tab) == [
    "40 of 80 settings in the lead",
    "Best so far: 10 min, below 40 lux. It breaks 0 of 1 verdict.",
  ]
  expect tab.count(css(".leader")) == 40
  expect tab.attribute(css(".best"), "aria-label") == "10 min, below 40 lux: breaks 0 verdicts"
}

test "each bulb is in its own row and column" {
  tab = open_den()
  tab.press("n")
  expect tab.texts(css("[role=rowheader]")).join(" ") == "any 200 120 70 40 20 10 5"
  expect tab.texts(css("[role=columnheader]")).join(" ").trim() == "1 2 3 5 7 10 15 20 30 45"
  expect tab.attribute(css(".bulbs > :nth-child(2) > .runner-up:last-child"), "aria-label")
    == "45 min, below 200 lux: breaks 1 verdict"
}

test "a room settles, takes no more keys, and asks more only if it's told to" {
  tab = open_den()
  press_each(tab, "y n y n n")
  expect tab.is_visible("Settled on 15 min, below 40 lux")
  settled = standing(tab)
  expect settled[1] == "Best so far: 15 min, below 40 lux. It breaks 1 of 5 verdicts."
  expect settled[0] == "8 of 80 settings in the lead" and tab.count(css(".leader")) == 8
  tab.press("y")
  expect standing(tab) == settled
  tab.click("Ask me more")
  expect tab.is_visible("Should the light have been on?")
  tab.click("That's enough questions")
  expect tab.is_visible("See the results")
}

test "skipping everything decides nothing" {
  tab = open_den()
  untouched = standing(tab)
  while tab.is_visible("Skip") { tab.press("s") }
  expect standing(tab) == untouched
  expect tab.is_visible("A skip counts for nothing, so 80 settings are still level.")
  tab.click("Bring back skipped moments")
  expect tab.is_visible("Den · Tue Jan 5, 19:09")
}

test "bringing back the skipped moments keeps the verdicts" {
  tab = open_den()
  tab.press("y")
  while tab.is_visible("Skip") { tab.press("s") }
  tab.click("Bring back skipped moments")
  expect tab.is_visible("40 of 80 settings in the lead")
}

test "a double click gives one verdict, which Undo takes back" {
  tab = open_den()
  tab.double_click("No, off")
  expect tab.has_text(css(".standing"), "0 of 1 verdict.")
  tab.click("Undo")
  expect tab.is_visible("Den · Tue Jan 5, 19:09") and tab.is_disabled("Undo")
}

test "two tabs share their verdicts, and neither can undo the other's" {
  tab = open_den()
  tab.press("y")
  other = open_tab("/")
  other.press("n")
  expect tab.has_text(css(".standing"), "0 of 2 verdicts.") and tab.is_disabled("Undo")
  tab.reload()
  expect standing(tab) == standing(other)
}

test "each room of the sample has its own verdicts, and Undo goes back to the room it changes" {
  tab = open_tab("/")
  tab.click("Try a sample week")
  expect tab.has_text(css(".when"), "Study") and tab.is_visible(css(".diary"))
  tab.press("y")
  tab.click("Hall")
  expect tab.is_visible("80 of 80 settings in the lead")
  tab.click("Undo")
  expect tab.has_text(css(".when"), "Study")
}
