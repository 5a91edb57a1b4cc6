import test_tabs { BrowserTab, css, open_tab }
import ./den { den_log }
import ./page_helpers { open_den, press_each, set_night }

with test_tabs

const window_height = 640

test "every screen fits a phone" {
  set_time_limit(120s)
  tab = open_tab("/")
  tab.resize(360, 740)
  expect not tab.overflows_horizontally(css("html"))
  for step in ["Try a sample week", "Yes, on", "Replay", "Results", "Logs"] {
    tab.click(step)
    expect not tab.overflows_horizontally(css("html"))
  }
}

test "so does a room with night hours, and their form" {
  set_time_limit(120s)
  tab = open_tab("/")
  tab.resize(360, 740)
  tab.click("Try a sample week")
  set_night(tab, room: "Study")
  for step in ["Night", "Yes, on", "Replay", "Results", "Change night hours for Study"] {
    tab.click(step)
    expect not tab.overflows_horizontally(css("html"))
  }

  expect not tab.overflows_horizontally(css("dialog[open]"))
}

test "logs that are half pasted outlast a look at another screen" {
  set_time_limit(120s)
  tab = open_den()
  tab.click("Logs")
  tab.type("Sensor logs", "2027-01-06 01:00, den")
  tab.click("Results")
  tab.click("Logs")
  expect tab.value("Sensor logs") == "2027-01-06 01:00, den"
}

test "a key gives no verdict while a dialog covers the question" {
  tab = open_den()
  tab.click("Change what Den is set to")
  tab.press_in("Cancel", "y")
  tab.click("Cancel")
  expect tab.is_visible("80 of 80 settings in the lead")
}

test "clicking and typing at random breaks nothing" {
  set_time_limit(240s)
  extremes = "1970-01-01 00:00, attic motion, on\n9998-12-31 23:59:59, den motion, on"
  open_den(each("", extremes)).run_random_steps(80)
}

// The ring is drawn around whatever has the keyboard's focus.
fn expect_small_ring(tab: BrowserTab) {
  ring = tab.bounding_box(css(":focus-visible"))
  expect ring.height < 100.0 and ring.width < 800.0
  expect 0.0 <= ring.y and ring.y + ring.height <= F64(window_height)
}

test "a key after “Answer questions” rings something small, and not the whole screen" {
  set_time_limit(120s)
  tab = open_tab("/")
  tab.resize(each(1280, 360), window_height)
  tab.click("Try a sample week")

  // With a verdict in each room, Results is long enough to scroll.
  for name in ["Hall", "Kitchen", "Study"] {
    tab.click(name)
    tab.press("y")
  }

  tab.click("Results")
  tab.click("Answer questions about Study")
  tab.press("n")
  expect tab.has_text(css(".standing"), "of 2 verdicts.")
  expect_small_ring(tab)
}

test "however the focus is lost, the keyboard finds it on something small" {
  set_time_limit(240s)
  tab = open_den(den_log.replace("den", "loft"))
  tab.resize(1280, window_height)
  tab.press_in("Questions", "tab")
  expect_small_ring(tab)
  tab.click(css(".circumstances"))
  tab.press("s")
  expect_small_ring(tab)
  press_each(tab, "ctrl+z y n y n n")
  expect_small_ring(tab)
  for button in [
    "Ask me more",
    "Skip",
    "That's enough questions",
    "Bring back skipped moments",
    "See the results",
    "Light off, Tue Jan 5, 22:00",
    "Questions",
    "Next room: Loft",
    "Logs",
    "Go to the questions",
  ] {
    tab.press_in(button, "enter")
    expect_small_ring(tab)
  }

  // A table that loses a row keeps the focus itself.
  tab.click("Den")
  tab.click("Replay")
  tab.press_in("Take back Tue Jan 5, 22:00", "enter")
  expect tab.count(css(".card :focus-visible")) == 1
}

test "clicking and typing at random never leaves the focus on a whole screen" {
  set_time_limit(240s)
  tab = open_den()
  for _ in 0..30 {
    tab.run_random_steps(2)
    expect tab.count(css(":focus:has(.card)")) == 0
  }
}

test "text can still be selected and copied, and clicking it doesn't scroll" {
  set_time_limit(120s)
  tab = open_den()
  tab.resize(360, 400)
  text = css(".standing")
  tab.point_at(text, 5.0, 10.0)
  before = tab.bounding_box(text)
  tab.pointer_down()
  tab.pointer_up()
  expect tab.bounding_box(text) == before
  tab.point_at(text, 0.5, 10.0)
  tab.pointer_down()
  tab.point_at(text, 150.0, 10.0)
  tab.pointer_up()
  tab.press("ctrl+c")
  tab.click("Logs")
  tab.press_in("Sensor logs", "ctrl+v")
  expect tab.value("Sensor logs").starts_with("Each bulb")
}
