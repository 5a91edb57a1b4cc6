import test_tabs { css, open_blank_tab }
import ./den { den_log }

test "times are shown on the device's clock" with test_tabs {
  (log, shown) = each((den_log, "19:09"), (den_log.replace(", den", "Z, den"), "14:09"))
  tab = open_blank_tab()
  tab.set_time_zone("America/New_York")
  tab.visit("/")
  tab.type("Sensor logs", log)
  tab.click("Add these logs")
  expect tab.texts(css(".when")) == ["Den · Tue Jan 5, {shown}"]
}
