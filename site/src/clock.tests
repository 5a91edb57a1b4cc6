import test_tabs { css }
import ./den { den_log }
import ./page_helpers { open_logs_in }

test "times are shown on the device's clock" with test_tabs {
  (log, shown) = each((den_log, "19:09"), (den_log.replace(", den", "Z, den"), "14:09"))
  tab = open_logs_in("America/New_York", log)
  expect tab.texts(css(".when")) == ["Den · Tue Jan 5, {shown}"]
}

// The sensor is offline from the second 01:10, which is an hour before 02:10.
test "the hour that repeats is found in the device's zone" with test_tabs {
  set_time_limit(120s)
  lines = ["02:10, pir, off", "01:10, pir, unavailable", "01:50, pir, off", "00:50, pir, off"]
  tab = open_logs_in("America/New_York", lines.map(line => "2026-11-01 {line}").join("\n"))
  expect tab.texts(css(".gaps")) == ["1 h in 1 gap"]
}
