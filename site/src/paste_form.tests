import test_tabs { css, open_tab }

with test_tabs

test "what was pasted is described before it's added, with the lines that went wrong" {
  tab = open_tab("/")
  expect tab.is_disabled("Add these logs")
  tab.type("Sensor logs", "1799182800,den motion,on\nhello\n1799182809,den motion,of")
  expect tab.is_visible("Pasted: 2 readings from 1 sensor.")
  expect tab.texts(css(".problems li")) == [
    "Line 2 has no time such as 2027-01-05 21:14:00, so it's left out: hello",
    "Line 3 has a value that can't be read, so it starts a gap: 1799182809,den motion,of",
  ]

  tab.click("Add these logs")
  tab.reload()
  expect not tab.is_visible("Try a sample week")
}

test "text with no readings can't be added" {
  tab = open_tab("/")
  tab.type("Sensor logs", "milk\n".repeat(7))
  expect tab.is_disabled("Add these logs") and tab.is_visible("And 2 more lines.")
  expect tab.is_visible("Try a sample week")
}

test "a dropped file is read, and can be left out again" {
  set_time_limit(120s)
  tab = open_tab("/")
  tab.add_file("den.csv", "text/csv", "1799182800,den lux,4".bytes)
  tab.add_file("cat.jpg", "image/jpeg", [255, 216, 255])
  tab.drop_files("Sensor logs", ["den.csv", "cat.jpg"])
  expect tab.is_visible("den.csv: 1 reading from 1 sensor.")
  expect tab.is_visible("cat.jpg isn't a text file.")
  tab.click("Leave out den.csv")
  expect tab.is_disabled("Add these logs")
}

test "two files of the same name, from different folders, are both read" {
  set_time_limit(120s)
  tab = open_tab("/")
  for room in ["den", "loft"] {
    tab.add_file("history.csv", "text/csv", "1799182800,{room} motion,on".bytes)
    tab.drop_files("Sensor logs", ["history.csv"])
  }

  expect tab.is_visible("history.csv (2): 1 reading from 1 sensor.")
  tab.click("Add these logs")
  expect tab.texts(css(".rooms button")) == ["Den", "Loft"]
}

test "a sensor is only set aside if none of the logs being added has it say off" {
  set_time_limit(120s)
  tab = open_tab("/")
  tab.type("Sensor logs", "1799182800,den motion,255\n1799182800,den door,2")
  expect tab.texts(css(".set-aside li")) == ["den motion", "den door"]
  tab.add_file("den.csv", "text/csv", "1799182860,den motion,0".bytes)
  tab.drop_files("Sensor logs", ["den.csv"])
  expect tab.texts(css(".set-aside li")) == ["den door"]
}
