import test_tabs { css }
import ./den { bars, open_den }

with test_tabs

// The first question is about 19:09:30, so the window runs from 18:19:30 to 19:59:30.
test "the lanes show the logs and the light around the moment" {
  tab = open_den()
  expect bars(tab, ".activity .mark") == ["2430+60", "3210+60"]
  expect bars(tab, ".as-set .mark") == ["2430+180", "3210+180"]
  expect tab.attribute(css(".activity .now"), "x1") == "3000"
  expect tab.attribute(css(".level[x='0']"), "height") == "1"
  expect tab.attribute(css(".level[x='2430']"), "height") == "0.08"
  expect tab.texts(css(".ticks span")) == ["18:30", "19:00", "19:30"]
  expect tab.count(css(".gap")) == 0
}

test "doors and other rooms have lanes, and their gaps show" {
  set_time_limit(120s)
  tab = open_den("""
    2027-01-05 17:00, den door, closed
    2027-01-05 19:00, den door, open
    2027-01-05 19:58, den door, open
    2027-01-05 18:30, hall motion, on
    2027-01-05 18:32, hall motion, off
    2027-01-05 19:30, hall motion, unavailable
    """)
  tab.click("Go to the questions")
  expect bars(tab, ".door .mark") == ["2430+1"] and bars(tab, ".door .gap") == ["5910+90"]
  expect bars(tab, ".activity .gap") == ["5910+90"] and bars(tab, ".as-set .gap") == ["5910+90"]
  expect bars(tab, ".elsewhere .mark") == ["630+120"]
  expect bars(tab, ".elsewhere .gap") == ["0+630", "4230+1770"]
}
