import test_tabs { BrowserTab, css }
import ./den { night_log }
import ./page_helpers { bars, change_setting, judge_night, open_den, open_sparse, set_night }

with test_tabs

// The first question is about 19:09:30, so the window runs from 18:19:30 to 19:59:30.
test "the lanes show the logs and the light around the moment" {
  tab = open_den()
  expect bars(tab, ".activity .mark") == ["2430+60", "3210+60"]
  expect bars(tab, ".as-set .mark") == ["2430+180", "3210+180"]
  expect tab.attribute(css(".activity .now"), "x1") == "3000"
  expect tab.attribute(css(".level[x='0']"), "height") == "1"
  expect tab.attribute(css(".level[x='2430']"), "height") == "0.08"
  expect tab.texts(css(".ticks span")) == ["18:30", "19:00", "19:30"]
  expect tab.count(css(".gap")) == 0 and tab.count(css(".night")) == 0
}

test "doors and other rooms have lanes, and their gaps show" {
  set_time_limit(120s)
  tab = open_den("""
    2027-01-05 17:00, den door, closed
    2027-01-05 19:00, den door, open
    2027-01-05 19:58, den door, open
    2027-01-05 18:30, hall motion, on
    2027-01-05 18:32, hall motion, off
    2027-01-05 19:30, hall motion, unavailable
    """)
  tab.click("Go to the questions")
  expect bars(tab, ".door .mark") == ["2430+1"] and bars(tab, ".door .gap") == ["5910+90"]
  expect bars(tab, ".activity .gap") == ["5910+90"] and bars(tab, ".as-set .gap") == ["5910+90"]
  expect bars(tab, ".elsewhere .mark") == ["630+120"]
  expect bars(tab, ".elsewhere .gap") == ["0+630", "4230+1770"]
}

test "the night is shaded, and the recommended light changes over at each switch" {
  set_time_limit(180s)
  tab = open_sparse(night_log)
  set_night(tab, "20:12", "02:12")
  judge_night(tab, "no 02:12, yes 20:12")
  expect bars(tab, ".day .advised .mark") == ["72000+180", "72720+1020"]
  expect bars(tab, ".day .night") == ["0+7920", "72720+13680"]
  expect bars(tab, ".question .night") == ["3000+3000"]
  expect tab.texts(css(".day .keys span")) == ["Unknown", "Night, 20:12 to 02:12"]
  tab.click("Day after")
  expect bars(tab, ".day .advised .mark") == ["7200+720", "7980+180"]
  expect bars(tab, ".day .as-set .mark") == ["7200+180", "7980+180"]
}

fn height_in_lane(tab: BrowserTab, selector: Str) -> F64 {
  (lane, box) = (tab.bounding_box(css(".brightness")), tab.bounding_box(css(selector)))
  (lane.y + lane.height - box.y - box.height / 2.0) / lane.height
}

// It's 400 lux until 19:00.
test "the line at the threshold in use agrees with the scale and the bars" {
  set_time_limit(180s)
  tab = open_den()
  expect tab.texts(css(".keys span")) == ["Unknown", "Threshold in use, 40 lux"]
  (lux, scale) = each(("100", "1 10 100"), ("1000", "1 10 100 1000"))
  change_setting(tab, threshold: lux)
  expect tab.texts(css(".scale span")).join(" ") == scale
  expect (height_in_lane(tab, ".threshold") - height_in_lane(tab, ".scale :last-child")).abs()
    < 0.02
  change_setting(tab, threshold: "400")
  expect tab.attribute(css(".threshold"), "y1") == tab.attribute(css(".level[x='0']"), "y")
  change_setting(tab, threshold: "")
  expect tab.count(css(".threshold, .key-threshold")) == 0
}

test "a whole day's times don't run together on a phone" {
  set_time_limit(120s)
  tab = open_den()
  tab.click("Replay")
  expect tab.texts(css(".day .ticks span")).size == 5
  tab.resize(360, 740)
  expect tab.texts(css(".day .ticks span")) == ["04:00", "12:00", "20:00"]
}
