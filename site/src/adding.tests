import test_tabs { css, open_tab }
import ./den { one_movement }
import ./log { read_log }
import ./page_helpers { judge, judged_at, outcomes, paste, report_of }
import ./sensor { Kind }

const first_second = 1_799_182_800

table Wording | cell: Str      | is_above_one: Bool | is_off: Bool {
  on          | "detected"     | false              | false
  one         | "1.0"          | false              | false
  just_over   | "1,5"          | true               | false
  strength    | "200"          | true               | false
  off         | "Clear"        | false              | true
  denied      | "not detected" | false              | true
  zero        | "0.0"          | false              | true
  fraction    | "0.4"          | false              | false
  unavailable | "unavailable"  | false              | false
  unreadable  | "-70"          | false              | false
}

type Source = Int where 0 <= it < 3
type Reports = List<(Wording, Source)> where 1 <= it.size <= 5

// The sensor's lines are shared out among three files, each of which has another sensor too.
test "a new sensor is only used for activity if its lines could mean that" (
  reports: Reports,
  guessed: Kind,
  saved_as: Kind?,
) {
  name = "sensor.den_{guessed.name}_lqi"
  var files: List<Text> = ["0", "1", "255"].map(it => "{first_second};den pir;{it}")
  for i, (wording, source) in reports {
    files[source].add("\n{first_second + i};{name};{wording.cell}")
  }

  var saved = Map<Text, Sensor>()
  if saved_as is some(kind) { saved[name] = Sensor(name, "Den", kind) }

  is_measure = reports.any(it => it.0.is_above_one) and not reports.any(it => it.0.is_off)
  as_new = if is_measure and guessed != :brightness { Kind.unused } else { guessed }
  sensors = sensors_to_save(files.map(text => read_log(text, _ => 0)), saved)
  expect sensors.get(name)?.kind == (saved_as else as_new)
  expect sensors.get(name)?.readings.size == reports.size
  expect sensors.get("den pir")?.kind == :motion
}

fn signal_strength() -> Text {
  ["17", "18", "20", "22"].map(it => "2027-01-05 {it}:00 sensor.den_motion_lqi 200").join("\n")
}

test "a motion sensor's signal strength isn't taken for motion, unless its owner says so"
    with test_tabs {
  set_time_limit(240s)
  alone = judged_at(one_movement, "20:00", "No, off")
  expected = report_of(alone)
  alone.close()

  tab = open_tab("/", browser: "other")
  tab.type("Sensor logs", "{one_movement}\n{signal_strength()}")
  expect tab.texts(css(".set-aside li")) == ["sensor.den_motion_lqi"]
  tab.click("Add these logs")
  expect tab.value("Kind of sensor.den_motion_lqi") == "unused"
  tab.click("Replay")
  judge(tab, "20:00", "No, off")
  expect outcomes(tab) == ["off, kept"]
  expect report_of(tab) == expected and expected.any(it => it.contains("over 4 h 15 min of logs"))

  tab.click("Logs")
  tab.type("Kind of sensor.den_motion_lqi", "Motion")
  expect outcomes(tab) == ["off, broken"]
  tab.reload()
  tab.click("Logs")
  tab.type("Sensor logs", signal_strength())
  expect tab.count(css(".set-aside")) == 0
  tab.click("Add these logs")
  expect tab.value("Kind of sensor.den_motion_lqi") == "motion"
}

test "a sensor that says 255 and 0 is still a motion sensor" with test_tabs {
  set_time_limit(120s)
  tab = paste(one_movement.replace(" on", " 255").replace(" off", " 0"))
  expect tab.count(css(".set-aside, .problems")) == 0
  tab.click("Add these logs")
  tab.click("Replay")
  judge(tab, "19:00", "Yes, on")
  expect outcomes(tab) == ["on, kept"]
}

test "a sensor that only says on or 1 is still motion, and one that says 200 lux is brightness"
    with test_tabs {
  set_time_limit(120s)
  lines = ["den motion on", "loft motion 1", "den lux 200"]
  tab = paste(lines.flat_map(it => ["2027-01-05 17:00 {it}", "2027-01-05 19:00 {it}"]).join("\n"))
  expect tab.count(css(".set-aside, .problems")) == 0
  tab.click("Add these logs")
  tab.click("Logs")
  expect ["den motion", "loft motion", "den lux"].map(it => tab.value("Kind of {it}"))
    == ["motion", "motion", "brightness"]
  expect tab.count(css(".never-off")) == 2
}
