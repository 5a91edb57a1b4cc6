// Reading a log's text, from one line to whole sensors. log_on_page.tests follows such logs through
// the page.
import json
import time
import ./log_line { Entry, Stamp }
import ./sensor { Kind }
import ./timeline { Timeline }

// This is 2027-01-05 21:00:00 in UTC.
const nine = 1_799_182_800

fn in_utc(text: Str) -> Log { read_log(text, _ => 0) }

fn values(text: Str) -> List<Int?> {
  in_utc(text).sensors[0].readings.map(reading => reading.value)
}

const time_cell = "2027-01-05 21:00"
const stamp = Stamp.on_wall(nine)

table Separator | mark: Str {
  space         | " "
  comma         | ","
  padded_comma  | " , "
  semicolon     | ";"
  tab           | "\t"
}

table Name    | words: Str {
  one_word    | "sensor.den_motion"
  two_words   | "den motion"
  longer      | "den motion battery"
  with_not    | "do not disturb"
  with_knot   | "not a knot"
  with_on     | "door on landing"
  with_number | "bedroom 2 lux"
  ends_in_lux | "hall illuminance sensor lux"
  brightness  | "den lux"
  of_no_kind  | "study light"
}

fn Name.is_brightness(self) -> Bool { self is :with_number | :ends_in_lux | :brightness }

fn Name.cells(self, is_split: Bool) -> List<Text> {
  if is_split { @words.words().map(word => "{word}") } else { [@words] }
}

// Lines and their times.

test "the same reading can be written in many ways" {
  log = in_utc(
    each(
      "2027-01-05 21:00:00, study, motion, on",
      "2027-01-05 21:00 Study Motion detected",
      "2027-01-05;21:00:00;study/pir;1",
      "1799182800.25\tmotion study\tTRUE",
      "1799182800123,\"study occupancy\",on\r\n",
      "\u{feff}entity_id,state,last_changed\nbinary_sensor.study_motion,on,2027-01-05T21:00:00.412Z,,",
      "# From the attic\n\nstudy_motion,2027-01-05T22:00:00+01:00,on",
    )
  )

  expect log.problems.is_empty()
  expect log.sensors.map(it => "{it.room} {it.kind.name}") == ["Study motion"]
  expect log.sensors[0].readings == [Reading { at: nine, value: 1 }]
}

test "each line that can't be read is reported by its number" {
  log = in_utc("5/1/27 21:00,a,on\n\n1799182800,on\n1799182800,a,dim\n1969-01-01 00:00,a,on\n\"a,b")
  expect log.problems.map(it => "{it.line_number} {it.fault.name}")
    == ["1 no_time", "3 no_sensor", "4 odd_value", "5 no_time", "6 no_time"]
}

test "no text makes it panic" (text: Text) { _ = in_utc("{text}\n1799182800,{text},{text}") }

test "only a time with no offset is read in the local zone" {
  log = read_log("2027-01-05 23:00,a,1\n2027-01-05T21:00:05Z,a,0", _ => 7200)
  expect log.sensors[0].readings.map(reading => Int(reading.at)) == [nine, nine + 5]
}

table Half | mark: Str {
  upper    | "PM"
  lower    | "am"
  mixed    | "Pm"
  dotted   | "a.m."
}

// Whatever parts the cells, there may be a space beside the AM or PM.
test "a time that's followed by AM or PM is never read, wherever it is in the line" (
  separator: Separator,
  half: Half,
  name: Name,
) {
  mark = separator.mark
  clock_time =
    "2027-01-05{each(mark, " ", "T")}09:14:03{each(mark, " ", "", mark.repeat(2))}{half.mark}"
  sensor = name.cells(is_split: each(false, true)).join(mark)
  line = each(
    "{clock_time}{each(mark, " ")}{sensor}{mark}on",
    "{sensor}{mark}{clock_time}{mark}on",
    "{sensor}{mark}on{mark}{clock_time}",
  )

  expect read_line(line) == :no_time
}

test "a name that only has those letters in it is read as usual" {
  sensor = each("amber motion", "pm25", "pam motion", "den pm")
  expect read_line(each("{time_cell} {sensor} on", "{time_cell}, {sensor}, on"))
    == :entry(Entry { stamp, sensor, value: :one })
}

// Values.

test "brightness may have a unit or a fraction" {
  written = each(" hall lux 19.9", " hall lux 19 lx", ";hall lux;19,5", ",hall lux,19 lux")
  expect values("2027-01-05 21:00{written}") == [some(19)]
}

type Places = Int where 1 <= it <= 5

test "a number is read as written, or reported if its comma could mean either thing" (
  whole: u16,
  rest: u32,
  places: Places,
) {
  mark = each(",", ".")
  number = "{whole}{mark}{Int(rest).zero_pad(places)[..places]}"
  line = each(
    "1799182800;den lux;{number}",
    "1799182800\tden lux\t{number} lx\t",
    "1799182800,den lux,\"{number}\",",
    "den lux;{number};1799182800",
  )

  log = in_utc(line)
  is_unclear = mark == "," and places == 3
  expect log.sensors.map(it => it.name) == ["den lux"]
  expect values(line) == [if is_unclear { none } else { some(Int(whole)) }]
  expect log.problems.map(it => it.fault) == (if is_unclear { [:odd_value] } else { [] })
}

test "a number that could mean either thing starts a gap, even with its unit in the next cell" {
  log = in_utc("1799182800;den lux;1,200;lx{each("", ";")}")
  expect log.sensors.map(it => it.name) == ["den lux"] and log.problems.size == 1
  expect log.sensors[0].readings == [Reading { at: nine, value: none }]
}

test "a value that's missing or can't be read starts a gap" {
  expect values("1799182800,hall motion,{each("unavailable", "", "0ff", "-1", "nan", "1e99")}")
    == [none]
  expect values("1799182800\thall motion\t") == [none]
}

type Permille = Int where 1 <= it <= 999
type Said = zero | one | unavailable | fraction(Permille)

// The sensor is pasted as one kind, saved, read back and made another.
fn corrected(lines: [Said], from: Kind, to: Kind, spell: fn(Permille) -> Text) -> Sensor {
  var text = "{nine},den {from.name},1"
  for i, said in lines {
    value: Text = match said {
      :zero => "0"
      :one => "1"
      :unavailable => "unavailable"
      :fraction(permille) => spell(permille)
    }

    text.add("\n{nine + i * 3 / 2},den {from.name},{value}")
  }

  var sensor = json.decode<Sensor>(json.encode(in_utc(text).sensors[0]))
  sensor.set_kind(to)
  sensor
}

test "a number between 0 and 1 is a gap for motion or a door, and is otherwise rounded down" (
  lines: List<Said>,
  from: Kind,
  to: Kind,
) {
  sensor = corrected(lines, from, to, permille => "0.{permille.zero_pad(3)}")
  meant = corrected(lines, from, to, _ => if to is :motion | :door { "unavailable" } else { "0" })
  expect Timeline([sensor]) == Timeline([meant])
  expect sensor.gaps_between_lines() == meant.gaps_between_lines()
}

// Where the name ends.

table Ending  | cells: List<Text> | value: Value {
  word        | ["ON"]            | :one
  zero        | ["0"]             | :zero
  with_unit   | ["19 lx"]         | :above_one(19)
  unit_apart  | ["19", "lx"]      | :above_one(19)
  unavailable | ["unavailable"]   | :offline
  empty       | [""]              | :offline
}

type Few = Int where 0 <= it <= 3

// A line that's put together from its parts has to be read back as those parts.
test "empty cells at a line's end change neither its sensor nor its value" (
  separator: Separator,
  name: Name,
  ending: Ending,
  empties: Few,
) {
  // Spaces can't part an empty cell.
  if ending == :empty and separator == :space { return }
  (is_split, is_time_last) = (each(false, true), each(false, true))
  rest = name.cells(is_split) + ending.cells
  time_cells: List<Text> = if each(false, true) { [time_cell] } else { ["2027-01-05", "21:00"] }
  cells = if is_time_last { rest + time_cells } else { time_cells + rest }
  line = read_line(cells.join(separator.mark) + separator.mark.repeat(empties))
  entry = Entry { stamp, sensor: name.words, value: ending.value }

  // "not disturb" could be a value, and a second "lux" a unit, so the log's other lines decide.
  if ending == :empty and is_split and not is_time_last and name is :with_not | :ends_in_lux {
    expect line is :unsure(unsure) and unsure.entry_among(Set.of([entry.sensor])) == entry
  } else {
    expect line == :entry(entry)
  }
}

test "the last filled cell is part of the name, unless it's a value that can be read" {
  (rest, sensor, value) = each(
    ("den, motion, 0ff,", "den motion 0ff", Value.offline),
    ("den, lux, 19, lux,", "den lux", Value.above_one(19)),
    ("bedroom, 2, lux,", "bedroom 2 lux", Value.offline),
  )

  expect read_line("{time_cell}, {rest}") == :entry(Entry { stamp, sensor, value })
  expect read_line("7, {time_cell},,") == :entry(Entry { stamp, sensor: "7", value: :offline })
  expect read_line("{time_cell},{each("on,", ",", "")}") == :no_sensor
}

type Place = Int where 0 <= it <= 3

// A drawn sensor's log has one odd line, and has to be read as if that were written plainly. This
// is how that line is written, and where it goes among the sensor's three others.
data OddLine {
  name: Name,
  separator: Separator,
  is_name_split: Bool,
  is_time_last: Bool,
  at: Place,
}

const odd_time = "2027-01-05 19:10"

fn OddLine.text(self, ending: [Text]) -> Text {
  mark = @separator.mark
  cells = @name.cells(@is_name_split) + ending
  if @is_time_last {
    "{cells.join(mark)}{mark}{odd_time}"
  } else {
    "{odd_time}{mark}{cells.join(mark)}"
  }
}

// Every other name has a line too, so that one which is only alike can't take the odd line.
fn OddLine.log_with(self, line: Str) -> Log {
  var lines = ["17:00", "19:00", "20:30"].map(it => "2027-01-05 {it};{@name.words};1")
  lines.insert(@at, line)
  others = Name.all.filter(it => it != @name).map(it => "2027-01-05 18:00;{it.words};0")
  read_log((lines + others).join("\n"), _ => 0)
}

fn OddLine.expect_read_as(self, line: Str, value: Str, is_reported: Bool) {
  (log, plain) = (@log_with(line), @log_with("{odd_time};{@name.words};{value}"))
  expect log.sensors == plain.sensors and log.above_one == plain.above_one
  expect log.problems.map(it => (it.line_number, it.fault))
    == (if is_reported { [(@at + 1, :odd_value)] } else { [] })
}

test "a line with only a time and a sensor's name is reported, and is a gap of that sensor" (
  odd: OddLine,
) {
  odd.expect_read_as(odd.text([]), "unavailable", is_reported: true)
}

table Negated | word: Str      | is_off: Bool {
  detected    | "detected"     | true
  occupied    | "OCCUPIED"     | true
  open        | "Open"         | true
  on          | "on"           | true
  available   | "available"    | false
  clear       | "clear"        | false
  unknown     | "unknown"      | false
  one         | "1"            | false
  twice       | "not detected" | false
  nothing     | ""             | false
}

// "not" has a cell of its own, or shares the value's or the name's. An empty cell may end the line.
test "a not before a word for on means off, and before anything else is a reported gap" (
  odd: OddLine,
  negated: Negated,
  is_padded: Bool,
) {
  (mark, no) = (odd.separator.mark, each("not", "NOT", "Not"))
  (before, after) = each((mark, mark), (mark, " "), (mark, "  "), (" ", mark))
  line = odd.text(["@"]).replace("{mark}@", "{before}{no}{after}{negated.word}")
  odd.expect_read_as(
    if is_padded { "{line}{mark}" } else { line },
    if negated.is_off { "off" } else { "unavailable" },
    is_reported: not negated.is_off,
  )
}

table Measured | cell: Str       | is_reported: Bool {
  whole        | "12"            | false
  with_point   | "12.5"          | false
  with_comma   | "12,5"          | false
  fraction     | "0.4"           | false
  unavailable  | "Unavailable"   | false
  empty        | ""              | false
  ambiguous    | "1,200"         | true
  negative     | "-1"            | true
  unreadable   | "???"           | true
  denied       | "not available" | true
}

// "study light" isn't guessed to be brightness, but its owner can make it that.
test "a unit after a value changes nothing, whatever the value" (
  odd: OddLine,
  measured: Measured,
  is_padded: Bool,
) {
  (mark, unit) = (odd.separator.mark, each("lx", "lux", "LX", "Lux"))
  cell = measured.cell

  // Spaces can't part an empty cell, and README.md rules them out beside a number with a comma.
  if (mark == " " and cell.is_empty()) or (mark.has(' ') and cell.has(',')) { return }
  line = odd.text([if mark == "," and cell.has(',') { "\"{cell}\"" } else { cell }, unit])

  // Before empty cells, "lux" is part of a name that would have no kind without it.
  can_pad = odd.name.is_brightness() or unit.size == 2
  odd.expect_read_as(
    if is_padded and can_pad { "{line}{mark}" } else { line },
    cell,
    measured.is_reported,
  )
}

test "a line that has lost its value, but not its unit, is a gap of its sensor" (odd: OddLine) {
  unit = each("lx", "lux", "LX", "Lux")
  if not odd.name.is_brightness() { return }
  line = odd.text([unit]) + each("", odd.separator.mark)
  odd.expect_read_as(line, "unavailable", is_reported: true)
}

test "a not or a lux that's part of a name stays there, whatever the value" (
  odd: OddLine,
  is_padded: Bool,
) {
  cell = each("on", "0", "12", "unavailable", "")
  if odd.separator == :space and cell.is_empty() { return }
  line = odd.text([cell]) + odd.separator.mark.repeat(Int(is_padded))
  odd.expect_read_as(line, cell, is_reported: false)
}

test "a name that's alone on its line needs other lines, whose values needn't be readable" {
  (lines, sensors, faults) = each<(List<Text>, List<Text>, List<Text>)>(
    ([" den motion", " den motion ???"], ["den motion"], ["odd_value", "odd_value"]),
    ([" den motion", " den motion", " den lux 4"], ["den", "den lux"], ["odd_value", "odd_value"]),
    ([",den motion", " den lux 4"], ["den lux"], ["no_sensor"]),
    ([" den motion on", " den motion", ",den"], ["den motion"], ["odd_value", "no_sensor"]),
    ([" den pir 2 on", " den pir 2"], ["den pir 2", "den pir"], []),
  )

  log = in_utc(lines.map(it => "{nine}{it}").join("\n"))
  expect log.sensors.map(it => it.name) == sensors
  expect log.problems.map(it => "{it.fault.name}") == faults
}

test "a unit is read by its own line, in a log that has no other" {
  (written, value) = each<(Text, Int?)>(
    (";den lux;12;;lx", 12),
    (" den lux unavailable LUX", none),
    (";den lux;???;lux;", none),
    (" den lux lx", none),
  )

  expect in_utc("{nine}{written}").sensors.map(it => it.name) == ["den lux"]
  expect values("{nine}{written}") == [value]
}

test "a name that has a not in its cells keeps a line whose value is empty" {
  (ending, problems) = each(("disturb;", 0), ("disturb;;lx", 0), ("disturb not;", 1))
  log = in_utc("{nine};do not disturb;on\n{nine + 1};do;not;{ending}")
  expect log.sensors.map(it => it.name) == ["do not disturb"] and log.problems.size == problems
}

// The order of a sensor's lines.

test "a log that runs backward keeps its order within a second" {
  expect values("1799182809,a,off\n1799182809,a,on\n1799182800,a,off")
    == [some(0), some(1), some(0)]
}

test "the hour that repeats when the clocks go back isn't folded onto itself" {
  text = ["19:50", "20:50", "20:10", "20:55", "21:05"].map(it => "2027-01-05 {it},a,on").join("\n")
  log = read_log(text, wall => if wall < nine { hour } else { 0 })
  expect log.sensors[0].readings.map(it => (it.at - nine) / minute) == [-130, -70, -50, -5, 5]
}

test "nor is the repeated hour folded in a log that runs backward" {
  text = ["21:05", "20:55", "20:10", "20:50", "19:50"].map(it => "2027-01-05 {it},a,on").join("\n")
  log = read_log(text, wall => if wall < nine { hour } else { 0 })
  expect log.sensors[0].readings.map(it => (it.at - nine) / minute) == [-130, -70, -50, -5, 5]
}

test "pasting the later day first doesn't leave the motion on" {
  evening = "2027-01-05 21:00,a,on\n2027-01-05 21:00,a,off\n2027-01-05 22:00,a,off"
  expect values("{evening.replace("-05", "-06")}\n{evening}")
    == [some(1), some(0), some(0), some(1), some(0), some(0)]
}

type Stride = Int where 0 <= it <= 3
type Days = List<List<(Stride, Bool)>> where 1 <= it.size <= 3

// The clocks go back during the first day's log. Each line is some tens of minutes after the last.
test "a log reads the same forward or backward, and with its days in either order" (days: Days) {
  var readings = List<Reading>(), pieces = List<List<Text>>()
  is_backward = each(false, true)
  for date, strides in days {
    var at = nine + date * 48 * hour - 3 * hour, lines = List<Text>()
    for (stride, is_on) in [(0, false), (3, true)]
        + strides[..min(strides.size, 40)]
        + [(1, false)] {
      at += stride * 10 * minute
      readings.push(Reading { at, value: if is_on { 1 } else { 0 } })
      wall = Moment.checked_from_ms(1000 * (if at < nine - hour { at + hour } else { at }))
      lines.push("{time.format(wall else panic("it's in 2027"))[..19]},a,{is_on}")
    }

    pieces.push(if is_backward { lines.reversed() } else { lines })
  }

  if each(false, true) { pieces.reverse() }
  text = pieces.map(lines => lines.join("\n")).join("\n")
  expect read_log(text, wall => if wall < nine { hour } else { 0 }).sensors[0].readings == readings
}
