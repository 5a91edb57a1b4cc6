// A drawn sensor's log has one odd line, and has to be read as if that were written plainly.
import ./log { Log, read_log }

table Separator | mark: Str {
  space         | " "
  comma         | ","
  padded_comma  | " , "
  semicolon     | ";"
  tab           | "\t"
}

table Name    | words: Str {
  one_word    | "sensor.den_motion"
  two_words   | "den motion"
  longer      | "den motion battery"
  with_not    | "do not disturb"
  with_number | "bedroom 2 lux"
  ends_in_lux | "hall illuminance sensor lux"
  brightness  | "den lux"
  of_no_kind  | "study light"
}

fn Name.is_brightness(self) -> Bool { self is :with_number | :ends_in_lux | :brightness }

type Place = Int where 0 <= it <= 3

// How the odd line is written, and where it goes among the sensor's three others.
data Layout { name: Name, separator: Separator, is_name_split: Bool, is_time_last: Bool, at: Place }

const odd_time = "2027-01-05 19:10"

fn Layout.line(self, ending: [Text]) -> Text {
  mark = @separator.mark
  name: Text = if @is_name_split { @name.words.replace(" ", mark) } else { @name.words }
  cells: List<Text> = [name] + ending
  if @is_time_last {
    "{cells.join(mark)}{mark}{odd_time}"
  } else {
    "{odd_time}{mark}{cells.join(mark)}"
  }
}

// Every other name has a line too, so that one which is only alike can't take the odd line.
fn Layout.log_with(self, line: Str) -> Log {
  var lines = ["17:00", "19:00", "20:30"].map(it => "2027-01-05 {it};{@name.words};1")
  lines.insert(@at, line)
  others = Name.all.filter(it => it != @name).map(it => "2027-01-05 18:00;{it.words};0")
  read_log((lines + others).join("\n"), _ => 0)
}

fn Layout.expect_read_as(self, line: Str, value: Str, is_reported: Bool) {
  (log, plain) = (@log_with(line), @log_with("{odd_time};{@name.words};{value}"))
  expect log.sensors == plain.sensors and log.above_one == plain.above_one
  expect log.problems.map(it => (it.line_number, it.fault))
    == (if is_reported { [(@at + 1, :odd_value)] } else { [] })
}

test "a line with only a time and a sensor's name is reported, and is a gap of that sensor" (
  layout: Layout,
) {
  layout.expect_read_as(layout.line([]), "unavailable", is_reported: true)
}

table Negated | word: Str      | is_off: Bool {
  detected    | "detected"     | true
  occupied    | "OCCUPIED"     | true
  open        | "Open"         | true
  on          | "on"           | true
  available   | "available"    | false
  clear       | "clear"        | false
  unknown     | "unknown"      | false
  one         | "1"            | false
  twice       | "not detected" | false
  nothing     | ""             | false
}

// "not" has a cell of its own, or shares the value's or the name's. An empty cell may end the line.
test "a not before a word for on means off, and before anything else is a reported gap" (
  layout: Layout,
  negated: Negated,
  is_padded: Bool,
) {
  (mark, no) = (layout.separator.mark, each("not", "NOT", "Not"))
  (before, after) = each((mark, mark), (mark, " "), (mark, "  "), (" ", mark))
  line = layout.line(["@"]).replace("{mark}@", "{before}{no}{after}{negated.word}")
  layout.expect_read_as(
    if is_padded { "{line}{mark}" } else { line },
    if negated.is_off { "off" } else { "unavailable" },
    is_reported: not negated.is_off,
  )
}

table Measured | cell: Str       | is_reported: Bool {
  whole        | "12"            | false
  with_point   | "12.5"          | false
  with_comma   | "12,5"          | false
  fraction     | "0.4"           | false
  unavailable  | "Unavailable"   | false
  empty        | ""              | false
  ambiguous    | "1,200"         | true
  negative     | "-1"            | true
  unreadable   | "???"           | true
  denied       | "not available" | true
}

// "study light" isn't guessed to be brightness, but its owner can make it that.
test "a unit after a value changes nothing, whatever the value" (
  layout: Layout,
  measured: Measured,
  is_padded: Bool,
) {
  (mark, unit) = (layout.separator.mark, each("lx", "lux", "LX", "Lux"))
  cell = measured.cell

  // Spaces can't part an empty cell, and README.md rules them out beside a number with a comma.
  if (mark == " " and cell.is_empty()) or (mark.has(' ') and cell.has(',')) { return }
  line = layout.line([if mark == "," and cell.has(',') { "\"{cell}\"" } else { cell }, unit])

  // Before empty cells, "lux" is part of a name that would have no kind without it.
  can_pad = layout.name.is_brightness() or unit.size == 2
  layout.expect_read_as(
    if is_padded and can_pad { "{line}{mark}" } else { line },
    cell,
    measured.is_reported,
  )
}

test "a line that has lost its value, but not its unit, is a gap of its sensor" (layout: Layout) {
  unit = each("lx", "lux", "LX", "Lux")
  if not layout.name.is_brightness() { return }
  line = layout.line([unit]) + each("", layout.separator.mark)
  layout.expect_read_as(line, "unavailable", is_reported: true)
}

test "a not or a lux that's part of a name stays there, whatever the value" (
  layout: Layout,
  is_padded: Bool,
) {
  cell = each("on", "0", "12", "unavailable", "")
  if layout.separator == :space and cell.is_empty() { return }
  line = layout.line([cell]) + layout.separator.mark.repeat(Int(is_padded))
  layout.expect_read_as(line, cell, is_reported: false)
}
