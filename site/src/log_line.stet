// Reads one line of a pasted log, which has a time, a sensor's name and a value.
import csv
import zone
import ./log { identify }

// A time with no offset is `on_wall`, in seconds as if the wall clock showed UTC.
pub type Stamp = exact(Int) | on_wall(Int)

// A `known` value is 0 or 1, and a `fraction` is between them. An `ambiguous` value is a number
// such as "1,200", whose comma may mark thousands or decimals.
pub type Value = known(Int) | above_one(Int) | fraction | offline | ambiguous | unreadable
pub data Entry { stamp: Stamp, sensor: Text, value: Value }

// A line that doesn't end in a value that can be read may have lost its value. It has if one of
// these `names` is a sensor with other lines, and if not, it's read as `otherwise`.
pub data Unsure { stamp: Stamp, names: List<Text>, otherwise: Entry? }

// A `remark` is a blank line, a comment or a row of headings.
pub type Line = entry(Entry) | unsure(Unsure) | remark | no_time | no_sensor

const on_words = ["on", "true", "open", "opened", "detected", "active", "occupied"]
const time_headings = ["time", "timestamp", "date", "datetime", "last_changed", "last_updated"]

pub fn read_line(line: Str) -> Line {
  if line.is_blank() or line.starts_with("#") { return :remark }
  cells = join_date_and_time(cells_of(line))
  for i, cell in cells {
    stamp = read_stamp(cell) else continue
    if starts_with_am_or_pm(cells[i + 1..]) { return :no_time }

    // Home Assistant puts the time third, and may have other columns after it.
    var rest: List<Text> = if i >= 2 { copy cells[..i] } else { cells[..i] + cells[i + 1..] }
    if i < 2 and rest.last() == "" { drop_padding(edit rest, after: i) }
    return read_cells(stamp, rest)
  }

  if cells.any(cell => time_headings.has(cell.lower_ascii())) { :remark } else { :no_time }
}

// The cells are those of a sensor's name, its value and any unit.
fn read_cells(stamp: Stamp, cells: [Text]) -> Line {
  if cells.is_empty() { return :no_sensor }
  (sensor, written) = name_and_value(cells[..cells.size - Int(ends_in_unit(cells))])
  entry: Entry? = if sensor.is_blank() {
    none
  } else {
    Entry { stamp, sensor, value: read_value(written) }
  }

  if not ends_in_value(cells) {
    return :unsure(Unsure { stamp, names: [cells.join(" ")], otherwise: entry })
  }

  :entry(entry else return :no_sensor)
}

// The value is the last cell, and any "not" just before it.
fn name_and_value(cells: [Text]) -> (Text, Text) {
  var name = cells[..cells.size - 1].join(" "), value = cells[cells.size - 1]
  while name.words().list().last() is some(word) and word.equals_no_case_ascii("not") {
    name = "{name[..name.trim_end().size - word.size].trim_end()}"
    value = "not {value}"
  }

  (name, value)
}

pub fn Unsure.entry_among(self, sensors: Set<Text>) -> Entry? {
  sensor = @names.first_where(name => sensors.has(name)) else return @otherwise
  Entry { stamp: @stamp, sensor, value: :unreadable }
}

// The names of a log's sensors, even of those that have no value that can be read.
pub fn sensors_in(lines: [Line]) -> Set<Text> {
  var sure = Set<Text>()
  for line in lines {
    if line is :entry(entry) { sure.add(entry.sensor) }
  }

  var all = sure
  for line in lines {
    if line is :unsure(unsure) and unsure.entry_among(sure) is some(entry) { all.add(entry.sensor) }
  }

  all
}

fn starts_with_am_or_pm(cells: [Text]) -> Bool {
  next = cells.first_where(cell => not cell.is_empty()) else return false
  (word, _) = next.cut(' ')
  word.lower_ascii() is "am" | "pm" | "a.m." | "p.m."
}

// Drops the empty cells at a line's end. If no value comes before them, one stays as the value.
// The first `after` cells were ahead of the time.
fn drop_padding(edit cells: List<Text>, after: Int) {
  filled = cells.find_last_where(cell => not cell.is_empty()) else return
  own = cells[..filled + 1]
  has_value = filled >= after and (ends_in_value(own) or ends_in_denial(own))
  cells.truncate(if has_value { filled + 1 } else { filled + 2 })
}

fn ends_in_value(cells: [Text]) -> Bool {
  last = cells[cells.size - 1]
  if not ends_in_unit(cells) { return read_value(name_and_value(cells).1) != :unreadable }

  // In "bedroom, 2, lux," it's no unit, since the sensor would have no kind without it.
  last == "lx" or identify(cells[..cells.size - 2].join(" ")).kind == :brightness
}

// Such as "not available", which can't be read but is no part of the name.
fn ends_in_denial(cells: [Text]) -> Bool {
  (name, value) = name_and_value(cells)
  not name.is_blank() and value.lower_ascii().starts_with("not ")
}

fn ends_in_unit(cells: [Text]) -> Bool {
  cells is [_, .., number, "lx" | "lux"]
    and (number.to_float() is not none or read_number(number) == :ambiguous)
}

// Each line chooses its own separator, since logs from several sources may be pasted together.
fn cells_of(line: Str) -> List<Text> {
  separators: [csv.Separator; 3] = ['\t', ';', ',']
  separator = separators.first_where(it => line.has(it)) else return line.words().map(it => "{it}")
  rows = csv.rows(line, separator) catch _ { return [] }
  rows.flat_map(row => row.map(cell => "{cell.trim()}"))
}

fn join_date_and_time(take cells: List<Text>) -> List<Text> {
  for i in 1..cells.size {
    if cells[i - 1].size != "2027-01-05".size { continue }
    joined = "{cells[i - 1]} {cells[i]}"
    if read_stamp(joined) is none { continue }
    cells[i - 1] = joined
    _ = cells.remove(i)
    break
  }

  cells
}

fn read_stamp(cell: Str) -> Stamp? {
  (whole, _) = cell.cut('.')
  if whole.parse_digits(10) is some(count) {
    return match whole.size {
      10 => :exact(count)
      13 => :exact(count / 1000)
      else => none
    }
  }

  if not cell.has(':') { return none }
  parsed = try zone.parse_iso8601(cell)
  local = parsed.local_time()
  seconds = local.date.at(local.time).ms().floor_div(1000)
  if parsed.offset is some(offset) { :exact(seconds - offset) } else { :on_wall(seconds) }
}

fn read_value(cell: Str) -> Value {
  word = cell.lower_ascii()
  if on_words.has(word) { return :known(1) }
  if word.strip_prefix("not ") is some(denied) and on_words.has(denied.trim()) { return :known(0) }
  match word {
    "off" | "false" | "closed" | "shut" | "clear" | "inactive" | "unoccupied" => :known(0)
    "" | "unavailable" | "unknown" | "offline" | "none" | "null" => :offline
    else => read_number(word)
  }
}

// Above 1, rounding down loses nothing, since every threshold is a whole number.
fn read_number(word: Str) -> Value {
  digits = (word.strip_suffix("lx") else word.strip_suffix("lux") else word).trim()
  number = digits.replace(",", ".").to_float() else return :unreadable
  if digits.cut(',') is (_, some(rest)) and rest.size == 3 and rest.parse_digits(10) is not none {
    return :ambiguous
  }

  if 0.0 < number < 1.0 { return :fraction }
  if number < 0.0 { return :unreadable }
  whole = number.floor().to_int() else return :unreadable
  if number > 1.0 { :above_one(whole) } else { :known(whole) }
}
