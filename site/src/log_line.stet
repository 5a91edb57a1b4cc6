// Reads a line of a pasted log, which has a time, a sensor's name and a value. Where one may have
// lost its value, the log's other lines decide.
import csv
import zone
import ./log_value { Value, read_value }
import ./sensor { Kind }
import ./sensor_name { guess_kind }

// A time with no offset is `on_wall`, in seconds as if the wall clock showed UTC.
pub type Stamp = exact(Int) | on_wall(Int)

pub data Entry { stamp: Stamp, sensor: Text, value: Value }

// A line that doesn't end in a value that can be read may have lost its value, and be all name.
// It's the first of these `gaps` whose sensor has other lines, and is read as `otherwise` if none
// has.
pub data Unsure { gaps: List<Entry>, otherwise: Entry? }

// A `remark` is a blank line, a comment or a row of headings.
pub type Line = entry(Entry) | unsure(Unsure) | remark | no_time | no_sensor

const time_headings = ["time", "timestamp", "date", "datetime", "last_changed", "last_updated"]

pub fn read_line(line: Str) -> Line {
  if line.is_blank() or line.starts_with("#") { return :remark }
  cells = join_date_and_time(cells_of(line))
  for i, cell in cells {
    stamp = read_stamp(cell) else continue
    if starts_with_am_or_pm(cells[i + 1..]) { return :no_time }

    // Home Assistant puts the time third, and may have other columns after it.
    rest: List<Text> = if i >= 2 { copy cells[..i] } else { cells[..i] + cells[i + 1..] }
    return read_cells(stamp, rest, time_at: i)
  }

  if cells.any(cell => time_headings.has(cell.lower_ascii())) { :remark } else { :no_time }
}

// The cells are those of a sensor's name, its value and any unit.
fn read_cells(stamp: Stamp, padded: [Text], time_at: Int) -> Line {
  if padded.is_empty() { return :no_sensor }
  cells = without_padding(padded, time_at)
  has_unit = ends_in_value_and_unit(cells)
  before_unit = if has_unit { cells[..cells.size - 1] } else { padded }
  entry = entry_of(stamp, if has_unit { without_padding(before_unit, time_at) } else { cells })
  found: Entry? = if entry.sensor.is_blank() { none } else { entry }
  if entry.value != :unreadable and (not has_unit or ends_in_sure_unit(cells)) {
    return :entry(found else return :no_sensor)
  }

  var gaps: List<Entry> = [as_all_name(stamp, padded)]
  if has_unit and entry.value == :unreadable { gaps.push(as_all_name(stamp, before_unit)) }
  :unsure(Unsure { gaps, otherwise: found })
}

fn entry_of(stamp: Stamp, cells: [Text]) -> Entry {
  (sensor, value) = name_and_value(cells)
  Entry { stamp, sensor, value: read_value(value) }
}

// How a line reads if its filled cells are all name. An empty cell after them is a value as usual.
fn as_all_name(stamp: Stamp, cells: [Text]) -> Entry {
  size = cells.find_last_where(cell => not cell.is_empty()).map(last => last + 1) else 0
  if size < cells.size { return entry_of(stamp, cells[..size + 1]) }
  Entry { stamp, sensor: cells.join(" "), value: :unreadable }
}

pub fn Unsure.entry_among(self, sensors: Set<Text>) -> Entry? {
  @gaps.first_where(gap => sensors.has(gap.sensor)) else @otherwise
}

// The names of a log's sensors, even of those that have no value that can be read.
pub fn sensors_in(lines: [Line]) -> Set<Text> {
  var sure = Set<Text>()
  for line in lines {
    if line is :entry(entry) { sure.add(entry.sensor) }
  }

  var all = sure
  for line in lines {
    if line is :unsure(unsure) and unsure.entry_among(sure) is some(entry) { all.add(entry.sensor) }
  }

  all
}

fn starts_with_am_or_pm(cells: [Text]) -> Bool {
  next = cells.first_where(cell => not cell.is_empty()) else return false
  (word, _) = next.cut(' ')
  word.lower_ascii() is "am" | "pm" | "a.m." | "p.m."
}

// The value is the last cell, and any "not" just before it.
fn name_and_value(cells: [Text]) -> (Text, Text) {
  joined = cells[..cells.size - 1].join(" ")
  var name: Str = joined, nots = 0
  loop {
    (before, last) = name.trim_end().cut_last(' ')
    if not (last else before).equals_no_case_ascii("not") { break }
    name = if last is none { "" } else { before.trim_end() }
    nots += 1
  }

  (name, "not ".repeat(nots) + cells[cells.size - 1])
}

// Leaves out the empty cells at a line's end. If no value comes before them, one stays as the
// value. The first `time_at` cells were ahead of the time, so none of those is at the end.
fn without_padding(cells: [Text], time_at: Int) -> [Text] {
  if time_at >= 2 or cells.last() != "" { return cells }
  filled = cells.find_last_where(cell => not cell.is_empty()) else return cells
  has_value = filled >= time_at and ends_in_value(cells[..filled + 1])
  cells[..if has_value { filled + 1 } else { filled + 2 }]
}

// A value that can't be read is only told from the end of a name by its unit, or by its "not".
fn ends_in_value(cells: [Text]) -> Bool {
  (name, value) = name_and_value(cells)
  read_value(value) != :unreadable
    or (not name.is_blank()
      and (value.lower_ascii().starts_with("not ") or ends_in_sure_unit(cells)))
}

// In "bedroom, 2, lux" it may be no unit, since the sensor would have no kind without it.
fn ends_in_sure_unit(cells: [Text]) -> Bool {
  last = cells[cells.size - 1].lower_ascii()
  last == "lx" or (last == "lux" and kind_named(cells[..cells.size - 1]) == :brightness)
}

// In "den, lux, lx" there's no value, since the sensor would be of another kind without that cell.
fn ends_in_value_and_unit(cells: [Text]) -> Bool {
  cells is [_, .., value, unit]
    and unit.lower_ascii() is "lx" | "lux"
    and (read_value(value) != :unreadable
      or kind_named(cells[..cells.size - 2]) == kind_named(cells[..cells.size - 1]))
}

fn kind_named(cells: [Text]) -> Kind { guess_kind(cells.join(" ")) }

// Each line chooses its own separator, since logs from several sources may be pasted together.
fn cells_of(line: Str) -> List<Text> {
  separators: [csv.Separator; 3] = ['\t', ';', ',']
  separator = separators.first_where(it => line.has(it)) else return line.words().map(it => "{it}")
  rows = csv.rows(line, separator) catch _ { return [] }
  rows.flat_map(row => row.map(cell => "{cell.trim()}"))
}

fn join_date_and_time(take cells: List<Text>) -> List<Text> {
  for i in 1..cells.size {
    if cells[i - 1].size != "2027-01-05".size { continue }
    joined = "{cells[i - 1]} {cells[i]}"
    if read_stamp(joined) is none { continue }
    cells[i - 1] = joined
    _ = cells.remove(i)
    break
  }

  cells
}

fn read_stamp(cell: Str) -> Stamp? {
  (whole, _) = cell.cut('.')
  if whole.parse_digits(10) is some(count) {
    return match whole.size {
      10 => :exact(count)
      13 => :exact(count / 1000)
      else => none
    }
  }

  if not cell.has(':') { return none }
  parsed = try zone.parse_iso8601(cell)
  local = parsed.local_time()
  seconds = local.date.at(local.time).ms().floor_div(1000)
  if parsed.offset is some(offset) { :exact(seconds - offset) } else { :on_wall(seconds) }
}
