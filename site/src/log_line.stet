// Reads a line of a pasted log, which has a time, a sensor's name and a value. Where one may have
// lost its value, the log's other lines decide.
import csv
import zone
import ./log_value { Value }
import ./name_and_value { Split, Splits, split }

// A time with no offset is `on_wall`, in seconds as if the wall clock showed UTC.
pub type Stamp = exact(Int) | on_wall(Int)

pub data Entry { stamp: Stamp, sensor: Text, value: Value }

// A line that doesn't end in a value that can be read may have lost its value, and be all name.
// It's the first of these `gaps` whose sensor has other lines, and is read as `otherwise` if none
// has.
pub data Unsure { gaps: List<Entry>, otherwise: Entry? }

// A `remark` is a blank line, a comment or a row of headings.
pub type Line = entry(Entry) | unsure(Unsure) | remark | no_time | no_sensor

const time_headings = ["time", "timestamp", "date", "datetime", "last_changed", "last_updated"]

pub fn read_line(line: Str) -> Line {
  if line.is_blank() or line.starts_with("#") { return :remark }
  cells = join_date_and_time(cells_of(line))
  for i, cell in cells {
    stamp = read_stamp(cell) else continue
    if starts_with_am_or_pm(cells[i + 1..]) { return :no_time }

    // Home Assistant puts the time third, and may have other columns after it.
    rest: List<Text> = if i >= 2 { copy cells[..i] } else { cells[..i] + cells[i + 1..] }
    return if rest.is_empty() { :no_sensor } else { line_of(stamp, split(rest, time_at: i)) }
  }

  if cells.any(cell => time_headings.has(cell.lower_ascii())) { :remark } else { :no_time }
}

fn line_of(stamp: Stamp, splits: Splits) -> Line {
  Splits { usual, if_lost } = splits
  found: Entry? = if usual.name.is_blank() { none } else { entry_of(stamp, usual) }
  if if_lost.is_empty() { return :entry(found else return :no_sensor) }
  :unsure(Unsure { gaps: if_lost.map(it => entry_of(stamp, it)), otherwise: found })
}

fn entry_of(stamp: Stamp, it: Split) -> Entry { Entry { stamp, sensor: it.name, value: it.value } }

pub fn Unsure.entry_among(self, sensors: Set<Text>) -> Entry? {
  @gaps.first_where(gap => sensors.has(gap.sensor)) else @otherwise
}

// The names of a log's sensors, even of those that have no value that can be read.
pub fn sensors_in(lines: [Line]) -> Set<Text> {
  var sure = Set<Text>()
  for line in lines {
    if line is :entry(entry) { sure.add(entry.sensor) }
  }

  var all = sure
  for line in lines {
    if line is :unsure(unsure) and unsure.entry_among(sure) is some(entry) { all.add(entry.sensor) }
  }

  all
}

fn starts_with_am_or_pm(cells: [Text]) -> Bool {
  next = cells.first_where(cell => not cell.is_empty()) else return false
  (word, _) = next.cut(' ')
  word.lower_ascii() is "am" | "pm" | "a.m." | "p.m."
}

// Each line chooses its own separator, since logs from several sources may be pasted together.
fn cells_of(line: Str) -> List<Text> {
  separators: [csv.Separator; 3] = ['\t', ';', ',']
  separator = separators.first_where(it => line.has(it)) else return line.words().map(it => "{it}")
  rows = csv.rows(line, separator) catch _ { return [] }
  rows.flat_map(row => row.map(cell => "{cell.trim()}"))
}

fn join_date_and_time(take cells: List<Text>) -> List<Text> {
  for i in 1..cells.size {
    if cells[i - 1].size != "2027-01-05".size { continue }
    joined = "{cells[i - 1]} {cells[i]}"
    if read_stamp(joined) is none { continue }
    cells[i - 1] = joined
    _ = cells.remove(i)
    break
  }

  cells
}

fn read_stamp(cell: Str) -> Stamp? {
  (whole, _) = cell.cut('.')
  if whole.parse_digits(10) is some(count) {
    return match whole.size {
      10 => :exact(count)
      13 => :exact(count / 1000)
      else => none
    }
  }

  if not cell.has(':') { return none }
  parsed = try zone.parse_iso8601(cell)
  local = parsed.local_time()
  seconds = local.date.at(local.time).ms().floor_div(1000)
  if parsed.offset is some(offset) { :exact(seconds - offset) } else { :on_wall(seconds) }
}
