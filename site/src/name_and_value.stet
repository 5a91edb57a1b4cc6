// Decides where a line's name ends and its value begins, by the four rules that README.md has under
// "Where the name ends". The cells are all those of the line but its time, and the first `time_at`
// of them came before that.
import ./log_value { Value, read_value }
import ./sensor_name { guess_kind }

pub data Split { name: Text, value: Value }

// A line is read the `usual` way, unless another line has the name of one of those `if_lost`.
pub data Splits { usual: Split, if_lost: List<Split> }

// "lux" is `doubtful` where it could be the end of the name, as in "bedroom, 2, lux".
type Unit = absent | sure | doubtful

pub fn split(cells: [Text], time_at: Int) -> Splits {
  (rest, unit) = without_unit(cells, time_at)
  usual = at_last_cell(without_padding(rest, time_at))
  if_lost: List<Split> = match (usual.value, unit) {
    (:unreadable, :absent) => [as_all_name(cells)]
    (:unreadable, _) => [as_all_name(cells), as_all_name(rest)]
    (_, :doubtful) => [as_all_name(cells)]
    else => []
  }

  Splits { usual, if_lost }
}

// Rule 1: a unit after a value is left out, unless an empty cell after it is the value by rule 2.
fn without_unit(cells: [Text], time_at: Int) -> ([Text], Unit) {
  filled = filled_part(cells)
  unit = unit_at_end(filled)
  is_dropped = unit != :absent
    and has_value_cell(filled[..filled.size - 1])
    and (filled.size == cells.size or can_be_padded(filled, time_at))
  if is_dropped { (filled[..filled.size - 1], unit) } else { (cells, :absent) }
}

fn unit_at_end(cells: [Text]) -> Unit {
  last = cells.last() else return :absent
  if last.equals_no_case_ascii("lx") { return :sure }
  if not last.equals_no_case_ascii("lux") { return :absent }
  if guess_kind(cells[..cells.size - 1].join(" ")) == :brightness { :sure } else { :doubtful }
}

// "den, lux" has none, since the sensor would be of another kind without its last cell.
fn has_value_cell(cells: [Text]) -> Bool {
  cells is [_, .., last]
    and (read_value(last) != :unreadable
      or guess_kind(cells[..cells.size - 1].join(" ")) == guess_kind(cells.join(" ")))
}

// Rule 2: empty cells at a line's end are padding after a value. Otherwise one stays as the value.
// A time that comes third or later is what ends its line, so that line has no padding.
fn without_padding(cells: [Text], time_at: Int) -> [Text] {
  filled = filled_part(cells)
  if filled.size == cells.size or time_at >= 2 { return cells }
  if can_be_padded(filled, time_at) { filled } else { cells[..filled.size + 1] }
}

// Whether the last of these cells is after the time, and is surely no part of the name. A value
// that can't be read is only told from the end of a name by its "not", or by its unit.
fn can_be_padded(filled: [Text], time_at: Int) -> Bool {
  if time_at >= 2 or filled.size <= time_at { return false }
  (name, value) = name_and_value(filled)
  read_value(value) != :unreadable
    or (not name.is_blank()
      and (value.lower_ascii().starts_with("not ") or unit_at_end(filled) == :sure))
}

// Rule 3: the value is the last cell, with any "not" just before it.
fn at_last_cell(cells: [Text]) -> Split {
  (name, value) = name_and_value(cells)
  Split { name, value: read_value(value) }
}

fn name_and_value(cells: [Text]) -> (Text, Text) {
  joined = cells[..cells.size - 1].join(" ")
  var name: Str = joined, nots = 0
  loop {
    (before, last) = name.trim_end().cut_last(' ')
    if not (last else before).equals_no_case_ascii("not") { break }
    name = if last is none { "" } else { before.trim_end() }
    nots += 1
  }

  (name, "not ".repeat(nots) + cells[cells.size - 1])
}

// Rule 4: a line that has lost its value is all name. An empty cell after that is a value as usual.
fn as_all_name(cells: [Text]) -> Split {
  filled = filled_part(cells)
  if filled.size < cells.size { return at_last_cell(cells[..filled.size + 1]) }
  Split { name: cells.join(" "), value: :unreadable }
}

fn filled_part(cells: [Text]) -> [Text] {
  var size = cells.size
  while size > 0 and cells[size - 1].is_empty() { size -= 1 }
  cells[..size]
}
