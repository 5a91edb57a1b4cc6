// Lines that are put together from their parts, and have to be read back as those parts.

table Separator | mark: Str {
  comma         | ","
  padded_comma  | " , "
  semicolon     | ";"
  tab           | "\t"
}

table Name    | cells: List<Text> {
  one_cell    | ["den lux"]
  two_cells   | ["den", "motion"]
  with_number | ["bedroom", "2", "lux"]
  with_on     | ["door", "on", "landing"]
  with_knot   | ["not", "a", "knot"]
}

table Written | cells: List<Text> | value: Value {
  word        | ["ON"]            | :known(1)
  zero        | ["0"]             | :known(0)
  with_unit   | ["19 lx"]         | :above_one(19)
  unit_apart  | ["19", "lx"]      | :above_one(19)
  unavailable | ["unavailable"]   | :offline
  empty       | [""]              | :offline
}

type Few = Int where 0 <= it <= 3

const time_cell = "2027-01-05 21:00"
const stamp = Stamp.on_wall(1_799_182_800)

test "empty cells at a line's end change neither its sensor nor its value" (
  separator: Separator,
  name: Name,
  written: Written,
  empties: Few,
) {
  time_cells: List<Text> = if each(false, true) { [time_cell] } else { ["2027-01-05", "21:00"] }
  cells = each(time_cells + name.cells + written.cells, name.cells + written.cells + time_cells)
  expect read_line(cells.join(separator.mark) + separator.mark.repeat(empties))
    == :entry(Entry { stamp, sensor: name.cells.join(" "), value: written.value })
}

test "the last filled cell is part of the name, unless it's a value that can be read" {
  (rest, sensor, value) = each(
    ("den, motion, 0ff,", "den motion 0ff", Value.offline),
    ("den, lux, 19, lux,", "den lux", Value.above_one(19)),
    ("bedroom, 2, lux,", "bedroom 2 lux", Value.offline),
  )

  expect read_line("{time_cell}, {rest}") == :entry(Entry { stamp, sensor, value })
  expect read_line("7, {time_cell},,") == :entry(Entry { stamp, sensor: "7", value: :offline })
  expect read_line("{time_cell},{each("on,", ",", "")}") == :no_sensor
}

table Half | mark: Str {
  upper    | "PM"
  lower    | "am"
  mixed    | "Pm"
  dotted   | "a.m."
}

// With no separator, the line has only spaces. Otherwise there may still be one beside the mark.
test "a time that's followed by AM or PM is never read, wherever it is in the line" (
  separator: Separator?,
  half: Half,
  name: Name,
) {
  mark = separator?.mark else " "
  clock_time =
    "2027-01-05{each(mark, " ", "T")}09:14:03{each(mark, " ", "", mark.repeat(2))}{half.mark}"
  sensor = name.cells.join(mark)
  line = each(
    "{clock_time}{each(mark, " ")}{sensor}{mark}on",
    "{sensor}{mark}{clock_time}{mark}on",
    "{sensor}{mark}on{mark}{clock_time}",
  )

  expect read_line(line) == :no_time
}

test "a name that only has those letters in it is read as usual" {
  sensor = each("amber motion", "pm25", "pam motion", "den pm")
  expect read_line(each("{time_cell} {sensor} on", "{time_cell}, {sensor}, on"))
    == :entry(Entry { stamp, sensor, value: :known(1) })
}
