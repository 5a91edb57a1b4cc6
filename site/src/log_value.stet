// Reads the value on a line of a log.

// A word for off is `zero`, and a word for on is `one`. An `ambiguous` value is a number such as
// "1,200", whose comma may mark thousands or decimals.
pub type Value = zero | fraction | one | above_one(Int) | offline | ambiguous | unreadable

const on_words = ["on", "true", "open", "opened", "detected", "active", "occupied"]

pub fn read_value(cell: Str) -> Value {
  word = cell.lower_ascii()
  if on_words.has(word) { return :one }
  if word.strip_prefix("not ") is some(denied) and on_words.has(denied.trim()) { return :zero }
  match word {
    "off" | "false" | "closed" | "shut" | "clear" | "inactive" | "unoccupied" => :zero
    "" | "unavailable" | "unknown" | "offline" | "none" | "null" => :offline
    else => read_number(word)
  }
}

// Above 1, rounding down loses nothing, since every threshold is a whole number.
fn read_number(word: Str) -> Value {
  digits = (word.strip_suffix("lx") else word.strip_suffix("lux") else word).trim()
  number = digits.replace(",", ".").to_float() else return :unreadable
  if digits.cut(',') is (_, some(rest)) and rest.size == 3 and rest.parse_digits(10) is not none {
    return :ambiguous
  }

  if 0.0 < number < 1.0 { return :fraction }
  if number < 0.0 { return :unreadable }
  whole = number.floor().to_int() else return :unreadable
  if number > 1.0 { :above_one(whole) } else if whole == 1 { :one } else { :zero }
}

// It's rounded down, and is none if the line starts a gap whatever its sensor's kind.
pub fn Value.number(self) -> Int? {
  match self {
    :zero | :fraction => 0
    :one => 1
    :above_one(whole) => whole
    :offline | :ambiguous | :unreadable => none
  }
}
