// Guesses from a sensor's name what and where it is. In "sensor.hall_motion_illuminance", the room
// comes before the first word that names a kind, and the last such word is the kind.
import ./sensor { Kind }

pub fn guess_kind(name: Str) -> Kind {
  words_of(name).filter_map(word => kind_of(word)).last() else :unused
}

pub fn guess_room(name: Str) -> Text {
  words = words_of(name)
  first = words.find_where(word => kind_of(word) is not none) else words.size
  place = if first > 0 {
    words[..first].join(" ")
  } else {
    words.filter(it => kind_of(it) is none).join(" ")
  }

  if place.is_empty() { "Home" } else { capitalized(place) }
}

fn kind_of(word: Str) -> Kind? {
  match word {
    "motion" | "movement" | "occupancy" | "presence" | "pir" => :motion
    "door" | "contact" | "opening" => :door
    "brightness" | "lux" | "illuminance" | "illumination" | "luminance" => :brightness
    "battery" | "temperature" | "humidity" | "voltage" | "linkquality" | "tamper" => :unused
    else => none
  }
}

fn words_of(name: Str) -> List<Text> {
  var spaced = name.lower_ascii()
  for mark in ["_", ".", "/", "-", ":"] { spaced = spaced.replace(mark, " ") }
  spaced = spaced.replace("light level", "lux")
  spaced.words().list().filter(word => word != "sensor" and word != "binary").map(word => "{word}")
}

fn capitalized(words: Str) -> Text {
  initial = words.first_bytes(1)
  initial.upper_ascii() + words[initial.size..]
}
