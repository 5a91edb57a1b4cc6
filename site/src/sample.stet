// A made-up week at Walter's, for trying the page. Nobody remembers a week that they didn't live,
// so it comes with his diary. All its times are on the wall clock.
import random { Rng }
import time
import ./log { read_log }
import ./sensor { Sensor, Span, day, hour, minute }

// This is Monday, 9 November 2026.
const start = 20_766 * day
const days = 7
const end = start + days * day

// How much of the daylight gets through the clouds on each day.
const clearness = [1.0, 0.45, 0.8, 0.3, 0.65, 0.9, 0.5]
const flat_battery = Span { from: start + 3 * day + 6 * hour, to: start + 3 * day + 15 * hour }

table Place | noon_lux: F64 | needs_lux: Int {
  hall      | 110.0         | 20
  kitchen   | 420.0         | 120
  study     | 300.0         | 70
}

// He starts at about `hour_of_day`, and moves at least once in every `stillest` seconds.
table Habit | place: Place | hour_of_day: F64 | minutes: Int | stillest: Int | note: Str {
  rising    | :hall        | 7.2              | 2            | 20            | "Came down for the paper."
  breakfast | :kitchen     | 7.7              | 40           | 260           | "Tea, toast and the crossword."
  post      | :hall        | 8.9              | 3            | 40            | "Sorting through the post."
  soldering | :study       | 9.4              | 90           | 380           | "Mending the old radio."
  lunch     | :kitchen     | 12.5             | 35           | 200           | "Soup for lunch."
  letters   | :study       | 14.4             | 75           | 400           | "Writing letters at the desk."
  walk      | :hall        | 16.1             | 3            | 40            | "Hunting for my gloves."
  supper    | :kitchen     | 18.0             | 50           | 280           | "Cooking and eating supper."
  reading   | :study       | 19.6             | 130          | 1150          | "Reading in the armchair."
  bedtime   | :hall        | 22.4             | 2            | 30            | "Locking up for the night."
}

data Visit { habit: Habit, span: Span }

fn visits_to(place: Place) -> List<Visit> {
  var rng = random.new(7), visits = List<Visit>()
  for date in 0..days {
    for habit in Habit.all {
      time_of_day = (habit.hour_of_day * F64(hour)).to_int_clamped(0, day)
      from = start + date * day + time_of_day + rng.below(20 * minute)
      visits.push(Visit { habit, span: Span { from, to: from + habit.minutes * minute } })
    }
  }

  visits.filter(visit => visit.habit.place == place)
}

fn prowls_in(place: Place) -> List<Span> {
  if place != :hall { return [] }
  List.filled_by(days, date => {
    from = start + date * day + 2 * hour + date * 2711 % (2 * hour)
    Span { from, to: from + 14 }
  })
}

fn lux_at(place: Place, at: Int) -> Int {
  from_noon = F64(at % day - 12 * hour) / F64(5 * hour)
  height = max(0.0, 1.0 - from_noon * from_noon)
  (place.noon_lux * clearness[(at - start) / day % days] * height).to_int_clamped(1, 1000)
}

pub data DiaryEntry { text: Text, wants_light: Bool, is_cat: Bool = false }

pub fn diary(room: Str, at: Int) -> DiaryEntry? {
  place = try Place.from_name(room.lower_ascii())
  if not (start <= at < end) { return none }
  if visits_to(place).first_where(it => it.span.from <= at < it.span.to) is some(visit) {
    wants_light = lux_at(place, at) < place.needs_lux
    remark = if wants_light { "Too dim to see by." } else { "Daylight enough." }
    return DiaryEntry { text: "{visit.habit.note} {remark}", wants_light }
  }

  is_cat = prowls_in(place).any(prowl => prowl.from <= at < prowl.to + hour)
  text = if is_cat {
    "Fast asleep. That was the cat."
  } else {
    "I'd left the {place.name} by then."
  }

  DiaryEntry { text, wants_light: false, is_cat }
}

data Line { at: Int, place: Place, kind: Text, value: Text }

pub fn log_text() -> Text {
  var rng = random.new(11), lines = List<Line>(), text = "time, room, sensor, value\n"
  for place in Place.all {
    lines.append(motion_lines(place, edit rng))
    for at in start..=end by 10 * minute {
      lines.push(Line { at, place, kind: "lux", value: "{lux_at(place, at)}" })
    }
  }

  lines.append(door_lines(:study))
  for line in lines.sorted_by(it => it.at) {
    stamp = time.format(Moment.checked_from_ms(line.at * 1000) else panic("it's in 2026"))
    text.add("{stamp[..10]} {stamp[11..19]}, {line.place.name}, {line.kind}, {line.value}\n")
  }

  text
}

// Whether each of these logs is one of the sample's. Their times depend on the zone they were read
// in.
pub fn has_all(sensors: [Sensor]) -> Bool {
  own = read_log(log_text(), _ => 0).sensors
  sensors.all(
    sensor => own.any(it => it.name == sensor.name and values_of(it) == values_of(sensor))
  )
}

fn values_of(sensor: Sensor) -> List<Int?> { sensor.readings.map(reading => reading.value) }

fn motion_lines(place: Place, edit rng: Rng) -> List<Line> {
  var bursts = prowls_in(place), reports = List<(Int, Text)>()
  for visit in visits_to(place) { bursts.append(fidgets(visit, edit rng)) }
  for burst in bursts { reports.extend([(burst.from, "on"), (burst.to, "off")]) }
  for at in start..=end by hour {
    if not bursts.any(burst => burst.from <= at <= burst.to) { reports.push((at, "off")) }
  }

  if place == :kitchen {
    reports.retain(((at, _)) => not (flat_battery.from <= at < flat_battery.to))
    reports.push((flat_battery.from, "unavailable"))
  }

  reports.map(((at, value)) => Line { at, place, kind: "motion", value })
}

// He moves as he comes in, now and then while he stays, and again as he leaves.
fn fidgets(visit: Visit, edit rng: Rng) -> List<Span> {
  var bursts = List<Span>(), from = visit.span.from
  while from < visit.span.to - minute {
    to = from + rng.between(15, 40)
    bursts.push(Span { from, to })
    from = to + rng.between(5, visit.habit.stillest)
  }

  bursts + [Span { from: visit.span.to - 15, to: visit.span.to }]
}

fn door_lines(place: Place) -> List<Line> {
  var lines: List<Line> = [start, end].map(at => Line { at, place, kind: "door", value: "closed" })
  for at in visits_to(place).flat_map(visit => [visit.span.from, visit.span.to - 5]) {
    lines.push(Line { at, place, kind: "door", value: "open" })
    lines.push(Line { at: at + 5, place, kind: "door", value: "closed" })
  }

  lines
}
