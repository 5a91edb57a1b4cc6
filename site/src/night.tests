import ./sensor { hour, minute }

fn hours(from: Int, to: Int) -> NightHours { NightHours { from: from * hour, to: to * hour } }

fn in_hours(nights: Nights) -> List<(Int, Int)> {
  nights.spans.map(span => (span.from / hour, span.to / hour))
}

test "night has its start and not its end, whether or not it crosses midnight" {
  (night, from, to) = each((hours(23, 7), 23, 31), (hours(1, 5), 1, 5), (hours(20, 0), 20, 24))
  expect night.has(from * hour) and night.has(to * hour - 1)
  expect not night.has(from * hour - 1) and not night.has(to * hour)
}

test "saved hours with equal times can't be read" {
  expect json.try_decode<NightHours>(`{"from":3600,"to":18000}`) == hours(1, 5)
  expect json.try_decode<NightHours>(`{"from":18000,"to":18000}`) is none
}

test "only the windows are searched, however far apart they are" {
  later = 2_000_000 * 24
  windows = [Span { from: 0, to: 26 * hour }, Span { from: later * hour, to: (later + 9) * hour }]
  expect in_hours(Nights(hours(23, 7), windows, at => at)) == [(0, 7), (23, 26), (later, later + 7)]
  expect Nights(none, windows, at => at) == no_nights
}

// The clocks change at 02:00 on the second day.
test "an hour that's repeated is night twice, and one that's skipped never is" {
  (night, shift, expected) = each<(NightHours, Int, List<(Int, Int)>)>(
    (hours(23, 7), 1, [(23, 30)]),
    (hours(23, 7), -1, [(23, 32)]),
    (hours(2, 3), 1, []),
    (hours(1, 2), -1, [(25, 27)]),
    (hours(2, 1), -1, [(12, 25), (27, 36)]),
  )

  window = Span { from: 12 * hour, to: 36 * hour }
  expect in_hours(Nights(night, [window], at => if at < 26 * hour {
    at
  } else {
    at + shift * hour
  })) == expected
}

type Quarter = Int where 0 <= it < 96
type Shift = Int where -8 <= it <= 96

test "the nights match a look at the clock each quarter of an hour" (
  from: Quarter,
  to: Quarter,
  change: Quarter,
  shift: Shift,
) {
  if from == to { return }
  quarter = 15 * minute
  (changed_at, ahead) = (day + change * quarter, shift * quarter)
  night = NightHours { from: from * quarter, to: to * quarter }
  window = Span { from: 0, to: 3 * day }
  nights = Nights(night, [window], at => if at < changed_at { at } else { at + ahead })
  for at in 0..3 * day by quarter {
    shown = (if at < changed_at { at } else { at + ahead }) % day / quarter
    is_night = if from < to { from <= shown < to } else { not (to <= shown < from) }
    expect (nights.part_at(at) == :night) == is_night
    expect nights.part_at(at + quarter - 1) == nights.part_at(at)
  }
}
