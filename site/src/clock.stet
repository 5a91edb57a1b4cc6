// Shows times as the wall clock of this device would have.
import locale
import time
import ./sensor { Span, day, minute }
import ./words

const quarter = 15 * minute

fn moment(at: Int) -> Moment {
  Moment.checked_from_ms(at * 1000) else panic("a log's times are within the calendar")
}

// How far the wall clock is ahead of UTC when it shows a time.
pub fn offset_on_wall(wall: Int) -> Int {
  shown = Moment.checked_from_ms(wall * 1000) else return 0
  real = locale.moment_at(time.date(shown), time.time_of_day(shown)) else shown
  wall - real.ms() / 1000
}

pub fn on_wall(at: Int) -> Int { at + (locale.utc_offset(moment(at)) else 0s).ms() / 1000 }

pub fn from_wall(wall: Int) -> Int { wall - offset_on_wall(wall) }

pub fn time_of_day(at: Int) -> Text { words.time_of_day(on_wall(at).floor_mod(day)) }

pub fn date(at: Int) -> Text {
  weekday = locale.moment_date(moment(at), :short_weekday)
  "{weekday} {locale.moment_date(moment(at), :month_and_day)}"
}

pub fn date_and_time(at: Int) -> Text { "{date(at)}, {time_of_day(at)}" }

// The times inside a window when the wall clock shows a multiple of `interval`, which is a whole
// number of quarter hours.
pub fn round_times(window: Span, interval: Int) -> List<Int> {
  var times = List<Int>()
  for at in (window.from.floor_div(quarter) + 1) * quarter..window.to by quarter {
    if on_wall(at) % interval == 0 { times.push(at) }
  }

  times
}

// From midnight to midnight, which isn't 24 hours when the clocks change.
pub fn day_around(at: Int) -> Span {
  midnight = on_wall(at).floor_div(day) * day
  Span { from: from_wall(midnight), to: from_wall(midnight + day) }
}
