// The settings that are tried, and how long each would have kept the light on.
import ./advice { Choice, Grid }
import ./evidence { has_line_at }
import ./lamp { Lamp, Mode, Setting, Timeout, stays_off }
import ./night { Nights, Part, no_nights }
import ./sensor { Sensor, day, minute }
import ./timeline { Stretch, Timeline, first_day_is_logged, gapless_seconds }
import ./usable {
  all_timers_through, are_lamps_at, boundary, counts_through, is_in_doubt, is_lamp_at,
  lit_at_night_before, lit_before, nights_count_through, usable_before,
}

const usual_minutes = [1, 2, 3, 5, 7, 10, 15, 20, 30, 45]
const usual_thresholds = [5, 10, 20, 40, 70, 120, 200]

// The grid as README.md gives it. The numbers are written again on purpose, to check those above.
pub spec fn is_in_grid(setting: Setting, current: Setting, timeline: Timeline) -> Bool {
  is_listed_timeout(setting.timeout, current)
    and if is_ever_measured(timeline) {
      is_listed_threshold(setting.threshold, current)
    } else {
      setting.threshold is none
    }
}

spec fn is_listed_timeout(seconds: Int, current: Setting) -> Bool {
  seconds == current.timeout
    or seconds is 60 | 120 | 180 | 300 | 420 | 600 | 900 | 1200 | 1800 | 2700
}

spec fn is_listed_threshold(lux: Int?, current: Setting) -> Bool {
  lux == current.threshold or lux is none | some(5 | 10 | 20 | 40 | 70 | 120 | 200)
}

spec fn is_ever_measured(timeline: Timeline) -> Bool {
  any stretch in timeline.stretches { stretch.lux is not none }
}

pub spec fn as_replayed(current: Setting, timeline: Timeline) -> Setting {
  if is_ever_measured(timeline) { current } else { Setting { ..current, threshold: none } }
}

spec fn differences(a: Setting, b: Setting) -> Int {
  Int(a.timeout != b.timeout) + Int(a.threshold != b.threshold)
}

// Both axes include the setting in use, so the advice is never worse than changing nothing.
fn timeouts(current: Setting) -> List<Timeout> {
  claim every timeout: Timeout { result.has(timeout) == is_listed_timeout(timeout, current) }

  var all: List<Timeout> = [current.timeout]
  for i, minutes in usual_minutes {
    invariant all.has(current.timeout)
    invariant every timeout in all { is_listed_timeout(timeout, current) }
    invariant every j in 0..i {
      any timeout in all { timeout == usual_minutes[j] * 60 }
    }

    if minutes * minute != current.timeout { all.push(minutes * minute) }
  }

  // Naming each one spares the prover a long search.
  prove all.has(60) and all.has(120) and all.has(180) and all.has(300) and all.has(420)
  prove all.has(600) and all.has(900) and all.has(1200) and all.has(1800) and all.has(2700)
  all.sorted()
}

fn thresholds(current: Setting) -> List<Int?> {
  claim every lux: Int? { result.has(lux) == is_listed_threshold(lux, current) }

  var all: List<Int> = usual_thresholds.filter(lux => lux != current.threshold)
  if current.threshold is some(lux) { all.push(lux) }
  all.sort()
  prove every lux in all { is_listed_threshold(some(lux), current) }
  prove all.has(5) and all.has(10) and all.has(20) and all.has(40)
  prove all.has(70) and all.has(120) and all.has(200)
  all.map(lux => some(lux)) + [none]
}

// Row by row, with a row for each threshold and a column for each timeout.
fn settings_around(current: Setting) -> List<Setting> {
  claim every setting: Setting {
    result.has(setting)
      == (is_listed_timeout(setting.timeout, current)
        and is_listed_threshold(setting.threshold, current))
  }

  thresholds(current).flat_map(threshold => {
    timeouts(current).map(timeout => Setting { timeout, threshold })
  })
}

// `changes` is how many of the setting's two numbers differ from those in use. `night_seconds` are
// those of its `lit_seconds` that are at night.
pub data Cell { setting: Setting, changes: Int, lit_seconds: Int, night_seconds: Int }

// The lit seconds of each setting are out of the same `counted_seconds`, which are those of the
// room's `logged_seconds` that can be used.
pub type Costs {
  pub readonly grid: List<Cell>,
  pub readonly counted_seconds: Int,
  pub readonly logged_seconds: Int,
}
  claim every cell in @grid {
    0 <= cell.night_seconds <= cell.lit_seconds <= @counted_seconds
  }
  claim @counted_seconds <= @logged_seconds
  claim any cell in @grid { cell.changes == 0 }

// Whether each of the counts is what a count of the timeline's seconds, one by one, comes to.
pub spec fn Costs.are_counted_from(self, timeline: Timeline, nights: Nights) -> Bool {
  settings = @grid.map(cell => cell.setting)
  @logged_seconds == timeline.logged_seconds
    and @counted_seconds == usable_before(timeline, settings, timeline.end())
    and every cell in @grid {
      is_counted_to(cell, timeline, settings, nights, timeline.end())
    }
}

spec fn is_counted_to(
  cell: Cell,
  timeline: Timeline,
  settings: [Setting],
  nights: Nights,
  end: Int,
) -> Bool {
  cell.lit_seconds == lit_before(timeline, settings, cell.setting, end)
    and cell.night_seconds == lit_at_night_before(timeline, settings, cell.setting, nights, end)
}

// Without any brightness in the logs, no threshold can be replayed, so only timeouts are tried.
pub fn measure(timeline: Timeline, current: Setting, nights: Nights) -> Costs {
  claim every setting: Setting {
    (any cell in result.grid { cell.setting == setting }) == is_in_grid(setting, current, timeline)
  }

  claim every cell in result.grid {
    (cell.changes == 0) == (cell.setting == as_replayed(current, timeline))
      and cell.changes == differences(cell.setting, as_replayed(current, timeline))
  }

  claim result.are_counted_from(timeline, nights)

  // No gap is ever counted, as an empty room or as anything else.
  claim result.counted_seconds <= gapless_seconds(timeline.stretches)

  settings = settings_around(current)
  if timeline.has_brightness() { return measure_each(timeline, settings, current, nights) }
  timeouts_only = settings.filter(setting => setting.threshold is none)
  measure_each(timeline, timeouts_only, Setting { ..current, threshold: none }, nights)
}

// A gap is left out of the count, and so is the time after it until every setting's timer is known
// again. Counting that time as unlit would treat the gap as an empty room.
fn measure_each(
  timeline: Timeline,
  settings: [Setting],
  current: Setting,
  nights: Nights,
) -> Costs {
  proved require settings.has(current)
  claim result.grid.map(cell => cell.setting) == settings
  claim every cell in result.grid { cell.changes == differences(cell.setting, current) }
  claim result.are_counted_from(timeline, nights)
  claim result.counted_seconds <= gapless_seconds(timeline.stretches)

  var grid = settings.map(setting => Cell {
    setting,
    lit_seconds: 0,
    night_seconds: 0,
    changes: [setting.timeout != current.timeout, setting.threshold != current.threshold].count(
      it => it
    ),
  })

  start = timeline.extent()?.from else 0
  var lamps = grid.map(cell => Lamp(cell.setting, start)), counted_seconds = 0
  for n, stretch in timeline.stretches {
    // The lamps have the two extremes' timers, and the counts are right as far as this stretch.
    invariant are_lamps_at(lamps, timeline, settings, boundary(timeline, n))
    invariant counted_seconds == usable_before(timeline, settings, boundary(timeline, n))
    invariant counted_seconds <= gapless_seconds(timeline.stretches[..n])
    invariant grid.size == settings.size and every i, cell in grid {
      cell.setting == settings[i]
        and cell.changes == differences(cell.setting, current)
        and is_counted_to(cell, timeline, settings, nights, boundary(timeline, n))
        and 0 <= cell.night_seconds <= cell.lit_seconds <= counted_seconds
    }

    proof all_timers_through(timeline, settings, n)
    for i, cell in grid {
      invariant lamps.size == settings.size and every j, lamp in lamps {
        is_lamp_at(lamp, timeline, settings[j], if j < i { stretch.to } else { stretch.from })
      }

      lamps[i].advance(cell.setting, stretch)
    }

    if stretch.has_gap or stretch.activity == :unknown {
      proof counts_through(timeline, settings, lamps, n, stretch.to, stretch.to)
      proof nights_count_through(timeline, settings, nights, lamps, n, stretch.to, stretch.to)
      continue
    }

    from = end_of_doubt(lamps, stretch)
    proof counts_through(timeline, settings, lamps, n, from, stretch.to)
    proof nights_count_through(timeline, settings, nights, lamps, n, from, stretch.to)
    counted_seconds += stretch.to - from
    run = nights.run_from(from, stretch.to)
    for i, lamp in lamps {
      lit_until = lamp.surely_until.clamp(from, stretch.to)
      grid[i].lit_seconds += lit_until - from
      grid[i].night_seconds += nights.seconds_between(from, lit_until, run)
    }
  }

  Costs { grid, counted_seconds, logged_seconds: timeline.logged_seconds }
}

fn end_of_doubt(lamps: [Lamp], stretch: Stretch) -> Int {
  claim if stretch.from <= stretch.to { stretch.from <= result <= stretch.to }
  claim every at in stretch.from..stretch.to { (at < result) == is_in_doubt(lamps, at) }

  var end = stretch.from
  for lamp in lamps {
    if lamp.surely_until < lamp.maybe_until { end = max(end, lamp.maybe_until) }
  }

  min(end, stretch.to)
}

// Whether too little of the logs can be used to speak for the rest.
pub fn Costs.is_patchy(self) -> Bool { 4 * @counted_seconds < 3 * @logged_seconds }

// Turns lit seconds into minutes a day, to the nearest minute. It's none if too little was counted.
pub fn Costs.minutes_a_day(self, lit_seconds: Int) -> Int? {
  claim (result is none) == (@counted_seconds == 0 or 4 * @counted_seconds < 3 * @logged_seconds)
  claim if result is some(minutes) and lit_seconds >= 0 {
    -@counted_seconds
      <= 2 * (minutes * @counted_seconds - lit_seconds * 24 * 60)
      <= @counted_seconds
  }

  if @counted_seconds == 0 or @is_patchy() { return none }
  (lit_seconds * (day / minute) + @counted_seconds / 2) / @counted_seconds
}

// However long the light burned `unseen`, in the time that wasn't counted, a figure that's given is
// within six hours a day of the truth, and a minute for rounding.
pub proof fn hours_are_never_far_out(costs: Costs, lit_seconds: Int, unseen: Int) {
  require 0 <= lit_seconds <= costs.counted_seconds
  require 0 <= unseen <= costs.logged_seconds - costs.counted_seconds
  claim if costs.minutes_a_day(lit_seconds) is some(minutes) {
    (minutes - 361) * costs.logged_seconds
      <= (lit_seconds + unseen) * 24 * 60
      <= (minutes + 361) * costs.logged_seconds
  }
}

// A sliver of the logs never speaks for the day, however logged time is counted. Hours a day rest
// on at least 18 hours, or on three quarters of the time between any two lines.
pub proof fn hours_need_most_of_a_day(
  sensors: [Sensor],
  current: Setting,
  nights: Nights,
  first: Int,
  last: Int,
) {
  require has_line_at(sensors, first) and has_line_at(sensors, last)
  claim if measure(Timeline(sensors), current, nights) returns costs {
    costs.is_patchy() or 4 * costs.counted_seconds >= 3 * min(last - first, day)
  }

  first_day_is_logged(sensors, first, last)
}

// Night hours don't change how much of the logs can be used, or so whether a room is patchy.
pub proof fn night_hours_change_no_usable_time(
  timeline: Timeline,
  current: Setting,
  nights: Nights,
) {
  claim if measure(timeline, current, nights) returns split {
    if measure(timeline, current, no_nights) returns whole {
      split.counted_seconds == whole.counted_seconds
        and split.logged_seconds == whole.logged_seconds
    }
  }
}

// The columns of the grid, from the shortest.
pub fn Costs.timeouts(self) -> List<Timeout> { timeouts(@current().setting) }

pub fn Costs.current(self) -> Cell {
  claim @grid.has(result) and result.changes == 0

  @grid.first_where(cell => cell.changes == 0) else panic("the grid has the setting in use")
}

pub spec fn Costs.offers(self, part: Part, mode: Mode) -> Bool {
  if mode is some(setting) {
    any cell in @grid { cell.setting == setting }
  } else {
    part == :night
  }
}

// What a part can be set to, in the grid's order. The night has one more choice, which comes last.
pub fn Costs.choices(self, part: Part) -> Grid {
  claim every mode: Mode {
    (any choice in result { choice.mode == mode }) == @offers(part, mode)
  }

  claim every choice in result {
    if choice.mode == stays_off {
      choice.lit_seconds == 0
    } else {
      any cell in @grid {
        choice.mode == cell.setting
          and choice.changes == cell.changes
          and choice.lit_seconds
            == (if part == :night {
              cell.night_seconds
            } else {
              cell.lit_seconds - cell.night_seconds
            })
      }
    }
  }

  settings = @grid.map(cell => Choice {
    mode: cell.setting,
    changes: cell.changes,
    lit_seconds: if part == :day {
      cell.lit_seconds - cell.night_seconds
    } else {
      cell.night_seconds
    },
  })

  if part == :day { return settings }

  // Staying off has neither the timeout nor the threshold in use, so it changes both.
  settings + [Choice { mode: stays_off, lit_seconds: 0, changes: 2 }]
}

// How many more minutes a day some lit seconds come to than those of the setting in use. A saving
// is negative.
pub fn Costs.extra_minutes(self, lit_seconds: Int) -> Int? {
  claim (result is none) == (@minutes_a_day(lit_seconds) is none)
  claim if result is some(extra) and @minutes_a_day(@current().lit_seconds) is some(now) {
    @minutes_a_day(lit_seconds) == now + extra
  }

  (try @minutes_a_day(lit_seconds)) - (try @minutes_a_day(@current().lit_seconds))
}
