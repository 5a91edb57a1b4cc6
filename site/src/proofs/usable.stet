// The lemmas that let `measure` count a whole stretch in one step.
part of usable

// Where the first `count` stretches end.
pub spec fn boundary(timeline: Timeline, count: Int) -> Int {
  timeline.stretches.get(count - 1)?.to else timeline.start()
}

pub spec fn is_lamp_at(lamp: Lamp, timeline: Timeline, setting: Setting, at: Int) -> Bool {
  lamp.surely_until == timer(timeline, setting, :empty, at)
    and lamp.maybe_until == timer(timeline, setting, :busy, at)
}

pub spec fn are_lamps_at(lamps: [Lamp], timeline: Timeline, settings: [Setting], at: Int) -> Bool {
  lamps.size == settings.size
    and every i, lamp in lamps { is_lamp_at(lamp, timeline, settings[i], at) }
}

pub spec fn is_in_doubt(lamps: [Lamp], at: Int) -> Bool {
  any lamp in lamps {
    lamp.surely_until < lamp.maybe_until and at < lamp.maybe_until
  }
}

// The lamp at the end of a stretch tells what the light did at each second of it.
proof fn lamp_tells_second(timeline: Timeline, setting: Setting, lamp: Lamp, n: Int, at: Int) {
  require 0 <= n < timeline.stretches.size
  require timeline.stretches[n].from <= at < timeline.stretches[n].to
  require is_lamp_at(lamp, timeline, setting, timeline.stretches[n].to)
  claim is_timer_known(timeline, setting, at)
    == not (lamp.surely_until < lamp.maybe_until and at < lamp.maybe_until)
  claim (light_between_extremes(timeline, setting, at) == :on) == (at < lamp.surely_until)

  timers_through(timeline, setting, n, at + 1)
  timers_through(timeline, setting, n, timeline.stretches[n].to)
  busy_lasts_longer(timeline, setting, timeline.stretches[n].from)
}

// The part of stretch `n` that can be used begins at `from`, and ends with the stretch.
pub spec fn is_usable_from(stretch: Stretch, lamps: [Lamp], from: Int) -> Bool {
  stretch.from <= from <= stretch.to and every at in stretch.from..stretch.to {
    (at < from) == (stretch.has_gap or stretch.activity == :unknown or is_in_doubt(lamps, at))
  }
}

pub proof fn counts_through(
  timeline: Timeline,
  settings: [Setting],
  lamps: [Lamp],
  n: Int,
  from: Int,
  end: Int,
) {
  require 0 <= n < timeline.stretches.size
  require timeline.stretches[n].from <= end <= timeline.stretches[n].to
  require are_lamps_at(lamps, timeline, settings, timeline.stretches[n].to)
  require is_usable_from(timeline.stretches[n], lamps, from)
  decreases end - timeline.stretches[n].from

  spec start = timeline.stretches[n].from
  claim usable_before(timeline, settings, end)
    == usable_before(timeline, settings, start) + max(end - from, 0)
  claim every i, setting in settings {
    lit_before(timeline, settings, setting, end)
      == lit_before(timeline, settings, setting, start)
        + max(min(lamps[i].surely_until, end) - from, 0)
  }

  if end > start {
    counts_through(timeline, settings, lamps, n, from, end - 1)
    second_counts(timeline, settings, lamps, n, from, end - 1)
  }
}

pub proof fn nights_count_through(
  timeline: Timeline,
  settings: [Setting],
  nights: Nights,
  lamps: [Lamp],
  n: Int,
  from: Int,
  end: Int,
) {
  require 0 <= n < timeline.stretches.size
  require timeline.stretches[n].from <= end <= timeline.stretches[n].to
  require are_lamps_at(lamps, timeline, settings, timeline.stretches[n].to)
  require is_usable_from(timeline.stretches[n], lamps, from)
  decreases end - timeline.stretches[n].from

  spec start = timeline.stretches[n].from
  claim every i, setting in settings {
    lit_at_night_before(timeline, settings, setting, nights, end)
      == lit_at_night_before(timeline, settings, setting, nights, start)
        + nights.count_between(from, max(from, min(lamps[i].surely_until, end)))
  }

  if end > start {
    nights_count_through(timeline, settings, nights, lamps, n, from, end - 1)
    second_counts(timeline, settings, lamps, n, from, end - 1)
  }
}

proof fn second_counts(
  timeline: Timeline,
  settings: [Setting],
  lamps: [Lamp],
  n: Int,
  from: Int,
  at: Int,
) {
  require 0 <= n < timeline.stretches.size
  require timeline.stretches[n].from <= at < timeline.stretches[n].to
  require are_lamps_at(lamps, timeline, settings, timeline.stretches[n].to)
  require is_usable_from(timeline.stretches[n], lamps, from)
  claim timeline.start() <= at
  claim is_usable(timeline, settings, at) == (from <= at)
  claim every i, setting in settings {
    (light_between_extremes(timeline, setting, at) == :on) == (at < lamps[i].surely_until)
  }

  prove every i, lamp in lamps {
    is_timer_known(timeline, settings[i], at)
        == not (lamp.surely_until < lamp.maybe_until and at < lamp.maybe_until)
      and (light_between_extremes(timeline, settings[i], at) == :on) == (at < lamp.surely_until)
  } by {
    lamp_tells_second(timeline, settings[i], lamp, n, at)
  }
}

// Advancing a lamp through a stretch moves both of its timers as the seconds would have.
pub proof fn all_timers_through(timeline: Timeline, settings: [Setting], n: Int) {
  require 0 <= n < timeline.stretches.size

  spec stretch = timeline.stretches[n]
  claim every setting in settings {
    timer(timeline, setting, :empty, stretch.to)
        == timer_within(timeline, setting, :empty, stretch, stretch.to)
      and timer(timeline, setting, :busy, stretch.to)
        == timer_within(timeline, setting, :busy, stretch, stretch.to)
  } by {
    timers_through(timeline, setting, n, stretch.to)
  }
}

// The day's lit seconds under one setting and the night's under another are those of the pair.
pub proof fn parts_add_up(
  timeline: Timeline,
  settings: [Setting],
  by_day: Setting,
  by_night: Mode,
  nights: Nights,
  end: Int,
) {
  decreases end - timeline.start()

  spec lit = lit_by_part_before(timeline, settings, by_day, by_night, nights, end)
  claim lit
    == lit_before(timeline, settings, by_day, end)
      - lit_at_night_before(timeline, settings, by_day, nights, end)
      + (if by_night is some(setting) {
        lit_at_night_before(timeline, settings, setting, nights, end)
      } else {
        0
      })

  claim 0 <= lit <= usable_before(timeline, settings, end)

  if end > timeline.start() {
    parts_add_up(timeline, settings, by_day, by_night, nights, end - 1)
  }
}
