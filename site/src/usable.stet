// Which seconds the lit hours are measured over. None of this is run: it's what `measure` claims
// to have counted.
import ./extremes {
  busy_lasts_longer, light_between_extremes, stretch_over, timer, timer_within, timers_through,
}
import ./lamp { Lamp, Mode, Setting, light_at }
import ./night { Nights }
import ./timeline { Stretch, Timeline }

part proofs/usable

// The doubt after a gap lasts until the timer is the same however the gap is filled, or has run
// out.
spec fn is_timer_known(timeline: Timeline, setting: Setting, at: Int) -> Bool {
  latest = timer(timeline, setting, :busy, at + 1)
  latest <= at or latest == timer(timeline, setting, :empty, at + 1)
}

spec fn is_usable(timeline: Timeline, settings: [Setting], at: Int) -> Bool {
  stretch_over(timeline, at) is some(stretch)
    and not stretch.has_gap
    and stretch.activity != :unknown
    and every setting in settings { is_timer_known(timeline, setting, at) }
}

pub spec fn usable_before(timeline: Timeline, settings: [Setting], end: Int) -> Int {
  range_list(timeline.start(), end).count(at => is_usable(timeline, settings, at))
}

pub spec fn lit_before(timeline: Timeline, settings: [Setting], setting: Setting, end: Int) -> Int {
  range_list(timeline.start(), end).count(at => {
    is_usable(timeline, settings, at) and light_between_extremes(timeline, setting, at) == :on
  })
}

pub spec fn lit_at_night_before(
  timeline: Timeline,
  settings: [Setting],
  setting: Setting,
  nights: Nights,
  end: Int,
) -> Int {
  range_list(timeline.start(), end).count(at => {
    nights.has(at)
      and is_usable(timeline, settings, at)
      and light_between_extremes(timeline, setting, at) == :on
  })
}

pub spec fn lit_by_part_before(
  timeline: Timeline,
  settings: [Setting],
  by_day: Mode,
  by_night: Mode,
  nights: Nights,
  end: Int,
) -> Int {
  range_list(timeline.start(), end).count(at => {
    is_usable(timeline, settings, at)
      and (if nights.has(at) { by_night } else { by_day }) is some(setting)
      and light_between_extremes(timeline, setting, at) == :on
  })
}

// No second is counted as unlit when the light may have been on.
pub proof fn doubt_is_never_counted(
  timeline: Timeline,
  settings: [Setting],
  setting: Setting,
  at: Int,
) {
  require settings.has(setting) and is_usable(timeline, settings, at)
  claim light_at(timeline, setting, at) != :unknown

  busy_lasts_longer(timeline, setting, at + 1)
}
