// What really happened in a room, second by second and with no gaps. The page never has this. It's
// here so that lamp.stet can claim that its answers hold for every truth that fits the logs.
import ./evidence { activity_at, is_lux_at, logs_reach }
import ./extremes { stretches_are_in_order }
import ./lamp { Setting, light_at }
import ./sensor { Sensor }
import ./timeline { Stretch, Timeline, is_faithful }

pub data Instant { is_active: Bool = false, lux: Int = 0 }

// The light was put in at `start`, which may be long before the logs begin.
pub data Truth { start: Int, seconds: Map<Int, Instant> }

spec fn instant(truth: Truth, at: Int) -> Instant { truth.seconds.get(at) else Instant {} }

// A truth fits a stretch if it agrees with all that the stretch knows. In a gap, anything fits.
pub spec fn fits(truth: Truth, stretch: Stretch) -> Bool {
  truth.start <= stretch.from and every at in stretch.from..stretch.to {
    (stretch.activity == :unknown or instant(truth, at).is_active == (stretch.activity == :active))
      and (stretch.lux is none or stretch.lux == instant(truth, at).lux)
  }
}

// When the light's timer runs out, going by the seconds before `at`.
pub spec fn goes_off_at(truth: Truth, setting: Setting, at: Int) -> Int {
  decreases at - truth.start
  claim result <= at + setting.timeout

  if at <= truth.start { return at }
  timer = goes_off_at(truth, setting, at - 1)
  latest = instant(truth, at - 1)
  is_dark = if setting.threshold is some(threshold) { latest.lux < threshold } else { true }
  if latest.is_active and (is_dark or at - 1 < timer) { at + setting.timeout } else { timer }
}

// A truth fits the logs if it agrees with all that they say. In a gap, anything fits.
spec fn fits_logs(truth: Truth, sensors: [Sensor], at: Int) -> Bool {
  activity = activity_at(sensors, at)
  truth.start <= at
    and (activity == :unknown or instant(truth, at).is_active == (activity == :active))
    and every lux: Int {
      if is_lux_at(sensors, at, lux) { instant(truth, at).lux == lux }
    }
}

// From the sensors' lines to the light: if it's called on or off, it was so whatever happened in
// the gaps.
pub proof fn gaps_never_decide(sensors: [Sensor], setting: Setting, at: Int, truth: Truth) {
  require every second: Int {
    if logs_reach(sensors, second) { fits_logs(truth, sensors, second) }
  }

  claim if Timeline(sensors) returns timeline {
    if light_at(timeline, setting, at) returns light {
      light == :unknown or (light == :on) == (at < goes_off_at(truth, setting, at + 1))
    }
  }

  if Timeline(sensors) returns timeline {
    stretches_are_in_order(timeline)
    prove every stretch in timeline.stretches { fits(truth, stretch) } by {
      prove is_faithful(stretch, sensors)
      prove every second in stretch.from..stretch.to { fits_logs(truth, sensors, second) }
    }
  }
}

// What a stretch has done to the timer by `at`, which lets a replay take it in one step.
pub proof fn through_stretch(setting: Setting, stretch: Stretch, at: Int) {
  require stretch.from < at <= stretch.to
  decreases at - stretch.from
  claim every truth: Truth {
    if fits(truth, stretch) { moves_timer(truth, setting, stretch, at) }
  }

  if at - 1 > stretch.from { through_stretch(setting, stretch, at - 1) }
}

spec fn moves_timer(truth: Truth, setting: Setting, stretch: Stretch, at: Int) -> Bool {
  earlier = goes_off_at(truth, setting, stretch.from)
  later = goes_off_at(truth, setting, at)
  was_lit = stretch.from < earlier
  if stretch.activity == :active and (was_lit or setting.is_surely_dark(stretch.lux)) {
    later == at + setting.timeout
  } else if stretch.activity == :still or not (was_lit or setting.may_be_dark(stretch.lux)) {
    later == earlier
  } else {
    later >= earlier
  }
}
