// The light at each second under the two extreme ways to fill the gaps. Where they agree, the gaps
// don't matter. None of this is run: it's what the replay and the lit hours claim to equal.
import ./evidence { activity_at, is_lux_at }
import ./lamp { Light, Setting }
import ./sensor { Sensor }
import ./timeline { Stretch, Timeline, is_faithful }

part proofs/extremes

// Every gap held either a bright, empty room or a dark, busy one. So did the time before the logs.
pub type Filling = empty | busy

pub spec fn stretch_over(timeline: Timeline, at: Int) -> Stretch? {
  timeline.stretches.first_where(stretch => stretch.from <= at < stretch.to)
}

spec fn restarts_timer(stretch: Stretch, setting: Setting, filling: Filling, is_lit: Bool) -> Bool {
  is_active = stretch.activity == :active or (stretch.activity == :unknown and filling == :busy)
  is_dark = match (setting.threshold, stretch.lux) {
    (none, _) => true
    (some(threshold), some(lux)) => lux < threshold
    (_, none) => filling == :busy
  }

  is_active and (is_dark or is_lit)
}

// When the light's timer runs out, going by the seconds before `at`.
pub spec fn timer(timeline: Timeline, setting: Setting, filling: Filling, at: Int) -> Int {
  decreases at - timeline.start()
  claim result <= max(at, timeline.start()) + setting.timeout

  if at <= timeline.start() {
    return timeline.start() + (if filling == :busy { setting.timeout } else { 0 })
  }

  earlier = timer(timeline, setting, filling, at - 1)
  stretch = stretch_over(timeline, at - 1) else return earlier
  if restarts_timer(stretch, setting, filling, at - 1 < earlier) {
    at + setting.timeout
  } else {
    earlier
  }
}

// It's unknown only beyond the logs, or where one filling has it on and the other has it off.
pub spec fn light_between_extremes(timeline: Timeline, setting: Setting, at: Int) -> Light {
  if not timeline.start() <= at < timeline.end() { return :unknown }
  match (
    at < timer(timeline, setting, :empty, at + 1),
    at < timer(timeline, setting, :busy, at + 1),
  ) {
    (true, true) => :on
    (false, false) => :off
    else => :unknown
  }
}
