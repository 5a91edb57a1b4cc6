// The lemmas that let a replay take a whole stretch in one step.
part of extremes

pub proof fn stretches_are_in_order(timeline: Timeline) {
  claim every j in 0..timeline.stretches.size {
    every i in 0..j { timeline.stretches[i].to <= timeline.stretches[j].from }
  }

  claim every stretch in timeline.stretches {
    timeline.start() <= stretch.from and stretch.to <= timeline.end()
  }
}

pub proof fn busy_lasts_longer(timeline: Timeline, setting: Setting, at: Int) {
  decreases at - timeline.start()
  claim timer(timeline, setting, :empty, at) <= timer(timeline, setting, :busy, at)

  if at > timeline.start() { busy_lasts_longer(timeline, setting, at - 1) }
}

// A stretch restarts the timer either at all of its seconds, or at none.
pub spec fn timer_within(
  timeline: Timeline,
  setting: Setting,
  filling: Filling,
  stretch: Stretch,
  at: Int,
) -> Int {
  earlier = timer(timeline, setting, filling, stretch.from)
  if restarts_timer(stretch, setting, filling, stretch.from < earlier) {
    at + setting.timeout
  } else {
    earlier
  }
}

pub proof fn timers_through(timeline: Timeline, setting: Setting, i: Int, at: Int) {
  require 0 <= i < timeline.stretches.size
  require timeline.stretches[i].from < at <= timeline.stretches[i].to
  decreases at - timeline.stretches[i].from
  claim timer(timeline, setting, :empty, at)
    == timer_within(timeline, setting, :empty, timeline.stretches[i], at)
  claim timer(timeline, setting, :busy, at)
    == timer_within(timeline, setting, :busy, timeline.stretches[i], at)

  prove stretch_over(timeline, at - 1) == timeline.stretches[i]

  if at - 1 > timeline.stretches[i].from { timers_through(timeline, setting, i, at - 1) }
}

pub proof fn stretch_follows_logs(sensors: [Sensor], timeline: Timeline, at: Int) {
  require every stretch in timeline.stretches { is_faithful(stretch, sensors) }
  require timeline.start() <= at < timeline.end()
  claim stretch_over(timeline, at) is some(stretch)
    and stretch.activity == activity_at(sensors, at)
    and is_lux_at(sensors, at, stretch.lux)

  prove every n in 1..=timeline.stretches.size {
    if at < timeline.stretches[n - 1].to {
      any stretch in timeline.stretches { stretch.from <= at < stretch.to }
    }
  }
}

pub proof fn lit_by_activity(
  sensors: [Sensor],
  timeline: Timeline,
  setting: Setting,
  at: Int,
  lux: Int?,
) {
  require every stretch in timeline.stretches { is_faithful(stretch, sensors) }
  require timeline.start() <= at < timeline.end()
  require activity_at(sensors, at) == :active
    and is_lux_at(sensors, at, lux)
    and setting.is_surely_dark(lux)
  claim light_between_extremes(timeline, setting, at) == :on

  stretch_follows_logs(sensors, timeline, at)
}

pub proof fn out_after_stillness(
  sensors: [Sensor],
  timeline: Timeline,
  setting: Setting,
  from: Int,
  to: Int,
) {
  require every stretch in timeline.stretches { is_faithful(stretch, sensors) }
  require timeline.start() <= from <= to <= timeline.end()
  require every at in from..to { activity_at(sensors, at) == :still }
  decreases to - from
  claim timer(timeline, setting, :empty, to) <= from + setting.timeout
  claim timer(timeline, setting, :busy, to) <= from + setting.timeout

  if from < to {
    stretch_follows_logs(sensors, timeline, to - 1)
    out_after_stillness(sensors, timeline, setting, from, to - 1)
  }
}
