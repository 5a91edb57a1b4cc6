// The lemmas that let `find_cut_outs` skip from one change of the light to the next.
part of cut_outs

spec fn are_found_before(
  found: [Int],
  timeline: Timeline,
  by_day: Mode,
  by_night: Mode,
  nights: Nights,
  end: Int,
) -> Bool {
  (every at: Int {
    found.has(at) == (at < end and is_cut_out(timeline, by_day, by_night, nights, at))
  })
    and (every at in found { at < end })
    and every i in 1..found.size { found[i - 1] < found[i] }
}

spec fn is_replayed_to(lamp: Lamp, timeline: Timeline, mode: Mode, at: Int) -> Bool {
  if mode is some(setting) {
    is_lamp_at(lamp, timeline, setting, at)
  } else {
    lamp.surely_until == timeline.start() and lamp.maybe_until == timeline.start()
  }
}

proof fn none_outside_logs(timeline: Timeline, by_day: Mode, by_night: Mode, nights: Nights) {
  claim every at: Int {
    if is_cut_out(timeline, by_day, by_night, nights, at) { timeline.start() < at < timeline.end() }
  }
}

proof fn lamp_tells_second(lamp: Lamp, timeline: Timeline, mode: Mode, n: Int, at: Int) {
  require 0 <= n < timeline.stretches.size
  require timeline.stretches[n].from <= at < timeline.stretches[n].to
  require is_replayed_to(lamp, timeline, mode, timeline.stretches[n].to)
  claim light_under(timeline, mode, at) == lamp.light(at)

  if mode is some(setting) {
    timers_through(timeline, setting, n, at + 1)
    timers_through(timeline, setting, n, timeline.stretches[n].to)
    busy_lasts_longer(timeline, setting, timeline.stretches[n].from)
  }
}

// Within one stretch and one part, that part's lamp tells what the light does.
proof fn lamp_tells_run(
  lamp: Lamp,
  timeline: Timeline,
  by_day: Mode,
  by_night: Mode,
  nights: Nights,
  n: Int,
  from: Int,
  to: Int,
) {
  spec mode = if nights.has(from) { by_night } else { by_day }

  require 0 <= n < timeline.stretches.size
  require timeline.stretches[n].from <= from < to <= timeline.stretches[n].to
  require every at in from..to { nights.has(at) == nights.has(from) }
  require is_replayed_to(lamp, timeline, mode, timeline.stretches[n].to)

  claim every at in from..to {
    light_in_part(timeline, by_day, by_night, nights, at) == lamp.light(at)
  }

  prove every at in from..to { light_under(timeline, mode, at) == lamp.light(at) } by {
    lamp_tells_second(lamp, timeline, mode, n, at)
  }
}

proof fn activity_is_in_a_stretch(timeline: Timeline, at: Int) {
  claim is_followed_by_activity(timeline, at)
    == any it in timeline.stretches { it.activity == :active and at < it.to and it.from < at + 600 }

  prove every it in timeline.stretches {
    if at < it.to { stretch_over(timeline, max(at, it.from)) == it }
  }
}

proof fn timer_never_goes_back(timeline: Timeline, setting: Setting, from: Int, to: Int) {
  require timeline.start() <= from <= to
  decreases to - from
  claim timer(timeline, setting, :empty, from) <= timer(timeline, setting, :empty, to)

  if from < to { timer_never_goes_back(timeline, setting, from, to - 1) }
}
