// Replays a room's light under one setting. The light comes on at activity in the dark, stays on
// for as long as there's activity, and goes off a timeout after the last of it.
import json { Json }
import ./extremes {
  busy_lasts_longer, light_between_extremes, stretches_are_in_order, timer, timers_through,
}
import ./sensor { day }
import ./timeline { Stretch, Timeline }
import ./truth { Truth, fits, goes_off_at, through_stretch }

pub type Timeout = Int where 1 <= it <= day

// It's dark below `threshold` lux. With no threshold, the light comes on at any brightness.
pub data Setting { timeout: Timeout, threshold: Int? }
pub Setting is Json

// What a part of the day can be set to. With no setting, the light stays off.
pub type Mode = Setting?
pub const stays_off: Mode = none

pub type Light = on | off | unknown

pub fn Setting.is_surely_dark(self, lux: Int?) -> Bool {
  threshold = @threshold else return true
  lux is some(known) and known < threshold
}

pub fn Setting.may_be_dark(self, lux: Int?) -> Bool { lux is none or @is_surely_dark(lux) }

// When the light goes off, at the earliest and at the latest that the gaps in the logs allow.
pub data Lamp { surely_until: Int, maybe_until: Int }

// Someone may have moved just before a replay begins.
pub fn Lamp.new(setting: Setting, start: Int) -> Lamp {
  Lamp { surely_until: start, maybe_until: start + setting.timeout }
}

pub fn Lamp.advance(edit self, setting: Setting, stretch: Stretch) {
  if stretch.activity == :still { return }
  until = stretch.to + setting.timeout
  if setting.may_be_dark(stretch.lux) or @maybe_until > stretch.from { @maybe_until = until }
  if stretch.activity == :unknown { return }
  if setting.is_surely_dark(stretch.lux) or @surely_until > stretch.from { @surely_until = until }
}

// The light at a second of the stretch that the lamp last advanced through.
pub fn Lamp.light(self, at: Int) -> Light {
  if at < @surely_until { :on } else if at < @maybe_until { :unknown } else { :off }
}

spec fn brackets(lamp: Lamp, truth: Truth, setting: Setting, at: Int) -> Bool {
  off_at = goes_off_at(truth, setting, at)
  lamp.surely_until <= max(off_at, at) and off_at <= lamp.maybe_until
}

// Whether a lamp has both extremes' timers. Those that have run out by `at` are all alike.
spec fn keeps_time(lamp: Lamp, timeline: Timeline, setting: Setting, at: Int) -> Bool {
  max(lamp.surely_until, at) == max(timer(timeline, setting, :empty, at), at)
    and max(lamp.maybe_until, at) == max(timer(timeline, setting, :busy, at), at)
}

spec fn surely_lights(stretch: Stretch, setting: Setting) -> Bool {
  stretch.activity == :active and setting.is_surely_dark(stretch.lux)
}

// Whether the stretches from `first` up to `last` begin with stillness that lasts `until` a time.
spec fn stays_still(stretches: [Stretch], first: Int, last: Int, until: Int) -> Bool {
  0 <= first <= last < stretches.size and until <= stretches[last].from and every i in first..last {
    stretches[i].activity == :still or until <= stretches[i].from
  }
}

pub fn light_at(timeline: Timeline, setting: Setting, at: Int) -> Light {
  // The light is only called on or off if it was so whatever really happened during the gaps.
  claim every truth: Truth {
    if result != :unknown and (every stretch in timeline.stretches { fits(truth, stretch) }) {
      (result == :on) == (at < goes_off_at(truth, setting, at + 1))
    }
  }

  // And it's only called unknown if the timeline's gaps do leave it open.
  claim result == light_between_extremes(timeline, setting, at)

  lamp = lamp_at(timeline, setting, at) else return :unknown
  lamp.light(at)
}

// A light that stays off is off even in a gap.
pub fn light_in_mode(timeline: Timeline, mode: Mode, at: Int) -> Light {
  claim result
    == (if mode is some(setting) { light_between_extremes(timeline, setting, at) } else { :off })

  light_at(timeline, mode else return :off, at)
}

// The lamp once it has been through the stretch that has this second.
pub fn lamp_at(timeline: Timeline, setting: Setting, at: Int) -> Lamp? {
  claim (result is none) == not (timeline.start() <= at < timeline.end())
  claim if result is some(lamp) {
    lamp.light(at) == light_between_extremes(timeline, setting, at)
  }

  stretches = timeline.stretches
  last = try timeline.position_of(at)
  first = start_of_replay(stretches, setting, last)
  var lamp = Lamp(setting, stretches[first].from)
  spec forgotten = stretches[first].from + setting.timeout
  proof stretches_are_in_order(timeline)
  for i in first..last {
    // The lamp is right by now, or is about to be, or is waiting for the timers to run out.
    invariant keeps_time(lamp, timeline, setting, stretches[i].from)
      or (i < last and surely_lights(stretches[i], setting))
      or (stays_still(stretches, first, last, forgotten)
        and lamp.surely_until <= forgotten
        and lamp.maybe_until <= forgotten
        and timer(timeline, setting, :empty, stretches[i].from) <= forgotten
        and timer(timeline, setting, :busy, stretches[i].from) <= forgotten)
    invariant every truth: Truth {
      if (every stretch in stretches { fits(truth, stretch) }) {
        brackets(lamp, truth, setting, stretches[i].from)
      }
    }

    proof through_stretch(setting, stretches[i], stretches[i].to)
    proof timers_through(timeline, setting, i, stretches[i].to)
    lamp.advance(setting, stretches[i])
  }

  proof through_stretch(setting, stretches[last], at + 1)
  proof timers_through(timeline, setting, last, at + 1)
  proof busy_lasts_longer(timeline, setting, at + 1)
  lamp.advance(setting, stretches[last])
  lamp
}

// A replay needn't go back past a whole timeout of stillness, or past activity in the dark, since
// either settles the light whatever came before.
fn start_of_replay(stretches: [Stretch], setting: Setting, last: Size) -> Size {
  proved require last < stretches.size
  proved require every stretch in stretches { stretch.from < stretch.to }
  proved require every i in 1..stretches.size { stretches[i - 1].to == stretches[i].from }
  claim result <= last
  claim result == 0
    or (result < last and surely_lights(stretches[result], setting))
    or stays_still(stretches, result, last, stretches[result].from + setting.timeout)

  var stillness = 0
  for i in reverse 0..last {
    invariant stays_still(stretches, i, last, stretches[i].from + stillness)

    stretch = stretches[i]
    stillness = if stretch.activity == :still { stillness + stretch.to - stretch.from } else { 0 }
    if stillness >= setting.timeout { return i }
    if stretch.activity == :active and setting.is_surely_dark(stretch.lux) { return i }
  }

  0
}
