// Replays a room's light under one setting. The light comes on at activity in the dark, stays on
// for as long as there's activity, and goes off a timeout after the last of it.
import json { Json }
import ./sensor { day }
import ./timeline { Stretch, Timeline }
import ./truth { Truth, fits, goes_off_at, through_stretch }

pub type Timeout = Int where 1 <= it <= day

// It's dark below `threshold` lux. With no threshold, the light comes on at any brightness.
pub data Setting { timeout: Timeout, threshold: Int? }
pub Setting is Json

pub type Light = on | off | unknown

pub fn Setting.is_surely_dark(self, lux: Int?) -> Bool {
  threshold = @threshold else return true
  lux is some(known) and known < threshold
}

pub fn Setting.may_be_dark(self, lux: Int?) -> Bool { lux is none or @is_surely_dark(lux) }

// When the light goes off, at the earliest and at the latest that the gaps in the logs allow.
pub data Lamp { surely_until: Int, maybe_until: Int }

// Someone may have moved just before a replay begins.
pub fn Lamp.new(setting: Setting, start: Int) -> Lamp {
  Lamp { surely_until: start, maybe_until: start + setting.timeout }
}

pub fn Lamp.advance(edit self, setting: Setting, stretch: Stretch) {
  if stretch.activity == :still { return }
  until = stretch.to + setting.timeout
  if setting.may_be_dark(stretch.lux) or @maybe_until > stretch.from { @maybe_until = until }
  if stretch.activity == :unknown { return }
  if setting.is_surely_dark(stretch.lux) or @surely_until > stretch.from { @surely_until = until }
}

// The light at a second of the stretch that the lamp last advanced through.
pub fn Lamp.light(self, at: Int) -> Light {
  if at < @surely_until { :on } else if at < @maybe_until { :unknown } else { :off }
}

spec fn brackets(lamp: Lamp, truth: Truth, setting: Setting, at: Int) -> Bool {
  off_at = goes_off_at(truth, setting, at)
  lamp.surely_until <= max(off_at, at) and off_at <= lamp.maybe_until
}

pub fn light_at(timeline: Timeline, setting: Setting, at: Int) -> Light {
  // The light is only called on or off if it was so whatever really happened during the gaps.
  claim every truth: Truth {
    if result != :unknown and (every stretch in timeline.stretches { fits(truth, stretch) }) {
      (result == :on) == (at < goes_off_at(truth, setting, at + 1))
    }
  }

  lamp = lamp_at(timeline, setting, at) else return :unknown
  lamp.light(at)
}

// The lamp once it has been through the stretch that has this second.
pub fn lamp_at(timeline: Timeline, setting: Setting, at: Int) -> Lamp? {
  stretches = timeline.stretches
  last = try timeline.position_of(at)
  first = start_of_replay(stretches, setting, last)
  var lamp = Lamp(setting, stretches[first].from)
  for i in first..last {
    invariant every truth: Truth {
      if (every stretch in stretches { fits(truth, stretch) }) {
        brackets(lamp, truth, setting, stretches[i].from)
      }
    }

    proof through_stretch(setting, stretches[i], stretches[i].to)
    lamp.advance(setting, stretches[i])
  }

  proof through_stretch(setting, stretches[last], at + 1)
  lamp.advance(setting, stretches[last])
  lamp
}

// A replay needn't go back past a whole timeout of stillness, or past activity in the dark, since
// either settles the light whatever came before.
fn start_of_replay(stretches: [Stretch], setting: Setting, last: Size) -> Size {
  claim result <= last

  var stillness = 0
  for i in reverse 0..last {
    stretch = stretches[i]
    stillness = if stretch.activity == :still { stillness + stretch.to - stretch.from } else { 0 }
    if stillness >= setting.timeout { return i }
    if stretch.activity == :active and setting.is_surely_dark(stretch.lux) { return i }
  }

  0
}
