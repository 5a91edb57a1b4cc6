// Merges a room's sensors into one history, which says so wherever it doesn't know.
import ./evidence {
  activity_at, calendar_end, ever_says_off, has_gap_at, has_line_at, has_line_inside, is_logged_at,
  is_lux_at, is_surely_triggered_at, is_triggered_at, logged_before, logs_reach, value_at,
}
import ./sensor { Sensor, Span, add_span, day, vouches }

part proofs/timeline

pub type Activity = active | still | unknown

// A span during which no sensor of the room reported anything new.
pub data Stretch { from: Int, to: Int, activity: Activity, lux: Int?, has_gap: Bool }

pub type Timeline { pub readonly stretches: List<Stretch>, pub readonly logged_seconds: Int }
  claim every stretch in @stretches { stretch.from < stretch.to }
  claim every i in 1..@stretches.size { @stretches[i - 1].to == @stretches[i].from }
  claim gapless_seconds(@stretches) <= @logged_seconds

pub spec fn gapless_seconds(stretches: [Stretch]) -> Int {
  stretches.sum(stretch => if stretch.has_gap { 0 } else { stretch.to - stretch.from })
}

// What it takes to call a room still: it has a motion sensor, each of those vouches that nothing
// moved, and no door's log has a gap. One that never says "off" vouches by having no gap.
spec fn is_shown_still(sensors: [Sensor], from: Int, to: Int) -> Bool {
  (any sensor in sensors { sensor.kind == :motion })
    and (every sensor in sensors { is_shown_quiet(sensor, from, to) })
}

spec fn is_shown_quiet(sensor: Sensor, from: Int, to: Int) -> Bool {
  match sensor.kind {
    :motion if ever_says_off(sensor) => vouches(sensor, from, to, 0)
    :motion | :door => any value: Int { vouches(sensor, from, to, value) }
    else => true
  }
}

spec fn is_lux_vouched_for(stretch: Stretch, sensors: [Sensor]) -> Bool {
  opaque

  every sensor in sensors {
    if sensor.kind == :brightness and stretch.lux is not none {
      any lux: Int { vouches(sensor, stretch.from, stretch.to, lux) }
    }
  }
}

// Whether a stretch says just what the logs do, at each of its seconds.
pub spec fn is_faithful(stretch: Stretch, sensors: [Sensor]) -> Bool {
  opaque

  every at in stretch.from..stretch.to {
    stretch.activity == activity_at(sensors, at)
      and stretch.has_gap == has_gap_at(sensors, at)
      and is_lux_at(sensors, at, stretch.lux)
  }
}

pub spec fn Timeline.start(self) -> Int { @stretches.first()?.from else 0 }
pub spec fn Timeline.end(self) -> Int { @stretches.last()?.to else 0 }

// Whether no sensor in use has a line strictly inside a span.
spec fn is_between_lines(sensors: [Sensor], from: Int, to: Int) -> Bool {
  every sensor in sensors {
    sensor.kind == :unused or not has_line_inside(sensor, from, to)
  }
}

pub fn Timeline.new(sensors: [Sensor]) -> Timeline {
  // It has every second that the logs reach and no other, and says of each just what they do.
  claim every at: Int {
    (result.start() <= at < result.end()) == logs_reach(sensors, at)
  }

  claim every stretch in result.stretches { is_faithful(stretch, sensors) }
  claim result.logged_seconds == logged_before(sensors, calendar_end)

  // A gap in a log is never taken for an empty room.
  claim every stretch in result.stretches {
    if stretch.activity == :still { is_shown_still(sensors, stretch.from, stretch.to) }
  }

  // Nor does a brightness carry on into a gap.
  claim every stretch in result.stretches { is_lux_vouched_for(stretch, sensors) }

  triggers = triggers_of(sensors)
  sure_triggers = sure_triggers_of(sensors)
  changes = times_of_change(sensors, triggers)
  lasting = with_lasting_motion(sensors)
  var stretches = List<Stretch>()
  prove every at in changes { 0 <= at <= calendar_end }
  for i, to in changes {
    invariant every stretch in stretches { is_faithful(stretch, sensors) }
    invariant every stretch in stretches { is_lux_vouched_for(stretch, sensors) }
    invariant every stretch in stretches { 0 <= stretch.from < stretch.to <= calendar_end }
    invariant every j in 1..stretches.size { stretches[j - 1].to == stretches[j].from }
    invariant if stretches.size > 0 { stretches[0].from == changes[0] }
    invariant if i > 0 { (stretches.last()?.to else changes[0]) == changes[i - 1] }
    invariant if i == 0 { stretches.size == 0 }

    from = stretches.last()?.to else changes[0]
    if from < to {
      prove from == changes[i - 1]
      prove every at in changes { at <= from or to <= at }
      proof nothing_happens_between(sensors, triggers, changes, from, to)
      (is_triggered, is_sure) = (triggers.has(from), sure_triggers.has(from))
      stretches.push(stretch_of(sensors, lasting, from, to, is_triggered, is_sure))
    }
  }

  proof gapless_time_is_logged(stretches, sensors, calendar_end)
  Timeline { stretches, logged_seconds: logged_seconds_of(sensors) }
}

fn triggers_of(sensors: [Sensor]) -> Set<Int> {
  claim every at: Int { result.has(at) == is_triggered_at(sensors, at) }

  Set.of(sensors.flat_map(sensor => sensor.triggers()))
}

fn sure_triggers_of(sensors: [Sensor]) -> Set<Int> {
  claim every at: Int { result.has(at) == is_surely_triggered_at(sensors, at) }

  Set.of(sensors.flat_map(sensor => sensor.sure_triggers()))
}

// It takes a whole log to tell, so these are found once, and not for each stretch.
fn with_lasting_motion(sensors: [Sensor]) -> List<Sensor> {
  claim are_lasting(result, sensors)

  sensors.filter(sensor => sensor.has_lasting_motion())
}

spec fn are_lasting(lasting: [Sensor], sensors: [Sensor]) -> Bool {
  (every it in lasting { sensors.has(it) and it.kind == :motion and ever_says_off(it) })
    and every it in sensors {
      if it.kind == :motion and ever_says_off(it) { lasting.has(it) }
    }
}

// From the first line to the last. A gap of over a day in which no sensor has a line, such as the
// one between two logs that were taken a month apart, counts as one day.
fn logged_seconds_of(sensors: [Sensor]) -> Int {
  claim result == logged_before(sensors, calendar_end)

  times = times_of_lines(sensors).sorted()
  prove every at: Int { times.has(at) == has_line_at(sensors, at) }
  proof logged_evenly(sensors, 0, times.first() else 0, false)
  proof logged_evenly(sensors, times.last() else 0, calendar_end, false)
  var total = 0
  for i in 1..times.size {
    invariant total == logged_before(sensors, times.get(i - 1) else 0)

    (from, to) = (times[i - 1], times[i])
    proof logged_between_lines(sensors, from, to)
    total += if to - from > day and has_gap_over(sensors, from, to) { day } else { to - from }
  }

  total
}

fn times_of_lines(sensors: [Sensor]) -> List<Int> {
  claim every at: Int { result.has(at) == has_line_at(sensors, at) }

  var times = List<Int>()
  for sensor in sensors {
    if sensor.kind == :unused { continue }
    for reading in sensor.readings { times.push(reading.at) }
  }

  times
}

// A trigger lasts for a second, even if the sensor's next line has the same time.
fn times_of_change(sensors: [Sensor], triggers: Set<Int>) -> List<Int> {
  claim every i in 0..result.size {
    every j in i..result.size { result[i] <= result[j] }
  }

  claim every at in result {
    has_line_at(sensors, at) or any trigger in triggers { trigger + 1 == at }
  }

  claim every at: Int {
    if has_line_at(sensors, at) { result.has(at) }
  }

  claim every trigger in triggers {
    any at in result { at == trigger + 1 }
  }

  var times = times_of_lines(sensors)
  for at in triggers { times.push(at + 1) }
  times.sorted()
}

fn stretch_of(
  sensors: [Sensor],
  lasting: [Sensor],
  from: Int,
  to: Int,
  is_triggered: Bool,
  is_sure: Bool,
) -> Stretch {
  proved require are_lasting(lasting, sensors)
  claim if is_between_lines(sensors, from, to)
      and (every at in from..to { is_triggered == is_triggered_at(sensors, at) })
      and (every at in from..to { is_sure == is_surely_triggered_at(sensors, at) }) {
    is_faithful(result, sensors)
  }

  claim is_lux_vouched_for(result, sensors)

  activity = if is_sure {
    Activity.active
  } else {
    activity_over(sensors, lasting, from, to, is_triggered)
  }

  has_gap = has_gap_over(sensors, from, to)
  Stretch { from, to, activity, lux: lux_over(sensors, from, to), has_gap }
}

fn has_gap_over(sensors: [Sensor], from: Int, to: Int) -> Bool {
  claim if is_between_lines(sensors, from, to) {
    every at in from..to { result == has_gap_at(sensors, at) }
  }

  sensors.any(sensor => sensor.kind != :unused and sensor.value_over(from, to) is none)
}

fn activity_over(
  sensors: [Sensor],
  lasting: [Sensor],
  from: Int,
  to: Int,
  is_triggered: Bool,
) -> Activity {
  proved require are_lasting(lasting, sensors)
  claim if result == :still { is_shown_still(sensors, from, to) }
  claim if is_between_lines(sensors, from, to) {
    every at in from..to {
      if is_triggered == is_triggered_at(sensors, at) and not is_surely_triggered_at(sensors, at) {
        result == activity_at(sensors, at)
      }
    }
  }

  if lasting.any(sensor => sensor.value_over(from, to) is some(value) and value != 0) {
    return :active
  }

  is_watched = sensors.any(sensor => sensor.kind == :motion) and sensors.all(sensor => {
    sensor.kind is :brightness | :unused or sensor.value_over(from, to) is not none
  })

  if is_watched and not is_triggered { :still } else { :unknown }
}

// A room with several brightness sensors is as dark as the darkest of them.
fn lux_over(sensors: [Sensor], from: Int, to: Int) -> Int? {
  claim if is_between_lines(sensors, from, to) {
    every at in from..to { is_lux_at(sensors, at, result) }
  }

  claim every sensor in sensors {
    if sensor.kind == :brightness and result is not none {
      any lux: Int { vouches(sensor, from, to, lux) }
    }
  }

  var darkest: Int? = none
  for sensor in sensors {
    if sensor.kind != :brightness { continue }
    lux = try sensor.value_over(from, to)
    darkest = min(lux, darkest else lux)
  }

  darkest
}

// The position of the stretch that has this second, or none if the logs don't reach it.
pub fn Timeline.position_of(self, at: Int) -> Size? {
  claim if result is some(i) {
    i < @stretches.size and @stretches[i].from <= at < @stretches[i].to
  }

  claim (result is none) == not (@start() <= at < @end())

  i = @stretches.partition_point(stretch => stretch.to <= at)
  if i < @stretches.size and @stretches[i].from <= at { i } else { none }
}

pub fn Timeline.stretch_at(self, at: Int) -> Stretch? { @stretches[try @position_of(at)] }

// The whole span around a second during which the activity stayed the same.
pub fn Timeline.run_at(self, at: Int) -> Span? {
  var first = try @position_of(at)
  var last = first
  activity = @stretches[first].activity
  while first > 0 and @stretches[first - 1].activity == activity { first -= 1 }
  while @stretches.get(last + 1)?.activity == activity { last += 1 }
  Span { from: @stretches[first].from, to: @stretches[last].to }
}

// The spans of the stretches that pass a test, with neighbors joined.
pub fn spans_where(stretches: [Stretch], passes: fn(Stretch) -> Bool) -> List<Span> {
  var spans = List<Span>()
  for stretch in stretches {
    if passes(stretch) { add_span(edit spans, stretch.from, stretch.to) }
  }

  spans
}

pub fn Timeline.has_brightness(self) -> Bool { @stretches.any(stretch => stretch.lux is not none) }

pub fn Timeline.extent(self) -> Span? {
  Span { from: try @stretches.first()?.from, to: try @stretches.last()?.to }
}

// The stretches that overlap a window, cut to fit it.
pub fn Timeline.within(self, window: Span) -> List<Stretch> {
  claim every activity: Activity {
    result.any(it => it.activity == activity) == any it in @stretches {
      it.activity == activity and window.from < it.to and it.from < window.to
    }
  }

  first = @stretches.partition_point(stretch => stretch.to <= window.from)
  end = @stretches.partition_point(stretch => stretch.from < window.to)
  @stretches[first..end].map(stretch => Stretch {
    ..stretch,
    from: max(stretch.from, window.from),
    to: min(stretch.to, window.to),
  })
}
