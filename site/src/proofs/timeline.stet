// The lemmas that tie a timeline to its logs.
part of timeline

// Between two neighboring changes there's no line, and a trigger fills all of the span or none.
proof fn nothing_happens_between(
  sensors: [Sensor],
  triggers: Set<Int>,
  changes: [Int],
  from: Int,
  to: Int,
) {
  require every at: Int { triggers.has(at) == is_triggered_at(sensors, at) }
  require every at: Int {
    if has_line_at(sensors, at) { changes.has(at) }
  }

  require every trigger in triggers {
    any at in changes { at == trigger + 1 }
  }

  require every at in changes { at <= from or to <= at }
  claim is_between_lines(sensors, from, to)
  claim every at in from..to { triggers.has(from) == is_triggered_at(sensors, at) }
  claim every at in from..to {
    is_surely_triggered_at(sensors, from) == is_surely_triggered_at(sensors, at)
  }

  prove every sensor in sensors {
    every line in sensor.readings { sensor.kind == :unused or has_line_at(sensors, line.at) }
  }
}

proof fn logged_evenly(sensors: [Sensor], from: Int, to: Int, is_logged: Bool) {
  require 0 <= from <= to
  require every at in from..to { is_logged_at(sensors, at) == is_logged }
  decreases to - from
  claim logged_before(sensors, to)
    == logged_before(sensors, from) + (if is_logged { to - from } else { 0 })

  if from < to { logged_evenly(sensors, from, to - 1, is_logged) }
}

// The time between two neighboring lines is all logged, unless it's a gap of over a day.
proof fn logged_between_lines(sensors: [Sensor], from: Int, to: Int) {
  require from <= to and has_line_at(sensors, from) and has_line_at(sensors, to)
  require every at: Int {
    if has_line_at(sensors, at) { at <= from or to <= at }
  }

  spec end = if has_gap_at(sensors, from) { min(to, from + day) } else { to }
  claim is_between_lines(sensors, from, to)
  claim logged_before(sensors, to) == logged_before(sensors, from) + end - from

  prove every sensor in sensors {
    every line in sensor.readings { sensor.kind == :unused or has_line_at(sensors, line.at) }
  }

  prove is_between_lines(sensors, from, to)
  prove every at in from..to { has_gap_at(sensors, at) == has_gap_over(sensors, from, to) }

  logged_evenly(sensors, from, end, true)
  logged_evenly(sensors, end, to, false)
}

pub proof fn first_day_is_logged(sensors: [Sensor], first: Int, last: Int) {
  require has_line_at(sensors, first) and has_line_at(sensors, last)
  claim logged_before(sensors, calendar_end) >= min(last - first, day)

  if first < last { logged_evenly(sensors, first, min(last, first + day), true) }
}

proof fn gapless_time_is_logged(stretches: [Stretch], sensors: [Sensor], end: Int) {
  require stretches.is_empty() or any sensor in sensors { sensor.kind != :unused }
  require every stretch in stretches {
    0 <= stretch.from < stretch.to and is_faithful(stretch, sensors)
  }

  require every i in 1..stretches.size { stretches[i - 1].to == stretches[i].from }
  require (stretches.last()?.to else 0) <= end
  claim gapless_seconds(stretches) <= logged_before(sensors, end)

  if stretches.last() is some(last) {
    gapless_time_is_logged(stretches[..stretches.size - 1], sensors, last.from)
    if not last.has_gap {
      prove every at in last.from..last.to { is_logged_at(sensors, at) } by {
        gapless_second_is_logged(sensors, at)
      }

      logged_evenly(sensors, last.from, last.to, true)
    }
  }
}

proof fn gapless_second_is_logged(sensors: [Sensor], at: Int) {
  require (any sensor in sensors { sensor.kind != :unused }) and not has_gap_at(sensors, at)
  claim is_logged_at(sensors, at)

  prove every sensor in sensors {
    every line in sensor.readings { sensor.kind == :unused or has_line_at(sensors, line.at) }
  }
}
