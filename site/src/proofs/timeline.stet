// The lemmas that tie a timeline to its logs.
part of timeline

// Between two neighboring changes there's no line, and a trigger fills all of the span or none.
proof fn nothing_happens_between(
  sensors: [Sensor],
  triggers: Set<Int>,
  changes: [Int],
  from: Int,
  to: Int,
) {
  require every at: Int { triggers.has(at) == is_triggered_at(sensors, at) }
  require every at: Int {
    if has_line_at(sensors, at) { changes.has(at) }
  }

  require every trigger in triggers {
    any at in changes { at == trigger + 1 }
  }

  require every at in changes { at <= from or to <= at }
  claim is_between_lines(sensors, from, to)
  claim every at in from..to { triggers.has(from) == is_triggered_at(sensors, at) }

  prove every sensor in sensors {
    every line in sensor.readings { sensor.kind == :unused or has_line_at(sensors, line.at) }
  }
}
