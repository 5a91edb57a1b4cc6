import ./fixtures { Step, plain_light, sensors_of }

fn covers(spans: [Span], at: Int) -> Bool { spans.any(span => span.from <= at < span.to) }

test "the light's lane matches a replay of each second" (steps: List<Step>, start: u8) {
  sensors = sensors_of(steps)
  setting = Setting { timeout: 4, threshold: 2 }
  window = Span { from: start % 20, to: start % 20 + 30 }
  (lane, expected) = (light(Timeline(sensors), setting, window), plain_light(sensors, setting))
  for at in window.from..window.to {
    expect covers(lane.marks, at) == (expected.get(at) == :on)
    expect covers(lane.gaps, at) == ((expected.get(at) else :unknown) == :unknown)
  }
}
