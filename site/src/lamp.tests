import ./fixtures { Layout, Step, logged, offline, plain_light, sensors_of }

const usual = Setting { timeout: 60, threshold: 20 }

fn room(motion: [(Int, Int)], lux: [(Int, Int)] = [(0, 5), (1000, 5)]) -> Timeline {
  Timeline([logged(:motion, motion), logged(:brightness, lux)])
}

test "the light goes off a timeout after the motion ends" {
  timeline = room([(0, 0), (100, 1), (110, 0), (1000, 0)])
  expect [99, 100, 169, 170].map(at => light_at(timeline, usual, at)) == [:off, :on, :on, :off]
}

test "a room that's just as bright as the threshold isn't dark" {
  timeline = room([(0, 0), (100, 1), (110, 0), (1000, 0)], [(0, 20), (1000, 20)])
  expect light_at(timeline, usual, 105) == :off
  expect light_at(timeline, Setting { ..usual, threshold: 21 }, 105) == :on
  expect light_at(timeline, Setting { ..usual, threshold: none }, 105) == :on
}

test "motion keeps a lit room lit, even once it's bright" {
  motion = [(0, 0), (100, 1), (110, 0), (160, 1), (165, 0), (300, 1), (1000, 0)]
  timeline = room(motion, [(0, 5), (105, 300), (1000, 300)])
  expect [224, 225, 300].map(at => light_at(timeline, usual, at)) == [:on, :off, :off]
}

test "the light is unknown in a gap and for a timeout after it, as it is when the logs begin" {
  timeline = room([(0, 0), (200, offline), (400, 0), (1000, 0)])
  expect [-1, 0, 59, 200, 459, 1000].all(at => light_at(timeline, usual, at) == :unknown)
  expect [60, 199, 460].all(at => light_at(timeline, usual, at) == :off)
}

test "a door that's found open may have been opened earlier, so it doesn't surely light the room" {
  earlier: List<(Int, Int)> = each([], [(0, 0), (200, offline)], [(0, 0)])
  door = logged(:door, earlier + [(400, 1), (600, 1)], patience: 300)
  timeline =
    Timeline([logged(:motion, [(0, 0), (600, 0)]), logged(:brightness, [(0, 5), (600, 5)]), door])
  expect [400, 460, 461].map(at => light_at(timeline, usual, at)) == [:unknown, :unknown, :off]
}

test "the replay matches one that takes a second at a time" (steps: List<Step>, layout: Layout) {
  sensors = each(sensors_of(steps), layout.sensors())
  timeline = Timeline(sensors)
  setting = Setting { timeout: 4, threshold: each(some(2), none) }
  for at, expected in plain_light(sensors, setting) {
    expect light_at(timeline, setting, at) == expected
  }
}
