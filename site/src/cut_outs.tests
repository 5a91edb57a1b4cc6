import ./fixtures { Layout, Step, logged, offline, plain_activity, plain_light, sensors_of }
import ./lamp { Setting, stays_off }
import ./night { NightHours, no_nights }
import ./sensor { Sensor, hour }
import ./traces

const one_minute = Setting { timeout: minute, threshold: 40 }
const dark = [(0, 1), (2 * hour, 1)]

// Someone moves from 940 to 1000, so a one-minute light goes out at 1060.
fn after_a_visit(
  motion: [(Int, Int)],
  lux: [(Int, Int)] = dark,
  others: [Sensor] = [],
) -> List<Int> {
  lines = [(0, 0), (940, 1), (1000, 0)] + motion + [(2 * hour, 0)]
  timeline = Timeline([logged(:motion, lines), logged(:brightness, lux)] + others)
  find_cut_outs(timeline, one_minute, one_minute, no_nights)
}

test "activity counts from just after the light goes out until just under 10 minutes later" {
  (back, expected) = each((1060, false), (1061, true), (1659, true), (1660, false))
  expect after_a_visit([(back, 1), (back, 0)]) == (if expected { [1060] } else { [] })
}

test "activity in the very second counts if it's too bright to bring the light back" {
  expect after_a_visit([(1060, 1), (1070, 0)], lux: dark + [(1030, 300)]) == [1060]
}

test "a door counts if it's seen to open" {
  door = logged(:door, [(0, 0), (1200, 1), (1210, 0), (2 * hour, 0)])
  expect after_a_visit([], others: [door]) == [1060]
  unseen = logged(:door, [(0, 0), (1100, offline), (1200, 1), (1210, 0), (2 * hour, 0)])
  expect after_a_visit([], others: [unseen]) == []
}

test "a gap is neither activity nor the light going out, and doesn't hide activity after it" {
  expect after_a_visit([(1100, offline), (1200, 0)]) == []
  expect after_a_visit([(1010, offline), (1020, 0), (1300, 1), (1300, 0)]) == []
  expect after_a_visit([(1100, offline), (1200, 1), (1200, 0)]) == [1060]
}

test "logs with no time in them have none" {
  sensors = each(List<Sensor>(), [logged(:motion, [(5, 0)])], [logged(:motion, [(5, 1)])])
  expect find_cut_outs(Timeline(sensors), one_minute, stays_off, no_nights) == []
}

type Brief = Int where 1 <= it <= 6
type Level = Int where 1 <= it <= 3
type Tick = Int where 0 <= it <= 40
data Plan { by_day: (Brief, Level?), by_night: (Brief, Level?)?, dusk: Tick, length: Brief }

fn mode_of(numbers: (Brief, Level?)?) -> Mode {
  (timeout, level) = try numbers
  Setting { timeout, threshold: level.map(it => Int(it)) }
}

fn Plan.nights(self) -> Nights {
  hours = NightHours { from: @dusk, to: @dusk + 3 * @length }
  Nights(hours, [Span { from: 0, to: hour }], at => at)
}

fn Plan.cut_outs(self, timeline: Timeline) -> List<Int> {
  find_cut_outs(timeline, mode_of(@by_day), mode_of(@by_night), @nights())
}

type Steps = List<Step> where it.size <= 20

// These logs are too short for any activity to come too late, so one more visit is added at about
// that distance.
fn with_late_visit(sensors: [Sensor], wait: Tick) -> List<Sensor> {
  visit = logged(:motion, [(600 + wait, 1), (600 + wait, 0)]).readings
  sensors.map(it => if it.kind == :motion { it.with_readings(visit) } else { it })
}

test "the cut-outs are those of a replay of each second" (
  steps: Steps,
  layout: Layout,
  plan: Plan,
  wait: Tick,
) {
  sensors = each(sensors_of(steps), layout.sensors(), with_late_visit(sensors_of(steps), wait))
  lights_of = [plan.by_day, plan.by_night].map(it => mode_of(it).map(s => plain_light(sensors, s)))
  seconds = List.filled_by(lights_of[0]?.size else 0, at => at)
  lights = seconds.map(at => {
    is_night = plan.dusk <= at < plan.dusk + 3 * plan.length
    if lights_of[Int(is_night)] is some(own) { own[at] } else { Light.off }
  })

  expect plan.cut_outs(Timeline(sensors)) == seconds.filter(at => {
    lights.get(at - 1) == :on
      and lights[at] == :off
      and seconds.any(it => at <= it < at + 600 and plain_activity(sensors, it) == :active)
  })
}

test "the cut-outs are just those that Replay's lanes show" (
  steps: Steps,
  layout: Layout,
  plan: Plan,
  wait: Tick,
) {
  sensors = each(sensors_of(steps), layout.sensors(), with_late_visit(layout.sensors(), wait))
  (timeline, window) = (Timeline(sensors), Span { from: 0, to: hour })
  (by_day, by_night) = (mode_of(plan.by_day), mode_of(plan.by_night))
  lane = traces.light_by_part(timeline, by_day, by_night, plan.nights(), window)
  activity = traces.activity(timeline, window).marks
  expect plan.cut_outs(timeline) == lane.marks.map(mark => mark.to).filter(at => {
    not lane.gaps.any(gap => gap.from == at)
      and activity.any(it => it.from < at + 600 and at < it.to)
  })
}
