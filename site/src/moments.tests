import ./fixtures { State, logged, offline }
import ./grid { measure }
import ./lamp { Setting, light_at }
import ./night { NightHours, no_nights }
import ./sensor { day }

fn questions_of(motion: [(Int, Int)], lux: Int = 0) -> List<Question> {
  questions_in(Timeline([logged(:motion, motion), logged(:brightness, [(0, lux), (80_000, lux)])]))
}

const in_use = Setting { timeout: 60, threshold: 20 }

fn questions_in(timeline: Timeline, nights: Nights = no_nights) -> List<Question> {
  find_questions(timeline, measure(timeline, in_use, nights), nights)
}

fn nightly(from: Int, to: Int, days: Int = 1) -> Nights {
  Nights(NightHours { from, to }, [Span { from: 0, to: days * day }], at => at)
}

fn outline(questions: [Question]) -> List<(Int, Occasion, Int)> {
  questions.map(it => (it.at, it.occasion, Int(it.is_lit.count(is_lit => is_lit))))
}

test "a pause has a question between each two timeouts that it outlasts" {
  motion = [(0, 0), (4990, 1), (5000, 0), (5140, 1), (5150, 0), (5160, 0)]
  expect outline(questions_of(motion)) == [(5090, :lull, 72), (5130, :lull, 64)]
}

test "motion at dusk is a question, since the thresholds disagree" {
  expect outline(questions_of([(0, 0), (4990, 1), (5000, 0)], lux: 50)) == [(4990, :movement, 40)]
}

test "nothing is asked in a gap, or while it leaves a light in doubt" {
  motion = [(0, 0), (4990, 1), (5000, 0), (5100, offline), (5500, 0), (5550, 0)]
  expect questions_of(motion).map(it => it.at) == [5080]
}

test "a lone flicker in the dark is asked about, unless it's only a gap that makes it look lone" {
  flicker = [(9000, 1), (9010, 0), (20_000, 0)]
  expect outline(questions_of([(0, 0)] + flicker)).has((9000, :flicker, 80))
  expect questions_of([(0, offline)] + flicker).all(it => it.occasion != :flicker)
}

test "of many moments that are alike, the latest are kept" {
  bursts = List.filled_by(9, i => 5000 + i * 110).flat_map(at => [(at, 1), (at + 10, 0)])
  expect questions_of([(0, 0)] + bursts).map(it => it.at) == [5860, 5750, 5640, 5530]
}

test "someone who's seen all through the dusk is asked about each threshold that it passes" {
  motion = logged(:motion, [(0, 0), (10_000, 1), (16_000, 0)])
  lux = logged(:brightness, [(0, 300), (11_000, 150), (12_000, 50), (13_000, 15), (16_000, 1)])
  expect questions_in(Timeline([motion, lux])).map(it => (it.at, it.is_lit.count(is_lit => is_lit)))
    == [(10_000, 10), (11_000, 20), (12_000, 40), (13_000, 60)]
}

// The logs never tell whether a long timeout with a low threshold had the light on.
test "months that are never dark, nor still for long, take no time to search" {
  (days, period, level) = each((30, 400, 8), (365, 2400, 8), (365, 2400, 300))
  motion =
    List.filled_by(days * day / period, i => i * period).flat_map(at => [(at, 1), (at + 60, 0)])
  lux = List.filled_by(days + 1, i => (i * day, level))
  timeline = Timeline([logged(:motion, motion), logged(:brightness, lux)])
  expect questions_in(timeline, each(no_nights, nightly(0, 30_000, days))).is_empty()
}

fn night_questions(motion: [(Int, Int)], lux: [(Int, Int)]) -> List<Question> {
  timeline = Timeline([logged(:motion, motion), logged(:brightness, lux)])
  questions_in(timeline, nightly(5000, 30_000))
}

test "a flicker at night is asked about once, and may be the one that confirms staying off" {
  questions = night_questions([(0, 0), (9000, 1), (9010, 0), (20_000, 0)], [(0, 0), (20_000, 0)])
  [cat] = questions.filter(it => it.at == 9000) else panic("it's there once")
  expect cat.occasion == :flicker and cat.confirms_off and cat.is_lit.size == 81
}

// The longer ones begin before the night, in daylight, in a gap of the brightness, and after it.
test "staying off is confirmed at the latest of the longest activities that light the night" {
  bursts = [
    (4900, 900), (9000, 60), (12_000, 60), (15_000, 30), (18_000, 99), (21_000, 99), (30_000, 99),
  ]
  motion = bursts.flat_map(((at, length)) => [(at, 1), (at + length, 0)])
  lux = [(0, 0), (17_000, 50), (20_000, offline), (22_000, 0), (40_000, 0)]
  questions = night_questions([(0, 0)] + motion + [(40_000, 0)], lux)
  expect questions.filter(it => it.confirms_off).map(it => it.at) == [12_000]
}

const beat = 30
const levels = [offline, 1, 8, 30, 150, 300]

type Beats = Int where 1 <= it <= 100
type Level = Int where 0 <= it < 6
type Evening = List<(Beats, State, Level)> where it.size <= 12

fn timeline_of(evening: Evening) -> Timeline {
  var motion: List<(Int, Int)> = [(0, 0)], lux: List<(Int, Int)> = [(0, 300)], at = 90 * beat
  for (beats, state, level) in evening {
    motion.push((at, state))
    lux.push((at, levels[level]))
    at += beats * beat
  }

  Timeline([logged(:motion, motion + [(at, 0)]), logged(:brightness, lux + [(at, 1)])])
}

// Which settings have the light on, or none if the moment can't be asked about.
fn plain_lights(timeline: Timeline, costs: Costs, at: Int) -> List<Bool>? {
  lights = costs.grid.map(cell => light_at(timeline, cell.setting, at))
  if timeline.stretch_at(at)?.has_gap == true or lights.has(:unknown) { return none }
  lights.map(light => light == :on)
}

// Every line, timeout and switch is a whole number of beats, so nothing changes in between.
test "each way in which a part's choices ever disagree has a question" (
  evening: Evening,
  dusk: Beats,
) {
  timeline = timeline_of(evening)
  (from, to) = ((80 + dusk) * beat, 300 * beat)
  has_night = each(false, true)
  questions = questions_in(timeline, if has_night { nightly(from, to) } else { no_nights })
  costs = measure(timeline, in_use, no_nights)
  for second in 0..(timeline.extent()?.to else 0) by beat {
    var is_lit = plain_lights(timeline, costs, second) else continue
    if has_night and from <= second < to { is_lit.push(false) }
    if is_lit.has(true) and is_lit.has(false) { expect questions.any(it => it.is_lit == is_lit) }
  }

  expect Set.of(questions.map(it => it.at)).size == questions.size
}

test "the question that confirms staying off matches a replay of each activity" (
  evening: Evening,
  dusk: Beats,
) {
  timeline = timeline_of(evening)
  (from, to) = ((80 + dusk) * beat, 600 * beat)
  costs = measure(timeline, in_use, no_nights)
  var expected = List<Int>(), longest = 0
  for second in from..to by beat {
    if not is_active(second, timeline) or is_active(second - 1, timeline) { continue }
    if plain_lights(timeline, costs, second) is none { continue }
    var length = 0
    while is_active(second + length, timeline) { length += 1 }
    if light_at(timeline, in_use, second) == :on and length >= longest {
      expected = [second]
      longest = length
    }
  }

  expect questions_in(timeline, nightly(from, to)).filter(it => it.confirms_off).map(it => it.at)
    == expected
}
