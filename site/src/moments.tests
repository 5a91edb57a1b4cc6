import ./fixtures { State, logged, offline }
import ./grid { measure }
import ./lamp { Setting, light_at }
import ./sensor { day }

fn questions_of(motion: [(Int, Int)], lux: Int = 0) -> List<Question> {
  questions_in(Timeline([logged(:motion, motion), logged(:brightness, [(0, lux), (80_000, lux)])]))
}

fn questions_in(timeline: Timeline) -> List<Question> {
  find_questions(timeline, measure(timeline, Setting { timeout: 60, threshold: 20 }))
}

fn outline(questions: [Question]) -> List<(Int, Occasion, Int)> {
  questions.map(it => (it.at, it.occasion, Int(it.is_lit.count(is_lit => is_lit))))
}

test "a pause has a question between each two timeouts that it outlasts" {
  motion = [(0, 0), (4990, 1), (5000, 0), (5140, 1), (5150, 0), (5160, 0)]
  expect outline(questions_of(motion)) == [(5090, :lull, 72), (5130, :lull, 64)]
}

test "motion at dusk is a question, since the thresholds disagree" {
  expect outline(questions_of([(0, 0), (4990, 1), (5000, 0)], lux: 50)) == [(4990, :movement, 40)]
}

test "nothing is asked in a gap, or while it leaves a light in doubt" {
  motion = [(0, 0), (4990, 1), (5000, 0), (5100, offline), (5500, 0), (5550, 0)]
  expect questions_of(motion).map(it => it.at) == [5080]
}

test "a lone flicker in the dark is asked about, unless it's only a gap that makes it look lone" {
  flicker = [(9000, 1), (9010, 0), (20_000, 0)]
  expect outline(questions_of([(0, 0)] + flicker)).has((9000, :stray, 80))
  expect questions_of([(0, offline)] + flicker).all(it => it.occasion != :stray)
}

test "of many moments that are alike, the latest are kept" {
  bursts = List.filled_by(9, i => 5000 + i * 110).flat_map(at => [(at, 1), (at + 10, 0)])
  expect questions_of([(0, 0)] + bursts).map(it => it.at) == [5860, 5750, 5640, 5530]
}

test "someone who's seen all through the dusk is asked about each threshold that it passes" {
  motion = logged(:motion, [(0, 0), (10_000, 1), (16_000, 0)])
  lux = logged(:brightness, [(0, 300), (11_000, 150), (12_000, 50), (13_000, 15), (16_000, 1)])
  expect questions_in(Timeline([motion, lux])).map(it => (it.at, it.is_lit.count(is_lit => is_lit)))
    == [(10_000, 10), (11_000, 20), (12_000, 40), (13_000, 60)]
}

// The logs never tell whether a long timeout with a low threshold had the light on.
test "months that are never dark, nor still for long, take no time to search" {
  (days, period, level) = each((30, 400, 8), (365, 2400, 8), (365, 2400, 300))
  motion =
    List.filled_by(days * day / period, i => i * period).flat_map(at => [(at, 1), (at + 60, 0)])
  lux = List.filled_by(days + 1, i => (i * day, level))
  expect questions_in(Timeline([logged(:motion, motion), logged(:brightness, lux)])).is_empty()
}

const beat = 30
const levels = [offline, 1, 8, 30, 150, 300]

type Beats = Int where 1 <= it <= 100
type Level = Int where 0 <= it < 6
type Evening = List<(Beats, State, Level)> where it.size <= 12

// Every line and timeout is a whole number of beats, so nothing changes in between.
test "each way in which the settings ever disagree has a question" (evening: Evening) {
  var motion: List<(Int, Int)> = [(0, 0)], lux: List<(Int, Int)> = [(0, 300)], at = 90 * beat
  for (beats, state, level) in evening {
    motion.push((at, state))
    lux.push((at, levels[level]))
    at += beats * beat
  }

  timeline = Timeline([logged(:motion, motion + [(at, 0)]), logged(:brightness, lux + [(at, 1)])])
  grid = measure(timeline, Setting { timeout: 60, threshold: 20 }).grid
  questions = questions_in(timeline)
  for second in 0..at by beat {
    lights = grid.map(choice => light_at(timeline, choice.setting, second))
    if timeline.stretch_at(second)?.has_gap == true or lights.has(:unknown) { continue }
    is_lit = lights.map(light => light == :on)
    if is_lit.has(true) and is_lit.has(false) { expect questions.any(it => it.is_lit == is_lit) }
  }

  expect Set.of(questions.map(it => it.at)).size == questions.size
}
