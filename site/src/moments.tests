import ./fixtures { logged, offline }
import ./grid { measure }
import ./lamp { Setting }
import ./sensor { day }

fn questions_of(motion: [(Int, Int)], lux: Int = 0) -> List<Question> {
  questions_in(Timeline([logged(:motion, motion), logged(:brightness, [(0, lux), (80_000, lux)])]))
}

fn questions_in(timeline: Timeline) -> List<Question> {
  find_questions(timeline, measure(timeline, Setting { timeout: 60, threshold: 20 }))
}

fn outline(questions: [Question]) -> List<(Int, Occasion, Int)> {
  questions.map(it => (it.at, it.occasion, Int(it.is_lit.count(is_lit => is_lit))))
}

test "a pause has a question between each two timeouts that it outlasts" {
  motion = [(0, 0), (4990, 1), (5000, 0), (5140, 1), (5150, 0), (5160, 0)]
  expect outline(questions_of(motion)) == [(5090, :lull, 72), (5130, :lull, 64)]
}

test "motion at dusk is a question, since the thresholds disagree" {
  expect outline(questions_of([(0, 0), (4990, 1), (5000, 0)], lux: 50)) == [(4990, :movement, 40)]
}

test "nothing is asked in a gap, or while it leaves a light in doubt" {
  motion = [(0, 0), (4990, 1), (5000, 0), (5100, offline), (5500, 0), (5550, 0)]
  expect questions_of(motion).map(it => it.at) == [5090]
}

test "a lone flicker in the dark is asked about, unless it's only a gap that makes it look lone" {
  flicker = [(9000, 1), (9010, 0), (20_000, 0)]
  expect outline(questions_of([(0, 0)] + flicker)).has((9000, :stray, 80))
  expect questions_of([(0, offline)] + flicker).all(it => it.occasion != :stray)
}

test "of many moments that are alike, the latest are kept" {
  bursts = List.filled_by(9, i => 5000 + i * 110).flat_map(at => [(at, 1), (at + 10, 0)])
  expect questions_of([(0, 0)] + bursts).map(it => it.at) == [5860, 5750, 5640, 5530]
}

test "someone who's seen all through the dusk is asked about each threshold that it passes" {
  motion = logged(:motion, [(0, 0), (10_000, 1), (16_000, 0)])
  lux = logged(:brightness, [(0, 300), (11_000, 150), (12_000, 50), (13_000, 15), (16_000, 1)])
  expect questions_in(Timeline([motion, lux])).map(it => (it.at, it.is_lit.count(is_lit => is_lit)))
    == [(10_000, 10), (11_000, 20), (12_000, 40), (13_000, 60)]
}

// The logs never tell whether a long timeout with a low threshold had the light on.
test "a month that's never dark, nor still for long, takes no time to search" {
  motion = List.filled_by(30 * day / 200, i => (i * 200, 1 - i % 2))
  lux = List.filled_by(31, i => (i * day, 8))
  expect questions_in(Timeline([logged(:motion, motion), logged(:brightness, lux)])).is_empty()
}
