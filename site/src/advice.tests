import ./fixtures { logged, offline }
import ./lamp { Setting }
import ./verdict { Answer, merged, set_answer }

// Motion ends at 1000, 2000 and 3000, and the sensor is offline from 4000 to 5000.
fn room() -> Timeline {
  bursts = [(0, 0), (990, 1), (1000, 0), (1990, 1), (2000, 0), (2990, 1), (3000, 0)]
  Timeline([logged(:motion, bursts + [(4000, offline), (5000, 0), (6000, 0)])])
}

fn grid(current: Int = 0) -> Grid {
  [300, 60, 120].map(timeout => Choice {
    mode: Setting { timeout, threshold: none },
    lit_seconds: timeout,
    changes: if timeout == current { 0 } else { 1 },
  })
}

fn said(at: Int, answer: Answer) -> Verdict { Verdict { at, answer } }

test "a tie goes to the setting in use, or else to the cheapest" {
  verdicts = [said(1090, :on)]
  expect advise(room(), grid(), verdicts).best.mode?.timeout == 120
  expect advise(room(), grid(current: 60), verdicts).best.mode?.timeout == 120
  expect advise(room(), grid(current: 300), verdicts).best.mode?.timeout == 300
}

test "two verdicts outvote one, which is listed with a verdict that it clashes with" {
  verdicts = [said(1090, :off), said(2090, :on), said(3090, :on)]
  advice = advise(room(), grid(), verdicts)
  expect advice.broken == [said(1090, :off)] and advice.lags() == [0, 1, 0]
  expect advice.reason_for(verdicts[0], room(), verdicts) == :clashes(said(2090, :on))
}

test "a wish that every setting breaks is impossible" {
  verdicts = [said(995, :off)]
  expect advise(room(), grid(), verdicts).reason_for(verdicts[0], room(), verdicts) == :impossible
}

test "a wish is outweighed when the settings that keep it break different others" {
  lux = logged(:brightness, [(0, 5), (1500, 50), (2500, 5), (3010, 50), (6000, 50)])
  bursts = [990, 1990, 2990, 3100].flat_map(at => [(at, 1), (at + 10, 0)])
  timeline = Timeline([logged(:motion, [(0, 0), (6000, 0)] + bursts), lux])
  choices = [(60, 10), (300, 10), (60, 100)].map(((timeout, threshold)) => Choice {
    mode: Setting { timeout, threshold },
    lit_seconds: 0,
    changes: 2,
  })

  verdicts = [said(1090, :off), said(1995, :off), said(3105, :on)]
  advice = advise(timeline, choices, verdicts)
  expect advice.broken == [verdicts[2]]
  expect advice.reason_for(verdicts[2], timeline, verdicts) == :outweighed
}

test "a verdict in a gap is neither kept nor broken" {
  verdicts = [said(4500, each(Answer.on, Answer.off))]
  advice = advise(room(), grid(), verdicts)
  expect advice.broken.is_empty() and advice.unchecked == verdicts
}

test "a setting that surely keeps a verdict beats one that a gap lets off" {
  expect advise(room(), grid(current: 300), [said(5200, :off)]).best.mode?.timeout == 60
}

fn night_grid() -> Grid {
  grid(current: 120) + [Choice { mode: stays_off, lit_seconds: 0, changes: 2 }]
}

test "staying off wins only if it breaks the fewest verdicts, and is off even in a gap" {
  (cat, gap, reader) = (said(995, :off), said(4500, :off), said(1030, :on))
  expect advise(room(), night_grid(), [gap]).best.mode?.timeout == 120
  expect advise(room(), night_grid(), [cat, reader]).best.mode?.timeout == 120
  advice = advise(room(), night_grid(), [cat, gap])
  expect advice.best.mode == stays_off and advice.broken.is_empty() and advice.unchecked.is_empty()
}

test "a no isn't impossible where the light can stay off" {
  verdicts = [said(995, :off), said(1030, :on)]
  advice = advise(room(), night_grid(), verdicts)
  expect advice.reason_for(verdicts[0], room(), verdicts) == :clashes(verdicts[1])
}

test "a second answer replaces the first" {
  var verdicts: List<Verdict> = [said(5, :on), said(9, :on)]
  set_answer(edit verdicts, 5, :off)
  expect verdicts == [said(5, :off), said(9, :on)]
  set_answer(edit verdicts, 9, none)
  expect verdicts == [said(5, :off)]
}

test "of two rooms' answers for a moment, the staying room's wins unless it's a skip" {
  moved = [said(1, :on), said(2, :on), said(3, :skipped), said(5, :skipped)]
  staying = [said(1, :off), said(2, :skipped), said(3, :off), said(4, :skipped)]
  expect merged(moved, staying)
    == [said(1, :off), said(2, :on), said(3, :off), said(4, :skipped), said(5, :skipped)]
}
