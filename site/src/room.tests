// Drawn rooms with night hours, against a replay of every pair of choices.
import random
import ./fixtures { State, logged, offline }
import ./lamp { Light, lamp_at, light_at }
import ./night { NightHours }
import ./sensor { Sensor, Span, day, hour }
import ./verdict { set_answer }

// Every line, timeout, switch and verdict is on a whole minute, so nothing changes in between.
type Wait = Int where 1 <= it <= 25
type Level = Int where 0 <= it < 4
type Minute = Int where 40 <= it < 160
type Lines = List<(Wait, State, Level)> where it.size <= 8
type Wishes = List<(Minute, Answer)> where it.size <= 8

data Story { lines: Lines, wishes: Wishes, dusk: Minute, dawn: Minute }

const levels = [1, 7, 150, offline]

fn Story.sensors(self) -> List<Sensor> {
  var motion: List<(Int, Int)> = [(0, 0)], lux: List<(Int, Int)> = [(0, 1)], at = 45 * minute
  for (wait, state, level) in @lines {
    at += wait * minute
    motion.push((at, state))
    lux.push((at, levels[level]))
  }

  [logged(:motion, motion + [(5 * hour, 0)]), logged(:brightness, lux + [(5 * hour, 1)])]
}

fn Story.hours(self) -> NightHours? {
  if @dusk == @dawn { none } else { NightHours { from: @dusk * minute, to: @dawn * minute } }
}

fn Story.is_night(self, at: Int) -> Bool {
  (dusk, dawn) = (@dusk * minute, @dawn * minute)
  if dusk <= dawn { dusk <= at < dawn } else { not (dawn <= at < dusk) }
}

fn Story.verdicts(self) -> List<Verdict> {
  var verdicts = List<Verdict>()
  for (at, answer) in @wishes { set_answer(edit verdicts, at * minute, answer) }
  verdicts
}

fn Story.room(self, hours: NightHours?, verdicts: [Verdict]) -> Room {
  Room("", Frozen.of(Study(@sensors(), assumed_setting, hours, at => at)), verdicts, at => at)
}

fn light_under(timeline: Timeline, mode: Mode, at: Int) -> Light {
  if mode is some(setting) { light_at(timeline, setting, at) } else { :off }
}

fn is_against(verdict: Verdict, light: Light) -> Bool {
  (verdict.answer, light) is (:on, :off) | (:off, :on)
}

test "no other pair breaks fewer verdicts, and all that are broken are listed" (story: Story) {
  (verdicts, timeline) = (story.verdicts(), Timeline(story.sensors()))
  (split, whole) = (story.room(story.hours(), verdicts), story.room(none, verdicts))
  expect split.broken() == verdicts.filter(it => {
    is_against(
      it,
      light_under(timeline, split.mode(if story.is_night(it.at) { :night } else { :day }), it.at),
    )
  })

  settings = whole.study.costs.grid.map(cell => some(cell.setting))
  (by_day, by_night) =
    (verdicts.filter(it => not story.is_night(it.at)), verdicts.filter(it => story.is_night(it.at)))
  day_counts =
    settings.map(mode => by_day.count(it => is_against(it, light_under(timeline, mode, it.at))))
  night_counts =
    settings.map(mode => by_night.count(it => is_against(it, light_under(timeline, mode, it.at))))
  (off_count, on_count) = (by_night.count(it => it.answer == :on), night_counts.min() else 0)
  expect split.broken().size == (day_counts.min() else 0) + min(off_count, on_count)
  expect (split.mode(:night) == stays_off) == (off_count < on_count)
  expect split.broken().size <= whole.broken().size
}

test "neither part's verdicts have any say in the other's setting" (story: Story) {
  (verdicts, part) = (story.verdicts(), each(Part.day, Part.night))
  own = verdicts.filter(it => story.is_night(it.at) == (part == :night))
  (full, alone) = (story.room(story.hours(), verdicts), story.room(story.hours(), own))
  expect full.mode(part) == alone.mode(part)
  expect alone.mode(if part == :day { :night } else { :day }) == assumed_setting
}

test "each usable minute counts under its own part's setting" (story: Story) {
  (split, whole) = (story.room(story.hours(), story.verdicts()), story.room(none, []))
  (timeline, costs) = (whole.study.timeline, whole.study.costs)
  expect split.study.costs.counted_seconds == costs.counted_seconds
  expect split.is_patchy() == whole.is_patchy()
  var lit = 0
  for at in 0..5 * hour by minute {
    mode = split.mode(if story.is_night(at) { :night } else { :day })
    if light_under(timeline, mode, at) != :on or timeline.stretch_at(at)?.has_gap == true {
      continue
    }

    lamps = costs.grid.filter_map(cell => lamp_at(timeline, cell.setting, at))
    if lamps.all(it => it.maybe_until <= at or it.maybe_until == it.surely_until) { lit += minute }
  }

  expect split.lit_seconds() == lit
}

// Someone gets up as the night begins, and says yes to the light.
fn Story.with_rising(self) -> Story {
  lines: Lines = [(1, 1, 0), (4, 0, 0)] + @lines[..min(@lines.size, 6)]
  Story { lines, wishes: @wishes[..min(@wishes.size, 7)] + [(46, :on)], dusk: 46, dawn: @dawn }
}

fn Room.with_answer(self, at: Int, answer: Answer) -> Room {
  var verdicts = @verdicts
  set_answer(edit verdicts, at, answer)
  Room("", @study, verdicts, second => second)
}

// Each step says which of the waiting questions is answered, and how.
type Replies = List<(u8, Answer)> where it.size <= 6

test "once the night has a yes, no answer to a question turns its setting into staying off" (
  drawn: Story,
  replies: Replies,
) {
  story = drawn.with_rising()
  var room = story.room(story.hours(), story.verdicts())
  for (pick, answer) in replies + List.filled(12, (u8(0), Answer.off)) {
    waiting = room.queue.waiting
    if waiting.is_empty() { break }
    next = room.with_answer(waiting[Int(pick) % waiting.size].at, answer)
    expect next.mode(:night) != stays_off or room.mode(:night) == stays_off
    room = next
  }
}

test "only the night moments that light every leading setting go unasked, after a yes" (
  drawn: Story,
) {
  story = each(drawn, drawn.with_rising())
  (room, timeline) = (story.room(story.hours(), story.verdicts()), Timeline(story.sensors()))
  by_night = story.verdicts().filter(it => story.is_night(it.at))
  scores = room.study.costs.grid.map(cell => {
    (cell.setting, by_night.count(it => is_against(it, light_at(timeline, cell.setting, it.at))))
  })

  (yeses, fewest) = (by_night.count(it => it.answer == :on), scores.map(it => it.1).min() else 0)
  leaders = scores.filter(it => it.1 == fewest).map(it => it.0)
  expected = room.study.questions.map(it => it.at).filter(at => {
    is_held_back = yeses > 0
      and fewest <= yeses
      and story.is_night(at)
      and leaders.all(setting => light_at(timeline, setting, at) == :on)
    not is_held_back and room.answer_at(at) is none
  })

  expect room.queue.waiting.map(it => it.at).sorted() == expected.sorted()
}

test "the other choice to darkness is what the night would get if it couldn't stay off" (
  drawn: Story,
) {
  story = each(drawn, drawn.with_rising())
  var room = story.room(story.hours(), story.verdicts())
  for at in [47, 48, 49] { room = room.with_answer(at * minute, :off) }
  by_night = room.verdicts.filter(it => story.is_night(it.at))
  if room.mode(:night) == stays_off and by_night.any(it => it.answer == :on) {
    settings = room.study.costs.choices(:night).filter(it => it.mode != stays_off)
    expect room.instead_of_darkness() == advise(room.study.timeline, settings, by_night).best.mode
  } else {
    expect room.instead_of_darkness() is none
  }
}

// The cat comes by up to three times after 01:00, and on some nights someone gets up after 04:00.
test "a week with a cat and someone who gets up ends with a short timeout" (seed: u8) {
  (nights_up, week) = (each(3, 7), 7 * day)
  var dice = random.new(seed), visits = List<Span>(), risings = List<Span>()
  for midnight in 0..week by day {
    var at = midnight + hour
    for _ in 0..=dice.below(3) {
      at += 3 * minute + dice.below(40 * minute)
      visits.push(Span { from: at, to: at + 10 + dice.below(40) })
    }

    at = midnight + 4 * hour + dice.below(hour)
    if risings.size < nights_up {
      risings.push(Span { from: at, to: at + 120 + dice.below(180) })
    }
  }

  motion = (visits + risings).flat_map(it => [(it.from, 1), (it.to, 0)])
  sensors = [logged(:motion, [(0, 0)] + motion + [(week, 0)], 3 * day)]
  study = Study(sensors, assumed_setting, NightHours { from: 23 * hour, to: 7 * hour }, at => at)
  var room = Room("", Frozen.of(study), [], at => at)
  while room.queue.is_asking() {
    at = room.queue.waiting[0].at
    room = room.with_answer(at, if risings.any(it => it.from <= at < it.to) { :on } else { :off })
  }

  expect room.queue.stage == :settled and room.mode(:night)?.timeout == minute
}

fn Story.plain_cut_outs(self, by_day: Mode, by_night: Mode) -> List<Int> {
  timeline = Timeline(@sensors())
  minutes = List.filled_by(300, i => i * minute)
  lights =
    minutes.map(at => light_under(timeline, if @is_night(at) { by_night } else { by_day }, at))
  minutes.filter(at => {
    lights.get(at / minute - 1) == :on and lights[at / minute] == :off and minutes.any(it => {
      at <= it < at + 10 * minute and timeline.stretch_at(it)?.activity == :active
    })
  })
}

test "a room's cut-outs are those of each minute's own part, in a gap or not" (drawn: Story) {
  story = each(drawn, drawn.with_rising())
  room = story.room(story.hours(), story.verdicts())
  in_use = room.study.costs.current().setting
  expect room.cut_outs() == story.plain_cut_outs(room.mode(:day), room.mode(:night))
  expect room.cut_outs_as_set() == story.plain_cut_outs(in_use, in_use)
}

// The light is on all day, and the night stays off, since the motion at 23:05 gets a no.
test "the switch causes a cut-out in a gap of nearly a day, in logs that are centuries apart" {
  (dusk, far) = (day + 23 * hour, 1_500_000 * day)
  motion = [(0, 0), (dusk - day + 60, 1), (dusk - day + 60, offline), (dusk + 300, 1), (far, 0)]
  hours = NightHours { from: 23 * hour, to: 7 * hour }
  in_use = Setting { timeout: day, threshold: none }
  study = Frozen.of(Study([logged(:motion, motion)], in_use, hours, at => at))
  room = Room("", study, [Verdict { at: dusk + 300, answer: :off }], at => at)
  expect room.mode(:night) == stays_off
  expect room.cut_outs() == [dusk] and room.cut_outs_as_set() == []
}

test "a silence of over two days that's no gap has its nights too" {
  lines = [(0, 0), (2 * hour, 1), (2 * hour + minute, 0), (3 * day, 0)]
  hours = NightHours { from: 23 * hour, to: 7 * hour }
  study = Study([logged(:motion, lines, 3 * day)], assumed_setting, hours, at => at)
  expect study.costs.current().night_seconds == 3 * minute
  expect not study.questions.is_empty() and study.questions.all(it => it.part == :night)
}
