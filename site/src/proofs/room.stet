// The lemmas that put a room's two parts together.
part of room

proof fn is_advised(room: Room, part: Part) {
  claim advise(
    room.study.timeline,
    room.study.costs.choices(part),
    room.verdicts_in(part),
  ) returns _
  claim room.advice(part)
    == advise(room.study.timeline, room.study.costs.choices(part), room.verdicts_in(part))
  claim room.study.costs.offers(part, room.mode(part))
}

proof fn no_choice_does_better(room: Room, part: Part, other: Mode) {
  require room.study.costs.offers(part, other)
  claim room.verdicts_in(part).count(it => breaks(room.study.timeline, room.mode(part), it))
    <= room.verdicts_in(part).count(it => breaks(room.study.timeline, other, it))

  is_advised(room, part)
}

proof fn no_pair_does_better(room: Room, by_day: Mode, by_night: Mode) {
  require room.study.costs.offers(:day, by_day) and room.study.costs.offers(:night, by_night)
  claim room.broken().size <= room.broken_under(by_day, by_night)
  claim room.study.costs.offers(:day, room.mode(:day))
    and room.study.costs.offers(:night, room.mode(:night))

  is_advised(room, :day)
  is_advised(room, :night)

  // The day's choice breaks the fewest of the day's verdicts,
  no_choice_does_better(room, :day, by_day)

  // and the night's the fewest of the night's.
  no_choice_does_better(room, :night, by_night)

  // What a pair breaks is the sum of the two.
  breaks_add_up(room, room.verdicts, by_day, by_night)
  breaks_add_up(room, room.verdicts, room.mode(:day), room.mode(:night))
  prove room.broken().size == room.broken_under(room.mode(:day), room.mode(:night))
}

proof fn breaks_add_up(room: Room, verdicts: [Verdict], by_day: Mode, by_night: Mode) {
  spec timeline = room.study.timeline
  claim verdicts.count(
    it => breaks(timeline, if room.part_of(it) == :day { by_day } else { by_night }, it)
  )
    == verdicts.filter(it => room.part_of(it) == :day).count(it => breaks(timeline, by_day, it))
      + verdicts
        .filter(it => room.part_of(it) == :night)
        .count(it => breaks(timeline, by_night, it))

  if verdicts.size > 0 {
    breaks_add_up(room, verdicts[..verdicts.size - 1], by_day, by_night)
  }
}

proof fn skips_change_no_advice(a: Room, b: Room, part: Part) {
  require differ_only_in_skips(a, b)
  claim a.advice(part) == b.advice(part)

  is_advised(a, part)
  is_advised(b, part)
  filters_swap(a.verdicts, it => a.part_of(it) == part)
  filter_same(
    a.verdicts.filter(it => it.answer != :skipped),
    it => a.part_of(it) == part,
    it => b.part_of(it) == part,
  )
  skips_count_for_nothing(
    a.study.timeline,
    a.study.costs.choices(part),
    a.verdicts_in(part),
    b.verdicts_in(part),
  )
}

proof fn filters_swap(verdicts: [Verdict], passes: fn(Verdict) -> Bool) {
  claim verdicts.filter(passes).filter(it => it.answer != :skipped)
    == verdicts.filter(it => it.answer != :skipped).filter(passes)

  if verdicts.size > 0 { filters_swap(verdicts[..verdicts.size - 1], passes) }
}

proof fn skips_change_no_outcome(a: Room, b: Room) {
  require differ_only_in_skips(a, b)
    and a.mode(:day) == b.mode(:day)
    and a.mode(:night) == b.mode(:night)
  claim a.broken() == b.broken() and a.unchecked() == b.unchecked()
  claim a.verdict_count() == b.verdict_count() and a.kept_count() == b.kept_count()
  claim a.broken_as_set() == b.broken_as_set()

  spec timeline = a.study.timeline
  spec in_use = a.study.costs.current().setting
  pass_alike(
    a.verdicts,
    b.verdicts,
    it => breaks(timeline, in_use, it),
    it => breaks(timeline, in_use, it),
  )
  pass_alike(
    a.verdicts,
    b.verdicts,
    it => breaks(timeline, a.mode(a.part_of(it)), it),
    it => breaks(timeline, b.mode(b.part_of(it)), it),
  )
  pass_alike(
    a.verdicts,
    b.verdicts,
    it => keeps(timeline, a.mode(a.part_of(it)), it),
    it => keeps(timeline, b.mode(b.part_of(it)), it),
  )
  pass_alike(
    a.verdicts,
    b.verdicts,
    it => leaves_unchecked(timeline, a.mode(a.part_of(it)), it),
    it => leaves_unchecked(timeline, b.mode(b.part_of(it)), it),
  )
}

// Two tests that no skip passes, and that agree on the rest, find the same verdicts.
proof fn pass_alike(
  a: [Verdict],
  b: [Verdict],
  in_a: fn(Verdict) -> Bool,
  in_b: fn(Verdict) -> Bool,
) {
  require a.filter(it => it.answer != :skipped) == b.filter(it => it.answer != :skipped)
  require every it in a {
    if it.answer == :skipped { not in_a(it) } else { in_a(it) == in_b(it) }
  }

  require every it in b {
    if it.answer == :skipped { not in_b(it) }
  }

  claim a.filter(in_a) == b.filter(in_b) and a.count(in_a) == b.count(in_b)

  filters_swap(a, in_a)
  filters_swap(b, in_b)
  filter_all(a.filter(in_a), it => it.answer != :skipped)
  filter_all(b.filter(in_b), it => it.answer != :skipped)
  filter_same(a.filter(it => it.answer != :skipped), in_a, in_b)
}

proof fn one_mode_breaks(room: Room, mode: Mode) {
  claim room.broken_under(mode, mode)
    == room.verdicts.count(it => breaks(room.study.timeline, mode, it))
}

proof fn off_breaks_fewer(room: Room, other: Setting) {
  spec (timeline, verdicts) = (room.study.timeline, room.verdicts_in(:night))

  require room.study.costs.offers(:night, other) and room.mode(:night) == stays_off

  claim verdicts.count(it => it.answer == :on) < verdicts.count(it => breaks(timeline, other, it))

  is_advised(room, :night)
  prove room.advice(:night).broken.size < verdicts.count(it => breaks(timeline, other, it))
  prove room.advice(:night).broken.size == verdicts.count(it => breaks(timeline, stays_off, it))
  count_same(verdicts, it => it.answer == :on, it => breaks(timeline, stays_off, it))
}

proof fn in_use_wins_silence(room: Room, part: Part) {
  require every verdict in room.verdicts_in(part) { verdict.answer == :skipped }
  claim any cell in room.study.costs.grid { room.mode(part) == cell.setting and cell.changes <= 0 }

  spec (advice, choices) = (room.advice(part), room.study.costs.choices(part))
  is_advised(room, part)
  prove any choice in choices { choice.mode != stays_off and choice.changes == 0 }
  prove any score in advice.scores { score.choice.mode != stays_off and score.choice.changes == 0 }
  prove every score in advice.scores { score.broken == 0 and score.unchecked == 0 }
  prove advice.best.mode != stays_off and advice.best.changes <= 0
}

proof fn skips_change_no_race(a: Room, b: Room) {
  require differ_only_in_skips(a, b)
  claim a.race == b.race

  skips_change_no_advice(a, b, :day)
  skips_change_no_advice(a, b, :night)
  pass_alike(
    a.verdicts,
    b.verdicts,
    it => it.answer == :on and a.part_of(it) == :night,
    it => it.answer == :on and b.part_of(it) == :night,
  )
  prove a.race.has_night_yes
    == (a.verdicts.count(it => it.answer == :on and a.part_of(it) == :night) > 0)
  prove b.race.has_night_yes
    == (b.verdicts.count(it => it.answer == :on and b.part_of(it) == :night) > 0)
}

proof fn skips_decide_nothing(questions: [Question], a: [Verdict], b: [Verdict], race: Race) {
  require a.filter(it => it.answer != :skipped) == b.filter(it => it.answer != :skipped)
  claim is_decided(questions, a, race) == is_decided(questions, b, race)

  prove every verdict in a { verdict.answer == :skipped or b.has(verdict) }
}

spec fn night_breaks(room: Room, mode: Mode) -> Int {
  room.verdicts_in(:night).count(it => breaks(room.study.timeline, mode, it))
}

// Whether a setting does as well as staying off, and has its light off if the question is at night.
spec fn is_dark_leader(room: Room, setting: Setting, question: Question) -> Bool {
  night_breaks(room, setting) <= night_breaks(room, stays_off)
    and (question.part == :day
      or light_between_extremes(room.study.timeline, setting, question.at) == :off)
}

proof fn a_leader_is_dark(room: Room, question: Question) {
  spec costs = room.study.costs

  require room.mode(:night) != stays_off and room.queue.waiting.has(question)
  require any verdict in room.verdicts_in(:night) { verdict.answer == :on }

  claim any cell in costs.grid { is_dark_leader(room, cell.setting, question) }

  lags_follow_the_grid(room)
  prove room.study.questions.has(question) and not must_be_held_back(question, room.race)
  prove room.race.has_night_yes and not room.race.is_off_best
  unfold is_fair(question, room.study.timeline, costs, room.study.nights)

  // A night moment that isn't held back has a leading setting whose light is off.
  if question.part == :night {
    prove any i in 0..costs.grid.size { room.race.night_lags[i] <= 0 and not question.is_lit[i] }
  }
}

proof fn lags_follow_the_grid(room: Room) {
  spec (grid, lags) = (room.study.costs.grid, room.race.night_lags)

  claim lags.size == grid.size + 1
  claim every i, cell in grid {
    if lags[i] <= 0 {
      night_breaks(room, cell.setting) <= night_breaks(room, stays_off)
    }
  }

  claim if room.mode(:night) is some(best) {
    any cell in grid {
      cell.setting == best and night_breaks(room, cell.setting) <= night_breaks(room, stays_off)
    }
  }

  spec (advice, choices) = (room.advice(:night), room.study.costs.choices(:night))
  is_advised(room, :night)
  no_choice_does_better(room, :night, stays_off)
  prove choices.size == grid.size + 1 and every i, cell in grid { choices[i].mode == cell.setting }
  prove advice.scores.size == choices.size
    and every i, cell in grid { advice.scores[i].choice.mode == cell.setting }
}

proof fn dark_leader_stays_ahead(asked: Room, answered: Room, leader: Setting, added: [Verdict]) {
  spec (timeline, so_far) = (asked.study.timeline, asked.verdicts_in(:night))

  require answered.study == asked.study and asked.study.costs.offers(:night, leader)
  require is_permutation(answered.verdicts_in(:night), so_far + added)
  require night_breaks(asked, leader) <= night_breaks(asked, stays_off)
  require every it in added {
    light_in_mode(timeline, leader, it.at) returns _
      and light_between_extremes(timeline, leader, it.at) == :off
  }

  claim answered.mode(:night) != stays_off

  count_same(added, it => breaks(timeline, leader, it), it => breaks(timeline, stays_off, it))
  prove night_breaks(answered, leader) <= night_breaks(answered, stays_off)
  if answered.mode(:night) == stays_off {
    off_breaks_fewer(answered, leader)
    count_same(
      answered.verdicts_in(:night),
      it => it.answer == :on,
      it => breaks(timeline, stays_off, it),
    )
  }
}
