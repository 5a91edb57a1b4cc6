// The lemmas that put a room's two parts together.
part of room

proof fn is_advised(room: Room, part: Part) {
  claim advise(
    room.study.timeline,
    room.study.costs.choices(part),
    room.verdicts_in(part),
  ) returns _
  claim room.advice(part)
    == advise(room.study.timeline, room.study.costs.choices(part), room.verdicts_in(part))
  claim room.study.costs.offers(part, room.mode(part))
}

proof fn no_choice_does_better(room: Room, part: Part, other: Mode) {
  require room.study.costs.offers(part, other)
  claim room.verdicts_in(part).count(it => breaks(room.study.timeline, room.mode(part), it))
    <= room.verdicts_in(part).count(it => breaks(room.study.timeline, other, it))

  is_advised(room, part)
}

proof fn no_pair_does_better(room: Room, by_day: Mode, by_night: Mode) {
  require room.study.costs.offers(:day, by_day) and room.study.costs.offers(:night, by_night)
  claim room.broken().size <= room.broken_under(by_day, by_night)
  claim room.study.costs.offers(:day, room.mode(:day))
    and room.study.costs.offers(:night, room.mode(:night))

  is_advised(room, :day)
  is_advised(room, :night)

  // The day's choice breaks the fewest of the day's verdicts,
  no_choice_does_better(room, :day, by_day)

  // and the night's the fewest of the night's.
  no_choice_does_better(room, :night, by_night)

  // What a pair breaks is the sum of the two.
  breaks_add_up(room, room.verdicts, by_day, by_night)
  breaks_add_up(room, room.verdicts, room.mode(:day), room.mode(:night))
  prove room.broken().size == room.broken_under(room.mode(:day), room.mode(:night))
}

proof fn breaks_add_up(room: Room, verdicts: [Verdict], by_day: Mode, by_night: Mode) {
  spec timeline = room.study.timeline
  claim verdicts.count(
    it => breaks(timeline, if room.part_of(it) == :day { by_day } else { by_night }, it)
  )
    == verdicts.filter(it => room.part_of(it) == :day).count(it => breaks(timeline, by_day, it))
      + verdicts
        .filter(it => room.part_of(it) == :night)
        .count(it => breaks(timeline, by_night, it))

  if verdicts.size > 0 {
    breaks_add_up(room, verdicts[..verdicts.size - 1], by_day, by_night)
  }
}

proof fn skips_change_no_advice(a: Room, b: Room, part: Part) {
  require differ_only_in_skips(a, b)
  claim a.advice(part) == b.advice(part)

  is_advised(a, part)
  is_advised(b, part)
  filters_swap(a.verdicts, it => a.part_of(it) == part)
  filter_same(
    a.verdicts.filter(it => it.answer != :skipped),
    it => a.part_of(it) == part,
    it => b.part_of(it) == part,
  )
  skips_count_for_nothing(
    a.study.timeline,
    a.study.costs.choices(part),
    a.verdicts_in(part),
    b.verdicts_in(part),
  )
}

proof fn filters_swap(verdicts: [Verdict], passes: fn(Verdict) -> Bool) {
  claim verdicts.filter(passes).filter(it => it.answer != :skipped)
    == verdicts.filter(it => it.answer != :skipped).filter(passes)

  if verdicts.size > 0 { filters_swap(verdicts[..verdicts.size - 1], passes) }
}

proof fn skips_change_no_outcome(a: Room, b: Room) {
  require differ_only_in_skips(a, b)
    and a.mode(:day) == b.mode(:day)
    and a.mode(:night) == b.mode(:night)
  claim a.broken() == b.broken() and a.unchecked() == b.unchecked()
  claim a.verdict_count() == b.verdict_count() and a.kept_count() == b.kept_count()
  claim a.broken_as_set() == b.broken_as_set()

  spec timeline = a.study.timeline
  spec in_use = a.study.costs.current().setting
  pass_alike(
    a.verdicts,
    b.verdicts,
    it => breaks(timeline, in_use, it),
    it => breaks(timeline, in_use, it),
  )
  pass_alike(
    a.verdicts,
    b.verdicts,
    it => breaks(timeline, a.mode(a.part_of(it)), it),
    it => breaks(timeline, b.mode(b.part_of(it)), it),
  )
  pass_alike(
    a.verdicts,
    b.verdicts,
    it => keeps(timeline, a.mode(a.part_of(it)), it),
    it => keeps(timeline, b.mode(b.part_of(it)), it),
  )
  pass_alike(
    a.verdicts,
    b.verdicts,
    it => leaves_unchecked(timeline, a.mode(a.part_of(it)), it),
    it => leaves_unchecked(timeline, b.mode(b.part_of(it)), it),
  )
}

// Two tests that no skip passes, and that agree on the rest, find the same verdicts.
proof fn pass_alike(
  a: [Verdict],
  b: [Verdict],
  in_a: fn(Verdict) -> Bool,
  in_b: fn(Verdict) -> Bool,
) {
  require a.filter(it => it.answer != :skipped) == b.filter(it => it.answer != :skipped)
  require every it in a {
    if it.answer == :skipped { not in_a(it) } else { in_a(it) == in_b(it) }
  }

  require every it in b {
    if it.answer == :skipped { not in_b(it) }
  }

  claim a.filter(in_a) == b.filter(in_b) and a.count(in_a) == b.count(in_b)

  filters_swap(a, in_a)
  filters_swap(b, in_b)
  filter_all(a.filter(in_a), it => it.answer != :skipped)
  filter_all(b.filter(in_b), it => it.answer != :skipped)
  filter_same(a.filter(it => it.answer != :skipped), in_a, in_b)
}

proof fn one_mode_breaks(room: Room, mode: Mode) {
  claim room.broken_under(mode, mode)
    == room.verdicts.count(it => breaks(room.study.timeline, mode, it))
}

proof fn off_breaks_fewer(room: Room, other: Setting) {
  spec (timeline, verdicts) = (room.study.timeline, room.verdicts_in(:night))

  require room.study.costs.offers(:night, other) and room.mode(:night) == stays_off

  claim verdicts.count(it => it.answer == :on) < verdicts.count(it => breaks(timeline, other, it))

  is_advised(room, :night)
  prove room.advice(:night).broken.size < verdicts.count(it => breaks(timeline, other, it))
  prove room.advice(:night).broken.size == verdicts.count(it => breaks(timeline, stays_off, it))
  count_same(verdicts, it => it.answer == :on, it => breaks(timeline, stays_off, it))
}

proof fn in_use_wins_silence(room: Room, part: Part) {
  require every verdict in room.verdicts_in(part) { verdict.answer == :skipped }
  claim any cell in room.study.costs.grid { room.mode(part) == cell.setting and cell.changes <= 0 }

  spec (advice, choices) = (room.advice(part), room.study.costs.choices(part))
  is_advised(room, part)
  prove any choice in choices { choice.mode != stays_off and choice.changes == 0 }
  prove any score in advice.scores { score.choice.mode != stays_off and score.choice.changes == 0 }
  prove every score in advice.scores { score.broken == 0 and score.unchecked == 0 }
  prove advice.best.mode != stays_off and advice.best.changes <= 0
}

proof fn skips_decide_nothing(questions: [Question], a: [Verdict], b: [Verdict], race: Race) {
  require a.filter(it => it.answer != :skipped) == b.filter(it => it.answer != :skipped)
  claim is_decided(questions, a, race) == is_decided(questions, b, race)

  prove every verdict in a { verdict.answer == :skipped or b.has(verdict) }
}
