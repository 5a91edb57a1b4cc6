// What's proved about a room's advice as a whole. The lemmas behind these are in proofs/room.stet.
part of room

// Whether the room's grid and lit times are those of its own logs and this setting in use.
spec fn Room.is_set_to(self, current: Setting) -> Bool {
  measure(@study.timeline, current, @study.nights) returns _
    and @study.costs == measure(@study.timeline, current, @study.nights)
}

spec fn is_listed(setting: Setting, current: Setting, timeline: Timeline) -> Bool {
  is_in_grid(setting, current, timeline) or setting == as_replayed(current, timeline)
}

spec fn Room.broken_under(self, by_day: Mode, by_night: Mode) -> Int {
  @verdicts.count(
    it => breaks(@study.timeline, if @part_of(it) == :day { by_day } else { by_night }, it)
  )
}

// No pair of choices that README.md lists does better than the advice, and nor does changing
// nothing.
pub proof fn no_listed_setting_does_better(
  room: Room,
  current: Setting,
  by_day: Setting,
  by_night: Mode,
) {
  spec timeline = room.study.timeline

  require room.is_set_to(current) and is_listed(by_day, current, timeline)
  require if by_night is some(setting) { is_listed(setting, current, timeline) }

  claim room.mode(:day) is some(best) and is_in_grid(best, current, timeline)
  claim if room.mode(:night) is some(best) { is_in_grid(best, current, timeline) }
  claim room.broken().size <= room.broken_under(by_day, by_night)

  no_pair_does_better(room, by_day, by_night)
}

// Night hours never make the advice break more verdicts.
pub proof fn night_hours_never_break_more(split: Room, whole: Room, current: Setting) {
  require split.is_set_to(current) and whole.is_set_to(current) and not whole.has_night()
  require split.study.timeline == whole.study.timeline and split.verdicts == whole.verdicts
  claim split.broken().size <= whole.broken().size

  is_advised(whole, :day)
  no_pair_does_better(split, whole.mode(:day), whole.mode(:day))
  one_mode_breaks(split, whole.mode(:day))
  without_night_hours_all_is_day(whole)
}

// A verdict about one part never changes the other's advice.
pub proof fn each_part_decides_alone(a: Room, b: Room, part: Part) {
  require a.study == b.study and a.verdicts_in(part) == b.verdicts_in(part)
  claim a.advice(part) == b.advice(part)

  is_advised(a, part)
  is_advised(b, part)
}

// With no night hours, one setting is chosen by all the verdicts.
pub proof fn without_night_hours_all_is_day(room: Room) {
  require not room.has_night()
  claim room.verdicts_in(:day) == room.verdicts and room.broken() == room.advice(:day).broken
}

// Nobody is left in the dark all night if some setting would have broken no more of its verdicts.
pub proof fn staying_off_is_a_last_resort(room: Room, current: Setting, other: Setting) {
  spec timeline = room.study.timeline

  require room.is_set_to(current) and is_listed(other, current, timeline)
  require room.mode(:night) == stays_off

  claim room.verdicts_in(:night).count(it => it.answer == :on)
    < room.verdicts_in(:night).count(it => breaks(timeline, other, it))

  off_breaks_fewer(room, other)
}

// Once the night has a yes, no answer to a question in the queue turns its setting into staying
// off.
pub proof fn no_answer_brings_darkness(
  asked: Room,
  answered: Room,
  question: Question,
  reply: Verdict,
) {
  spec so_far = asked.verdicts_in(:night)

  require asked.mode(:night) != stays_off and any verdict in so_far { verdict.answer == :on }
  require asked.queue.waiting.has(question) and reply.at == question.at
  require answered.study == asked.study
  require is_permutation(
    answered.verdicts_in(:night),
    if question.part == :night { so_far + [reply] } else { so_far },
  )

  // Replaying that moment doesn't panic.
  require every cell in asked.study.costs.grid {
    light_in_mode(asked.study.timeline, cell.setting, reply.at) returns _
  }

  claim answered.mode(:night) != stays_off

  // Some leading setting is dark at any night moment that's asked about,
  is_advised(asked, :night)
  a_leader_is_dark(asked, question)

  // so the reply costs it no more than it costs staying off, which loses a tie.
  spec added = if question.part == :night { [reply] } else { [] }
  prove every cell in asked.study.costs.grid {
    if is_dark_leader(asked, cell.setting, question) { answered.mode(:night) != stays_off }
  } by {
    if is_dark_leader(asked, cell.setting, question) {
      dark_leader_stays_ahead(asked, answered, cell.setting, added)
    }
  }
}

// A part with no yes or no keeps the setting in use.
pub proof fn silence_changes_no_setting(room: Room, current: Setting, part: Part) {
  require room.is_set_to(current)
  require every verdict in room.verdicts_in(part) { verdict.answer == :skipped }
  claim room.mode(part) == as_replayed(current, room.study.timeline)

  in_use_wins_silence(room, part)
}

// Each usable second counts under what's recommended for its own part.
pub proof fn each_second_counts_in_its_part(room: Room) {
  spec (timeline, nights, costs) = (room.study.timeline, room.study.nights, room.study.costs)
  spec settings = costs.grid.map(cell => cell.setting)

  require costs.are_counted_from(timeline, nights)

  claim room.lit_seconds() == lit_by_part_before(
    timeline,
    settings,
    room.mode(:day),
    room.mode(:night),
    nights,
    timeline.end(),
  )
  claim 0 <= room.lit_seconds() <= costs.counted_seconds

  is_advised(room, :day)
  is_advised(room, :night)
  if room.mode(:day) is some(by_day) {
    parts_add_up(timeline, settings, by_day, room.mode(:night), nights, timeline.end())
  }
}

pub spec fn differ_only_in_skips(a: Room, b: Room) -> Bool {
  a.name == b.name
    and a.study == b.study
    and a.verdicts.filter(it => it.answer != :skipped)
      == b.verdicts.filter(it => it.answer != :skipped)
    and every it in a.verdicts { it.answer == :skipped or a.part_of(it) == b.part_of(it) }
}

// Skips change neither a room's advice, nor any count of its verdicts.
pub proof fn skips_change_no_count(a: Room, b: Room) {
  require differ_only_in_skips(a, b)
  claim every part: Part {
    a.advice(part) == b.advice(part) and a.leader_count(part) == b.leader_count(part)
  }

  claim a.broken() == b.broken() and a.unchecked() == b.unchecked()
  claim a.is_judged() == b.is_judged()
  claim a.verdict_count() == b.verdict_count() and a.kept_count() == b.kept_count()
  claim a.broken_as_set() == b.broken_as_set()
  claim a.cut_outs() == b.cut_outs() and a.cut_outs_as_set() == b.cut_outs_as_set()

  skips_change_no_advice(a, b, :day)
  skips_change_no_advice(a, b, :night)
  skips_change_no_outcome(a, b)
}

// Nor do they change whether it's called settled.
pub proof fn skips_settle_no_room(a: Room, b: Room) {
  require differ_only_in_skips(a, b)
  claim (a.queue.stage == :settled) == (b.queue.stage == :settled)

  skips_change_no_race(a, b)
  skips_decide_nothing(a.study.questions, a.verdicts, b.verdicts, a.race)
}
