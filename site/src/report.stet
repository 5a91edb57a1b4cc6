// The sentences of a room's result, which both the screen and the downloaded report use.
import ./clock
import ./lamp { stays_off }
import ./night { Part }
import ./room { Room, differ_only_in_skips, skips_change_no_count }
import ./total { Total }
import ./verdict { Verdict }
import ./words

pub fn recommendation(room: Room) -> Text {
  by_day = words.mode(room.mode(:day))
  if room.has_night() {
    "{by_day} by day; {words.mode(room.mode(:night))} at night"
  } else {
    by_day
  }
}

// Only a part with no yes or no has one.
pub fn unjudged(room: Room, part: Part) -> Text? {
  if room.verdicts_in(part).any(verdict => verdict.answer != :skipped) { return none }
  "The {part.name} has no verdicts, so it keeps the setting in use."
}

pub fn cost(room: Room) -> Text { extra_time(room.extra_minutes()) }

fn extra_time(minutes: Int?) -> Text {
  extra = minutes else return "Unknown"
  if extra == 0 { return "None" }
  "{if extra > 0 { "+" } else { "−" }}{words.minutes(extra.abs())} a day"
}

pub fn sum_up(it: Total) -> Text {
  over = if it.room_count == 0 { "" } else { " over {it.room_count.with_noun("room", "rooms")}" }
  sum = "Extra lit time{over}: {extra_time(it.extra_minutes)}"
  if it.patchy_rooms.is_empty() { return sum }
  "{sum}. That leaves out {words.listed(it.patchy_rooms)}, whose logs are too patchy."
}

pub data Warning { headline: Text, detail: Text }

// Only a patchy room has one.
pub fn warning(room: Room) -> Warning? {
  if not room.is_patchy() { return none }
  (costs, names) = (room.study.costs, room.study.sensors_with_gaps)
  usable = "{words.length(costs.counted_seconds)} of {words.length(costs.logged_seconds)}"
  cause = if names.is_empty() {
    "No sensor has a gap, but the start of the logs is always in doubt, so add a longer log."
  } else {
    "There are gaps in {words.listed(names)}."
  }

  Warning {
    headline: "{room.name} has patchy logs: {usable} can be used.",
    detail: "That's under three quarters, so the lit time is unknown and the setting may be wrong."
      + " {cause}",
  }
}

// Only a night that stays off against a yes has one.
pub fn darkness_warning(room: Room) -> Warning? {
  // Nobody's wish for light is overruled by staying off without a word.
  claim (result is not none)
    == (room.mode(:night) == stays_off and any it in room.broken() { room.part_of(it) == :night })

  other = try room.instead_of_darkness()
  Warning {
    headline: "Staying off leaves someone in the dark.",
    detail: "You said yes to the light at night. The other choice is the night's best setting:"
      + " {words.setting(other)}.",
  }
}

pub fn basis(room: Room) -> Text {
  counted = room.study.costs.counted_seconds

  // It can be more than the logged time, which counts only a day of a long gap.
  extent = room.study.timeline.extent().map(span => span.to - span.from) else 0
  "Measured over {words.length(counted)} of logs. That leaves out {words.length(extent - counted)}"
    + " that a gap, or the start of the logs, puts in doubt."
}

// One line in three pieces, since Results make a link of the recommendation's `latest` cut-out.
pub data CutOutLine { opening: Text, latest: Int?, closing: Text }

pub fn cut_out_line(room: Room) -> CutOutLine {
  // It leads to a cut-out of the recommendation whenever there's one, and none is later.
  claim (result.latest is none) == room.cut_outs().is_empty()
  claim if result.latest is some(latest) {
    room.cut_outs().has(latest) and every at in room.cut_outs() { at <= latest }
  }

  advised = room.cut_outs()
  counts = "Goes out on someone: {words.times(room.cut_outs_as_set().size)} as set now,"
    + " and {words.times(advised.size)} as recommended"
  caveat = if room.study.sensors_with_gaps.is_empty() {
    ""
  } else {
    ". Gaps in the logs may hide more."
  }

  latest = advised.last() else return CutOutLine { opening: counts, latest: none, closing: caveat }
  CutOutLine { opening: "{counts} (latest: ", latest, closing: "){caveat}" }
}

fn CutOutLine.text(self) -> Text {
  "{@opening}{@latest.map(clock.date_and_time) else ""}{@closing}"
}

pub fn tally(room: Room) -> Text {
  given = words.verdicts(room.verdict_count())
  "It keeps {room.kept_count()} of your {given}, and no setting breaks fewer."
}

pub fn tally_as_set(room: Room) -> Text {
  "As it's set now, the light breaks {words.verdicts(room.broken_as_set())}."
}

pub proof fn skips_change_no_sentence(a: Room, b: Room) {
  require differ_only_in_skips(a, b)
  claim tally(a) == tally(b) and tally_as_set(a) == tally_as_set(b)

  skips_change_no_count(a, b)
}

pub data Regret { key at: Int, wish: Text, why: Text }

// Every verdict that the recommended settings break, and then those that can't be checked.
pub fn regrets(room: Room) -> List<Regret> {
  spec listed = room.broken() + room.unchecked()
  claim result.size == listed.size and every i, verdict in listed { result[i].at == verdict.at }

  in_doubt = "It can't be checked, because of a gap in the logs."
  var all = List<Regret>()
  for it in room.broken() {
    all.push(Regret { at: it.at, wish: wish(it), why: why_broken(it, room) })
  }

  for it in room.unchecked() {
    all.push(Regret { at: it.at, wish: wish(it), why: in_doubt })
  }

  all
}

pub fn wish(verdict: Verdict) -> Text {
  "Light {verdict.answer.name}, {clock.date_and_time(verdict.at)}"
}

fn why_broken(verdict: Verdict, room: Room) -> Text {
  part = room.part_of(verdict)
  match room.advice(part).reason_for(verdict, room.study.timeline, room.verdicts_in(part)) {
    :impossible => "No setting satisfies this. {remedy(verdict, room)}{suggestion(verdict, room)}"
    :clashes(rival) => "No setting satisfies both this and “{wish(rival)}”."
    :outweighed => "Any setting that keeps this breaks another verdict instead."
  }
}

fn remedy(verdict: Verdict, room: Room) -> Str {
  if verdict.answer == :on {
    return "The sensor had seen nobody for too long, so try moving it."
  }

  if not room.study.timeline.has_brightness() {
    return "The sensor saw activity, and there is no brightness log to tell day from night."
  }

  "The sensor saw activity in the dark. If that was a pet, try aiming it higher."
}

fn suggestion(verdict: Verdict, room: Room) -> Str {
  if verdict.answer == :on or room.has_night() { return "" }
  " Or set night hours, when the light can stay off."
}

pub fn text_of(rooms: [Room]) -> Text {
  rooms.map(room => lines_of(room).join("\n  ") + "\n").join("\n")
}

fn lines_of(room: Room) -> List<Text> {
  notice = warning(room).map(it => "{it.headline} {it.detail}")
  if room.verdict_count() == 0 {
    heading = ["{room.name}: no verdicts yet"] + night_lines(room)
    return if notice is some(line) { heading + [line] } else { heading }
  }

  caveat = if room.queue.stage == :settled { "" } else { " (not settled yet)" }
  ["{room.name}: {recommendation(room)}{caveat}"]
    + night_lines(room)
    + [
      "Compared with: {words.setting(room.study.costs.current().setting)}",
      "Extra lit time: {cost(room)}",
      notice else basis(room),
      cut_out_line(room).text(),
      tally(room),
    ]
    + regrets(room).map(regret => "- {regret.wish}. {regret.why}")
}

fn night_lines(room: Room) -> List<Text> {
  hours = room.study.night_hours else return []
  var lines = List<Text>()
  if darkness_warning(room) is some(it) { lines.push("{it.headline} {it.detail}") }
  lines.push("Night hours: {words.night_hours(hours)}")
  lines.append(Part.all.filter_map(part => unjudged(room, part)))
  costs = room.study.costs
  if room.verdict_count() > 0
      and costs.minutes_a_day(costs.current().lit_seconds) is some(now)
      and costs.minutes_a_day(room.lit_seconds()) is some(advised) {
    lines.push(
      "Lit time: {words.minutes(now)} a day as set now, and {words.minutes(advised)} as recommended"
    )
  }

  lines
}
