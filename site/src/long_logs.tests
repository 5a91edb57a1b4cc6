// A den with up to a year of visits, and so with thousands of questions. test/answer-cost.sh
// calls the functions here that are `pub`.
import random
import ./log { read_log }
import ./night { NightHours }
import ./room { Room, assumed_setting }
import ./sensor { hour }
import ./study { Study }
import ./verdict { Answer, Verdict, set_answer }

// `wait` is the seconds since the last visit began.
pub data Visit { wait: Int, lux: Int }

pub fn year_of_visits() -> List<Visit> {
  List.filled_by(20_000, i => Visit { wait: 60 + (i + 1) * 7919 % 2941, lux: (i + 1) * 37 % 301 })
}

pub fn drawn_visits(count: Size) -> List<Visit> {
  var rng = random.new(u64(count))
  List.filled_by(count, _ => Visit { wait: 60 + rng.below(2941), lux: rng.below(301) })
}

pub fn study_of(visits: [Visit]) -> Frozen<Study> {
  var text = "", at = 1_799_000_000
  for visit in visits {
    at += visit.wait
    text.add("{at},den motion,on\n{at + 40},den motion,off\n{at + 45},den lux,{visit.lux}\n")
  }

  night_hours = NightHours { from: 23 * hour, to: 7 * hour }
  Frozen.of(Study(read_log(text, _ => 0).sensors, assumed_setting, night_hours, it => it))
}

pub fn room_after(den: Frozen<Study>, answers: [Answer]) -> Room {
  var verdicts = List<Verdict>()
  for i, answer in answers { set_answer(edit verdicts, den.questions[i].at, answer) }
  Room("Den", den, verdicts, it => it)
}

test "a year of visits is asked about in this order" {
  set_time_limit(120s)
  year = study_of(year_of_visits())
  var verdicts = List<Verdict>(), asked = List<Text>()
  for answer in [Answer.on, :off, :on, :skipped, :off, :off, :off, :off, :off, :off] {
    at = Room("Den", year, verdicts, it => it).queue.waiting[0].at
    set_answer(edit verdicts, at, answer)
    moment = Moment.checked_from_ms(at * 1000) else panic("it's in 2027")
    asked.push("{moment}".first_bytes(16))
  }

  expect asked == [
    "2027-12-23T20:31", "2027-12-23T00:07", "2027-12-23T20:41", "2027-12-20T06:41",
    "2027-12-17T03:34", "2027-12-23T20:54", "2027-11-30T06:19", "2027-12-23T20:46",
    "2027-12-19T05:39", "2027-12-23T21:27",
  ]
}
