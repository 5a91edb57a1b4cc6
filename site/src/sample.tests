import ./lamp { Setting, light_at }
import ./night { NightHours }
import ./room { Room, assumed_setting }
import ./study { Study }
import ./verdict { Answer, Verdict, set_answer }

fn study_of(name: Str, night_hours: NightHours? = none) -> Frozen<Study> {
  log = read_log(log_text(), _ => 0)
  expect log.problems.is_empty()
  Frozen.of(
    Study(log.sensors.filter(sensor => sensor.room == name), assumed_setting, night_hours, at => at)
  )
}

// Answers until the page stops asking.
fn interview(study: Frozen<Study>, wants_light: fn(Int) -> Bool) -> Room {
  var verdicts = List<Verdict>()
  loop {
    so_far = Room("", study, verdicts, at => at)
    if not so_far.queue.is_asking() { return so_far }
    at = so_far.queue.waiting[0].at
    set_answer(edit verdicts, at, if wants_light(at) { :on } else { :off })
  }
}

fn ask_walter(name: Str, night_hours: NightHours? = none) -> Room {
  interview(study_of(name, night_hours), at => diary(name, at)?.wants_light == true)
}

test "a few questions find the setting that someone has in mind" {
  study = study_of("Study")
  wanted = Setting { timeout: each(1, 7, 45) * minute, threshold: each(some(40), some(200), none) }
  settled = interview(study, at => light_at(study.timeline, wanted, at) == :on)
  expect settled.mode(:day) == wanted and settled.verdicts.size <= 9
  expect settled.queue.stage == :settled
}

test "the study's light outlasts Walter's longest stillness, of 19 minutes" {
  expect ask_walter("Study").mode(:day)?.timeout == 20 * minute
}

test "no setting keeps the hall dark for the cat" {
  hall = ask_walter("Hall")
  [cat] = hall.broken() else panic("one verdict is broken")
  expect diary("Hall", cat.at)?.text == "Fast asleep. That was the cat."
  expect hall.advice(:day).reason_for(cat, hall.study.timeline, hall.verdicts) == :impossible
}

test "with night hours, the hall stays off for the cat" {
  hall = ask_walter("Hall", NightHours { from: 23 * hour, to: 7 * hour })
  expect hall.queue.stage == :settled and hall.mode(:night) is none and hall.broken().is_empty()
  expect hall.verdicts.count(verdict => diary("Hall", verdict.at)?.is_cat == true) >= 2
}

test "no room of the sample is patchy" {
  expect not study_of(each("Hall", "Kitchen", "Study")).costs.is_patchy()
}

// Times are seconds into the week.
test "by the diary, each room settles after seven or eight questions, on these figures" {
  (name, found, asked, timeout, threshold, extra) = each<(Text, Int, List<Int>, Int, Int, Int)>(
    ("Study", 314, [488_971, 574_828, 575_877, 593_588, 597_071, 598_730, 599_480], 20, 120, 219),
    ("Kitchen", 261, [460_728, 547_139, 565_915, 586_307, 586_459, 586_838, 586_988], 5, 70, 38),
    (
      "Hall",
      189,
      [96_311, 144_828, 464_361, 551_557, 577_483, 600_136, 600_226, 600_496],
      2,
      20,
      -4,
    ),
  )

  answered = ask_walter(name)
  expect answered.study.questions.size == found
  expect answered.verdicts.map(verdict => verdict.at - start) == asked
  expect answered.mode(:day) == Setting { timeout: timeout * minute, threshold }
  expect answered.extra_minutes() == extra and answered.kept_count() == 7
}

// The seconds into the week that are asked about, in turn. After `first`, the diary answers.
fn moments_asked(name: Str, first: [Answer]) -> List<Int> {
  study = study_of(name)
  var verdicts = List<Verdict>(), asked = List<Int>()
  loop {
    queue = Room("", study, verdicts, at => at).queue
    if not queue.is_asking() { return asked }
    at = queue.waiting[0].at
    by_diary: Answer = if diary(name, at)?.wants_light == true { :on } else { :off }
    set_answer(edit verdicts, at, first.get(asked.size) else by_diary)
    asked.push(at - start)
  }
}

test "by the diary, each room asks in this order" {
  expect moments_asked("Study", [])
    == [597_071, 575_877, 488_971, 574_828, 593_588, 599_480, 598_730]
  expect moments_asked("Kitchen", [])
    == [547_139, 565_915, 460_728, 586_988, 586_459, 586_307, 586_838]
  expect moments_asked("Hall", [])
    == [464_361, 577_483, 551_557, 600_496, 600_226, 144_828, 600_136, 96_311]
}

test "after a yes and four skips, a room asks in this order" {
  first = [Answer.on, :skipped, :skipped, :skipped, :skipped]
  expect moments_asked("Study", first)
    == [597_071, 575_877, 315_891, 313_234, 143_389, 593_588, 574_066, 599_480, 598_730, 575_848]
  expect moments_asked("Hall", first) == [
    464_361, 600_496, 578_173, 552_247, 545_070, 527_990, 33_377, 33_047, 527_720, 292_390, 96_311,
  ]
}

test "the hall's night has no yes, so none of its questions is held back" {
  hall = ask_walter("Hall", NightHours { from: 23 * hour, to: 7 * hour })
  expect hall.verdicts.map(verdict => verdict.at - start) == [
    96_311, 144_828, 464_361, 527_466, 527_570, 527_630, 527_990, 551_557, 577_483, 600_136,
    600_226, 600_496,
  ]
}
