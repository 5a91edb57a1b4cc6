import ./moments { Occasion }
import ./sensor { hour }
import ./verdict { Answer }

// Times are in hours. Each letter of `lights` is a setting, which is lit if it's a "y".
fn asked(at: Int, lights: Str, occasion: Occasion = :lull) -> Question {
  Question { at: at * hour, occasion, is_lit: lights.bytes.map(letter => letter == 'y') }
}

// The night has no yes, and staying off isn't its best choice.
fn both_parts(day_lags: [Int], night_lags: [Int]) -> Race {
  Race { day_lags, night_lags, is_off_best: false, has_night_yes: false }
}

fn by_day(day_lags: [Int]) -> Race { both_parts(day_lags, []) }

fn queue_of(questions: [Question], verdicts: [Verdict], race: Race) -> Queue {
  Queue(questions, verdicts, race, is_patchy: false)
}

fn order(queue: Queue) -> List<Int> { queue.waiting.map(question => question.at / hour) }

test "the most even split among the leaders comes first" {
  questions = [asked(1, "ynnn"), asked(2, "yynn"), asked(3, "yyyn"), asked(4, "yyyy", :flicker)]
  expect order(queue_of(questions, [], by_day([0, 0, 0, 0]))) == [2, 3, 1, 4]
  expect order(queue_of(questions, [Verdict { at: 2 * hour, answer: :on }], by_day([0, 0, 1, 1])))
    == [1, 4, 3]
}

test "of two equal splits, the one where someone may be sitting still comes first" {
  expect order(queue_of([asked(2, "yn", :hush), asked(1, "yn")], [], by_day([0, 0]))) == [1, 2]
}

test "a room is settled when its leaders agree, and not by skipping what divides them" {
  questions = [asked(1, "yyn")]
  expect queue_of(questions, [], by_day([0, 0, 0])).stage == :narrowing
  expect queue_of(questions, [], by_day([0, 0, 1])).stage == :settled
  expect queue_of(questions, [Verdict { at: hour, answer: :skipped }], by_day([0, 0, 0])).stage
    == :stuck
  expect queue_of([], [], by_day([0, 0, 0])).stage == :nothing_to_ask
}

test "a skip isn't followed by a moment just after it" {
  questions = [Question { ..asked(1, "yynn"), at: hour + minute }, asked(2, "ynnn")]
  expect order(queue_of(questions, [], by_day([0, 0, 0, 0]))) == [1, 2]
  expect order(queue_of(questions, [Verdict { at: hour, answer: :skipped }], by_day([0, 0, 0, 0])))
    == [2, 1]
}

test "a needed question that's near a skip follows the other needed ones, and nothing else" {
  near_skip = Question { ..asked(1, "yynn"), at: hour + minute }
  crowded = Question { ..asked(3, "ynnn"), at: 3 * hour - minute }
  questions = [asked(5, "yyyy"), asked(4, "yyyy", :flicker), asked(3, "ynnn"), crowded, near_skip]
  expect order(queue_of(questions, [Verdict { at: hour, answer: :skipped }], by_day([0, 0, 0, 0])))
    == [3, 2, 1, 4, 5]
}

test "a question that's near a more urgent one of any rank goes to the back of its own" {
  crowded = Question { ..asked(3, "yyyy"), at: 3 * hour + minute }
  questions = [asked(1, "yyyy"), crowded, asked(4, "yyyy")]
  expect order(queue_of(questions, [], by_day([0, 0, 0, 0]))) == [4, 3, 1]
  needed = Question { ..asked(3, "yynn"), at: 3 * hour - minute }
  expect order(queue_of(questions + [needed], [], by_day([0, 0, 0, 0]))) == [2, 4, 1, 3]
}

test "a question is crowded within half an hour of a more urgent one, on either side" {
  (seconds, is_crowded) = each((-1800, false), (-1799, true), (1799, true), (1800, false))
  nearby = Question { ..asked(5, "yynnnn"), at: 5 * hour + seconds }
  urgent = [asked(9, "yyynnn", :hush), asked(5, "yyynnn"), asked(3, "yyynnn"), asked(7, "yyynnn")]
  queue = queue_of([nearby, asked(1, "ynnnnn")] + urgent, [], by_day([0, 0, 0, 0, 0, 0]))
  expect queue.waiting.find(nearby) == (if is_crowded { 5 } else { 4 })
}

test "a flicker is asked about until it's answered or skipped, and has no say in the stage" {
  (others, stage) =
    each<(List<Question>, Stage)>(([asked(1, "yyn")], :settled), ([], :nothing_to_ask))
  questions = others + [asked(2, "yyy", :flicker)]
  unasked = queue_of(questions, [], by_day([0, 0, 1]))
  expect unasked.stage == stage and unasked.is_asking() and order(unasked)[0] == 2
  answer = each(Answer.off, Answer.skipped)
  answered = queue_of(questions, [Verdict { at: 2 * hour, answer }], by_day([0, 0, 1]))
  expect answered.stage == stage and not answered.is_asking()
}

// The last letter is for staying off.
fn at_night(at: Int, lights: Str, confirms_off: Bool = false) -> Question {
  Question { ..asked(at, lights), part: :night, confirms_off }
}

test "a moment is judged by the leaders of its own part, and staying off is one of them" {
  questions = [asked(1, "ynn"), at_night(2, "yynn"), at_night(3, "yyyn")]
  expect order(queue_of(questions, [], both_parts([0, 0, 0], [0, 0, 0, 0]))) == [2, 3, 1]
  (day_lags, night_lags, stage) = each<(List<Int>, List<Int>, Stage)>(
    ([0, 0, 1], [0, 0, 1, 1], :narrowing),
    ([1, 0, 0], [0, 0, 1, 0], :narrowing),
    ([1, 0, 0], [0, 0, 1, 1], :settled),
  )

  expect queue_of(questions, [], both_parts(day_lags, night_lags)).stage == stage
}

test "staying off takes one more yes or no, which a skip isn't" {
  questions = [at_night(1, "yyn"), at_night(2, "yyn"), at_night(3, "yyn", confirms_off: true)]
  expect order(queue_of(questions, [], both_parts([0, 0], [0, 0, 0]))) == [2, 1, 3]
  race = Race { ..both_parts([0, 0], [1, 1, 0]), is_off_best: true }
  first = Verdict { at: 2 * hour, answer: :off }
  unconfirmed = queue_of(questions, [first], race)
  expect unconfirmed.stage == :narrowing and order(unconfirmed) == [3, 1]
  expect order(
    queue_of(questions, [first, Verdict { at: 3 * hour + minute, answer: :skipped }], race)
  ) == [3, 1]
  (answer, is_patchy, stage) = each<(Answer, Bool, Stage)>(
    (:skipped, false, :stuck),
    (:off, false, :settled),
    (:off, true, :unsure),
  )

  expect Queue(questions, [first, Verdict { at: 3 * hour, answer }], race, is_patchy).stage == stage
}

test "after a yes at night, a moment that lights every leading setting is neither asked nor missed" {
  lit = [at_night(1, "yynn"), Question { ..at_night(2, "yyyn"), occasion: :flicker }]
  race = Race { ..both_parts([0], [0, 0, 1, 0]), has_night_yes: true }
  skips = each<List<Verdict>>([], [Verdict { at: hour, answer: :skipped }])
  settled = queue_of(lit, skips, race)
  expect settled.stage == :settled and settled.waiting.is_empty() and not settled.is_asking()
  divided = queue_of(lit + [at_night(3, "ynyn"), at_night(4, "nnyn"), asked(5, "y")], skips, race)
  expect divided.stage == :narrowing and order(divided) == [3, 4, 5]
}

test "it's asked if the night has no yes, or stays off in spite of one" {
  race = each(both_parts([0], [0, 0, 0]), Race {
    day_lags: [0],
    night_lags: [1, 1, 0],
    is_off_best: true,
    has_night_yes: true,
  })

  expect order(queue_of([at_night(1, "yyn")], [], race)) == [1]
}

// Moments are ten minutes apart, so that many are near each other, or near a skip.
type Lag = Int where 0 <= it <= 2
data Drawn { occasion: Occasion, is_lit: [Bool; 3], is_night: Bool, answer: Answer? }

data Round {
  moments: List<Drawn>,
  confirming: u8,
  day_lags: [Lag; 3],
  night_lags: [Lag; 3],
  is_off_best: Bool,
  has_night_yes: Bool,
}

fn Round.questions(self) -> List<Question> {
  List.filled_by(@moments.size, i => Question {
    at: i * 10 * minute,
    occasion: @moments[i].occasion,
    is_lit: copy @moments[i].is_lit[..],
    part: if @moments[i].is_night { :night } else { :day },
    confirms_off: @moments[i].is_night and i == Int(@confirming) % @moments.size,
  })
}

fn Round.verdicts(self) -> List<Verdict> {
  @questions().filter_map(it => Verdict { at: it.at, answer: try @moments[it.at / 600].answer })
}

fn Round.race(self) -> Race {
  Race {
    day_lags: @day_lags.map(lag => Int(lag)),
    night_lags: @night_lags.map(lag => Int(lag)),
    is_off_best: @is_off_best,
    has_night_yes: @has_night_yes,
  }
}

test "with no skips, the next question is the most urgent of all" (round: Round) {
  (verdicts, race) = (round.verdicts().filter(it => it.answer != :skipped), round.race())
  waiting = queue_of(round.questions(), verdicts, race).waiting
  expect waiting.first() == waiting.min_by(it => urgency(it, race))
}
