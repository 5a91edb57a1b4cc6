import ./moments { Occasion }
import ./sensor { hour }
import ./verdict { Answer }

// Times are in hours. Each letter of `lights` is a setting, which is lit if it's a "y".
fn asked(at: Int, lights: Str, occasion: Occasion = :lull) -> Question {
  Question { at: at * hour, occasion, is_lit: lights.bytes.map(letter => letter == 'y') }
}

fn order(queue: Queue) -> List<Int> { queue.waiting.map(question => question.at / hour) }

test "the most even split among the leaders comes first" {
  questions = [asked(1, "ynnn"), asked(2, "yynn"), asked(3, "yyyn"), asked(4, "yyyy", :stray)]
  expect order(Queue(questions, [], [0, 0, 0, 0])) == [2, 3, 1, 4]
  expect order(Queue(questions, [Verdict { at: 2 * hour, answer: :on }], [0, 0, 1, 1])) == [1, 4, 3]
}

test "of two equal splits, the one where someone may be sitting still comes first" {
  expect order(Queue([asked(2, "yn", :hush), asked(1, "yn")], [], [0, 0])) == [1, 2]
}

test "a room is settled when its leaders agree, and not by skipping what divides them" {
  questions = [asked(1, "yyn")]
  expect Queue(questions, [], [0, 0, 0]).stage == :narrowing
  expect Queue(questions, [], [0, 0, 1]).stage == :settled
  expect Queue(questions, [Verdict { at: hour, answer: :skipped }], [0, 0, 0]).stage == :stuck
  expect Queue([], [], [0, 0, 0]).stage == :nothing_to_ask
}

test "a skip isn't followed by a moment just after it" {
  questions = [Question { ..asked(1, "yynn"), at: hour + minute }, asked(2, "ynnn")]
  expect order(Queue(questions, [], [0, 0, 0, 0])) == [1, 2]
  expect order(Queue(questions, [Verdict { at: hour, answer: :skipped }], [0, 0, 0, 0])) == [2, 1]
}

test "a stray is asked about until it's answered or skipped, and has no say in the stage" {
  (others, stage) =
    each<(List<Question>, Stage)>(([asked(1, "yyn")], :settled), ([], :nothing_to_ask))
  questions = others + [asked(2, "yyy", :stray)]
  unasked = Queue(questions, [], [0, 0, 1])
  expect unasked.stage == stage and unasked.is_asking() and order(unasked)[0] == 2
  answer = each(Answer.off, Answer.skipped)
  answered = Queue(questions, [Verdict { at: 2 * hour, answer }], [0, 0, 1])
  expect answered.stage == stage and not answered.is_asking()
}
