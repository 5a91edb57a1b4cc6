// Finds the moments of a room's logs that are worth asking about.
import ./extremes { light_between_extremes }
import ./grid { Costs }
import ./lamp { Timeout, light_at }
import ./sensor { Span, minute }
import ./timeline { Timeline, spans_where }

// Moments that are alike tell the settings apart in the same way, so a few of each will do.
const most_alike = 4

const longest_stray = 2 * minute
const quiet_around_stray = 30 * minute

// In a `lull` the activity came back within the longest timeout, and in a `hush` it didn't. A
// `stray` is a lone flicker of activity that lights every setting, as a cat's would.
pub type Occasion = movement | lull | hush | stray

// `is_lit` has an entry for each setting of the grid.
pub data Question { key at: Int, occasion: Occasion, is_lit: List<Bool> }

// `timeouts_past` is how many of the grid's timeouts have run out since the last activity.
data Candidate { at: Int, occasion: Occasion, timeouts_past: Int = 0 }

// Whether a question is outside the gaps, and has each setting's light just as it surely was.
spec fn is_fair(question: Question, timeline: Timeline, costs: Costs) -> Bool {
  (any stretch in timeline.stretches {
    stretch.from <= question.at < stretch.to and not stretch.has_gap
  })
    and question.is_lit.size == costs.grid.size
    and every i, choice in costs.grid {
      light_between_extremes(timeline, choice.setting, question.at)
        == (if question.is_lit[i] { :on } else { :off })
    }
}

pub fn find_questions(timeline: Timeline, costs: Costs) -> List<Question> {
  claim every question in result { is_fair(question, timeline, costs) }

  end = timeline.extent()?.to else return []
  bursts = spans_where(timeline.stretches, stretch => stretch.activity == :active)
  timeouts = costs.timeouts()
  var questions = List<Question>(), found = Map<(Occasion, Int, Int), Int>()

  // The latest moments are taken first, since they're the easiest to remember.
  for i, burst in reverse bursts {
    lux = timeline.stretch_at(burst.from)?.lux
    darkness = costs.grid.count(choice => choice.setting.is_surely_dark(lux))
    for candidate in candidates_after(burst, bursts.get(i + 1)?.from else end, timeouts) {
      edit alike = found.get_or_insert((candidate.occasion, candidate.timeouts_past, darkness), 0)
      if alike == most_alike { continue }
      question = question_for(candidate, timeline, costs) else continue
      alike += 1
      if question.is_lit.has(true) and question.is_lit.has(false) { questions.push(question) }
    }
  }

  if loneliest_stray(bursts, timeline, costs) is some(stray) { questions.push(stray) }
  questions
}

// The start of a burst, and a moment between each two timeouts of the pause that follows it.
fn candidates_after(burst: Span, pause_end: Int, timeouts: [Timeout]) -> List<Candidate> {
  pause = pause_end - burst.to
  occasion: Occasion = if timeouts.any(timeout => pause < timeout) { :lull } else { :hush }
  var candidates: List<Candidate> = [Candidate { at: burst.from, occasion: :movement }]
  for past in 1..timeouts.size {
    if pause <= timeouts[past - 1] { break }
    at = burst.to + (timeouts[past - 1] + min(timeouts[past], pause)) / 2
    candidates.push(Candidate { at, occasion, timeouts_past: past })
  }

  candidates
}

// Nobody is asked about a moment in a gap, or one where a gap leaves some setting's light in doubt.
fn question_for(candidate: Candidate, timeline: Timeline, costs: Costs) -> Question? {
  claim if result is some(question) { is_fair(question, timeline, costs) }

  at = candidate.at
  if (try timeline.stretch_at(at)).has_gap { return none }
  lights = costs.grid.map(choice => light_at(timeline, choice.setting, at))
  if lights.has(:unknown) { return none }
  Question { at, occasion: candidate.occasion, is_lit: lights.map(light => light == :on) }
}

fn loneliest_stray(bursts: [Span], timeline: Timeline, costs: Costs) -> Question? {
  claim if result is some(question) { is_fair(question, timeline, costs) }

  var loneliest: Question? = none, longest_quiet = quiet_around_stray
  for burst in bursts {
    at = burst.from
    quiet = min(stillness_at(at - 1, timeline), stillness_at(burst.to, timeline))
    if quiet < longest_quiet or burst.to - at > longest_stray { continue }
    question = question_for(Candidate { at, occasion: :stray }, timeline, costs) else continue
    if question.is_lit.has(false) { continue }
    loneliest = question
    longest_quiet = quiet
  }

  loneliest
}

fn stillness_at(at: Int, timeline: Timeline) -> Int {
  if timeline.stretch_at(at)?.activity != :still { return 0 }
  run = timeline.run_at(at) else return 0
  run.to - run.from
}
