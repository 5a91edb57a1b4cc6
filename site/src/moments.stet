// Finds the moments of a room's logs that are worth asking about.
import ./extremes { light_between_extremes }
import ./grid { Costs }
import ./lamp { Lamp, Light, light_at }
import ./night { Nights, Part }
import ./sensor { Span, add_span, minute }
import ./timeline { Timeline, spans_where }

// Moments that are alike tell the settings apart in the same way, so a few of each will do.
const most_alike = 4

const longest_flicker = 2 * minute
const quiet_around_flicker = 30 * minute

// In a `lull` the activity came back within the longest timeout, and in a `hush` it didn't. A
// `flicker` is a lone moment of activity that lights every setting, as a cat's would.
pub type Occasion = movement | lull | hush | flicker

// `is_lit` has an entry for each choice of the question's part. The one question that
// `confirms_off` needs a yes or a no before the night settles on staying off.
pub data Question {
  key at: Int,
  occasion: Occasion,
  is_lit: List<Bool>,
  part: Part = :day,
  confirms_off: Bool = false,
}

data Candidate { at: Int, occasion: Occasion }

// Whether a question is outside the gaps, and has each choice's light just as it surely was.
pub spec fn is_fair(question: Question, timeline: Timeline, costs: Costs, nights: Nights) -> Bool {
  opaque

  (any stretch in timeline.stretches {
    stretch.from <= question.at < stretch.to and not stretch.has_gap
  })
    and (question.part == :night) == nights.has(question.at)
    and question.is_lit.size == costs.grid.size + Int(question.part == :night)
    and (question.part == :day or not question.is_lit[costs.grid.size])
    and every i, cell in costs.grid {
      light_between_extremes(timeline, cell.setting, question.at)
        == (if question.is_lit[i] { :on } else { :off })
    }
}

pub fn find_questions(timeline: Timeline, costs: Costs, nights: Nights) -> List<Question> {
  claim every question in result { is_fair(question, timeline, costs, nights) }

  longest_timeout = costs.timeouts().max() else panic("the grid has a column")
  var questions = List<Question>()
  disputed = disputes(timeline, costs, nights)
  for _, spans in disputed {
    invariant every question in questions { is_fair(question, timeline, costs, nights) }

    var found = Map<Occasion, Int>()

    // The latest moments are taken first, since they're the easiest to remember.
    for span in reverse spans {
      candidate = candidate_in(span, timeline, longest_timeout)
      edit alike = found.get_or_insert(candidate.occasion, 0)
      if alike == most_alike { continue }
      alike += 1
      questions.push(
        question_for(candidate, timeline, costs, nights) else panic("a dispute is in no doubt")
      )
    }
  }

  if loneliest_flicker(timeline, costs, nights) is some(flicker) {
    // At night it divides the settings from staying off, so it may be there already.
    questions.retain(question => question.at != flicker.at)
    questions.push(flicker)
  }

  if likeliest_rising(timeline, costs, nights, disputed) is some(rising) {
    occasion = questions.first_where(question => question.at == rising.at)?.occasion else :movement
    questions.retain(question => question.at != rising.at)
    confirmation = Question { ..rising, occasion, confirms_off: true }
    prove is_fair(confirmation, timeline, costs, nights)
    questions.push(confirmation)
  }

  questions
}

// Each way in which the lights of a part's choices surely differ, with the spans outside the gaps
// when they do.
fn disputes(timeline: Timeline, costs: Costs, nights: Nights) -> Map<List<Light>, List<Span>> {
  start = timeline.extent()?.from else 0
  var lamps = costs.grid.map(cell => Lamp(cell.setting, start))
  var spans = Map<List<Light>, List<Span>>()
  for stretch in timeline.stretches {
    for i, cell in costs.grid { lamps[i].advance(cell.setting, stretch) }
    if stretch.has_gap { continue }
    var from = stretch.from
    while from < stretch.to {
      (part, to) = nights.run_from(from, next_change(lamps, from, stretch.to))
      lights = with_staying_off(lamps.map(lamp => lamp.light(from)), part)
      if lights.has(:on) and lights.has(:off) and not lights.has(:unknown) {
        add_span(edit spans.get_or_insert(lights, []), from, to)
      }

      from = to
    }
  }

  spans
}

fn with_staying_off(take lights: List<Light>, part: Part) -> List<Light> {
  if part == :night { lights.push(:off) }
  lights
}

// When the next timer runs out, or `end` if that's sooner.
fn next_change(lamps: [Lamp], after: Int, end: Int) -> Int {
  var next = end
  for lamp in lamps {
    if lamp.surely_until > after { next = min(next, lamp.surely_until) }
    if lamp.maybe_until > after { next = min(next, lamp.maybe_until) }
  }

  next
}

// The start of a dispute that begins with activity, or else its middle.
fn candidate_in(span: Span, timeline: Timeline, longest_timeout: Int) -> Candidate {
  if is_active(span.from, timeline) { return Candidate { at: span.from, occasion: :movement } }
  pause = timeline.run_at(span.from) else panic("a dispute is within the logs")
  is_lull = pause.to - pause.from < longest_timeout and is_active(pause.to, timeline)
  Candidate { at: (span.from + span.to) / 2, occasion: if is_lull { :lull } else { :hush } }
}

fn is_active(at: Int, timeline: Timeline) -> Bool { timeline.stretch_at(at)?.activity == :active }

// Nobody is asked about a moment in a gap, or one where a gap leaves some setting's light in doubt.
fn question_for(
  candidate: Candidate,
  timeline: Timeline,
  costs: Costs,
  nights: Nights,
) -> Question? {
  claim if result is some(question) { is_fair(question, timeline, costs, nights) }

  at = candidate.at
  if (try timeline.stretch_at(at)).has_gap { return none }
  part = nights.part_at(at)
  lights = with_staying_off(costs.grid.map(cell => light_at(timeline, cell.setting, at)), part)
  if lights.has(:unknown) { return none }
  Question { at, occasion: candidate.occasion, is_lit: lights.map(light => light == :on), part }
}

fn loneliest_flicker(timeline: Timeline, costs: Costs, nights: Nights) -> Question? {
  claim if result is some(question) { is_fair(question, timeline, costs, nights) }

  var loneliest: Question? = none, longest_quiet = quiet_around_flicker
  for burst in spans_where(timeline.stretches, stretch => stretch.activity == :active) {
    at = burst.from
    quiet = min(stillness_at(at - 1, timeline), stillness_at(burst.to, timeline))
    if quiet < longest_quiet or burst.to - at > longest_flicker { continue }
    lux = timeline.stretch_at(at)?.lux
    if not costs.grid.all(cell => cell.setting.is_surely_dark(lux)) { continue }
    loneliest =
      question_for(Candidate { at, occasion: :flicker }, timeline, costs, nights) else continue
    longest_quiet = quiet
  }

  loneliest
}

// If someone gets up at night, it's likely to be its longest activity. This is the start of that,
// among those that light the setting in use and can be asked about.
fn likeliest_rising(
  timeline: Timeline,
  costs: Costs,
  nights: Nights,
  disputed: Map<List<Light>, List<Span>>,
) -> Question? {
  claim if result is some(question) { is_fair(question, timeline, costs, nights) }

  // At night, any lit moment that can be asked about is in dispute with staying off.
  in_use = costs.grid.find(costs.current()) else panic("the grid has the setting in use")
  var lit = List<Span>()
  for lights, spans in disputed {
    if lights[in_use] == :on {
      lit.extend(spans.filter(it => nights.part_at(it.from) == :night))
    }
  }

  lit.sort_by(span => span.from)
  bursts = spans_where(timeline.stretches, stretch => stretch.activity == :active).filter(burst => {
    lit.get(lit.partition_point(it => it.to <= burst.from)) is some(span)
      and span.from <= burst.from
  })

  longest = try bursts.max_by(burst => (burst.to - burst.from, burst.from))
  question_for(Candidate { at: longest.from, occasion: :movement }, timeline, costs, nights)
    else panic("a dispute is in no doubt")
}

fn stillness_at(at: Int, timeline: Timeline) -> Int {
  if timeline.stretch_at(at)?.activity != :still { return 0 }
  run = timeline.run_at(at) else return 0
  run.to - run.from
}
