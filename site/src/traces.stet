// Works out what each lane of the chart shows within a window of time.
import ./lamp { Mode, lamp_at }
import ./night { Nights }
import ./sensor { Sensor, Span, add_span }
import ./timeline { Timeline, spans_where }

// Whatever is in neither list is known to have been off, or still.
pub data Trace { marks: List<Span>, gaps: List<Span> }

pub fn activity(timeline: Timeline, window: Span) -> Trace {
  stretches = timeline.within(window)
  Trace {
    marks: spans_where(stretches, stretch => stretch.activity == :active),
    gaps: all_but(spans_where(stretches, stretch => stretch.activity != :unknown), window),
  }
}

pub fn openings(door: Sensor, window: Span) -> Trace {
  stretches = Timeline([door]).within(window)
  Trace {
    marks: spans_where(stretches, stretch => stretch.activity == :active),
    gaps: all_but(spans_where(stretches, stretch => not stretch.has_gap), window),
  }
}

pub fn brightness_gaps(timeline: Timeline, window: Span) -> List<Span> {
  all_but(spans_where(timeline.within(window), stretch => stretch.lux is not none), window)
}

pub fn light(timeline: Timeline, mode: Mode, window: Span) -> Trace {
  setting = mode else return Trace { marks: [], gaps: [] }
  stretches = timeline.within(window)
  var lamp = lamp_at(timeline, setting, stretches.first()?.from else window.from)
    else return Trace { marks: [], gaps: [window] }
  var marks = List<Span>(), known = List<Span>()
  for i, stretch in stretches {
    if i > 0 { lamp.advance(setting, stretch) }
    on_until = lamp.surely_until.clamp(stretch.from, stretch.to)
    add_span(edit marks, stretch.from, on_until)
    add_span(edit known, stretch.from, on_until)
    add_span(edit known, max(lamp.maybe_until, on_until), stretch.to)
  }

  Trace { marks, gaps: all_but(known, window) }
}

// Each part is replayed as if its mode had been in force all along, and they change over at once.
pub fn light_by_part(
  timeline: Timeline,
  by_day: Mode,
  by_night: Mode,
  nights: Nights,
  window: Span,
) -> Trace {
  var whole = Trace { marks: [], gaps: [] }, from = window.from
  while from < window.to {
    (part, to) = nights.run_from(from, window.to)
    piece = light(timeline, if part == :day { by_day } else { by_night }, Span { from, to })
    for mark in piece.marks { add_span(edit whole.marks, mark.from, mark.to) }
    for gap in piece.gaps { add_span(edit whole.gaps, gap.from, gap.to) }
    from = to
  }

  whole
}

// The gaps are found from what's known, so that the time beyond the logs is one of them.
fn all_but(known: [Span], window: Span) -> List<Span> {
  var rest = List<Span>(), from = window.from
  for span in known {
    add_span(edit rest, from, span.from)
    from = span.to
  }

  add_span(edit rest, from, window.to)
  rest
}
