// A room's night hours, and which seconds they make night.
import json { Json }
import ./sensor { Span, add_span, day }

// A room with no night hours is all day.
pub table Part | label: Str {
  day          | "Day"
  night        | "Night"
}

// Seconds since midnight, on the wall clock.
pub type TimeOfDay = Int where 0 <= it < day

pub data NightHours { from: TimeOfDay, to: TimeOfDay } where from != to
pub NightHours is Json

// Whether it's night when the wall clock shows this.
pub fn NightHours.has(self, wall: Int) -> Bool {
  spec shown = wall.floor_mod(day)
  claim result == (if @from < @to { @from <= shown < @to } else { @from <= shown or shown < @to })

  (wall - @from).floor_mod(day) < (@to - @from).floor_mod(day)
}

// How long the wall clock has to run until night next begins or ends.
fn NightHours.wait_for_switch(self, wall: Int) -> Int {
  switch = if @has(wall) { @to } else { @from }
  (switch - wall).floor_mod(day)
}

// The seconds that are night, so that the rules need no clock.
pub type Nights { pub readonly spans: List<Span> = [] }
  claim every span in @spans { span.from < span.to }
  claim every j in 0..@spans.size {
    every i in 0..j { @spans[i].to <= @spans[j].from }
  }

pub const no_nights = Nights {}

// It only finds those within some windows, which have to be in order, since a room's logs may be
// centuries apart.
pub fn Nights.new(hours: NightHours?, windows: [Span], on_wall: fn(Int) -> Int) -> Nights {
  claim if hours is none { result == no_nights }

  night = hours else return no_nights
  var nights = no_nights
  for window in windows {
    var from = window.from
    while from < window.to {
      wall = on_wall(from)
      switch = min(from + night.wait_for_switch(wall), window.to)
      to = end_of_offset(from, switch, on_wall)
      if night.has(wall) { nights.add(from, to) }
      from = to
    }
  }

  nights
}

fn Nights.add(edit self, from: Int, to: Int) {
  require @spans.is_empty() or @spans[@spans.size - 1].to <= from

  add_span(edit @spans, from, to)
}

// When the clocks next change, or `end` if that's sooner. It's at most a day away, and no clocks
// change twice in a day.
fn end_of_offset(from: Int, end: Int, on_wall: fn(Int) -> Int) -> Int {
  offset = on_wall(from) - from
  if on_wall(end - 1) - (end - 1) == offset { return end }
  var same = from, changed = end - 1
  while changed - same > 1 {
    middle = (same + changed) / 2
    if on_wall(middle) - middle == offset { same = middle } else { changed = middle }
  }

  changed
}

pub spec fn Nights.has(self, at: Int) -> Bool {
  any span in @spans { span.from <= at < span.to }
}

// The part that a second is in, and when that ends, or `end` if that's sooner.
pub fn Nights.run_from(self, at: Int, end: Int) -> (Part, Int) {
  claim (result.0 == :night) == @has(at)
  claim if at < end { at < result.1 <= end }
  claim every second in at..result.1 { @has(second) == @has(at) }

  next = @spans.get(@spans.partition_point(span => span.to <= at)) else return (:day, end)
  if at < next.from { (:day, min(next.from, end)) } else { (:night, min(next.to, end)) }
}

pub fn Nights.part_at(self, at: Int) -> Part {
  claim (result == :night) == @has(at)

  @run_from(at, at).0
}

pub spec fn Nights.count_between(self, from: Int, to: Int) -> Int {
  range_list(from, to).count(at => @has(at))
}

// How many of the seconds from one time up to another are night. Most spans end within the `run`
// that they start in, which a caller with many of them can look up once.
pub fn Nights.seconds_between(self, from: Int, to: Int, run: (Part, Int)) -> Int {
  proved require from <= to
  proved require every second in from..run.1 { @has(second) == (run.0 == :night) }
  claim result == @count_between(from, to)
  claim 0 <= result <= max(to - from, 0)

  if to <= run.1 {
    return if run.0 == :night { to - from } else { 0 }
  }

  var at = from, total = 0
  while at < to {
    (part, end) = @run_from(at, to)
    if part == :night { total += end - at }
    at = end
  }

  total
}
