// Draws a window of a room's logs as lanes. In each lane, x is the seconds since the window began.
import ./clock
import ./home
import ./nav
import ./night { Nights }
import ./room { Room }
import ./sensor { Span, hour, minute }
import ./timeline { Timeline }
import ./traces { Trace }
import ./words

// Only a replay shows the recommended setting, which would sway the answer to a question.
pub view Chart(room: Room, window: Span, at: Int, is_replay: Bool) {
  timeline = room.study.timeline
  in_use = room.study.costs.current().setting
  nights = Nights(room.study.night_hours, [window], clock.on_wall)

  <figure class="chart" aria-label="The logs from {clock.date_and_time(window.from)}">
    <figcaption class="keys">
      <span class="key-unknown">"Unknown"</span>
      if room.study.night_hours is some(hours) {
        <span class="key-night">"Night, {words.night_hours(hours)}"</span>
      }
      if in_use.threshold is some(lux) {
        <span class="key-threshold">"Threshold in use, {lux} lux"</span>
      }
    </figcaption>
    <Lane label="Activity" window={window} at={at} class="activity">
      <Bars lane={traces.activity(timeline, window)} window={window}/>
    </Lane>
    <DoorLane room={room.name} window={window} at={at}/>
    if home.rooms.size > 1 {
      <Lane label="Other rooms" window={window} at={at} class="elsewhere">
        for other in home.rooms if other.name != room.name {
          <Bars lane={traces.activity(other.study.timeline, window)} window={window}/>
        }
      </Lane>
    }
    <BrightnessLane timeline={timeline} threshold={in_use.threshold} window={window} at={at}/>
    <Lane label="Light, as set" window={window} at={at} class="as-set">
      <Bars lane={traces.light(timeline, in_use, window)} window={window}/>
    </Lane>
    if is_replay and room.verdict_count() > 0 {
      <Lane label="Recommended" window={window} at={at} class="advised">
        <Bars
          lane={traces.light_by_part(timeline, room.mode(:day), room.mode(:night), nights, window)}
          window={window}
        />
      </Lane>
    }
    <NightShade nights={nights} window={window}/>
    if is_replay {
      <div
        class="picker"
        role="presentation"
        on.click={nav.pick(room, time_at(event.x / event.width, window))}
      ></div>
    }
    <Ticks window={window}/>
  </figure>
}

fn time_at(share: F64, window: Span) -> Int {
  length = window.to - window.from
  window.from + (share * F64(length)).to_int_clamped(0, length - 1)
}

view Lane(label: Str, window: Span, at: Int, children: view(), ...svg) {
  <span class="lane-label">{label}</span>
  <svg viewBox="0 0 {window.to - window.from} 1" preserveAspectRatio="none" aria-hidden="true" ...>
    children()
    <line class="now" x1={at - window.from} x2={at - window.from} y1="0" y2="1"/>
  </svg>
}

view Bars(lane: Trace, window: Span) {
  for gap in lane.gaps key gap.from {
    <rect class="gap" x={gap.from - window.from} width={gap.to - gap.from} height="1"/>
  }
  for mark in lane.marks key mark.from {
    <rect
      class="mark"
      x={mark.from - window.from}
      width={mark.to - mark.from}
      y="0.18"
      height="0.64"
    />
  }
}

// It lies over all the lanes.
view NightShade(nights: Nights, window: Span) {
  <div class="nights">
    <svg viewBox="0 0 {window.to - window.from} 1" preserveAspectRatio="none" aria-hidden="true">
      for span in nights.spans key span.from {
        <rect class="night" x={span.from - window.from} width={span.to - span.from} height="1"/>
      }
    </svg>
  </div>
}

view DoorLane(room: Str, window: Span, at: Int) {
  live doors = home.sensors.filter(sensor => sensor.room == room and sensor.kind == :door)

  if @doors.is_empty() { return }
  <Lane label="Door opens" window={window} at={at} class="door">
    for door in @doors key door.name {
      <Bars lane={traces.openings(door, window)} window={window}/>
    }
  </Lane>
}

view BrightnessLane(timeline: Timeline, threshold: Int?, window: Span, at: Int) {
  // The top of the lane is full daylight, unless the threshold needs more room.
  top = max(400.0, 2.0 * F64(threshold else 0))

  <div class="scaled">
    <Lane label="Brightness, in lux" window={window} at={at} class="brightness">
      <Bars
        lane={Trace { marks: [], gaps: traces.brightness_gaps(timeline, window) }}
        window={window}
      />
      for stretch in timeline.within(window) key stretch.from {
        height = height_of(stretch.lux else continue, top)
        <rect
          class="level"
          x={stretch.from - window.from}
          width={stretch.to - stretch.from}
          y={1.0 - height}
          height={height}
        />
      }
      if threshold is some(lux) {
        y = 1.0 - height_of(lux, top)
        <line class="threshold" x1="0" x2={window.to - window.from} y1={y} y2={y}/>
      }
    </Lane>
    <div class="scale" aria-hidden="true">
      for lux in [1, 10, 100, 1000] if F64(lux) <= top {
        <span style.bottom="{100.0 * height_of(lux, top)}%">"{lux}"</span>
      }
    </div>
  </div>
}

// The eye sees brightness by its logarithm. Darkness still gets a sliver, to tell it from a gap.
fn height_of(lux: Int, top: F64) -> F64 { 0.08 + 0.92 * min(F64(max(lux, 1)).ln() / top.ln(), 1.0) }

view Ticks(window: Span) {
  length = window.to - window.from
  interval = if length > 6 * hour { 4 * hour } else { 30 * minute }

  <div class="ticks">
    for at in clock.round_times(window, interval) {
      <span style.left="{100.0 * F64(at - window.from) / F64(length)}%">
        {clock.time_of_day(at)}
      </span>
    }
  </div>
}
