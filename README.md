# Was the Light Right

Automatic lights go out while you read, and come on for the cat. This page replays your sensor logs
under a grid of motion timeouts and darkness thresholds, asks about the moments where those
disagree most, and recommends a setting for each room. It has no server, and keeps everything in
your browser. It's written in Stet, whose pages are experimental.

    stet run --watch    # serves it at http://127.0.0.1:8080
    stet test           # needs Node 22.15 or later, and Chromium
    stet release        # writes the site to site/dist

## Using it

Press **Try a sample week**, which comes with its owner's diary, or paste or drop your own logs.

- **Questions.** Say whether the light should have been on, by the buttons or with Y, N and S.
  Ctrl+Z undoes. A room of the sample settles in seven or eight answers.
- **Replay.** See a whole day under the old setting and the new, and judge any moment of it.
- **Results.** Get each room's setting, its extra lit time, and the wishes that it can't grant. Say
  what the light is set to now, or the page assumes 2 minutes and 40 lux.
- **Logs.** Correct a sensor's room or kind, and say how long it may be silent.

If too little of a room's logs can be used, Questions, Results, Logs and the report say how much, and
name the sensors that have gaps. First logs with such a *patchy* room open on Logs, and the total
leaves the room out. If a longest silence of 24 h would close one of those gaps, even in part, the
notice has the button **These sensors only report changes**. It raises each shorter limit of the
room's sensors in use to 24 h, and Logs can put them back. No limit is ever raised unasked.

A line needs a time, a sensor and a value, with commas, semicolons, tabs or spaces between them.

    2027-01-05 21:14:03, study, motion, on
    binary_sensor.study_door,off,2027-01-05T21:15:00.000Z
    1799183760 study lux 12.5

Times are ISO 8601, or Unix seconds or milliseconds. One with no offset is in the device's zone.

## How it decides

- The light comes on at motion, or when a door opens, if the room is below the threshold. Further
  activity keeps it on at any brightness, and it goes off one timeout after the last.
- The grid has ten timeouts from 1 to 45 minutes, seven thresholds from 5 to 200 lux and "any
  brightness". The setting in use adds its own row and column. With no brightness log, only the
  timeouts are tried.
- A gap is the time before a sensor's first line, after its last, after a value that's unavailable
  or unreadable, or in a silence of over 2 hours (24 for a door), unless you choose another limit.
  Logs counts a sensor's gaps from its room's first line to the last, and gaps that touch are one.
  A sensor that isn't used is no part of its room.
- A verdict that a gap leaves in doubt is neither kept nor broken, and is listed as unchecked.
- A tie goes to the setting with the fewest unchecked verdicts, then to the one in use, then to the
  one that burns least, and then to the one that changes least.
- Lit time is per 24 hours of logs, leaving out each gap and the doubt that follows it.
- A room is *patchy* when its lit time is measured over less than three quarters of its logged time.
  It still gets questions and a recommendation, but it's never called settled, and gets no hours a
  day. Hours can still run high above three quarters, if the gaps are mostly when the room is empty,
  as when a sensor that only reports changes has too short a limit.
- Logged time runs from the room's first line to its last, less any gap of over 24 hours in which
  none of its sensors has a line. A silence that all their limits allow isn't a gap, so it stays in.
- Brightness is taken as it was logged. If a sensor can see the lamp, the replay sees that too.

## Its rules

**Proved,** for all logs and verdicts:

- The recommended setting breaks no more verdicts than any other in the grid, and the list of those
  that it breaks has all of them and no others (`advise`). A single wish is called impossible just
  when every setting in the grid breaks it (`Advice.reason_for`).
- Skipped moments count for nothing: they change neither the recommendation, its lists nor any
  setting's score (`skips_count_for_nothing`).
- A gap is never treated as an empty room. A room is only called still while every one of its
  motion sensors vouches for that and no door has a gap (`Timeline.new`). When a verdict is judged,
  the light is only called on or off if it would have been so whatever happened in the gaps
  (`light_at`, against the second-by-second definition in truth.stet).
- A patchy room is never settled (`Room`) and gets no hours a day, while any other room gets them if
  some of its time can be used (`Costs.minutes_a_day`). However the light burned in the logged time
  that's left out, a setting's hours are out by at most 6 h 1 min a day (`hours_are_never_far_out`).
  These rest on the counts of logged, usable and lit time, which are only tested.
- The notice's button changes nothing of a sensor but its limit, and only raises that to 24 h, if
  the sensor is in use (`Sensor.allow_silent_day`). That it keeps to its own room is only tested.

**Only tested:**

- That the replay says "unknown" no more than it must, the lit hours, and the light's lane in the
  chart. These are compared with a slow replay of each second, on generated logs.
- Logged time and each sensor's gaps, which are compared with a count of each hour.
- That the motion, door openings and lux which the replay is given are those in the logs.
- Reading the logs, laying out the grid, choosing and ordering the questions, breaking ties, and
  finding two wishes that clash. Questions come from a few recent moments of each sort, and not
  from every second.
- Saving, and all that the screens and the report show, including that they show the proved list.
  The Home Assistant format was tried on made-up files, and not on a real export.

## The code

In site/src, the rules have no vars or views: `log_line`, `log`, `sensor`, `timeline`, `lamp`,
`truth`, `verdict`, `grid`, `advice`, `moments`, `queue`, `room` and `traces`. The state is in
`home`, `answers` and `nav`. The rest is wording, the sample and the views.

It uses Stet's look, icons, tabs, dialog, toasts, tooltips, shortcuts, uploads, data_table and undo.
It leaves three parts that might have fit. The grid of bulbs isn't a data_table, since it's a
picture with nothing to sort. The chart isn't zoomable, which would stretch its labels, and has a
close-up below it instead. The paste box isn't a code_view field, since logs have no syntax to color.
