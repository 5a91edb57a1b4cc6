# Reviews

## 2027-01-08, at 4af9f8e

Three bugs, all in reading a log's lines. None was found in the rules that come after that.

**Tried,** on the built page in Chromium:

- 300 drawn rooms, against a second-by-second model written for this review. They had doors, second
  sensors, gaps, night hours, odd settings in use and six zones, four across a change of the clocks.
  The settings, extra lit time, cut-outs and counts of broken and unchecked verdicts all agreed,
  apart from five rooms that ended with only skips, and rightly showed none.
- About 30 odd lines, a log pasted twice, overlapping files, two tabs, reloading, renaming a room and
  back, keys behind a dialog, bad settings, and replacing the sample.
- A year of logs (104,000 lines) and a week with a brightness every 2 s (303,000). No step took over
  2 s.

### Bugs

The zone is UTC, and verdicts are given under Replay.

**1. A line with its value missing is said to start a gap, but that time counts as an empty room.**
Paste this, and say yes at 20:00. Line 4 as `2027-01-05 19:10:00, den, motion` does the same.

    2027-01-05 17:00 den motion off
    2027-01-05 19:00 den motion on
    2027-01-05 19:01 den motion off
    2027-01-05 19:10 den motion
    2027-01-05 20:30 den motion off
    2027-01-05 22:00 den motion off

- Right: the form says "Line 4 has a value that can't be read, so it starts a gap", and SPEC.md says
  that a gap is never an empty room. So `den motion` has a gap of 1 h 20 min, and the yes is
  unchecked, as it is when line 4 ends in `???`.
- Seen: `den motion` has "Gaps: None", and there's a new, unused sensor, `den`. Results list the yes
  as broken: "No setting satisfies this. The sensor had seen nobody for too long, so try moving it."
  They give 17 min a day and "never" goes out, with no word of a gap.

**2. With the unit in its own cell, one "unavailable" or "12,5" makes the whole room unusable.**
Paste this, and say yes at 19:00. Then try `12,5`, or an empty cell, in place of `unavailable`.

    2027-01-05 17:00;den motion;off
    2027-01-05 19:00;den motion;on
    2027-01-05 19:01;den motion;off
    2027-01-05 21:00;den motion;off
    2027-01-05 17:00;den lux;300;lx
    2027-01-05 18:00;den lux;300;lx
    2027-01-05 18:50;den lux;unavailable;lx
    2027-01-05 19:30;den lux;12;lx
    2027-01-05 21:00;den lux;12;lx

- Right: `den lux` has a gap of 40 min, since README.md allows a unit's cell and says that
  "unavailable" starts a gap. It also says that "12,5" is a decimal, so with that there's no gap,
  and 2 min below 40 lux is recommended, as with `12.5`.
- Seen: line 7 is reported, and becomes a second brightness sensor, `den lux unavailable` or
  `den lux 12,5`. "0 min of 4 h can be used", there's "Nothing to ask yet", and no threshold is
  tried. One such line in a week's 2,030 gave "0 min of 168 h". A week with decimal commas gave 239
  sensors. Removing the extra sensor leaves `den lux` with no gap, so 19:00 is "bright, at 300 lux"
  and the advice is 1 min at any brightness.

**3. A decimal comma loses its line, if spaces part the cells or a space comes before its quotes.**
In bug 2's log, make line 7 one of these, and say yes at 19:00.

    2027-01-05 18:50 den lux 12,5
    2027-01-05 18:50, den lux, "12,5"

- Right: 12 lux, and 2 min below 40 lux, as with `2027-01-05 18:50,den lux,"12,5"`. README.md allows
  spaces between cells, asks for quotes only where commas part them, and has a space after each
  comma in its own example. With `1,200` for `12,5`, it says that the line starts a gap.
- Seen: "Line 7 has no time such as 2027-01-05 21:14:00, so it's left out", though it has one. No gap
  starts, with `1,200` either. 19:00 is "bright, at 300 lux", and the advice is 1 min at any
  brightness.

### For the owner to decide

Each of these was seen, could hurt a user, and may be as you want it. README.md didn't name these:

- **Skip erases an answer.** Under Replay, Skip on a moment that has a yes replaces the yes, and so
  can change the advice. Undo brings it back. README.md says that a skip "only takes its question
  out of the queue".
- **A device's other readings can be taken for motion.** Adding `sensor.den_motion_lqi` (its signal
  strength, 200 every 10 min) to a week turned 2 h 4 min a day into "Settled" at 24 h a day. The page
  opened on Questions, with no notice. Logs can correct the kind.
- **Renaming a room leaves its brightness behind.** After four verdicts, typing "Study" as the motion
  sensor's room turned "Not settled yet, below 120 lux" into "Settled, at any brightness". Nothing
  says that `den lux` is now in a room with no light to replay.
- **One file for each room, with the same sensor name in each,** becomes one sensor that can't be
  parted. The later file's lines replace the earlier's of the same second, without a word.
- **An extra cell ends up in the name, unreported.** `21:14:03 +0100 den motion on` is read in the
  device's zone, in a room called "+0100 den". A first column of row numbers makes a sensor of each
  line, and with a month of those, Logs took 20 s to open.

README.md names these as limits:

- **Only a few moments of each kind are asked.** With 14 like evenings, skipping the questions about
  the last four gave "Only skipped moments can decide". That's untrue: a yes under Replay on an
  earlier evening settled the room.
- **One "off" changes a sensor that never says it.** With a 24 h limit, a week went from 1 h 55 min a
  day and 267 cut-outs to 24 h a day and "never", with no notice.
- **Missing lines can count as an empty room.** That's so for an "on" whose time has PM, and for the
  18 hours between two evenings' logs with a 24 h limit. A yes there gets "try moving" the sensor.
- **A brightness sensor that sees the lamp,** and reports in the motion's own second, makes a dark
  room bright, so a yes there gets "at any brightness".
- **A gap in one of two brightness sensors** leaves a no unchecked, though the other shows the dark.
- **`contact: true` is an open door,** so where it means shut, the shutting counts as the activity.
- **When the clocks go back,** motion in the second 01:30 is put an hour early, unless that sensor's
  own times step back.
