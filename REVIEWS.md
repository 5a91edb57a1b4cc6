# Reviews

## 2027-01-08, at 4af9f8e

Three bugs, all in reading a log's lines. None was found in the rules that come after that.

**Tried,** on the built page in Chromium:

- 300 drawn rooms, against a second-by-second model written for this review. They had doors, second
  sensors, gaps, night hours, odd settings in use and six zones, four across a change of the clocks.
  The settings, extra lit time, cut-outs and counts of broken and unchecked verdicts all agreed,
  apart from five rooms that ended with only skips, and rightly showed none.
- About 30 odd lines, a log pasted twice, overlapping files, two tabs, reloading, renaming a room and
  back, keys behind a dialog, bad settings, and replacing the sample.
- A year of logs (104,000 lines) and a week with a brightness every 2 s (303,000). No step took over
  2 s.

### Bugs

The zone is UTC, and verdicts are given under Replay.

**1. A line with its value missing is said to start a gap, but that time counts as an empty room.**
Paste this, and say yes at 20:00. Line 4 as `2027-01-05 19:10:00, den, motion` does the same.

    2027-01-05 17:00 den motion off
    2027-01-05 19:00 den motion on
    2027-01-05 19:01 den motion off
    2027-01-05 19:10 den motion
    2027-01-05 20:30 den motion off
    2027-01-05 22:00 den motion off

- Right: the form says "Line 4 has a value that can't be read, so it starts a gap", and SPEC.md says
  that a gap is never an empty room. So `den motion` has a gap of 1 h 20 min, and the yes is
  unchecked, as it is when line 4 ends in `???`.
- Seen: `den motion` has "Gaps: None", and there's a new, unused sensor, `den`. Results list the yes
  as broken: "No setting satisfies this. The sensor had seen nobody for too long, so try moving it."
  They give 17 min a day and "never" goes out, with no word of a gap.

**2. With the unit in its own cell, one "unavailable" or "12,5" makes the whole room unusable.**
Paste this, and say yes at 19:00. Then try `12,5`, or an empty cell, in place of `unavailable`.

    2027-01-05 17:00;den motion;off
    2027-01-05 19:00;den motion;on
    2027-01-05 19:01;den motion;off
    2027-01-05 21:00;den motion;off
    2027-01-05 17:00;den lux;300;lx
    2027-01-05 18:00;den lux;300;lx
    2027-01-05 18:50;den lux;unavailable;lx
    2027-01-05 19:30;den lux;12;lx
    2027-01-05 21:00;den lux;12;lx

- Right: `den lux` has a gap of 40 min, since README.md allows a unit's cell and says that
  "unavailable" starts a gap. It also says that "12,5" is a decimal, so with that there's no gap,
  and 2 min below 40 lux is recommended, as with `12.5`.
- Seen: line 7 is reported, and becomes a second brightness sensor, `den lux unavailable` or
  `den lux 12,5`. "0 min of 4 h can be used", there's "Nothing to ask yet", and no threshold is
  tried. One such line in a week's 2,030 gave "0 min of 168 h". A week with decimal commas gave 239
  sensors. Removing the extra sensor leaves `den lux` with no gap, so 19:00 is "bright, at 300 lux"
  and the advice is 1 min at any brightness.

**3. A decimal comma loses its line, if spaces part the cells or a space comes before its quotes.**
In bug 2's log, make line 7 one of these, and say yes at 19:00.

    2027-01-05 18:50 den lux 12,5
    2027-01-05 18:50, den lux, "12,5"

- Right: 12 lux, and 2 min below 40 lux, as with `2027-01-05 18:50,den lux,"12,5"`. README.md allows
  spaces between cells, asks for quotes only where commas part them, and has a space after each
  comma in its own example. With `1,200` for `12,5`, it says that the line starts a gap.
- Seen: "Line 7 has no time such as 2027-01-05 21:14:00, so it's left out", though it has one. No gap
  starts, with `1,200` either. 19:00 is "bright, at 300 lux", and the advice is 1 min at any
  brightness.

### For the owner to decide

Each of these was seen, could hurt a user, and may be as you want it. README.md didn't name these:

- **Skip erases an answer.** Under Replay, Skip on a moment that has a yes replaces the yes, and so
  can change the advice. Undo brings it back. README.md says that a skip "only takes its question
  out of the queue".
- **A device's other readings can be taken for motion.** Adding `sensor.den_motion_lqi` (its signal
  strength, 200 every 10 min) to a week turned 2 h 4 min a day into "Settled" at 24 h a day. The page
  opened on Questions, with no notice. Logs can correct the kind.
- **Renaming a room leaves its brightness behind.** After four verdicts, typing "Study" as the motion
  sensor's room turned "Not settled yet, below 120 lux" into "Settled, at any brightness". Nothing
  says that `den lux` is now in a room with no light to replay.
- **One file for each room, with the same sensor name in each,** becomes one sensor that can't be
  parted. The later file's lines replace the earlier's of the same second, without a word.
- **An extra cell ends up in the name, unreported.** `21:14:03 +0100 den motion on` is read in the
  device's zone, in a room called "+0100 den". A first column of row numbers makes a sensor of each
  line, and with a month of those, Logs took 20 s to open.

README.md names these as limits:

- **Only a few moments of each kind are asked.** With 14 like evenings, skipping the questions about
  the last four gave "Only skipped moments can decide". That's untrue: a yes under Replay on an
  earlier evening settled the room.
- **One "off" changes a sensor that never says it.** With a 24 h limit, a week went from 1 h 55 min a
  day and 267 cut-outs to 24 h a day and "never", with no notice.
- **Missing lines can count as an empty room.** That's so for an "on" whose time has PM, and for the
  18 hours between two evenings' logs with a 24 h limit. A yes there gets "try moving" the sensor.
- **A brightness sensor that sees the lamp,** and reports in the motion's own second, makes a dark
  room bright, so a yes there gets "at any brightness".
- **A gap in one of two brightness sensors** leaves a no unchecked, though the other shows the dark.
- **`contact: true` is an open door,** so where it means shut, the shutting counts as the activity.
- **When the clocks go back,** motion in the second 01:30 is put an hour early, unless that sensor's
  own times step back.

## 2027-01-08, a second review, at ef6ec5c

Three more bugs. Two are in the queue after a skip, and one is in reading a line. The code is the
same as above, so that review's bugs are still open.

**Tried,** on the built page in Chromium, where the first review didn't look:

- The queue, answered to its end about 280 times, nearly always with skips: on the sample, with and
  without night hours, on 80 drawn weeks with a cat, and on short logs.
- 100 drawn rooms, half with night hours, answered as a hidden setting would, with no skips. Each
  settled within 15 answers, on a setting that lights the same seconds as the hidden one.
- Replay by real keys and clicks, changing an earlier answer, stepping through days in five zones
  (four as their clocks change), the downloaded report, and a phone's width.
- 23 odd files (line endings, encodings, cut short, huge numbers), storage that's full or refused, a
  reload straight after adding or erasing, and a year of eight rooms (978,000 lines).

### Bugs

The zone is UTC.

**1. After a few skips, hundreds of questions that decide nothing come before those that do.**
Press "Try a sample week". In the Study, press Y, S, S, S, S, and then answer as the diary says: yes
for "Too dim to see by", and no otherwise.

- Right: a few more questions. SPEC.md says that the page "presents the moments where those settings
  disagree most", and the screen says that the queue is sorted "by how evenly the leaders split".
  README.md says that a skip "only takes its question out of the queue". With no skips it takes 7.
- Seen: questions 10 to 263 are each "a double check", on which the leaders all agree. The room
  isn't settled meanwhile, and there's no "That's enough questions". Sun Nov 15, 15:53, which splits
  the leaders 8 to 32, only comes as question 264. It settles after 267, on 7 min below 70 lux,
  where with no skips it's 20 min below 120 lux.

**2. One skip soon after the cat's visit keeps a settled room asking until the queue is empty.**
Paste this, and set the longest silence to 24 h. Under Questions, say yes (22:59), skip (02:26), and
then say no (23:28), yes (23:01) and no (23:20).

    2027-01-05 11:15:00, den motion, off
    2027-01-05 20:00:00, den motion, on
    2027-01-05 20:01:00, den motion, off
    2027-01-05 20:09:00, den motion, on
    2027-01-05 20:10:00, den motion, off
    2027-01-05 20:21:59, den motion, on
    2027-01-05 20:23:00, den motion, off
    2027-01-05 20:35:00, den motion, on
    2027-01-05 20:36:00, den motion, off
    2027-01-05 22:50:00, den motion, on
    2027-01-05 22:51:00, den motion, off
    2027-01-05 23:02:00, den motion, on
    2027-01-05 23:03:00, den motion, off
    2027-01-06 02:00:00, den motion, on
    2027-01-06 02:01:00, den motion, off
    2027-01-06 12:00:00, den motion, off

- Right: one more question at most, about the flicker at 02:00, and then "Settled on 15 min".
  README.md has a settled room ask about the flicker, and a skip change nothing but its own
  question. With a no in place of the skip, it's over after 5 questions.
- Seen: the room's button gets its tick, but 37 double checks follow, and 02:00 comes last, as
  question 43. Until then Questions never says "Settled", and has no "That's enough questions".
  In the sample's Hall, one Skip under Replay at Tue Nov 10, 02:50 turns 8 questions into 189.

With a quarter of the questions skipped at random, 4 of the 80 drawn weeks took 30 to 60 questions
by one of these two bugs. The others took 5 to 15.

**3. "not detected" is read as motion, without a word, if spaces part the cells.**
Paste this, and say no at 19:00 under Replay.

    2027-01-05 18:00 den motion detected
    2027-01-05 18:01 den motion not detected
    2027-01-05 19:00 den motion not detected
    2027-01-05 19:05 den motion not detected
    2027-01-05 20:00 den motion detected
    2027-01-05 20:01 den motion not detected

- Right: stillness, as with `clear`, where the no is kept and the light never goes out on anyone. Or
  else the four lines are reported and start gaps, as they do with commas. They say that nothing
  moved, so they can't be activity.
- Seen: no line is reported, and the page opens on Questions. At 19:00 "Something was moving". The
  no is broken, with "The sensor saw activity", and there's a cut-out at 19:02. Logs has a second
  motion sensor, `den motion not`. Six hours with such a line every 10 min gave 5 h 10 min a day as
  set and 30 cut-outs, in place of 56 min and "never".

Two more inputs fail as the first review's bugs do. `2027-01-05 12:00,den lux,5,Lux`, with a
capital, makes a sensor of each value, as in its bug 2. A tab at the end of a line with commas gets
"has no time", and the line is left out, as in its bug 3.

### For the owner to decide

Each of these was seen, could hurt a user, and may be as you want it.

- **Changing an answer by typing its time adds a second answer.** Say no to the sample's first
  question, at 21:51. Under Replay, type 21:51 and say yes. The no stays and wins, and Results say
  of "Light on, Sun Nov 15, 21:51" that no setting satisfies both it and "Light off, Sun Nov 15,
  21:51". They're seconds apart, and no screen shows a moment's seconds.
- **A time past the logs' end is judged as their last second.** Replay opens on the day of the last
  activity. With a log that ends at noon, typing 8:19 PM leaves that in the field, while the card
  says 11:59. A yes is then saved for 11:59, and is broken, with "try moving" the sensor.
- **Each correction to a large home freezes the page.** With a year of eight rooms, one sensor's
  limit or one room's night hours took about 20 s, as did adding the logs and each reload. An
  answer took about a second.
- **A log saved as UTF-16, or as Latin-1 with a name such as "Küche", "isn't a text file".** Nothing
  says to save it as UTF-8, or to paste it.
