# Was the Light Right

Automatic lights go out while you read, and come on for the cat. This page finds the motion timeout
and the darkness threshold that suit each room. You paste in your sensors' logs, and it asks whether
the light should have been on at a few past moments. It then recommends a setting, and tells you how
much longer the light would burn and which of your wishes it can't grant.

The page has no server, and keeps everything in your browser. It's written in Stet, whose pages are
experimental.

## Run it

You need Stet and Node 22.15 or later. Run this in the project's folder, and open
http://127.0.0.1:8080.

    stet run --watch

## An example

This is one evening in a den. Someone sits still from 19:01 to 19:13, and the cat comes by at 22:00.
Paste it into **Sensor logs**, and press **Add these logs**.

```
2027-01-05 17:15, den motion, off
2027-01-05 19:00, den motion, on
2027-01-05 19:01, den motion, off
2027-01-05 19:13, den motion, on
2027-01-05 19:14, den motion, off
2027-01-05 21:00, den motion, off
2027-01-05 22:00, den motion, on
2027-01-05 22:01, den motion, off
2027-01-06 00:00, den motion, off
2027-01-05 17:15, den lux, 400
2027-01-05 19:00, den lux, 1
2027-01-05 21:00, den lux, 1
2027-01-05 22:30, den lux, 1
2027-01-06 00:00, den lux, 1
```

The page asks "Should the light have been on?" about five moments. Give these answers.

| Moment | Press | Why |
|-|-|-|
| 19:09 | **Yes, on** | Someone was reading. |
| 22:26 | **No, off** | The room was empty. |
| 19:12 | **Yes, on** | They were still reading. |
| 22:18 | **No, off** | The room was empty. |
| 22:00 | **No, off** | That was the cat. |

It now says "Settled on 15 min, below 40 lux". Press **See the results**, and then **Download the
report**, which has the same result as text. Your browser's language may write the date another way.

```
Den: 15 min, below 40 lux
  Compared with: 2 min, below 40 lux
  Extra lit time: +2 h 24 min a day
  Measured over 6 h of logs. That leaves out 45 min that a gap, or the start of the logs, puts in doubt.
  Goes out on someone: never as set now, and never as recommended
  It keeps 4 of your 5 verdicts, and no setting breaks fewer.
  - Light off, Tue Jan 5, 22:00. No setting satisfies this. The sensor saw activity in the dark. If that was a pet, try aiming it higher. Or set night hours, when the light can stay off.
```

So the den's light should come on below 40 lux, and stay on for 15 minutes after the last movement.
No setting keeps it off for the cat, but [night hours](#day-and-night) can.

To go on, open **Logs**, and press **Start over** and **Erase**. Then paste or drop your own logs,
or press **Try a sample week**, which comes with its owner's diary. Each of its rooms settles in
seven or eight answers, or a few more with night hours.

## What is proved, and what is only tested

These are proved, for any sensors and any verdicts:

- The recommended setting breaks no more of your verdicts than any other that the page tries, and
  every verdict that it breaks is listed.
- Skipped moments count for nothing in the result.
- A gap in a sensor's log is never treated as an empty room.
- The lit time is right to the second, over the part of the logs that can be used. Hours a day are
  an estimate from that.
- Each time that the light surely goes out on someone is counted, and no other.
- The questions that a room needs are asked first, and it isn't called settled until they all have a
  yes or a no.

The proofs end at the numbers and lists that the screens are given, and say nothing about a call
that panics, as on an overflow. They rest on some jobs that are only tested:

- Reading the logs' text is only tested. A line that's left out, or filed under a wrong name, starts
  no gap for its sensor, so that time can still count as an empty room. [Limits](#limits) has the
  known cases.
- Telling from the clock which moments are night is only tested.
- Finding the questions, and which settings lead, is only tested. A room is settled by the questions
  that were found, so one that was missed could let it settle too soon.
- So are saving, Undo, giving each room its own sensors, verdicts and settings, and all that the
  screens and the report show.

## The rules

The rest of this file is for looking things up. A name in square brackets is where the sentence
before it is proved. Take any other sentence as only tested.

### The screens

- **Questions** asks about one moment at a time. Answer by the buttons or with Y, N and S, and undo
  with Ctrl+Z. To see how many verdicts a setting breaks, point at its bulb, touch it, or tab to the
  grid and use the arrow keys.
- **Replay** shows a whole day under the old setting and the new, and lets you judge any moment of
  it that's within the logs.
- **Results** has each room's recommendation. Say there what the light is set to now, which is the
  *setting in use*, or the page assumes 2 minutes and 40 lux.
- **Logs** lets you correct a sensor's room and kind, and its *limit*, which is the longest that it
  may be silent.

The charts shade the night. Their brightness lane has a scale in lux, and a line at the threshold in
use, if there is one.

When a button goes away with its screen or its card, or plain text is clicked, the keyboard's focus
goes to the screen's first heading. A table that loses a row keeps the focus itself.

### Lines, times and values

A line needs a time, a sensor and a value. Its cells are parted by tabs if it has any, or else by
semicolons, or else by commas, or else by spaces.

    2027-01-05 21:14:03, study, motion, on
    binary_sensor.study_door,off,2027-01-05T21:15:00.000Z
    1799183760 study lux 12.5

- Times are ISO 8601, or Unix seconds or milliseconds. One with no offset is in the device's zone.
- Times are on the 24-hour clock. One that's followed by the word AM or PM, in either case and with
  or without dots, can't be read.
- A log may run forward or backward, which is told from most of a sensor's lines.
- "12,5" and "1.200" are decimals. A number with a comma and then exactly three digits, such as
  "1,200", could mean either thing, so it's reported and starts a gap. Where commas part the cells,
  a number that has one needs quotes, with no space before them. Where spaces part them, it can't
  have one.
- For a motion sensor or a door, a number above 0 and below 1 starts a gap, also if the sensor is
  given that kind later. As a brightness it's rounded down, like any other.
- "Not" before a word for on, such as "detected" or "occupied", means off. Before anything else, the
  line is reported and starts a gap.

### Where the name ends

These four rules are applied in turn, in any capitals and whatever parts the cells.

1. **A unit is left out.** If a last cell of "lx" or "lux" follows a value, the line is read as it
   would be without that cell. That goes for any sensor, since Logs can make it a brightness sensor.
2. **Empty cells at the end are ignored after a value.** That's one that can be read, one such as
   "unavailable" or "1,200", one with a "not", or a unit, as in `12, lx,`. So in `den, motion, 2,`
   the 2 is the value, even if it was meant as part of the name. Before empty cells, "lux" is only a
   unit if the name says brightness without it. After anything else, the value is empty, and starts
   a gap for the sensor that the filled cells name.
3. **The value is the last cell, with any "not" just before it.** The rest is the name. So other
   values of several words need to be in one cell, or the first words are taken for part of the
   name.
4. **A line that has lost its value is all name.** That's so if it doesn't end in a value that can
   be read, and has only a time and the name of a sensor that has other lines in the same paste or
   file. It's reported, and starts a gap for that sensor.

### Sensors and rooms

- A new sensor's room and kind are guessed from its name. One that would be motion or a door starts
  as not used if it has a number above 1, and no "off" in any wording, 0 included. That goes by all
  the lines that are added together, pasted or in files. The form names such sensors before you add
  them. A sensor that isn't used is no part of its room.
- Choosing a file never drops another from those waiting to be added [`add_file`].
- A sensor's new lines only replace its old lines of the same second [`Sensor.with_readings`].
- New logs replace the sample. Otherwise, adding logs never changes a saved sensor's room, kind or
  limit [`sensors_to_save`].
- A new sensor's limit is 2 hours, or 24 for a door, and no limit is ever raised unasked. Changing a
  sensor's kind keeps its limit, except that a door's 24 hours go back to 2 [`Sensor.set_kind`].
- A room's verdicts, setting in use and night hours follow its last motion sensor, and you're asked
  first if that would mix up two rooms.
- When two rooms become one, the room that stays keeps its night hours, or takes the other's if it
  has none. Where both have answered for a moment, it keeps its answer, unless that's a skip. So no
  skip erases a verdict there [`merged`].

### The replay and its gaps

- The light comes on at *activity*, which is motion or a door's opening, if the room is below the
  threshold. Further activity keeps it on at any brightness, and it goes off one timeout after the
  last.
- A line holds until the sensor's next. Motion that's reported counts for at least its own second,
  and so does a door's opening.
- If a motion sensor has no "off" line, in any wording, each line of motion counts for its own
  second, and then means stillness until its next line. It has gaps as usual, and Logs says that
  it's read this way.
- A door only surely opens where it's seen to go from shut to open. If it's open on its first line,
  or after a gap, it may have been opened earlier, so the timeout that follows is in doubt.
- A room with several brightness sensors is as dark as the darkest, and a gap in any of them hides
  its brightness.
- A *gap* is the time before a sensor's first line, after its last, after a value that's unavailable
  or unreadable, or in a silence that's over its limit. A silence within the limit isn't a gap, even
  if the sensor had stopped working. Logs counts a sensor's gaps from its room's first line to the
  last, and gaps that touch are one.
- The replay has every second of the logs, with just the activity, brightness and gaps that the
  lines give it [`Timeline.new`]. A room is only called still while none of its motion sensors or
  doors has a gap or shows activity [`Timeline.new`].
- The light is only called on or off if it would have been so whatever happened in the gaps
  [`light_at`, `gaps_never_decide`]. Within the logs, it's only called unknown if dark, busy gaps
  would have had it on, and bright, empty ones off [`light_at`].

### Verdicts and the recommendation

- The *grid* has timeouts of 1, 2, 3, 5, 7, 10, 15, 20, 30 and 45 minutes, and thresholds of 5, 10,
  20, 40, 70, 120 and 200 lux and "any brightness", with a row and a column for the setting in use
  [`measure`]. If the room's brightness is never known, no setting has a threshold, not even the one
  in use [`measure`].
- A *verdict* is a yes or a no. Under any setting, activity in known darkness breaks a no, and a
  whole timeout of stillness breaks a yes [`activity_breaks_off`, `stillness_breaks_on`]. A verdict
  that a gap leaves in doubt is neither kept nor broken, and is *unchecked* [`Verdict.outcome`].
- The settings that break the fewest verdicts are the *leaders*. The recommendation is the leader
  with the fewest unchecked verdicts, then the one in use, then the one that burns least, and then
  the one that changes least [`advise`].
- Every broken or unchecked verdict is listed, and no other [`Room`, `regrets`]. The counts of
  verdicts given, kept and broken are right, for each setting and as it's set now [`Room`].
- A broken wish is called impossible just when every choice breaks it, and is otherwise said to
  clash just when no choice could grant it along with some wish that's kept [`Advice.reason_for`].
  In a room with no night hours, an impossible no suggests them.
- A skip is no verdict. The same yeses and noes give the same recommendation, lists, counts and
  total, whatever else was skipped [`skips_count_for_nothing`, `skips_change_no_count`,
  `skips_change_no_total`]. Nor does a skip change whether a room is settled
  [`skips_settle_no_room`].

### The questions

- No question is about a moment in a gap, or one where some setting's light is in doubt. That's
  checked on every call, against the proved replay, since the search itself isn't proved
  (`find_questions`).
- The queue has just the questions that have no answer or skip, and aren't *held back*, as Day and
  night says [`Room`].
- A question is *needed* if it divides the leaders and isn't held back, or if it's the one more that
  "stays off" takes. A room that has something to decide, and isn't patchy, is *settled* just when
  each needed question has a yes or a no [`Room`].
- A lone *flicker* of activity in the dark, such as the cat's, is asked about even in a settled
  room. A question that's neither needed nor the flicker is a *double check*.
- Whatever was skipped, the needed questions come first, then a waiting flicker, and then the double
  checks [`Room`]. Among the needed ones, those at least 30 minutes from every skip come first
  [`Room`]. Other questions that are near a skip wait longer too. The list of what's coming has the
  same order.
- Until you ask for more, the next question is a needed one or the flicker [`Room`].

### Lit time and patchy rooms

- *Logged* time runs from the room's first line to its last. A gap of over 24 hours in which none of
  its sensors has a line counts as 24 hours. A silence that all their limits allow counts in full.
- *Usable* time has no gap, and no second at which any setting's light is in doubt. Logged, usable
  and lit time are right to the second [`measure`].
- A room is *patchy* when less than three quarters of its logged time is usable. It still gets
  questions and a recommendation, but it's never settled [`Room`]. It gets no hours a day, while any
  other room gets its lit time per 24 usable hours, if it has some, to the nearest minute
  [`Costs.minutes_a_day`].
- So hours a day rest on at least 18 usable hours, or on three quarters of the time from the room's
  first line to its last [`hours_need_most_of_a_day`].
- With gaps they're an estimate, and the proved bound is loose: they're within 6 h 1 min of the true
  figure for the logged time [`hours_are_never_far_out`]. That says nothing about a gap's time past
  24 hours. They run high if the gaps are mostly when the room is empty, as when a sensor that only
  reports changes has too short a limit.
- The total adds up just the rooms that have a verdict and aren't patchy [`Total`].
- For a patchy room, Questions, Results, Logs and the report say how much can be used, and name the
  sensors that have gaps. First logs with such a room open on Logs.
- If a limit of 24 h would close one of those gaps, even in part, the notice has the button **These
  sensors only report changes**, for its own room. The button raises a shorter limit to 24 h if the
  sensor is in use, and changes nothing else about it [`Sensor.allow_silent_day`]. The notice warns
  that hours cut out of a log would then count as an empty room, and Logs can put the limits back.
  If it has no button, but a limit of 72 h would close a gap, it says that Logs offers that.

### Day and night

One setting can't serve both a reader and a cat, so Questions and Results can give a room *night
hours*, such as 23:00 to 07:00. Its day and its night are then two *parts*.

- A room has no night hours at first, and then all its verdicts choose one setting
  [`without_night_hours_all_is_day`].
- A moment is night if the device's clock then shows a time from the start up to, but not including,
  the end. The hours needn't cross midnight, and equal times are refused. Changing them loses no
  answer.
- Each part has its own leaders and recommendation, and its ties go by its own lit time. A verdict
  about one part never changes the other's setting [`each_part_decides_alone`]. The setting in use
  is one for all hours, and a part with no verdict keeps it [`silence_changes_no_setting`].
- No other pair of choices breaks fewer verdicts [`no_listed_setting_does_better`]. So night hours
  never make the advice break more [`night_hours_never_break_more`].
- The counts and the lists cover both parts. A wish is impossible, or clashes, within its own part.
- The night has one more choice, *stays off*, whose light is off even in a gap. It's recommended
  only if every setting would break more of the night's verdicts [`staying_off_is_a_last_resort`].
  If it wins against a yes, it settles as usual. There's a warning just then [`darkness_warning`].
  That's beside it on Results and in the report. It names the night's best setting as the other
  choice, even if that breaks the yes too [`Room.instead_of_darkness`].
- One queue asks about both parts, and judges a moment by how it divides the leaders of its own
  part, "stays off" included. The grid of bulbs turns to the part of each new question, and can be
  switched to the other.
- While the night has a yes, and a setting is recommended for it, the page *holds back* each night
  moment at which every leading setting has the light on, since a no there could only be a vote for
  darkness. "Stays off" isn't a setting here. Such a moment isn't asked about, even as the flicker
  or after "Ask me more", but a verdict on it under Replay counts like any other.
- So once the night has a yes, no answer to a question in the queue turns its setting into "stays
  off" [`no_answer_brings_darkness`]. That the answer is saved under its question's own part, and
  that the screen only asks from the queue, is only tested.
- "Stays off" takes one more verdict to settle, since someone may get up at night. That's about the
  start of the longest unbroken activity that begins at night, where the setting in use has the
  light on and no gap leaves any setting's in doubt. Of equals it takes the latest. The queue keeps
  it for last among moments that divide the leaders as evenly, so it's usually still unasked. If it
  already has a verdict, as from Replay, or no activity qualifies, the room can settle without
  another.
- Night hours change neither the usable time nor whether a room is patchy
  [`night_hours_change_no_usable_time`]. Each usable second counts under its own part's
  recommendation [`each_second_counts_in_its_part`]. The sum is rounded once.

### Going out on someone

- A *cut-out* is a second at which the light goes from on to off, with activity at any brightness in
  that second or less than 10 minutes later. With night hours, the light is that of each moment's
  own part, so the switch can cause a cut-out too.
- A room's cut-outs, as it's set now and as recommended, are just those, each once [`Room.cut_outs`,
  `Room.cut_outs_as_set`].
- Results and the report count both for each room that has a verdict, patchy or not. The counts
  cover all the room's logs, aren't scaled to a day and have no total. They change no
  recommendation, question, list or other figure.
- If the recommendation has any, the one that's named is its latest [`cut_out_line`]. On Results its
  day and time are a link, which opens Replay at that second.
- Only what Replay shows is counted. The light is surely on, then surely off, and the activity is
  sure too [`no_gap_is_a_cut_out`]. So a gap can hide some, and if one of the room's sensors has a
  gap, the line adds that there may be more.
- Under one setting, someone who moves in the dark, sits still until the light is out, and moves
  again in under 10 minutes is always counted, if the logs have no gap meanwhile
  [`no_reader_is_missed`].

## Limits

### When you paste a log or add a file

- A file has to be UTF-8. One in UTF-16, or in Latin-1 with a name such as "Küche", "isn't a text
  file". Save it as UTF-8, or paste it.
- A line whose time can't be read is reported and left out, and starts no gap. The line before it
  speaks for that time, even if the lost one said "on".
- So is a line that mixes its separators, and it's said to have no time. That's a number with a
  comma where spaces part the cells (`den lux 12,5`), a space before a quote (`den lux, "12,5"`), or
  a tab at the end of a line with commas.
- An extra cell ends up in the sensor's name, and isn't reported. So `21:14:03 +0100 den motion on`
  is read in the device's zone, in a room called "+0100 den", and a first column of row numbers
  makes a sensor of each line.
- An empty cell between a name and its value, as in `den lux;;12`, leaves a space at the end of the
  name, and isn't reported. That makes a second sensor, so Logs seems to list `den lux` twice.
- A lost value isn't noticed as such if its sensor has no other line in that paste or file, even if
  the sensor is saved. The line is reported, but starts no gap for it. Nor is one noticed if the
  name ends in what could be a value, as in `den motion 2`, which is read as a 2 from `den motion`.
- When the clocks go back, a line in the second pass of the repeated hour is put an hour early,
  unless it has an offset or its sensor's own times step back.
- Sensors of the same name become one that can't be parted, even if each file was for another room.
  The later file's lines replace the earlier's of the same second, without a word.
- Names that differ only in their capitals, such as `den motion` and `Den Motion`, are two sensors
  in one room. If one's lines stop before the other's, it has a gap for the rest.
- The time between two pasted logs is a silence like any other. So with a limit of 24 h, the 18
  hours between two evenings' logs count as an empty room.
- Saved logs aren't read again. If an earlier version misread an empty last cell, "1,200", 0.7,
  "PM", a lost value, a "not" or a unit, paste the log again, and remove any sensor that got a wrong
  name.
- With a year of eight rooms, adding the logs freezes the page for about 20 s. So does each reload,
  and each change of a limit or of night hours.

### When you check your sensors

- Numbers can't always tell a motion sensor from its device's other readings. A signal's strength
  that is ever 0, or never above 1, is still taken for motion, and so is one that was saved as that.
  A real motion sensor that only ever says 255 starts as not used. A value that can't be read, such
  as "1,200", counts as neither a number nor an "off".
- `contact: true` is read as an open door, though some loggers mean a shut one.
- One "off" among a motion sensor's saved lines brings back the usual reading for all of them, so
  each line of motion then holds until the next. A word that can't be read isn't an "off".
- Brightness is taken as it was logged. So a sensor that sees the lamp, and reports in the motion's
  own second, makes a dark room bright, and a yes there gets "at any brightness".
- With a gap in one of two brightness sensors, a verdict may be listed as unchecked though the
  working sensor would settle it.
- Renaming a room by its motion sensor leaves its brightness sensors and doors behind, without a
  word. Until you move them too, the room is replayed without them, and may settle differently.

### When you answer

- Only a few recent moments of each kind are asked. So "Only skipped moments can decide" may show
  though a verdict under Replay, on an earlier moment like them, would settle the room.
- The list of what's coming can call the question that "stays off" needs "a double check", though
  the room won't settle without it.
- Skip under Replay erases that moment's yes or no, and so can change the advice. Undo brings it
  back.
- A question is about one second, and no screen shows which. Typing its time under Replay adds a
  second answer in the same minute, and the old one can win. To change an answer, pick it in the
  table there.
- A time that's typed past the logs' end is judged as their last second.

### When you read the results

- A log of under a day is scaled up to 24 hours, so one busy evening overstates the hours a day.
- Each part is replayed as if its setting had been in force all along, and the light changes over at
  the switch. Real lights may differ for one timeout after a switch.
- A cut-out is only a sign that someone was there. A cat that comes back within 10 minutes counts
  too, and someone who sits still for longer doesn't.
- The end of the logs can hide a cut-out. If they end less than 10 minutes after the light goes out,
  and no sensor has a gap, there's no word that there may be more.

## For programmers

    stet prove             # proves the claims
    stet test --scripts    # needs Chromium too
    stet release           # writes the site to site/dist

### The code

It's all in site/src. These files have the rules, and no vars or views.

| Job | Files |
|-|-|
| Reading text | `log`, `log_line`, `name_and_value`, `log_value`, `sensor_name` |
| Adding logs | `adding`, `sensor` |
| Replaying | `timeline`, `night`, `lamp`, `grid`, `cut_outs`, `traces` |
| Asking and advising | `verdict`, `advice`, `moments`, `queue` |
| Putting a room together | `study`, `room`, `room_rules`, `total` |

They're proved against `evidence`, `truth`, `extremes` and `usable`, which go second by second and
never run, and the longer lemmas are in proofs/. The state is in `home`, `answers` and `nav`. The
rest is wording, the sample and the views.

The page uses Stet's look, icons, tabs, dialog, toasts, tooltips, shortcuts, list_keys, uploads,
data_table and undo. It leaves three parts that might have fit. The grid of bulbs isn't a
data_table, since it's a picture with nothing to sort. The chart isn't zoomable, which would stretch
its labels, and has a close-up below it instead. The paste box isn't a code_view field, since logs
have no syntax to color. The switch between day and night is the look's segmented buttons, and not
tabs, since each new question moves it.

### The tests

A file's tests are beside it, except that log.tests has all the reading of lines. Four subjects run
through several screens, and have their own: `log_on_page`, `patchy`, `night_hours` and `going_out`.
Page tests share the logs in `den` and the steps in `page_helpers`, and the rules' tests share the
drawn sensors and the slow replay in `fixtures`. readme.tests follows the example above.

- Drawn lines with a lost value, a "not" or a unit are compared with the same lines written plainly.
  The Home Assistant format was tried on made-up files, and not on a real export.
- The timeline, the light, the lit hours, the cut-outs and the chart's lanes are compared with a
  slow replay of each second. Its generated logs have doors, several sensors of a kind that report
  at their own times, and several lines in a second. The cut-outs are compared with the lanes too.
- Each sensor's gaps under Logs are compared with a count of each hour.
- Which moments are night is compared with a look at a made-up clock that changes, and tried in
  London's zone. It assumes that no zone's clocks change twice in a day.
- A replay of generated evenings checks that each way in which a part's choices surely disagree
  outside the gaps has a question, and which one confirms "stays off". The sample's tests list the
  very moments that each room asks about, in order, and long_logs.tests does so for a year's first
  ten.
- Each answer sorts every room's questions again, and a year can have 25,000. test/answer-cost.sh
  limits the memory and the work for each question. It doesn't time a browser, or cover the views.
- Where the keyboard's focus goes is tested in Chromium. That its ring is drawn was only seen in
  pictures.

When saved data is read back, the page checks that a sensor's lines are in order, that times and
timeouts are in range, and that night hours aren't equal. It also checks, as it runs, any index or
sum that isn't proved safe.
