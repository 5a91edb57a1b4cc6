# Was the Light Right

Automatic lights go out while you read, and come on for the cat. This page replays your sensor logs
under a grid of motion timeouts and darkness thresholds, asks about the moments where those
disagree most, and recommends a setting for each room. It has no server, and keeps everything in
your browser. It's written in Stet, whose pages are experimental.

    stet run --watch    # serves it at http://127.0.0.1:8080
    stet prove          # proves the rules below
    stet test           # needs Node 22.15 or later, and Chromium
    stet release        # writes the site to site/dist

## Using it

Press **Try a sample week**, which comes with its owner's diary, or paste or drop your own logs.

- **Questions.** Say whether the light should have been on, by the buttons or with Y, N and S.
  Ctrl+Z undoes. A room of the sample settles in seven or eight answers, or a few more with night
  hours. To see how many verdicts a setting breaks, point at its bulb, touch it, or tab to the grid
  and use the arrow keys.
- **Replay.** See a whole day under the old setting and the new, and judge any moment of it
  that's within the logs.
- **Results.** Get each room's setting, its extra lit time, how often it would go out on someone,
  and the wishes that it can't grant. Say what the light is set to now, or the page assumes 2
  minutes and 40 lux.
- **Logs.** Correct a sensor's room or kind, and say how long it may be silent. A room's verdicts,
  setting in use and night hours follow its last motion sensor, and you're asked first if that would
  mix up two rooms.

When a button goes away with its screen or its card, or plain text is clicked, the keyboard's focus
goes to the screen's first heading. A table that loses a row keeps the focus itself.

One setting can't serve both a reader and a cat, so Questions and Results can give a room *night
hours*, such as 23:00 to 07:00. Its day and its night then each get a setting.

If too little of a room's logs can be used, Questions, Results, Logs and the report say how much,
and name the sensors that have gaps. First logs with such a *patchy* room open on Logs, and the
total leaves the room out. If a longest silence of 24 h would close one of those gaps, even in part,
the notice has the button **These sensors only report changes**. It raises each shorter limit of the
room's sensors in use to 24 h, and Logs can put them back. The notice warns that hours cut out of a
log would then count as an empty room. If it has no button, but a limit of 72 h would close a gap,
it says that Logs offers that. No limit is ever raised unasked.

A line needs a time, a sensor and a value, with commas, semicolons, tabs or spaces between them. Its
cells are parted by tabs if it has any, or else by semicolons, or else by commas, or else by spaces.

    2027-01-05 21:14:03, study, motion, on
    binary_sensor.study_door,off,2027-01-05T21:15:00.000Z
    1799183760 study lux 12.5

Times are ISO 8601, or Unix seconds or milliseconds. One with no offset is in the device's zone. A
log may run forward or backward, which is told from most of a sensor's lines.

- Times are on the 24-hour clock. A line whose time is followed by the word AM or PM, in either case
  and with or without dots, is reported as having no time, and left out.
- After a brightness sensor's value, a last cell of "lx" or "lux", in any capitals, changes nothing.
  The line is read as it would be without that cell. The same goes for any other sensor, since Logs
  can make it a brightness sensor.
- Empty cells at a line's end are ignored if the last filled one is a value that can be read,
  "unavailable" and its like included, or a value with a "not", or a unit, as in `12, lx,`. There
  "lux" is only a unit if the name says brightness without it. Otherwise the value is empty, and
  starts a gap for the sensor that the filled cells name. So in `den, motion, 2,` the 2 is the
  value, even if it was meant as part of the name.
- A line has lost its value if it doesn't end in one that can be read, and has only a time and the
  name of a sensor that has other lines in the same paste or file. It's reported, and starts a gap
  for that sensor, whatever parts its cells.
- The word "not" just before a value is part of that value, in any capitals and whatever parts the
  cells. Before a word for on, such as "detected" or "occupied", it means off. Before anything else,
  the line is reported and starts a gap. Other values of two words need to be in one cell, or the
  first word is taken for part of the name.
- "12,5" and "1.200" are decimals. A number with a comma and then exactly three digits, such as
  "1,200", could mean either thing, so it's reported and starts a gap, with or without empty cells
  after it. Where commas part the cells, a number that has one needs quotes, with no space before
  them. Where spaces part them, it can't have one.
- For a motion sensor or a door, a number above 0 and below 1 starts a gap, also if the sensor is
  given that kind later. As a brightness it's rounded down, like any other.
- A sensor's room and kind are guessed from its name. A new one that would be motion or a door
  starts as not used if it has a number above 1, and no "off" in any wording, 0 included. That goes
  by all the lines that are added together, pasted or in files. The form names such sensors before
  you add them. Logs can change the kind, and a saved sensor keeps its own.

## How it decides

- The light comes on at motion, or when a door opens, if the room is below the threshold. Further
  activity keeps it on at any brightness, and it goes off one timeout after the last.
- A line holds until the sensor's next. Motion that's reported counts for at least its own second,
  and so does a door's opening. A room with several brightness sensors is as dark as the darkest,
  and a gap in any of them hides its brightness.
- If a motion sensor has no "off" line, in any wording, each line of motion counts for its own
  second, and then means stillness until its next line. Its limit and "unavailable" make gaps as
  usual, and Logs says that it's read this way.
- A door only surely opens where it's seen to go from shut to open. If it's open on its first line,
  or after a gap, it may have been opened earlier, so the timeout that follows is in doubt.
- The grid has timeouts of 1, 2, 3, 5, 7, 10, 15, 20, 30 and 45 minutes, and thresholds of 5, 10,
  20, 40, 70, 120 and 200 lux and "any brightness". The setting in use adds its own row and column.
  If the room's brightness is never known, only the timeouts are tried, at any brightness.
- A gap is the time before a sensor's first line, after its last, after a value that's unavailable
  or unreadable, or in a silence of over 2 hours (24 for a door), unless you choose another limit.
  Logs counts a sensor's gaps from its room's first line to the last, and gaps that touch are one.
  A sensor that isn't used is no part of its room. A door with a limit of 24 hours goes back to 2 if
  you make it another kind, and a sensor that you make a door keeps its limit.
- A verdict that a gap leaves in doubt is neither kept nor broken, and is listed as unchecked.
- A skip is no verdict. It takes its question out of the queue, and those near it wait longer. Under
  Replay it replaces any yes or no that its moment had. When two rooms become one and both have
  answered for a moment, the room that stays keeps its answer, unless that's a skip.
- A lone flicker of activity in the dark, such as the cat's, is asked about even in a settled room,
  unless a yes at night holds it back, as below.
- The questions that a room needs in order to settle come first, then a waiting flicker, and only
  then any other double check. That holds however near a skip they are, by day and by night, and in
  the list of what's coming. Among the needed ones, those that are at least 30 minutes from every
  skip come first.
- A tie goes to the setting with the fewest unchecked verdicts, then to the one in use, then to the
  one that burns least, and then to the one that changes least.
- Lit time is per 24 hours of logs, leaving out each gap and the doubt that follows it.
- A room is *patchy* when its lit time is measured over less than three quarters of its logged time.
  It still gets questions and a recommendation, but it's never called settled, and gets no hours a
  day. Hours can still run high above three quarters, if the gaps are mostly when the room is empty,
  as when a sensor that only reports changes has too short a limit.
- Logged time runs from the room's first line to its last. A gap of over 24 hours in which none of
  its sensors has a line counts as 24 hours. A silence that all their limits allow isn't a gap, so
  it counts in full.
- Brightness is taken as it was logged. If a sensor can see the lamp, the replay sees that too.

## Day and night

- A room has no night hours at first. A moment is night if the device's clock then shows a time from
  the start up to, but not including, the end. All else is day. The hours needn't cross midnight,
  and equal times are refused. Changing them loses no answer. When two rooms become one, the room
  that stays keeps its hours, or takes the other's if it has none.
- Day and night are the room's two *parts*. Each gets a setting from the grid, by the verdicts on
  its own moments, and ties go by its own lit time. The setting in use is one setting for all hours,
  and a part with no yes or no keeps it.
- The night has one more choice, *stays off*, whose light is off even in a gap. It's recommended
  only if it breaks fewer verdicts than every other choice. If it wins against a yes, it settles as
  usual, but Results and the report warn beside it that it leaves someone in the dark. They name the
  night's best setting, by the usual ties, as the other choice, even if that breaks the yes too.
- One queue asks about both parts, and judges a moment by how it divides the leaders of its own
  part, "stays off" included. The grid of bulbs turns to the part of each new question, and can be
  switched to the other.
- While the night has a yes, and a setting is recommended for it, the page *holds back* each night
  moment at which every leading setting has the light on, since a no there could only be a vote for
  darkness. "Stays off" isn't a setting here. Such a moment isn't asked about, even as the lone
  flicker or after "Ask me more", nor listed as coming, and the room settles without it. It can
  still be judged under Replay, where its verdict counts like any other.
- "Stays off" takes one more yes or no to settle, since someone may get up at night. That's about
  the start of the longest unbroken activity that begins at night, where the setting in use has the
  light on and no gap leaves any setting's in doubt. Of equals it takes the latest. The queue
  keeps it for last among moments that divide the leaders as evenly, so it's usually still unasked.
  If it already has a yes or a no, as from Replay, that counts as the one more. If no activity
  qualifies, there's nothing to ask. In both cases the room can settle without another answer.
- The counts, and the lists of broken and unchecked verdicts, cover both parts. A wish is
  impossible, or clashes, within its own part. In a room with no night hours, a "no" that every
  setting breaks suggests them.
- Usable time and patchiness don't depend on night hours. Each usable second counts under its own
  part's setting, and the sum is rounded once.
- The charts shade the night. The brightness lane has a scale in lux, and a line at the threshold in
  use, if there is one.

## Going out on someone

- A *cut-out* is a second at which the light goes from on to off, with activity in that second or
  less than 10 minutes later. Activity is motion or a door's opening, at any brightness. With night
  hours, the light is that of each moment's own part, so the switch can cause a cut-out too.
- For each room that has a yes or a no, patchy or not, Results and the report count the cut-outs as
  it's set now and as recommended. The counts cover all the room's logs, aren't scaled to a day and
  have no total. They change no recommendation, question, list or other figure.
- If the recommendation has any, both give the day and time of the latest. On Results that's a link,
  which opens Replay at that second.
- Only what Replay shows is counted: the light is surely on, then surely off, and the activity is
  sure too. A gap isn't taken for an empty room, so if one of the room's sensors has a gap, the line
  adds that there may be more.

## Limits

- A cut-out is only a sign that someone was there. A cat that comes back within 10 minutes counts
  too, and someone who sits still for longer doesn't.
- The end of the logs can hide a cut-out, without a word. If they end less than 10 minutes after the
  light goes out, and no sensor has a gap, the line doesn't add that there may be more.
- Each part is replayed as if its setting had been in force all along, and the light changes over at
  the switch. Real lights may differ for one timeout after a switch.
- A log of under a day is scaled up to 24 hours, so one busy evening overstates the hours a day.
- The time between two pasted logs is a silence like any other. So with a limit of 24 h, the 18
  hours between two evenings' logs count as an empty room.
- A line whose time can't be read, as with AM or PM, is reported and left out, and starts no gap.
  The line before it speaks for that time, even if the lost one said "on".
- So is a line that mixes its separators, and it's said to have no time. That's a number with a
  comma where spaces part the cells (`den lux 12,5`), a space before a quote (`den lux, "12,5"`),
  or a tab at the end of a line with commas.
- An extra cell ends up in the sensor's name, and isn't reported. So `21:14:03 +0100 den motion on`
  is read in the device's zone, in a room called "+0100 den", and a first column of row numbers
  makes a sensor of each line.
- A file has to be UTF-8. One in UTF-16, or in Latin-1 with a name such as "Küche", "isn't a text
  file". Save it as UTF-8, or paste it.
- Sensors of the same name become one that can't be parted, even if each file was for another room.
  The later file's lines replace the earlier's of the same second, without a word.
- Names that differ only in their capitals, such as `den motion` and `Den Motion`, are two sensors
  in one room. Each has a gap wherever only the other has lines.
- When the clocks go back, a line in the second pass of the repeated hour is put an hour early,
  unless it has an offset or its sensor's own times step back.
- A lost value isn't noticed as such if its sensor has no other line in that paste or file, even if
  the sensor is saved. The line is reported, but starts no gap for it. Nor is one noticed if the
  name ends in what could be a value, as in `den motion 2`, which is read as a 2 from `den motion`.
- A gap in one of two brightness sensors hides the room's brightness, so a verdict may be listed as
  unchecked though the working sensor would settle it.
- Numbers can't always tell a motion sensor from its device's other readings. A signal's strength
  that is ever 0, or never above 1, is still taken for motion, and so is one that was saved as that.
  A real motion sensor that only ever says 255 starts as not used. A value that can't be read, such
  as "1,200", counts as neither a number nor an "off".
- `contact: true` is read as an open door, though some loggers mean a shut one.
- One "off" among a motion sensor's saved lines brings back the usual reading for all of them, so
  each line of motion then holds until the next. A word that can't be read isn't an "off".
- Saved logs aren't read again. If an earlier version misread an empty last cell, "1,200", 0.7,
  "PM", a lost value, a "not" or a unit, paste the log again, and remove any sensor that got a wrong
  name.
- A brightness sensor that sees the lamp, and reports in the motion's own second, makes a dark room
  bright. A yes there then gets "at any brightness".
- Renaming a room by its motion sensor leaves its brightness sensors and doors behind, without a
  word. Until you move them too, the room is replayed without them, and may settle differently.
- Only a few recent moments of each kind are asked. So "Only skipped moments can decide" may show
  though a verdict under Replay, on an earlier moment like them, would settle the room.
- The list of what's coming can call the question that "stays off" needs "a double check", though
  the room won't settle without it.
- Skip under Replay erases that moment's yes or no, and so can change the advice. Undo brings it
  back.
- A question is about one second, and no screen shows which. Typing its time under Replay adds a
  second answer in the same minute, and the old one can win. To change an answer, pick it in the
  table there.
- A time that's typed past the logs' end is judged as their last second.
- With a year of eight rooms, adding the logs, each reload and each change of a limit or of night
  hours freezes the page for about 20 s.

## Its rules

**Proved.** The proofs start from a room's sensors and verdicts, and end at the numbers and lists
that the screens are given. They say nothing about a call that panics, as on an overflow. They
rest on three jobs that are only tested:

- *Reading the logs' text.* A line that's left out, or filed under a wrong name, starts no gap for
  its sensor, so that time can still count as an empty room. Limits has the known cases.
- *Telling from the clock which moments are night.*
- *Finding the questions, and which settings lead.* A room is settled by the questions that were
  found, so one that was missed could let it settle too soon.

The recommendation:

- No choice breaks fewer of a part's verdicts than its recommendation, and ties go as above
  (`advise`). The grid has just the settings above, and the one in use (`measure`).
- No other pair of a day setting and a night choice breaks fewer (`no_listed_setting_does_better`).
  So night hours never make the advice break more (`night_hours_never_break_more`).
- A verdict about one part never changes the other's setting (`each_part_decides_alone`). With no
  night hours, all the verdicts choose one setting (`without_night_hours_all_is_day`).
- A part with no yes or no keeps the setting in use (`silence_changes_no_setting`). If the room's
  brightness is never known, that setting has no threshold, here and in each figure "as set now".
- The night only stays off if every setting would break more of its verdicts
  (`staying_off_is_a_last_resort`). There's a warning just when that breaks a yes
  (`darkness_warning`), and the other choice is the night's best setting
  (`Room.instead_of_darkness`).
- Every broken or unchecked verdict is listed, and no other (`Room`, `regrets`). The counts of
  verdicts given, kept and broken are right, for each setting and as it's set now (`Room`).
- A broken wish is called impossible just when every choice breaks it. Otherwise it's said to clash
  just when no choice could grant it along with some wish that's kept (`Advice.reason_for`). That
  it's compared with its own part's wishes is only tested.

Questions and skips:

- Skipped moments count for nothing. The same yeses and noes give the same recommendation, lists,
  counts and total, whatever else was skipped (`skips_count_for_nothing`, `skips_change_no_count`,
  `skips_change_no_total`). Nor does a skip change whether a room is settled
  (`skips_settle_no_room`).
- No skip erases a verdict when rooms become one (`merged`). Under Replay, though, Skip replaces the
  yes or no that its moment had.
- The queue has just the questions that have no answer and aren't held back (`Room`).
- Whatever was skipped, the queue has the questions that matter first, and of those the ones away
  from a skip, then the flicker, and then the rest. Until you ask for more, its next question is
  one that matters or the flicker (`Room`).
- A room that has something to decide, and isn't patchy, is settled just when each question that
  matters has a yes or a no (`Room`). A question matters if it divides its part's leading choices
  and isn't held back, or if it's the one more that "stays off" needs.
- Once the night has a yes, no answer to a question in the queue turns its setting into "stays off"
  (`no_answer_brings_darkness`). That the answer is saved under its question's own part, and that
  the screen only asks from the queue, is only tested.

Gaps:

- The replay has every second of the logs, with just the activity, brightness and gaps that the
  sensors' lines give it, even for a sensor that never says "off" (`Timeline.new`, against
  evidence.stet).
- A gap is never treated as an empty room. A room is only called still while none of its motion
  sensors or doors has a gap or shows activity (`Timeline.new`). A silence within a sensor's limit
  isn't a gap, even if the sensor had stopped working.
- The light is only called on or off if it would have been so whatever happened in the gaps
  (`light_at` and `gaps_never_decide`, against truth.stet).
- Within the logs, it's only called unknown if dark, busy gaps would have had it on, and bright,
  empty ones off (`light_at`, against extremes.stet). A gap in one brightness sensor counts as a gap
  in all the room's.
- So under any setting, activity in known darkness breaks a "no", and a whole timeout of stillness
  breaks a "yes" (`activity_breaks_off`, `stillness_breaks_on`).

Lit time:

- Logged, usable and lit time are right to the second. Usable time has no gap, and no second at
  which any setting's light is in doubt (`measure`, against usable.stet).
- Night hours don't change the usable time (`night_hours_change_no_usable_time`), and each of its
  seconds counts under its own part's recommendation (`each_second_counts_in_its_part`).
- A patchy room is never settled (`Room`), and gets no hours a day. Any other room with some usable
  time gets them, to the nearest minute (`Costs.minutes_a_day`).
- Hours a day rest on at least 18 usable hours, or on three quarters of the time from the room's
  first line to its last (`hours_need_most_of_a_day`).
- With gaps, hours a day are an estimate, and the proved bound is loose: they're within 6 h 1 min of
  the true figure for the logged time (`hours_are_never_far_out`). Logged time has only 24 hours of
  a longer gap, so the bound says nothing about the rest of one.
- The total adds up just the rooms that have a yes or a no and aren't patchy (`Total`).

Cut-outs:

- A room's cut-outs, as set and as recommended, are just those that the rule above gives, each once
  (`Room.cut_outs`, `Room.cut_outs_as_set`). The one that's named is the recommendation's latest
  (`cut_out_line`).
- None rests on a guess about a gap (`no_gap_is_a_cut_out`). So a gap can hide some, and the
  sentence that says so is only tested.
- Under one setting, someone who moves in the dark, sits still until the light is out, and moves
  again in under 10 minutes is always counted, if the logs have no gap meanwhile
  (`no_reader_is_missed`).

Adding and correcting logs:

- A sensor's new lines only replace its old lines of the same second (`Sensor.with_readings`).
- Choosing a file never drops another from those waiting to be added (`add_file`). Once they're
  added, sensors of the same name become one.
- Adding logs never changes a saved sensor's room, kind or limit (`sensors_to_save`). New logs
  replace the sample, though. Which new sensors start as not used is only tested.
- The notice's button only raises a sensor's limit to 24 h, and only if the sensor is in use
  (`Sensor.allow_silent_day`). That it keeps to its own room is only tested.
- Correcting a sensor's kind changes its limit only as above, and never raises it
  (`Sensor.set_kind`).

**Only tested:**

- Reading the logs' text into sensors, and the order of a sensor's lines within one second. Drawn
  lines with a lost value, a "not" or a unit are compared with the same lines written plainly. The
  Home Assistant format was tried on made-up files, and not on a real export.
- That each room is given its own sensors, verdicts, setting in use and night hours, and all saving
  and Undo.
- Which moments are night, which is compared with a look at a made-up clock that changes, and tried
  in London's zone. It assumes that no zone's clocks change twice in a day.
- That each way in which a part's choices surely disagree outside the gaps has a question, and which
  one confirms "stays off". Both are compared with a replay of generated evenings. Only a few recent
  moments of each way are asked.
- That a room with no night hours gets the questions that it got before there were any, which is
  checked on the sample's three rooms. That one with no yes at night gets them in the order that it
  did before any was held back is checked on the sample's hall.
- The rest of the questions' order, and which settings count as leading.
- The chart's lanes, which are compared with a slow replay of each second. Its generated logs have
  doors, several sensors of a kind that report at their own times, and several lines in a second.
  The same replay checks the timeline, the light and the lit hours, apart from their proofs.
- That Replay's lanes show each cut-out that's counted, which is compared on generated logs, and
  that the link opens Replay at the latest. The cut-outs are also compared with the slow replay.
- Each sensor's gaps under Logs, which are compared with a count of each hour, and when the notice
  has its button or mentions the 72 h limit.
- The order of the grid's rows and columns, all the wording, and that the screens and the report
  show the proved numbers, lists and warning.
- Where the keyboard's focus goes, in Chromium. That its ring is drawn was only seen in pictures.

**Checked as it runs:** that a saved sensor's lines are in order, and that times and timeouts are in
range and night hours aren't equal, when they're read back. So is any index or sum that isn't proved
safe. No question is about a moment in a gap, or one where some setting's light is in doubt. That's
checked on every call, against the proved replay, since the search itself isn't proved
(`find_questions`).

## The code

In site/src, the rules have no vars or views: `log_line`, `log`, `sensor`, `timeline`, `night`,
`lamp`, `verdict`, `grid`, `advice`, `moments`, `queue`, `cut_outs`, `room`, `total` and `traces`.
They're proved against `evidence`, `truth`, `extremes` and `usable`, which go second by second and
never run, and the longer lemmas are in site/src/proofs. The state is in `home`, `answers` and
`nav`. The rest is wording, the sample and the views.

It uses Stet's look, icons, tabs, dialog, toasts, tooltips, shortcuts, list_keys, uploads,
data_table and undo. It leaves three parts that might have fit. The grid of bulbs isn't a
data_table, since it's a picture with nothing to sort. The chart isn't zoomable, which would stretch
its labels, and has a close-up below it instead. The paste box isn't a code_view field, since logs
have no syntax to color. The switch between day and night is the look's segmented buttons, and not
tabs, since each new question moves it.
