#!/bin/sh
# Each answer makes every room again, so this limits what that costs for each of a room's questions.
# A browser's times vary too much to test, but `stet eval --cost` counts the same on every run.
set -eu

# There's room for the queue's own copy of a question, and for sorting it.
most_bytes=400

# It's the same for logs of any length, so no question can afford to look at all the others.
most_work=4000

status=0

# The room's cost is the difference between a run with it and one without. The ballast puts the peak
# of memory after the study is made, which would otherwise hide the room's.
check() {
  stet eval site/src/long_logs.tests --cost "
den = study_of($1); ballast = List.filled(100_000_000, u8(0)); \
if each(false, true) { _ = room_after(den, $2) }; \
\"questions {den.questions.size} {ballast.size}\"" |
    awk -v name="$1, $2" -v most_bytes=$most_bytes -v most_work=$most_work '
      sub(/.*=> "questions /, "") { questions = $1 }
      /cost for false:/ { work -= $4; bytes -= $9; runs += 1 }
      /cost for true:/ { work += $4; bytes += $9; runs += 1 }
      /all 2 cases/ { is_alike = 1 }
      END {
        if (runs != 2 || !is_alike || !questions) { print name ": not measured"; exit 1 }
        printf "%s: %d bytes and %d units of work for each of %d questions\n",
          name, bytes / questions, work / questions, questions
        exit (bytes > most_bytes * questions || work > most_work * questions)
      }' || status=1
}

check "year_of_visits()" "[:on, :off, :on, :skipped]"
for count in 500 4000 20000; do
  for answers in "[:skipped]" "[:on, :off, :on, :skipped]"; do
    check "drawn_visits($count)" "$answers"
  done
done

exit $status
