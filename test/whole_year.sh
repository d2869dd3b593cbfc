#!/bin/sh
# Runs each command on a large school's whole year: 1,200 pupils in 600 households, for 192 days.
# One pupil in ten never comes, is called about, and is then excused for all of it. Last, every mark
# is taken back.
set -eu

cp "$(dirname "$0")/../example/school.json" .
python3 - <<'PYTHON'
from datetime import date, timedelta

def write(name, heading, rows):
    with open(name, "w") as file:
        file.write("\n".join([heading, *rows]))

days = [date(2024, 9, 3) + timedelta(n) for n in range(284)]
closed = [("2024-11-28", "2024-11-29"), ("2024-12-23", "2025-01-03")]
days = [d for d in days if d.weekday() < 5 and not any(a <= str(d) <= b for a, b in closed)]
pupils = range(1200)

write("households.csv", "household,name,phone,address",
      (f"H{h},Parent {h},555-{h},{h} Main St" for h in range(600)))
write("pupils.csv", "pupil,name,household,class,from,to",
      (f"{p},Child {p},H{p % 600},C{p // 25},," for p in pupils))
write("registers.csv", "date,session,class,pupil,mark",
      (f"{d},{s},C{p // 25},{p},{'present' if p % 10 else 'absent'}"
       for d in days for s in ("am", "pm") for p in pupils))
write("notes.csv", "pupil,from,to,session,decision,reason",
      (f"{p},{days[0]},{days[-1]},,excused,ill" for p in pupils[::10]))
PYTHON

today=2025-06-13

# Runs a command, and checks its exit code and how many lines of one of its streams have the text.
expect() {
  expected_code=$1 stream=$2 expected=$3 text=$4
  shift 4
  code=0
  "$PROGRAM" --today $today "$@" > out 2> err || code=$?
  [ "$code" = "$expected_code" ] || { echo "$1: exit code $code: $(head -3 err)"; exit 1; }
  found=$(grep -cF -- "$text" "$stream" || true)
  [ "$found" = "$expected" ] || { echo "$1: $found lines have '$text', not $expected"; exit 1; }
}

expect_lines() { expect 0 out "$@"; }
expect_refused() { expect 1 err "$@"; }

letters=$(seq -f 'H%g-1' 0 10 590)
expect_lines 60 'Attendance reminder' morning registers.csv
expect_lines 120 'missed 60 half days' print
expect_lines 60 'response due by 2025-06-23' sent $letters
expect_refused 60 'it cites an absence on 2025-06-13' sent --on 0001-01-01 $letters
expect_refused 60 'it cites an absence on 2025-06-13' sent --on 2025-06-12 $letters
expect_lines 60 'response due by 2025-06-23' sent --on 2025-06-13 $letters

sed 's/"letters"/"explain_days": 5, &/' "$(dirname "$0")/../example/school.json" > school.json
expect_lines 1 'H0: reached on 2025-06-13' called H0 reached
expect_lines 59 '58 half days since 2025-05-05' morning
expect_lines 1 'reached  Child 0: 60 half days, Child 600: 60 half days' household H0
expect_lines 1 'took back the call' called H0 void

today=2025-06-16
expect_lines 60 'response due by 2025-06-24' sent --on 2025-06-14 $letters
expect_lines 60 'withdrawn' morning notes.csv
expect_lines 60 'has been told' told $letters
expect_lines 1 'at stage 0' household H0
expect_lines 384 'excused  ill' pupil 0

sed -E 's/(present|absent)$/void/' registers.csv > voids.csv
head -1201 voids.csv > first_morning.csv
expect_refused 1200 'here and in registers.csv' morning registers.csv first_morning.csv
expect_lines $((384 * 48)) 'not handed in' morning voids.csv
