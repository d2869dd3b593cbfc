#!/bin/sh
# Runs each command on a large school's whole year: 1,200 pupils in 600 households, for 192 days.
# One pupil in ten never comes, is called about, and is then excused for all of it. Last, every mark
# is taken back.
set -eu

cp "$(dirname "$0")/../example/school.json" .
python3 - <<'PYTHON'
from datetime import date, timedelta

def write(name, heading, rows):
    with open(name, "w") as file:
        file.write("\n".join([heading, *rows]))

days = [date(2024, 9, 3) + timedelta(n) for n in range(284)]
closed = [("2024-11-28", "2024-11-29"), ("2024-12-23", "2025-01-03")]
days = [d for d in days if d.weekday() < 5 and not any(a <= str(d) <= b for a, b in closed)]
pupils = range(1200)

write("households.csv", "household,name,phone,address",
      (f"H{h},Parent {h},555-{h},{h} Main St" for h in range(600)))
write("pupils.csv", "pupil,name,household,class,from,to",
      (f"{p},Child {p},H{p % 600},C{p // 25},," for p in pupils))
write("registers.csv", "date,session,class,pupil,mark",
      (f"{d},{s},C{p // 25},{p},{'present' if p % 10 else 'absent'}"
       for d in days for s in ("am", "pm") for p in pupils))
write("notes.csv", "pupil,from,to,session,decision,reason",
      (f"{p},{days[0]},{days[-1]},,excused,ill" for p in pupils[::10]))
PYTHON

# Runs a command, and checks how many lines of its output have the text.
expect_lines() {
  expected=$1 text=$2
  shift 2
  "$PROGRAM" --today 2025-06-13 "$@" > out
  found=$(grep -cF -- "$text" out || true)
  [ "$found" = "$expected" ] || { echo "$1: $found lines have '$text', not $expected"; exit 1; }
}

letters=$(seq -f 'H%g-1' 0 10 590)
expect_lines 60 'Attendance reminder' morning registers.csv
expect_lines 120 'missed 60 half days' print
expect_lines 60 'response due by 2025-06-23' sent $letters
expect_lines 60 'response due by 2024-09-03' sent --on 0001-01-01 $letters
expect_lines 60 'response due by 2025-06-22' sent --on 2025-06-12 $letters

sed 's/"letters"/"explain_days": 5, &/' "$(dirname "$0")/../example/school.json" > school.json
expect_lines 1 'H0: reached on 2025-06-13' called H0 reached
expect_lines 59 '58 half days since 2025-05-05' morning
expect_lines 1 'reached  Child 0: 60 half days, Child 600: 60 half days' household H0
expect_lines 1 'took back the call' called H0 void

expect_lines 60 'withdrawn' morning notes.csv
expect_lines 60 'has been told' told $letters
expect_lines 1 'at stage 0' household H0
expect_lines 384 'excused  ill' pupil 0

sed -E 's/(present|absent)$/void/' registers.csv > voids.csv
expect_lines $((384 * 48)) 'not handed in' morning voids.csv
