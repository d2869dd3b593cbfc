#!/bin/sh
# Takes the built program, $PROGRAM, through the example school. It runs in an empty folder.
set -eu

cp -R "$(dirname "$0")/../example" school
rm -f school/record.json

# Runs the program, saves what it prints in the file out, and checks its exit code.
expect_exit() {
  expected_code=$1
  shift
  code=0
  "$PROGRAM" --dir school "$@" > out 2>&1 || code=$?
  if [ "$code" != "$expected_code" ]; then
    echo "$*: expected exit code $expected_code, but got $code: $(cat out)"
    exit 1
  fi
}

expect_text() {
  grep -qF -- "$1" out || { echo "expected '$1', but got: $(cat out)"; exit 1; }
}

expect_exit 0 --today 2024-09-05 morning school/inbox/registers.csv school/inbox/sign-ins.csv
expect_text '2024-09-05 am  2A  not handed in'
expect_text 'Rosa Diaz (H1)  555-0101  Ana Diaz (101), Ben Diaz (301)'

expect_exit 0 --today 2024-09-05 called H1 unanswered
expect_text 'H1: unanswered on 2024-09-05'

expect_exit 0 --today 2024-09-05 print
expect_text 'Tuesday, September 3, 2024 (all day)'
expect_exit 0 --today 2024-09-05 sent H1-1
expect_exit 0 --today 2024-09-06 morning school/inbox/notes.csv
expect_text 'H1-1  Attendance reminder  Rosa Diaz  555-0101  withdrawn'
expect_exit 0 --today 2024-09-06 told H1-1

expect_exit 1 sent H1-2
expect_text "there's no letter H1-2"

expect_exit 2 morning missing.csv
expect_text 'no such file or folder'

expect_exit 0 --help
expect_text 'morning [FILES...]        merge registers'

# With no options, it uses the current folder and the real date, when the example's year is over.
(cd school && "$PROGRAM" morning) > out
expect_text '(no school)'
