# absences

A command for a school office. It merges class registers, late sign-ins and notes from home into a
saved record, and says which registers are missing, which homes to call and which letters to mail.
When a late note excuses earlier days, it cancels unsent letters and flags mailed ones.

## Try it

Build it with `stet build`, and work on a copy of the example school:

    absences=$PWD/tmp/main
    cp -R example tmp/school && cd tmp/school
    $absences --today 2024-09-05 morning inbox/registers.csv inbox/sign-ins.csv

```
Attendance on 2024-09-05

Missing registers:
  2024-09-05 am  2A  not handed in
  2024-09-05 pm  2A  not handed in

Unaccounted for today, by household to call:
  Rosa Diaz (H1)  555-0101  Ana Diaz (101), Ben Diaz (301)

Corrections made by this run: none

Letters canceled today, not to be mailed: none

Mailed letters to correct with the family: none

Letters to mail:
  H1-1  Attendance reminder  Rosa Diaz  Ana Diaz: 6 half days
```

Mail the letter. The next day a note comes, which withdraws it, and you tell the family:

    $absences --today 2024-09-05 print > letters.txt
    $absences --today 2024-09-05 sent H1-1
    $absences --today 2024-09-06 morning inbox/notes.csv
    $absences --today 2024-09-06 told H1-1

## Commands

| Command | What it does |
|-|-|
| `morning [FILE...]` | Merges the files in order, reviews the letters and prints the report. Run it as often as files come in. |
| `print [LETTER...]` | Prints these unsent letters, or all of them, with a page break between them. |
| `sent LETTER...` | Records that they were mailed today, which starts their response periods. Do this as you mail them. |
| `told LETTER...` | Records that the family knows of a mailed letter's corrections, which clears its flag. |
| `household ID` | Shows a household's stage, and what became of each of its letters. |
| `pupil ID` | Shows the status of each of a pupil's half days. |

`--dir FOLDER` names the school's folder, if it isn't the current one. `--today DATE` is for catching
up. It can't be in the future, or before the record's last update.

The exit code is 1 if something was refused, and then nothing is saved. It's 2 for a wrong command
line or a file that can't be read or written, and 3 if the work was done but its output was lost.

## The school's folder

Use a new folder for each school year. You write three files, and example/ has one of each. The
program keeps record.json beside them.

- **school.json** has the calendar, the length of the window in school days, and the letters from
  the mildest to the sternest. Each letter has its words, the half days of one child's absence in
  the window that call for it, and the calendar days that the family has to respond. School days are
  Monday to Friday. If you start partway through a year, begin the calendar on that day.
- **households.csv** has the columns `household,name,phone,address`.
- **pupils.csv** has `pupil,name,household,class,from,to`. Leave the dates blank for the whole year.
  A pupil who changes class has a row for each. Keep the rows of those who leave.

## The morning's files

These are CSV in UTF-8, with dates as 2024-09-05. A file's headings say what kind it is.

| Kind | Columns | Values |
|-|-|-|
| Registers | `date,session,class,pupil,mark` | The session is `am` or `pm`, and the mark `present`, `late` or `absent`. |
| Sign-ins | `date,pupil,time` | A time such as `09:20` or `13:15`, or `void` to take back that day's. |
| Notes | `pupil,from,to,session,decision,reason` | A blank `to` means one day, and a blank session all day. The decision is `excused`, `unexcused`, or `void` to take back a note. |

To correct a mark or a note, hand in a new one. Enter what a parent says by phone as a note.

| Status | Meaning | Call home | Counts toward letters |
|-|-|-|-|
| unmarked | No register has a mark for it | | |
| present | Marked present | | |
| late | Marked late, or marked absent and signed in | | |
| excused | Absent, with a note that the school accepts | | |
| unexcused | Absent, with a note that it doesn't | | yes |
| unexplained | Absent, with no word from home | yes | yes |

## What's proved and what's tested

Proved, for every input:

- Each enrolled half day of school has exactly one status. It's unmarked until there's a mark for it.
  Recording a mark changes no other mark, and recording a sign-in or a note changes none.
- A child is on their household's call just when they're absent today with no note, and haven't
  turned up since. Finding the note that covers a half day is only tested.
- No letter is recorded as mailed until one of the stage before it has been, and every earlier
  letter's response period has ended. A record that says otherwise is refused when it's read.
- After a family's letters are reviewed, its draft cites only absences that still count. A mailed
  letter that cites any other is flagged, unless the family has been told of that correction or that
  the letter is withdrawn. Collecting the absences that count, and reviewing every family, are only
  tested.

Only tested: reading the files, the calendar, listing missing registers, the thresholds and the
window, when a letter is withdrawn, all that's printed, and that a save is all or nothing under
crashes and simultaneous runs. Statuses and letters are also compared with a plain model over
generated weeks of school, and a script runs a whole year of 1,200 pupils.
