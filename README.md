# absences

A command for a school office. It merges class registers, late sign-ins and notes from home into a
saved record, and says which registers are missing, which homes to call and which letters to mail.
When a late note excuses earlier days, it cancels unsent letters and flags mailed ones.

## Try it

Build it with `stet build`, and work on a copy of the example school:

    absences=$PWD/tmp/main
    cp -R example tmp/school && cd tmp/school
    $absences --today 2024-09-05 morning inbox/registers.csv inbox/sign-ins.csv

```
Attendance on 2024-09-05

Missing registers:
  2024-09-05 am  2A  not handed in
  2024-09-05 pm  2A  not handed in

Unaccounted for today, by household to call:
  Rosa Diaz (H1)  555-0101  Ana Diaz (101), Ben Diaz (301)

Earlier absences to follow up, by household to call:
  Rosa Diaz (H1)  555-0101  Ana Diaz (101): 4 half days since 2024-09-03

Corrections made by this run: none

Letters canceled today, not to be mailed: none

Mailed letters to correct with the family: none

Letters to mail:
  H1-1  Attendance reminder  Rosa Diaz  Ana Diaz: 6 half days
```

Mail the letter. The next day a note comes, which withdraws it, and you tell the family:

    $absences --today 2024-09-05 print > letters.txt
    $absences --today 2024-09-05 sent H1-1
    $absences --today 2024-09-06 morning inbox/notes.csv
    $absences --today 2024-09-06 told H1-1

## Commands

| Command | What it does |
|-|-|
| `morning [FILE...]` | Merges the files, reviews the letters and prints the report. Run it as often as files come in. |
| `called HOUSEHOLD OUTCOME` | Records a call today as `reached` or `unanswered`. `void` takes back the household's latest remaining call. |
| `print [LETTER...]` | Prints these unsent letters, or all of them, with a page break between them. |
| `sent LETTER...` | Records that they were mailed today, and shows the date that each family has to respond by. Do this as you mail them. |
| `sent --on DATE LETTER...` | Records that they were mailed on that date, even if another was recorded. |
| `told LETTER...` | Records that the family knows of a mailed letter's corrections, which clears its flag. |
| `household ID` | Shows a household's stage, what became of each of its letters, and its calls, with their dates. |
| `pupil ID` | Shows the status of each of a pupil's half days. |

`--dir FOLDER` names the school's folder, if it isn't the current one. `--today DATE` is for catching
up. It can't be in the future, or before the record's last update. Giving an option twice is a wrong
command line, so run `sent --on` once for each date.

The exit code is 1 if something was refused, and then nothing is saved. It's 2 for a wrong command
line or a file that can't be read or written, and 3 if the work was done but its output was lost.

## Mailing dates

A response period runs from the day that the letter went out. To record Thursday's mailing late, even
after Monday's `morning`, give its date:

    $absences sent --on 2024-09-05 H1-1 H2-1

To put a date right, as when a recorded letter was still in the tray, give the true one:

    $absences sent --on 2024-09-10 H2-1

The date can be any day from the last that the letter cites, corrected or not, up to today. The date
to respond by is worked out from it, by the days that the letter promised and the calendar as it is
now. The letter keeps its corrections, and what the family has been told of them. Giving the date
that it has already changes nothing about it.

A date is refused, even if it's true, if one of the household's letters would then have gone out
before an earlier one's response period ended. `household` shows their dates. To move two of its
letters later, begin with the newer, and to move them earlier, with the older.

Run `morning` before you print or mail any more. An earlier date can make the next letter due. A
later one can start the period running again after the next letter was drafted. Then `print` and
`sent` refuse that draft, and `morning` cancels it. A new one follows the period, if it's still due.

## Calls

The report has two lists of homes to call: today's, and the earlier absences to follow up, oldest
first. An enrolled child's unexplained half day stays on the second while it's in the window, waiting
or not, until you record a `reached` call about it. In both, a row ends with `reached` if each of its
half days has had such a call, or else with the number of unanswered calls about any of them, if any.

A call is about the half days in the window that are unexplained when you record it, for the
household's children who are enrolled today, and it's refused if there are none. It never takes in
others later. It changes no status and no letter, so enter a parent's reason as a note. Calls stay
with the household that was called, and don't count for a child's new household.

## The school's folder

Use a new folder for each school year. You write three files, and example/ has one of each. The
program keeps record.json beside them.

- **school.json** has the calendar, the length of the window in school days, and the letters from
  the mildest to the sternest. Each letter has its words, the half days of one child's absence in
  the window that call for it, and the calendar days that the family has to respond. School days are
  Monday to Friday. If you start partway through a year, begin the calendar on that day.
  Once a letter has been mailed to anyone, no other title can take its place in the list that year.
  Its words, threshold and period can still change.
  A response period that would end on a day with no school runs through the next school day, if the
  year has one. `sent` fixes that date, and it doesn't move unless the mailing date is changed.
  `explain_days` gives a note time to arrive, and **5 is recommended**. An unexplained half day
  *waits* until that many school days have come after it: with 2, Tuesday's stops waiting on Thursday.
  Meanwhile it isn't cited or counted toward a threshold. Nothing waits after the year's last day.
  It has to be less than `window_days`, and is 0 if it's left out, as it is in the example.
- **households.csv** has the columns `household,name,phone,address`.
- **pupils.csv** has `pupil,name,household,class,from,to`. Leave the dates blank for the whole year.
  A pupil who changes class has a row for each. Keep the rows of those who leave. Every command
  refuses a roster without a child who's in the record, as anyone is who has been named in a letter,
  even a canceled or withdrawn one.

**Moving a child to another household doesn't flag the letters already mailed, or lower the first
household's stage.** That's so even if you're correcting a mistake, so if a letter went to the wrong
family, you have to tell them yourself.

## The morning's files

These are CSV in UTF-8, with dates as 2024-09-05. A file's headings say what kind it is, so it can
have only one of `mark`, `time` and `decision`. Columns of your own are ignored.

In every CSV file, the roster's too, a quoted cell may run over several lines, as an address does.
But then it can't begin, spaces aside, with a line break or the file's separator. That's how a ditto
mark (`"`) reads, and it would swallow the rows below it, so the file is refused. Write the value out.

**A ditto mark with other text after it, as in `" and cough`, isn't caught.** If a later cell ends
with a quote, the rows up to there become part of that one cell, and are lost without warning.

| Kind | Columns | Values |
|-|-|-|
| Registers | `date,session,class,pupil,mark` | The session is `am` or `pm`, and the mark `present`, `late`, `absent`, or `void` to take back a mark. |
| Sign-ins | `date,pupil,time` | A time from `06:00` on, such as `09:20` or `13:15`, or `void` to take back that day's. |
| Notes | `pupil,from,to,session,decision,reason` | A blank `to` means one day, and a blank session all day. The decision is `excused`, `unexcused`, or `void` to take back a note. |

To correct a mark or a note, hand in a new one. If a register was entered under the wrong date, hand
in those rows again as `void`, and that day's is missing once more. Enter what a parent says by phone
as a note.

A run is refused if it has two different marks for a child's half day, in one file or in two. `void`
counts as a mark, and a blank doesn't. So hand in a correction without the register that it corrects,
or in a later run. Notes and sign-ins are merged in the order that their files are named.

| Status | Meaning | Call home | Counts toward letters |
|-|-|-|-|
| unmarked | No register has a mark for it | | |
| present | Marked present | | |
| late | Marked late, or marked absent and signed in | | |
| excused | Absent, with a note that the school accepts | | |
| unexcused | Absent, with a note that it doesn't | | yes |
| unexplained | Absent, with no word from home | yes | once it has stopped waiting |

## How your text is printed

In letters and in every command's output, an address and a letter's words keep their line breaks. Any
other line break in a cell or a setting prints as one space, and so does each tab. The invisible
direction marks that come with pasted text are left out. Other control characters show as `�`.

## What's proved and what's tested

The proofs start from the settings, the roster and the record as they were read, and stop at the
lists and letters that are about to be put into words.

They know of a mailing only as you recorded it. **A mailing date that's too early can still bring the
sterner letter too soon,** if it isn't before the last day that the letter cites, or is in the record
already. A letter that's canceled before you record it counts as never mailed.

These hold for every input:

- **Statuses.** Each enrolled half day of school has exactly one status, and it's unmarked until
  there's a mark for it. The last note about a half day decides whether an absence is excused.
  Recording a mark, a sign-in or a note changes only what it's about. Taking a mark back leaves its
  half day unmarked, so that it can't be the reason for a call or a draft, and changes no other mark,
  sign-in or note.
- **Missing registers.** Every child who should have a mark by now and has none is reported under
  their class, and no other child is. The register is called missing just when nobody in the class
  has a mark.
- **Today's list.** A child is on their household's row just when they're absent today with no word
  from home, and haven't turned up since. Every row has at least one such child.
- **Following up.** An enrolled child's earlier unexplained half day is on their household's row while
  it's in the window, unless a `reached` call to that household was about it. Nothing else is listed.
  In both lists, a row counts as `reached` just when each of its half days has had such a call.
- **Calls.** A new call is about just the unexplained half days in the window of the household's
  enrolled children, and is refused just when there are none. `void` removes only the household's
  latest call. Neither changes anything else in the record, so no status or letter.
- **The window and waiting.** The window holds the school's number of school days, or all of them so
  far. A half day waits just as long as `explain_days` says, and meanwhile counts toward no threshold.
- **Drafts.** `morning` reviews every household before it reports. A household then has a draft just
  when a child is at the next letter's threshold and no response period is running. The draft is that
  letter, as school.json has it now. It cites only absences that count and aren't waiting, and names
  only the household's own enrolled children who are at its threshold. A draft is canceled only when
  one of those things stops being true.
- **Mailed letters.** After that review, a letter is flagged over each day that it cites and that no
  longer counts, unless the family has been told of that day, or of enough to withdraw the letter.
  It's flagged over no other day, and so never for waiting. It's withdrawn just when its recorded
  corrections leave no child at its threshold. Keeping those corrections once the family has been told,
  so that the letter stays withdrawn, is only tested. `told` clears no other letter's flag.
- **Response periods.** A mailing's period ends on the first school day that gives the family all the
  days that the letter promised, or as counted if the year has no such day. It's over only once that
  date has passed, and no review moves it.
- **Mailing dates.** No letter is given a date before a day that it cites. A letter that's given a date
  has that date, and its response period runs from it. If it had that date already, it's unchanged.
  Its corrections stay, and so do the attendance, the calls, the household's other mailings and every
  other household's letters. It's refused just when the letter is canceled or unknown, or the date is
  before a day that it cites, is after today or would break the order below.
- **Order.** A family's recorded mailings skip no stage, and each is dated after every earlier one's
  response period. A sterner letter is drafted only if a letter of the stage before was mailed and isn't
  withdrawn. A review forgets no mailing. A canceled letter's id never names a later draft.
- **Printing.** No letter is printed over a day that's excused, waiting or doesn't otherwise count, or
  about another household's child, even if the school's files have changed since the review. That's
  because `print` reviews the letters again each time, and refuses any that's out of date.
- **The roster.** A saved record is only used with a roster that has every child that it names, in a
  mark, a sign-in, a note, a call or any letter.
- **Saving.** Only one function writes files. It takes the lock before it reads the record, and saves
  at most once. A record that's unreadable or damaged is never taken for a new one. But if
  record.json is missing, a new record is started without warning.

Checked on every run, since the files could have been edited:

- A record is refused if its letters skip a stage, were mailed within a response period or cite too
  little to call for them, or if today is before its last update.
- `print` and `sent` refuse a draft while an earlier letter's response period is running.
- school.json is refused if another title is in a mailed letter's place. The proofs know a stage only
  as a place in that list.

Only tested:

- Reading the CSV files and the settings, which rows are refused, and that each row is recorded.
  That includes ditto marks, sign-ins before 06:00 and reading `void`.
- That the order of a run's files never decides a mark.
- That a child can be deleted from the roster if the record doesn't name them.
- Working out today's date and the half of the day, and passing each command its arguments.
- The words of the report and the letters, and that they show all that was worked out. That includes
  how line breaks, tabs, direction marks and control characters are printed.
- The order of the follow-up list, its dates and tallies, and the count of unanswered calls.
- Which reason a canceled draft is given, and that `called` does nothing but record or void the call.
- That `sent --on` dates each letter that it's given, names each that's refused and then saves nothing,
  and counts as today's update.
- That a mailing in an older version's record keeps its date, even one before a day that it cites,
  and that such a record has no calls.
- That `print` accepts the drafts that are up to date, and `told` a letter that's flagged.
- That `print` refuses a draft whose stage, settings or window no longer call for it.
- That a family gets each title once and in order, however the list of letters is changed.
- That the record reads back as it was saved, that the lock keeps other runs out until then, and that
  a save is all or nothing under crashes and simultaneous runs.

The record, the morning's report and the choice of letters to print are also compared with a plain
model, src/model.tests, over generated weeks of school. Those have files of several rows, bad rows,
half-day notes, void marks and sign-ins, calls made and taken back, mailing dates given and changed,
and changes to the roster, the closures, the window, the time to explain and the letters' thresholds
and periods. A script runs a whole year of 1,200 pupils.
