# absences

`absences` is a command for an elementary school's office. Each morning you give it the class
registers, the late sign-ins and the notes from home. It adds them to a saved record, and tells you
which registers are missing, which homes to call and which letters to mail. When a late note excuses
earlier days, it cancels the letters that haven't gone out and flags those that have.

## Setting up a school

Build the program, and make a copy of the example school:

    stet build
    absences=$PWD/tmp/main
    cp -R example tmp/school && cd tmp/school

A school is a folder with three files that you write. The program keeps its own record.json beside
them. Leave the example's files as they are to follow the next section, or edit them for your school.
Use a new folder for each school year.

- **households.csv** lists the homes, under the headings `household,name,phone,address`.
- **pupils.csv** lists the children, under `pupil,name,household,class,from,to`. Leave the dates blank
  for a child who is there all year.
- **school.json** has the settings below.

| Setting | What it says |
|-|-|
| `name`, `phone` | The school's name and number, for its letters. |
| `calendar` | The first and last days of the year, and the closures. School days are Monday to Friday. If you start partway through a year, begin the calendar on that day. |
| `morning_ends` | The time that divides a day into its two halves. Attendance is counted in half days. |
| `window_days` | How many of the latest school days to look at for calls and letters. These are the *window*. |
| `explain_days` | How many school days a family has to explain an absence before a letter can cite it. **We recommend 5.** It has to be less than `window_days`, and is 0 if it's left out, as it is in the example. |
| `letters` | The letters, from the mildest to the sternest. Each has a `title`, a `text`, the `half_days` of one child's absence in the window that call for it (its *threshold*), and the `response_days` that the family then has to respond. |

## An ordinary morning

Give `morning` the files that have come in. The example takes place in September 2024, so its commands
say `--today`. You would normally leave that out.

    $absences --today 2024-09-05 morning inbox/registers.csv inbox/sign-ins.csv

```
Attendance on 2024-09-05

Missing registers:
  2024-09-05 am  2A  not handed in
  2024-09-05 pm  2A  not handed in

Unaccounted for today, by household to call:
  Rosa Diaz (H1)  555-0101  Ana Diaz (101), Ben Diaz (301)

Earlier absences to follow up, by household to call:
  Rosa Diaz (H1)  555-0101  Ana Diaz (101): 4 half days since 2024-09-03

Corrections made by this run: none

Letters canceled today, not to be mailed: none

Mailed letters to correct with the family: none

Letters to mail:
  H1-1  Attendance reminder  Rosa Diaz  Ana Diaz: 6 half days
```

Ask class 2A for its registers. Phone Rosa Diaz, and record how the call went. Then print the letter,
mail it, and record that too.

    $absences --today 2024-09-05 called H1 unanswered
    $absences --today 2024-09-05 print > letters.txt
    $absences --today 2024-09-05 sent H1-1

```
H1: unanswered on 2024-09-05
H1-1: mailed on 2024-09-05, response due by 2024-09-16
```

The next day a note says that Ana had a fever. The report now lists H1-1 as withdrawn, under "Mailed
letters to correct with the family". Tell the family to disregard it, and record that you have.

    $absences --today 2024-09-06 morning inbox/notes.csv
    $absences --today 2024-09-06 told H1-1

## Commands

| Command | What it does |
|-|-|
| `morning [FILE...]` | Merges the files, reviews the letters and prints the report. Run it as often as files come in. |
| `called HOUSEHOLD OUTCOME` | Records a call today as `reached` or `unanswered`. `void` takes back the household's latest remaining call. |
| `print [LETTER...]` | Prints these unsent letters, or all of them, with a page break between them. |
| `sent LETTER...` | Records that they were mailed today, and shows the date that each family has to respond by. A letter that's already recorded keeps its date. It stops at the first letter that it refuses. |
| `sent --on DATE LETTER...` | Records that they were mailed on that date, even if another was recorded. It names every letter that it refuses. |
| `told LETTER...` | Records that the family knows of a mailed letter's corrections, which clears its flag. |
| `household ID` | Shows a household's stage, what became of each of its letters, and its calls, with their dates. |
| `pupil ID` | Shows the status of each of a pupil's half days. |

`--dir FOLDER` names the school's folder, if it isn't the current one. `--today DATE` is for catching
up. It can't be in the future, or before the record's last update. No option can be given twice, so
run `sent --on` once for each date.

The exit code is 1 if something was refused, and then nothing is saved. It's 2 for a wrong command
line or a file that can't be read or written, and 3 if the work was done but its output was lost.

## The morning's files

These are CSV files in UTF-8, with dates written as 2024-09-05. example/inbox has one of each kind. A
file's headings say what kind it is, so it can have only one of `mark`, `time` and `decision`. Columns
of your own are ignored.

| Kind | Columns | Values |
|-|-|-|
| Registers | `date,session,class,pupil,mark` | The session is `am` or `pm`, and the mark `present`, `late`, `absent`, or `void` to take back a mark. |
| Sign-ins | `date,pupil,time` | The time is from `06:00` on, such as `09:20` or `13:15`, or `void` to take back that day's. |
| Notes | `pupil,from,to,session,decision,reason` | A blank `to` means one day, and a blank session all day. The decision is `excused`, `unexcused`, or `void` to take back a note. |

To correct a mark or a note, hand in a new one. If a register was entered under the wrong date, hand
in those rows again as `void`, and that day's is missing once more.

A run is refused if it has two different marks for a child's half day, in one file or in two. `void`
counts as a mark, and a blank doesn't. So hand in a correction without the register that it corrects,
or in a later run. Notes and sign-ins are merged in the order that their files are named.

In any CSV file, including pupils.csv and households.csv, a quoted cell may run over several lines, as
an address does. But then it can't begin, spaces aside, with a line break or the file's separator.
That's how a ditto mark (`"`) reads, and it would swallow the rows below it, so the file is refused.
Write the value out.

**A ditto mark with other text after it, as in `" and cough`, isn't caught.** If a later cell ends
with a quote, the rows up to there become part of that one cell, and are lost without warning.

## When an absence counts

Each half day that a child is due in school has one of these statuses.

| Status | Meaning | Call home | Counts toward letters |
|-|-|-|-|
| unmarked | No register has a mark for it | | |
| present | Marked present | | |
| late | Marked late, or marked absent and signed in | | |
| excused | Absent, with a note that the school accepts | | |
| unexcused | Absent, with a note that it doesn't | | yes |
| unexplained | Absent, with no word from home | yes | once it has stopped waiting |

An unexplained half day *waits* until `explain_days` school days have come after it, to give a note
time to arrive. With a setting of 2, Tuesday's absence stops waiting on Thursday. Meanwhile it isn't
cited or counted toward a threshold. Nothing waits after the year's last day. A short window and a
long wait can put a threshold out of reach, and the program doesn't point that out.

## Calls

The report has two lists of homes to call: today's, and the earlier absences to follow up, oldest
first. An enrolled child's unexplained half day stays on the second while it's in the window, waiting
or not, until you record a `reached` call about it. In both lists, a row ends with `reached` if each of
its half days has had such a call. Otherwise it shows how many calls about them went unanswered, if any.

A call is about the half days in the window that are unexplained when you record it, for the
household's children who are enrolled today. It's refused if there are none, and it never takes in
others later. It changes no status and no letter, so enter what a parent says by phone as a note.

## Letters

A family's *stage* is the place in school.json of its sternest mailed letter that isn't withdrawn.
`morning` drafts the next letter once a child is at its threshold and no response period is running.
It cancels a draft that's no longer right. Record each mailing as you make it, since **a letter that's
canceled before you record it counts as never mailed.**

If a day that a mailed letter cites is excused or corrected, the letter is *flagged*, and stays in the
report until you run `told`. It's also *withdrawn* if no child is at its threshold on the days left.

A response period is counted in calendar days from the mailing, and includes its last day. If that
isn't a school day, it runs through the next school day, if the year has one. `sent` fixes that date,
and later changes to school.json don't move it.

Once a letter has been mailed to anyone, no other title can take its place in school.json that year.
Its words, threshold and period can still change.

### Correcting a mailing date

If you forgot to record Thursday's mailing, give its date, as in `sent --on 2024-09-05 H1-1`. That
works even after Monday's `morning`. Do the same to put a date right, as when a letter that you
recorded was still in the tray.

The date can be any day from the last that the letter cites, corrected or not, up to today. The date
to respond by is worked out from it, by the days that the letter promised and the calendar as it is
now. The letter keeps its corrections, and what the family has been told of them. Giving the date
that it has already changes nothing about it.

A date is refused, even if it's true, if one of the household's letters would then have gone out
before an earlier one's response period ended. `household` shows their dates. To move two of its
letters later, begin with the newer, and to move them earlier, with the older.

Run `morning` before you print or mail any more. An earlier date can make the next letter due. A
later one can start the period running again after the next letter was drafted. Then `print` and
`sent` refuse that draft, and `morning` cancels it. A new one follows the period, if it's still due.

## When a child moves or leaves

A pupil who changes class has a row in pupils.csv for each class. Keep the rows of those who leave, and
give them a `to` date. Every command refuses a roster without a child who's in the record, and that
includes anyone who is named in a call or a letter, even a canceled or withdrawn one.

Calls stay with the household that was called, and don't count for a child's new household.
**Moving a child to another household doesn't flag the letters already mailed, or lower the first
household's stage.** That's so even if you're correcting a mistake, so if a letter went to the wrong
family, you have to tell them yourself.

## How your text is printed

In letters, and in whatever a command prints when it succeeds, an address and a letter's words keep
their line breaks. Any other line break in a cell or a setting prints as one space, and so does each
tab. The invisible direction marks that come with pasted text are left out. Other control characters
show as `�`.

## What's proved and what's tested

A proof covers every possible input, while a test tries only some. The proofs begin once the files have
been read, and end before the lists and letters are put into words.

They only know what you recorded. **A mailing date that's too early can still bring the sterner letter
too soon,** if it's on or after the last day that the letter cites, or is in the record already. And
**if record.json is missing, a new record is started without warning.**

These rules are proved:

- **Statuses.** Each enrolled half day has exactly one status. It's unmarked while it has no mark, and
  the last note decides whether an absence is excused. Recording a mark, a sign-in or a note, or
  taking one back, changes only what it's about.
- **Missing registers.** The program finds every child who should have a mark by now and has none, and
  no other child. A register counts as missing if nobody in the class has a mark, and not otherwise.
- **Homes to call.** Today's list has the children who are absent with no word from home and haven't
  turned up since, and no others. The follow-up list has the half days that "Calls" describes, and no
  others. A row counts as `reached` once all of its half days have had such a call, and not before.
- **Calls.** A call is about the half days that "Calls" describes, and `void` removes only the latest
  call. Neither changes a status or a letter.
- **Drafts.** After `morning`, every family that's owed a letter has a draft of the right one, and no
  other family has a draft. The window and the time to explain are as long as school.json says. A
  draft that's still right is never canceled.
- **What a letter cites.** No letter is drafted or printed over a half day that's excused, is waiting
  or doesn't count, or about another household's child.
- **Corrections.** After `morning`, a mailed letter is flagged over each of its days that no longer
  counts, and over no other, until the family is told of that day or that the letter is withdrawn. It's
  withdrawn if its recorded corrections leave no child at its threshold, and not otherwise.
- **Order.** A family's mailings skip no stage, and each is dated after every earlier one's response
  period. A withdrawn letter doesn't lead to a sterner one. A period gives the family all the days that
  the letter promised, and runs on to a school day if the year has one.
- **Mailing dates.** No letter is given a date before a day that it cites. A draft or a mailed letter
  takes the dates that "Correcting a mailing date" allows, and no others. Dating it changes no status,
  no call and no other mailing.
- **The record.** It's only used with a roster that has every child that it names. A run that changes
  it takes a lock before reading it, and saves at most once. A damaged or unreadable record is never
  taken for a new one.

These are checked on every run, since the files could have been edited:

- A record is refused if its letters skip a stage, were mailed within a response period or cite too
  little to call for them, or if today is before its last update.
- `print` reviews the letters again, and refuses any that's out of date. The proof about what it prints
  rests on that check. `print` and `sent` also refuse a draft during an earlier letter's response period.
- school.json is refused if another title is in a mailed letter's place. The proofs know a stage only
  as a place in that list.

The rest is only tested. That includes:

- **Reading.** Tests cover the CSV files, the settings, the command line and today's date: which rows
  are refused, that all the others are recorded, and that the order of a run's files never decides a
  mark. They also check that a child whom the record doesn't name can be deleted from the roster.
- **Wording.** Tests cover the text of the report and the letters, and that they show all that was
  worked out. They cover the order and the counts in the lists, and the reason for a canceled draft.
- **The commands.** Tests check that each does just its own job for every id that it's given, and saves
  nothing if one is refused. They check that `print` accepts a draft that's up to date and refuses one
  that the stage, the settings or the window no longer call for, and that `told` accepts a flagged letter.
- **Letters over time.** Tests check that a letter stays withdrawn once the family has been told, and
  that a family gets each title once and in order, however the list of letters is changed.
- **Saving.** Tests check that the record reads back as it was saved, and that older versions' records
  open with their dates unchanged. They check that the lock keeps other runs out, and that a save is
  all or nothing after a crash.

The program is also compared with a plain model of the office over generated weeks of school, and a
script runs a whole year of 1,200 pupils.

## Working on the program

`stet prove --thorough` checks the proofs, and `stet test --thorough --scripts` runs the tests. NOTES.md
has the rules that must always hold, and the finer points that this page leaves out.

| To see | Look in src/ at |
|-|-|
| The commands, and how the record is saved | main.stet, folder.stet and record.stet |
| How the morning's files become statuses | inbox.stet and attendance.stet |
| When an absence counts, waits or is in the window | counting.stet |
| The two lists of homes to call, and the calls that were made | roll_call.stet, follow_up.stet and call.stet |
| When a letter is drafted, canceled or flagged | family.stet and letter.stet |
| Which letters may print, and how a mailing is recorded | print_run.stet and mailing.stet |
| The words on the screen and on paper | report.stet and wording.stet |
| The tests of whole commands, by subject, and their helpers | commands/ |
| The model, and its comparison with the program | model.tests and record.tests |
