# Reviews

The bugs below are fixed, and the owner has settled the questions. README.md and NOTES.md say what
holds today.

## 2027-01-08, after `sent --on`

One small bug, in printed text. No status, call list or letter stage broke a stated rule. Each case
below starts from a fresh copy of example/, and each command has `--today` for the day that's named.

### What was tried
- `sent --on` with odd and impossible dates, weekends, repeated and unknown ids, canceled and withdrawn
  letters, a period restarted after the next draft, and records saved by two older builds.
- Corrections told and then undone, a change of class over a holiday, a change of household, the end
  of the year, sign-ins at each edge, huge settings and several time zones.
- CSV with a byte-order mark, other separators, cells of several lines and eleven ways to write a
  ditto. Files that were cut short, empty, doubled or piped in, a damaged record, and links.
- 60 runs at once, which lost no call. A year of 1,200 pupils who never come: under 3 s a command.

### Bug
**1. A line break in a name is printed as `�` in the family's letter.** (Small.) In households.csv,
give H1 a name of two lines:

    H1,"Rosa Diaz
    Jo Diaz",555-0101,"12 Elm Street, Springfield"

On 2024-09-05, run `morning inbox/registers.csv`, and then `print`.
- **Right:** both names, with a line break or a space between them. README.md says that a quoted cell
  may run over several lines in every CSV file, and this page is mailed to a family.
- **Seen:** exit 0, with `Rosa Diaz�Jo Diaz` above the address, and `Dear Rosa Diaz�Jo Diaz,`.
- The letter also has `�` for a tab in an address, and for an invisible direction mark (U+200E or
  U+200F) in a name, an address or the letter's words, as pasted or Hebrew text may have. On the screen,
  two phone numbers in a cell show as `555-0101�555-0199`, and a reason as `fever�and cough`.

### For the owner to decide
These follow the rules as they're written, but could hurt. The worst is first.

1. **A mistyped month can send the reminder and the warning on one day** (open in NOTES.md). Mark 101
   absent on every school day from 2024-09-03 to 09-09. On 09-09, run `morning`, and
   `sent --on 2024-08-09 H1-1`. That's accepted, though it's before the school year and every absence
   in the letter. Another `morning` drafts the warning at once. After `sent H1-2`, the reminder's true
   date is refused. Should a date before the last day that a letter cites be refused?
2. **A mailing can't be recorded late if Monday's `morning` canceled the letter.** Merge
   inbox/registers.csv on 2024-09-05, and mail H1-1 without recording it. On 09-09, merge a note that
   excuses just 101's morning of 09-03. Now `sent --on 2024-09-05 H1-1` is refused, as the ticket says.
   The record shows that nothing was mailed, and a second reminder is drafted. Recorded before that
   `morning`, the first would have stood. Should a date up to the day of canceling be accepted?
3. **A ditto mark with words after it still loses a row without warning.** On 2024-09-05, merge
   inbox/registers.csv, and then these notes:

       pupil,from,to,session,decision,reason
       102,2024-09-05,,,excused,fever
       301,2024-09-05,,,excused," and cough
       101,2024-09-03,2024-09-04,,excused,"

   It exits with 0. Ana's note becomes part of Ben's reason, and H1-1 is still to be mailed over her
   excused days. So it is with `"""` in both rows. That's valid CSV, and outside README.md's rule for
   dittos. Should a cell be refused if one of its lines reads as a whole row?
4. **A true date is refused even when the next letter was no sterner** (open in NOTES.md). H1-1 is
   recorded on 2024-09-05 and then withdrawn, and a second reminder is recorded on 09-17.
   `sent --on 2024-09-09 H1-1` is then refused, so the district sees the wrong date. SPEC.md only
   holds back a sterner letter. Should it be accepted?
5. **A child counts as having left on a day off between two classes.** Put 101 in 1A to 2024-12-20 and
   in 2A from 2025-01-06, absent on 12-18 and 12-19. A `morning` on 12-23 cancels the draft of 12-20
   and drops her from the follow-up list, and `called H1 reached` is refused. She's back on 01-06, with
   a new draft. Likewise, with `explain_days` of 5, a child whose `to` is the year's last day gets no
   letter over its last week, while one with a blank `to` does. Should a day off go by the last school day?
6. **A missing record starts a new one without saying so,** even when record.json is a link to a file
   in the folder that has been moved. Every family is then at stage 0, and the only sign is the list of
   missing registers. Should `morning` say when it starts a new record?

## 2027-01-08, second review

One small bug, after a pupil is taken off the roster. Nothing panicked, was slow or lost saved data.
The program hasn't changed since the review above, whose findings aren't repeated. Cases start as there.

### What was tried
- Taking pupils off the roster, retitling a drafted letter, settings that work against each other,
  repeated options, and files of one run that disagree.
- Spreadsheet leftovers: blank and repeated headings, a totals row, CR line ends, Windows-1252 and
  mixed separators. Each was read rightly or refused. Letters with lists, Chinese and Persian.
- A save that's too large to write, closed and full output, killed runs, and the record's permissions.
- 100 random six-week terms through the built program (24,500 commands), with ids such as `01`, `x,y`
  and `H1-1`. Statuses and today's list matched a separate model, `print` gave just the letters that
  `morning` listed, and no refusal changed the record.
- A year of 1,200 pupils as 9,216 files in one run, with a window of 190 days and a home of 30
  children, and then with 2,112 calls added (a record of 90 MB): about 2 s a command at most.

### Bug
**1. A pupil who's named in a letter can be dropped from the roster, and then `household` stops
working.** (Small: putting the row back mends it.) Say that Ana was entered by mistake. On
2024-09-05, run `morning inbox/registers.csv`, which drafts H1-1. Merge her six rows again as `void`,
which cancels it, and delete 101 from pupils.csv. On 09-06, run `morning`, `called H1 reached` and
`household H1`.
- **Right:** NOTES.md says that a roster without a pupil who's in the record is refused, and she's
  still in H1-1. So all three should refuse it, with the usual advice to keep the row. Or else, if she
  may go, `household` should still show the family's stage, letters and calls, as README.md says.
- **Seen:** `morning` and `called` exit with 0. `household H1` exits with 1, and prints only
  `pupil 101 isn't in pupils.csv`. So the deletion seems to have worked, until someone needs that
  family's history, which has her brother's calls too.
- If `sent H1-1` comes before the voids, `morning` fails with that message too, and gives no call list
  for the school. But `told H1-1` is accepted, and then `morning` works and `household H1` still doesn't.

### For the owner to decide
These break no written rule, but could hurt. The worst is first.

1. **Two files of one run can disagree about a child, and nothing says so** (NOTES.md: the last mark
   wins). 1A.csv has 101 present on the morning of 2024-09-03, and 1A-corrected.csv has her absent.
   Run `morning *.csv` that day, and the shell puts the correction first. It exits with 0, with nobody
   unaccounted for and no corrections. The same two rows in one file are refused. Should they be
   refused, or at least reported, across a run's files?
2. **A second `--on` replaces the first, for all the letters.** Mark 101 and 102 absent on every school
   day from 2024-09-03 to 09-09, and run `morning` on 09-09. On 09-16, run
   `sent --on 2024-09-16 H1-1 --on 2024-09-09 H2-1`. It exits with 0, and records both as mailed on
   09-09, as its output does say. H1's warning is drafted on 09-20, four days into the ten that it was
   promised. Should a repeated `--on` be a wrong command line?
3. **A note with a mistyped end date stops a child's calls and letters for months.** Excuse 101 from
   2024-09-03 to 2025-03-09, and mark her absent on every school day to 12-20. That day's report
   doesn't mention her. A wrong date is only refused if it's outside the school year. Should the report
   list long notes, or the children who are away today with one?
4. **A letter to the wrong family still counts as their first** (README.md warns of it). Put 101 in H2,
   merge inbox/registers.csv on 2024-09-05, run `sent H2-1`, and move her back to H1. Mark 102 absent
   from 09-09 to 09-17. H2's first letter about its own child is then the warning. Should there be a
   way to withdraw a letter by hand?
5. **A letter that can never be due is accepted in school.json.** Set `window_days` to 10, and
   `explain_days` to the recommended 5. At most 10 unexplained half days then count, so a child who is
   away from 2024-09-03 to 12-20 with no word stays at stage 2, short of the final notice's 20.
   Should such settings be refused?
6. **A sign-in outranks a register that was taken after it.** On 2024-09-05, merge a sign-in for 101 at
   12:05, and then inbox/registers.csv, which has her absent all day. Her afternoon is `late`, and she's
   off today's list, though she may have gone missing over lunch. Registers have no times, so should
   the report list today's children who are in school only by a sign-in?
