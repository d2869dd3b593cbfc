# Reviews

## 2027-01-08, after `sent --on`

One small bug, in printed text. No status, call list or letter stage broke a stated rule. Each case
below starts from a fresh copy of example/, and each command has `--today` for the day that's named.

### What was tried
- `sent --on` with odd and impossible dates, weekends, repeated and unknown ids, canceled and withdrawn
  letters, a period restarted after the next draft, and records saved by two older builds.
- Corrections told and then undone, a change of class over a holiday, a change of household, the end
  of the year, sign-ins at each edge, huge settings and several time zones.
- CSV with a byte-order mark, other separators, cells of several lines and eleven ways to write a
  ditto. Files that were cut short, empty, doubled or piped in, a damaged record, and links.
- 60 runs at once, which lost no call. A year of 1,200 pupils who never come: under 3 s a command.

### Bug
**1. A line break in a name is printed as `�` in the family's letter.** (Small.) In households.csv,
give H1 a name of two lines:

    H1,"Rosa Diaz
    Jo Diaz",555-0101,"12 Elm Street, Springfield"

On 2024-09-05, run `morning inbox/registers.csv`, and then `print`.
- **Right:** both names, with a line break or a space between them. README.md says that a quoted cell
  may run over several lines in every CSV file, and this page is mailed to a family.
- **Seen:** exit 0, with `Rosa Diaz�Jo Diaz` above the address, and `Dear Rosa Diaz�Jo Diaz,`.
- The letter also has `�` for a tab in an address, and for an invisible direction mark (U+200E or
  U+200F) in a name, an address or the letter's words, as pasted or Hebrew text may have. On the screen,
  two phone numbers in a cell show as `555-0101�555-0199`, and a reason as `fever�and cough`.

### For the owner to decide
These follow the rules as they're written, but could hurt. The worst is first.

1. **A mistyped month can send the reminder and the warning on one day** (open in NOTES.md). Mark 101
   absent on every school day from 2024-09-03 to 09-09. On 09-09, run `morning`, and
   `sent --on 2024-08-09 H1-1`. That's accepted, though it's before the school year and every absence
   in the letter. Another `morning` drafts the warning at once. After `sent H1-2`, the reminder's true
   date is refused. Should a date before the last day that a letter cites be refused?
2. **A mailing can't be recorded late if Monday's `morning` canceled the letter.** Merge
   inbox/registers.csv on 2024-09-05, and mail H1-1 without recording it. On 09-09, merge a note that
   excuses just 101's morning of 09-03. Now `sent --on 2024-09-05 H1-1` is refused, as the ticket says.
   The record shows that nothing was mailed, and a second reminder is drafted. Recorded before that
   `morning`, the first would have stood. Should a date up to the day of canceling be accepted?
3. **A ditto mark with words after it still loses a row without warning.** On 2024-09-05, merge
   inbox/registers.csv, and then these notes:

       pupil,from,to,session,decision,reason
       102,2024-09-05,,,excused,fever
       301,2024-09-05,,,excused," and cough
       101,2024-09-03,2024-09-04,,excused,"

   It exits with 0. Ana's note becomes part of Ben's reason, and H1-1 is still to be mailed over her
   excused days. So it is with `"""` in both rows. That's valid CSV, and outside README.md's rule for
   dittos. Should a cell be refused if one of its lines reads as a whole row?
4. **A true date is refused even when the next letter was no sterner** (open in NOTES.md). H1-1 is
   recorded on 2024-09-05 and then withdrawn, and a second reminder is recorded on 09-17.
   `sent --on 2024-09-09 H1-1` is then refused, so the district sees the wrong date. SPEC.md only
   holds back a sterner letter. Should it be accepted?
5. **A child counts as having left on a day off between two classes.** Put 101 in 1A to 2024-12-20 and
   in 2A from 2025-01-06, absent on 12-18 and 12-19. A `morning` on 12-23 cancels the draft of 12-20
   and drops her from the follow-up list, and `called H1 reached` is refused. She's back on 01-06, with
   a new draft. Likewise, with `explain_days` of 5, a child whose `to` is the year's last day gets no
   letter over its last week, while one with a blank `to` does. Should a day off go by the last school day?
6. **A missing record starts a new one without saying so,** even when record.json is a link to a file
   in the folder that has been moved. Every family is then at stage 0, and the only sign is the list of
   missing registers. Should `morning` say when it starts a new record?
