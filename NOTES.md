# Notes

## Rules that must always hold
1. A half day with no mark, because its register wasn't handed in or the mark was taken back, is
   reported. It makes nobody present or absent, and nobody is called or written to over it.
2. Each half day that a child is enrolled has exactly one status.
3. The order of one run's files never decides a child's mark.
4. A child who is marked absent today, with no word from home and no sign of them since, is on
   today's list, and each household is on it once.
5. An enrolled child's earlier unexplained absence stays on the follow-up list while it's in the
   window, until their household has been reached about that very half day.
6. No letter is drafted or printed over a half day that has been excused, or that the family still has
   time to explain. Excusing a day cancels an unsent letter that cites it, and flags a mailed one.
7. A family never gets a sterner letter before the previous one was sent and its response period
   ended. That period runs from the mailing date that's shown through the date that `sent` last gave
   to respond by, and is never shorter than the letter promised.
8. No letter is given a mailing date before a day that it cites.
9. Recording or taking back a call changes no status and no letter. Giving a mailing date changes no
   status, no call and no other household's letters.
10. A roster that's accepted has every child that the record names.
11. A run saves all that it was given or none of it, and never loses what another run saved.

## Other rules
These are the ones that neither SPEC.md nor README.md gives.

### Registers, sign-ins and notes
- A blank mark leaves a child out of the register. Missing registers, and the children who were left
  out, are reported until they're filled, all year.
- Today's afternoon registers aren't missing until `morning_ends`.
- Marks and sign-ins, even `void` ones, have to be for an enrolled school day that has come. Today's
  afternoon marks are refused until `morning_ends`, and a sign-in until the computer's clock reaches
  its time.
- A note may be of any length, and for days to come, but has to lie in the school year and cover an
  enrolled school day.
- A refused run lists every bad row of the first file that has any, and stops there. A mark that
  disagrees with an earlier file's is such a row.
- The latest run's mark wins, as does the note that was merged last, even if it's from an old file
  handed in again.
- After a `void` mark, the half day is reported as if no mark had come. Where there's no mark, it
  changes nothing. A void note takes back every earlier note for its half days.
- A sign-in or a note is kept while its half day is unmarked, and applies when a mark comes. So a
  sign-in outranks an absent mark, even if the register was taken after it.
- A sign-in before `morning_ends` is for the morning, and any other for the afternoon. Changing that
  setting doesn't move the sign-ins that have been merged.

### The roster and the calendar
- A mark stays with the child after a backdated change of class. So an absence from the old class
  still counts, and the new class's missing register is reported as having no mark for the others.
- A child isn't enrolled on a day outside their rows' dates, even a day off between two classes. A
  `morning` on such a day treats them as having left.
- A roster without a household that has letters or calls is refused, and so is a school year that
  leaves out a saved register. A call that's taken back no longer keeps anyone on the roster.
- Waiting goes by the calendar and `explain_days` as they are now, so a new closure or a larger setting
  can make a half day wait again. The year's last day is the calendar's `to`, school day or not.

### Calls
- A child who turns up in the afternoon is off today's list, but the morning still counts as an
  absence, and a call that day is about it too. It has no bearing on a sibling's row in today's list.
- An earlier absence whose register only came today goes on the follow-up list, not on today's.
- On the follow-up list, a morning is older than that day's afternoon. Ties go by households.csv.
- A call stays about its half days whatever becomes of them. So one that the household was reached
  about doesn't come back on the follow-up list if it's excused or corrected, and that's then undone.
- A household's calls count again for a child who moves back to it.
- A call can be recorded on a day with no school, and taken back on any later day. Either is an
  update of the record, so `--today` can't be earlier afterward.

### Drafts
- Siblings' absences aren't added together. But the stage is the household's, so a second letter can
  be about a different child than the first.
- A family's stage lasts for the school year, however well the children attend afterward, and a
  sterner letter needs no new absences.
- A household has at most one draft, which names each enrolled child who was at its threshold when
  it was drafted. It doesn't take in later absences, or those that stop waiting.
- A draft is canceled if a day that it cites stops counting or waits again, the family's stage or that
  letter's settings change, or a child that it names leaves the school or the household or falls
  under the threshold. If a letter is still due, one with a new id replaces it.
- Only `morning` cancels a draft, so it's kept if the cause has gone by then, as when a mailing date is
  put back or a restarted response period ends.
- A canceled letter can't be printed or recorded as sent. But `sent` accepts a draft that `print`
  refuses as out of date, since it may already have gone out.
- Letters are still drafted after the school year ends, from its last window.
- Nothing follows the last letter in school.json. Letters can be taken off the end of that list at
  any time. They're told apart by title alone, so moving two of the same title goes unnoticed.

### Mailed letters
- A corrected or void mark, a sign-in, a closure or a change of enrollment dates affects letters as a
  note does. Later absences don't keep a corrected letter standing.
- Undoing a correction restores the letter, unless the family has been told that it's withdrawn.
- A withdrawn letter's response period still holds up the next letter, even one that's no sterner,
  and `sent --on` can still change its date.
- `--on` can't be after `--today`, if that's given.
- An older version may have saved a date to respond by that isn't a school day, or a mailing date
  before a day that the letter cites. Either stays in force until the letter is given a different
  mailing date, and `sent --on` won't take such an early date again.

### Printed text
- A line break in a cell or a setting is LF, CR LF or CR. A form feed, a vertical tab, U+0085, U+2028
  and U+2029 show as `�`. In a letter's wrapped paragraphs, a run of spaces and tabs is one space.
- The direction marks are U+061C, U+200E, U+200F, U+202A to U+202E and U+2066 to U+2069. They're left
  out only in printing, so they still count when ids, classes or titles are compared.
- An error message writes line breaks, direction marks and control characters as escapes, such as
  `\x0a`, since that's the only sign of why an id that looks right doesn't match.
