# Notes

## Open questions
- Should error messages print text as letters and reports do? "Every command's output" was taken to
  mean what a command prints when it succeeds. An error writes line breaks and direction marks as
  escapes, such as `\x0a`, since that's the only sign of why an id that looks right doesn't match.

## Rules that must always hold
1. A register that wasn't handed in is reported as missing, and makes nobody present or absent.
2. Each half day that a child is enrolled has exactly one status.
3. A child who is marked absent today, with no word from home and no sign of them since, is on the
   call list, and each household is on it once.
4. A family never gets a sterner letter before the previous one was sent and its response period
   ended.
5. No letter goes out over a day that has been excused: an unsent one is canceled, and a mailed one
   is flagged.
6. A run saves all that it was given or none of it, and never loses what another run saved.
7. A half day whose mark was taken back is reported as unmarked, and nobody is called or written to
   over it.
8. No family gets a sterner letter until the date that `sent` last gave them to respond by has passed,
   and that date never gives them less time than the letter promised.
9. No letter is drafted or printed over a half day that the family still has time to explain.
10. An enrolled child's earlier unexplained absence stays on the follow-up list while it's in the
    window, until their household has been reached about that very half day.
11. Recording or taking back a call never changes a status or a letter.
12. A letter's response period runs from the mailing date that's shown for it.
13. Giving a mailing date changes no status, no call and no other household's letters.
14. No letter is given a mailing date before a day that it cites.
15. The order of one run's files never decides a child's mark.
16. A roster that's accepted has every child that the record names.

## Other rules
- A register is missing if nobody in the class has a mark. Otherwise the children that it leaves out
  are listed, and a blank mark leaves a child out. Both are reported until they're filled, all year.
- Today's afternoon registers aren't missing until the school's `morning_ends`.
- A mark stays with the child after a backdated change of class. So an absence from the old class
  still counts, and the new class's missing register is reported as having no mark for the others.
- A sign-in or a note is kept while its half day is unmarked, and applies when a mark comes.
- A sign-in before `morning_ends` is for the morning, and any other for the afternoon. Changing that
  setting doesn't move the sign-ins that have been merged.
- A sign-in outranks an absent mark for its half day, even if the register was taken after it.
- A child who turns up in the afternoon is off today's list, but the morning still counts as an
  absence, and a call that day is about it too. It has no bearing on a sibling's row in today's list.
- An earlier absence whose register only came today goes on the follow-up list, not on today's.
- On the follow-up list, a morning is older than that day's afternoon. Ties go by households.csv.
- A call stays about its half days whatever becomes of them. So one that the household was reached
  about doesn't come back on the follow-up list if it's excused or corrected, and that's then undone.
- A household's calls count again for a child who moves back to it.
- A call can be recorded on a day with no school, and taken back on any later day. Either is an
  update of the record, so `--today` can't be earlier afterward.
- Waiting goes by the calendar and `explain_days` as they are now, so a new closure or a larger setting
  can make a half day wait again. The year's last day is the calendar's `to`, school day or not.
- A note may be for days to come, but has to lie in the school year and cover an enrolled school day.
  Registers and sign-ins have to be for an enrolled school day that has come. Today's afternoon
  marks are refused until `morning_ends`, and a sign-in until the computer's clock reaches its time.
- The latest run's mark wins, as does the note that was merged last, even if it's from an old file
  handed in again.
- A refused run lists every bad row of the first file that has any, and stops there. A mark that
  disagrees with an earlier file's is such a row.
- A `void` mark is checked as any other is. Its half day is then reported as if the mark had never
  come. Where there's no mark, it changes nothing.
- A note may run for any length of time in the year, and the report doesn't list long ones.
- A void note takes back every earlier note for its half days.
- Thresholds apply to each child, and siblings' absences aren't added together. But the stage is the
  household's, so a second letter can be about a different child than the first.
- school.json may have a threshold that the window and `explain_days` put out of reach.
- A child isn't enrolled on a day outside their rows' dates, even a day off between two classes. A
  `morning` on such a day treats them as having left.
- A household has at most one draft, which names each enrolled child who was at its threshold when
  it was drafted.
- A draft doesn't take in later absences, or those that stop waiting. It's canceled if a day that it
  cites stops counting or waits again, the family's stage or that letter's settings change, or a child
  that it names leaves the school or the household or falls under the threshold, which waiting half
  days don't help to meet. If a letter is still due, one with a new id replaces it.
- A draft is also canceled if an earlier letter's new date has its response period running again.
  The next `morning` does that, so the draft is kept if the date is put back, or the period ends, first.
- A canceled letter can't be printed or recorded as sent. Nor does a draft print if the next
  `morning` would cancel it, though `sent` still accepts it, since it may already have gone out.
- A corrected or void mark, a sign-in, a closure or a change of enrollment dates affects letters as a
  note does.
- Any correction to a day that a mailed letter cites flags it. It's also withdrawn if no child is at
  its threshold on the cited days that are left. Later absences don't keep it standing.
- Undoing the correction restores the letter, unless the family has been told that it's withdrawn.
- A family's stage is that of its sternest mailed letter that isn't withdrawn. It lasts for the
  school year, however well the children attend afterward.
- A sterner letter needs no new absences. It's due if a child is at its threshold once the response
  period has ended.
- A response period is counted in calendar days. If the last isn't a school day, it runs through the
  next school day, or ends as counted if the year has none left.
- That date is fixed when `sent` records the mailing, and no later change to the calendar moves it.
  A mailing that was recorded before periods ran on to a school day keeps the date that it was given.
  Only `sent --on` with a different mailing date works it out again.
- `--on` can't be after `--today`, if that's given.
- A saved mailing date that's before a day that its letter cites stays in force until it's put right,
  but `sent --on` won't take it again.
- `sent --on` can change a withdrawn letter's date too. It names every letter that it refuses. A
  withdrawn letter's period counts toward the order of the dates, even if the next is no sterner.
- No letter is drafted during any response period, even a withdrawn letter's. A period includes its
  last day, and keeps the length that the letter promised if the settings change.
- Letters are still drafted after the school year ends, from its last window.
- Nothing follows the last letter in school.json. Letters can be taken off the end of that list at
  any time. They're told apart by title alone, so moving two of the same title goes unnoticed.
- A roster without a pupil or household that's in the record is refused, and so is a school year
  that leaves out a saved register. A call keeps its household and its children in the record until
  it's taken back.
- A line break in a cell or a setting is LF, CR LF or CR. A form feed, a vertical tab, U+0085, U+2028
  and U+2029 show as `�`. In a letter's wrapped paragraphs, a run of spaces and tabs is one space.
- The direction marks are U+061C, U+200E, U+200F, U+202A to U+202E and U+2066 to U+2069. They're left
  out only in printing, so they still count when ids, classes or titles are compared.
