# Notes

## Open questions
The spec doesn't settle these. Each says what the program does for now.

- **Does a family's stage ever lapse?** It lasts for the school year, however well the children
  attend afterward. Only a withdrawn letter lowers it.
- **Are siblings' absences added together?** No. Thresholds apply to each child, but the stage is the
  household's, so a second letter can be about a different child than the first.
- **Does a sterner letter need new absences?** No. It's due if a child is at its threshold once the
  response period has ended.
- **Is a response period in school days?** It's in calendar days, so it runs through a holiday.
- **Does a sign-in count while the class's register is missing?** It's kept, as a note is, but the
  half day stays unmarked until the register comes.

## Rules that must always hold
1. A register that wasn't handed in is reported as missing, and makes nobody present or absent.
2. Each half day that a child is enrolled has exactly one status.
3. A child who is marked absent today, with no word from home and no sign of them since, is on the
   call list, and each household is on it once.
4. A family never gets a sterner letter before the previous one was sent and its response period
   ended.
5. No letter goes out over a day that has been excused: an unsent one is canceled, and a mailed one
   is flagged.
6. A run saves all that it was given or none of it, and never loses what another run saved.
