// The earlier absences that nobody has explained, or spoken to the family about.
import ./absence { Absence }
import ./calendar { HalfDay }
import ./counting
import ./office { Office }
import ./record { Record }

pub data FollowUp {
  household: Text,
  absences: List<Absence>,  // by pupil and then in order
  oldest: HalfDay,
}

spec fn needs_follow_up(absence: Absence, household: Str, record: Record, office: Office) -> Bool {
  counting.is_open(absence, household, record.attendance, office)
    and absence.half_day.date < office.today
    and every call in record.calls.to(household) {
      call.outcome != :reached or not call.about.has(absence)
    }
}

spec fn FollowUp.is_true(self, record: Record, office: Office) -> Bool {
  @absences.size > 0
    and every absence in @absences { needs_follow_up(absence, @household, record, office) }
}

// The household with the oldest half day comes first, and ties go in the roster's order.
pub fn list(record: Record, office: Office) -> List<FollowUp> {
  // No absence drops off the list until its household has been reached about that very half day.
  claim every household: Text, absence: Absence {
    if needs_follow_up(absence, household, record, office) {
      any row in result { row.household == household and row.absences.has(absence) }
    }
  }

  // No home is called about nothing, or about anything else.
  claim every row in result { row.is_true(record, office) }

  open = counting.open_absences(record.attendance, office)
  var rows = List<FollowUp>()
  for household, _ in office.roster.households {
    invariant every done: Text, absence: Absence {
      if needs_follow_up(absence, done, record, office) and not _rest.has(done) {
        any row in rows { row.household == done and row.absences.has(absence) }
      }
    }

    invariant every row in rows { row.is_true(record, office) }

    absences = (open.get(household) else []).filter(
      absence => absence.half_day.date < office.today
        and not record.calls.has_reached(household, absence)
    )
    oldest = absences.min_by(absence => absence.half_day.rank())?.half_day else continue
    rows.push(FollowUp { household, absences, oldest })
  }

  rows.sort_by(row => row.oldest.rank())
  rows
}
