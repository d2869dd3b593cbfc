// When an absence counts, when it waits, and when it's in the window.
//
// The spec functions state those rules, and the code below them is proved to follow them.
import time { Date }
import ./absence { Absence }
import ./attendance { Attendance, Status }
import ./office { Office }

// Whether a half day can be held against a child: they were due in school, a register has them
// absent, they didn't sign in, and it hasn't been excused.
pub spec fn counts(absence: Absence, attendance: Attendance, office: Office) -> Bool {
  date = absence.half_day.date
  office.roster.pupils.get(absence.pupil) is some(pupil)
    and pupil.is_enrolled_on(date)
    and office.school.calendar.is_school_day(date)
    and date <= office.today
    and attendance.was_away(absence.pupil, absence.half_day)
    and attendance.word_from_home(absence.pupil, absence.half_day) != :excused
}

spec fn is_unexplained(absence: Absence, attendance: Attendance, office: Office) -> Bool {
  counts(absence, attendance, office)
    and attendance.word_from_home(absence.pupil, absence.half_day) == :void
}

// Whether the family still has time to explain it.
pub spec fn waits(absence: Absence, attendance: Attendance, office: Office) -> Bool {
  calendar = office.school.calendar
  is_unexplained(absence, attendance, office)
    and office.today <= calendar.year.to
    and calendar.school_days_after(absence.half_day.date, office.today) < office.school.explain_days
}

// Whether it's on one of the last `window_days` school days. The claims of `Calendar.window_start`
// say which those are.
spec fn is_in_window(absence: Absence, office: Office) -> Bool {
  absence.half_day.date
    >= office.school.calendar.window_start(office.today, office.school.window_days)
}

// Whether it's the absence of a child who is in this household, and at the school, today.
pub spec fn concerns(absence: Absence, household: Str, office: Office) -> Bool {
  office.roster.pupils.get(absence.pupil) is some(pupil)
    and pupil.household == household
    and pupil.is_enrolled_on(office.today)
}

// Whether it helps to bring this household its next letter.
spec fn goes_toward_threshold(
  absence: Absence,
  household: Str,
  attendance: Attendance,
  office: Office,
) -> Bool {
  counts(absence, attendance, office)
    and not waits(absence, attendance, office)
    and is_in_window(absence, office)
    and concerns(absence, household, office)
}

// Whether it's something to ask this household about in a call.
pub spec fn is_open(
  absence: Absence,
  household: Str,
  attendance: Attendance,
  office: Office,
) -> Bool {
  is_unexplained(absence, attendance, office)
    and concerns(absence, household, office)
    and is_in_window(absence, office)
}

// The whole school's absences, as its letters go by them.
pub data Absences {
  counted: Set<Absence>,
  waiting: Set<Absence>,
  recent: Map<Text, List<Absence>>,  // by household, those that go toward a threshold
}

pub fn for_letters(attendance: Attendance, office: Office) -> Absences {
  // The claims about a review call this too, so these have to say all that it gives.
  claim every absence: Absence {
    result.counted.has(absence) == counts(absence, attendance, office)
      and result.waiting.has(absence) == waits(absence, attendance, office)
  }

  claim every household: Text, absence: Absence {
    (result.recent.get(household) else []).count_of(absence)
      == if goes_toward_threshold(absence, household, attendance, office) { 1 } else { 0 }
  }

  counted = counted_this_year(attendance, office)
  waiting = still_waiting(attendance, office)
  recent = in_window(counted.difference(waiting), office)
  Absences { counted, waiting, recent }
}

// What there is to ask each household about, by pupil and then in order.
pub fn open_absences(attendance: Attendance, office: Office) -> Map<Text, List<Absence>> {
  claim every household: Text, absence: Absence {
    (result.get(household) else []).count_of(absence)
      == if is_open(absence, household, attendance, office) { 1 } else { 0 }
  }

  in_window(unexplained_since(window_start(office), attendance, office), office)
}

// Every half day of the year so far that counts, waiting or not, by pupil and then in order.
fn counted_this_year(attendance: Attendance, office: Office) -> Set<Absence> {
  claim every absence: Absence { result.has(absence) == counts(absence, attendance, office) }

  first_day = office.school.calendar.year.from
  find_since(first_day, attendance, office, status => status.counts_toward_letters)
}

// The half days that families still have time to explain.
fn still_waiting(attendance: Attendance, office: Office) -> Set<Absence> {
  claim every absence: Absence { result.has(absence) == waits(absence, attendance, office) }

  calendar = office.school.calendar
  days = office.school.explain_days
  if days == 0 or office.today > calendar.year.to { return Set() }
  unexplained_since(calendar.window_start(office.today, days), attendance, office)
}

fn unexplained_since(start: Date, attendance: Attendance, office: Office) -> Set<Absence> {
  claim every absence: Absence {
    result.has(absence)
      == (is_unexplained(absence, attendance, office) and absence.half_day.date >= start)
  }

  find_since(start, attendance, office, status => status == :unexplained)
}

// The half days from `start` through today whose status is wanted, by pupil and then in order.
fn find_since(
  start: Date,
  attendance: Attendance,
  office: Office,
  is_wanted: fn(Status) -> Bool,
) -> Set<Absence> {
  claim every absence: Absence {
    result.has(absence)
      == (start <= absence.half_day.date <= office.today
        and status_of(absence, attendance, office) is some(status)
        and is_wanted(status))
  }

  calendar = office.school.calendar
  half_days = calendar.half_days_through(office.today).filter(half_day => half_day.date >= start)
  var found = Set<Absence>()
  for id, pupil in office.roster.pupils {
    invariant every absence: Absence {
      found.has(absence)
        == (not _rest.has(absence.pupil)
          and half_days.has(absence.half_day)
          and status_of(absence, attendance, office) is some(status)
          and is_wanted(status))
    }

    spec before = found
    for at, half_day in half_days {
      invariant every absence: Absence {
        found.has(absence)
          == (before.has(absence)
            or (absence.pupil == id
              and half_days[..at].has(absence.half_day)
              and status_of(absence, attendance, office) is some(status)
              and is_wanted(status)))
      }

      status = attendance.status(calendar, pupil, half_day) else continue
      if is_wanted(status) { found.add(Absence { pupil: id, half_day }) }
    }
  }

  found
}

spec fn status_of(absence: Absence, attendance: Attendance, office: Office) -> Status? {
  pupil = try office.roster.pupils.get(absence.pupil)
  attendance.status(office.school.calendar, pupil, absence.half_day)
}

fn window_start(office: Office) -> Date {
  office.school.calendar.window_start(office.today, office.school.window_days)
}

// Those of the absences that are in the window, of children who are still enrolled, by household.
fn in_window(absences: Set<Absence>, office: Office) -> Map<Text, List<Absence>> {
  proved require every absence in absences { office.roster.pupils.has(absence.pupil) }

  // Each is listed once, under its own household.
  claim every household: Text, absence: Absence {
    (result.get(household) else []).count_of(absence)
      == if absences.has(absence)
          and is_in_window(absence, office)
          and concerns(absence, household, office) {
            1
          } else {
            0
          }
  }

  start = window_start(office)
  var recent = Map<Text, List<Absence>>()
  for absence in absences {
    invariant every household: Text, seen: Absence {
      (recent.get(household) else []).count_of(seen)
        == if absences.has(seen)
            and not _rest.has(seen)
            and is_in_window(seen, office)
            and concerns(seen, household, office) {
              1
            } else {
              0
            }
    }

    pupil = office.roster.pupils[absence.pupil]
    if absence.half_day.date >= start and pupil.class_on(office.today) is not none {
      recent.get_or_insert(pupil.household, []).push(absence)
    }
  }

  recent
}
