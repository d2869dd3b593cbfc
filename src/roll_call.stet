// Who nobody can account for: the registers that are missing, and the homes to call.
import time { Date }
import ./absence { Absence }
import ./attendance { Attendance }
import ./calendar { Calendar, HalfDay, Session }
import ./roster { Pupil }

// A register that's missing, or that leaves out some of its class.
pub data Gap {
  half_day: HalfDay,
  class: Text,
  is_missing: Bool,
  unmarked: List<Text>,  // pupils' ids
}

// Every gap since the start of the year, oldest first. An afternoon's registers aren't missing
// until it has begun.
pub fn gaps(
  attendance: Attendance,
  calendar: Calendar,
  pupils: [Pupil],
  now: HalfDay,
) -> List<Gap> {
  // Every child who should have a mark by now, and has none, is reported under their class.
  claim every half_day: HalfDay {
    if is_register_due(calendar, half_day, now) {
      reports_all(result, attendance, pupils, half_day)
    }
  }

  // Nothing else is reported, and a register is called missing just when none of it has come.
  claim every gap in result {
    is_register_due(calendar, gap.half_day, now) and gap.is_true(attendance, pupils)
  }

  due = calendar.half_days_through(now.date)
    .filter(half_day => half_day.date < now.date or half_day.session == :am or now.session == :pm)

  var found = List<Gap>()
  for at, half_day in due {
    invariant every done in due[..at] { reports_all(found, attendance, pupils, done) }

    found += gaps_in(attendance, pupils, half_day)
  }

  found
}

spec fn is_register_due(calendar: Calendar, half_day: HalfDay, now: HalfDay) -> Bool {
  calendar.is_school_day(half_day.date)
    and half_day.date <= now.date
    and not (half_day.date == now.date and half_day.session == :pm and now.session == :am)
}

spec fn reports_all(
  reported: [Gap],
  attendance: Attendance,
  pupils: [Pupil],
  half_day: HalfDay,
) -> Bool {
  every pupil in pupils {
    if pupil.class_on(half_day.date) is some(class)
        and attendance.mark(pupil.id, half_day) is none {
      any gap in reported {
        gap.half_day == half_day and gap.class == class and gap.unmarked.has(pupil.id)
      }
    }
  }
}

spec fn Gap.is_true(self, attendance: Attendance, pupils: [Pupil]) -> Bool {
  @unmarked.size > 0 and @is_true_so_far(attendance, pupils)
}

spec fn Gap.is_true_so_far(self, attendance: Attendance, pupils: [Pupil]) -> Bool {
  @is_missing == (every pupil in pupils {
    if pupil.class_on(@half_day.date) == @class { attendance.mark(pupil.id, @half_day) is none }
  })
    and every id in @unmarked {
      attendance.mark(id, @half_day) is none
        and any pupil in pupils { pupil.id == id and pupil.class_on(@half_day.date) == @class }
    }
}

fn gaps_in(attendance: Attendance, pupils: [Pupil], half_day: HalfDay) -> List<Gap> {
  claim reports_all(result, attendance, pupils, half_day)
  claim every gap in result { gap.half_day == half_day and gap.is_true(attendance, pupils) }

  var by_class = Map<Text, Gap>()
  for at, pupil in pupils {
    invariant every class, gap in by_class {
      gap.class == class
        and gap.half_day == half_day
        and gap.is_true_so_far(attendance, pupils[..at])
    }

    invariant every seen in pupils[..at] {
      if seen.class_on(half_day.date) is some(class) {
        by_class.get(class) is some(gap)
          and (attendance.mark(seen.id, half_day) is not none or gap.unmarked.has(seen.id))
      }
    }

    class = pupil.class_on(half_day.date) else continue
    edit gap = by_class.get_or_insert_by(class, () => Gap {
      half_day,
      class,
      is_missing: true,
      unmarked: [],
    })

    if attendance.mark(pupil.id, half_day) is none {
      gap.unmarked.push(pupil.id)
    } else {
      gap.is_missing = false
    }
  }

  by_class.values().filter(gap => not gap.unmarked.is_empty()).sorted_by(gap => gap.class[..])
}

fn is_unaccounted_for(
  attendance: Attendance,
  calendar: Calendar,
  pupil: Pupil,
  today: Date,
) -> Bool {
  spec am = HalfDay { date: today, session: :am }
  spec pm = HalfDay { date: today, session: :pm }

  // A child who's absent with no word from home is called about, unless they've turned up since.
  // Being in school in the morning doesn't account for the afternoon, and nor does a note for one
  // half of the day account for the other.
  claim result
    == (calendar.is_school_day(today)
      and pupil.class_on(today) is not none
      and (is_absent_without_word(attendance, pupil, pm)
        or (is_absent_without_word(attendance, pupil, am)
          and not attendance.has_signed_in(pupil.id, pm)
          and attendance.mark(pupil.id, pm) is none | some(:absent))))

  morning = attendance.status(calendar, pupil, HalfDay { date: today, session: :am })
  afternoon = HalfDay { date: today, session: :pm }
  match attendance.status(calendar, pupil, afternoon) {
    some(:unexplained) => true
    some(:present | :late) | none => false
    some(:unmarked | :excused | :unexcused) =>
      morning == :unexplained and not attendance.has_signed_in(pupil.id, afternoon)
  }
}

spec fn is_absent_without_word(attendance: Attendance, pupil: Pupil, half_day: HalfDay) -> Bool {
  attendance.was_away(pupil.id, half_day) and attendance.word_from_home(pupil.id, half_day) == :void
}

// The children who are unaccounted for today, under the id of the household to call.
pub fn todays_list(
  attendance: Attendance,
  calendar: Calendar,
  pupils: [Pupil],
  today: Date,
) -> Map<Text, List<Pupil>> {
  // No child who is unaccounted for is left off their household's row.
  claim every pupil in pupils {
    if is_unaccounted_for(attendance, calendar, pupil, today) {
      result.get(pupil.household) is some(children) and children.has(pupil)
    }
  }

  // No home is called about someone else's child, or one who is accounted for.
  claim every household, children in result {
    every child in children {
      child.household == household and is_unaccounted_for(attendance, calendar, child, today)
    }
  }

  // A row has at least one child, and only the school's own.
  claim every _, children in result {
    children.size > 0 and every child in children { pupils.has(child) }
  }

  var by_household = Map<Text, List<Pupil>>()
  for pupil in pupils {
    if is_unaccounted_for(attendance, calendar, pupil, today) {
      by_household.get_or_insert(pupil.household, []).push(pupil)
    }
  }

  by_household
}

// The half days that today's call about these children has to cover.
pub fn unexplained_today(
  attendance: Attendance,
  calendar: Calendar,
  children: [Pupil],
  today: Date,
) -> List<Absence> {
  claim every absence: Absence {
    result.has(absence)
      == (absence.half_day.date == today and any child in children {
        child.id == absence.pupil
          and attendance.status(calendar, child, absence.half_day) == :unexplained
      })
  }

  var absences = List<Absence>()
  for child in children {
    for session in Session.all {
      half_day = HalfDay { date: today, session }
      if attendance.status(calendar, child, half_day) == :unexplained {
        absences.push(Absence { pupil: child.id, half_day })
      }
    }
  }

  absences
}
