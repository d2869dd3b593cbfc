// Who nobody can account for: the registers that are missing, and the homes to call.
import time { Date }
import ./attendance { Attendance }
import ./calendar { Calendar, HalfDay }
import ./roster { Pupil }

// A register that's missing, or that leaves out some of its class.
pub data Gap { half_day: HalfDay, class: Text, is_missing: Bool, unmarked: List<Text> }

// Every gap since the start of the year, oldest first. An afternoon's registers aren't missing
// until it has begun.
pub fn gaps(
  attendance: Attendance,
  calendar: Calendar,
  pupils: [Pupil],
  now: HalfDay,
) -> List<Gap> {
  calendar.half_days_through(now.date)
    .filter(half_day => half_day.date < now.date or half_day.session == :am or now.session == :pm)
    .flat_map(half_day => gaps_in(attendance, pupils, half_day))
}

fn gaps_in(attendance: Attendance, pupils: [Pupil], half_day: HalfDay) -> List<Gap> {
  var by_class = Map<Text, Gap>()
  for pupil in pupils {
    class = pupil.class_on(half_day.date) else continue
    edit gap = by_class.get_or_insert_by(class, () => Gap {
      half_day,
      class,
      is_missing: true,
      unmarked: [],
    })

    if attendance.mark(pupil.id, half_day) is none {
      gap.unmarked.push(pupil.label())
    } else {
      gap.is_missing = false
    }
  }

  by_class.values().filter(gap => not gap.unmarked.is_empty()).sorted_by(gap => gap.class[..])
}

fn is_unaccounted_for(
  attendance: Attendance,
  calendar: Calendar,
  pupil: Pupil,
  today: Date,
) -> Bool {
  spec am = HalfDay { date: today, session: :am }
  spec pm = HalfDay { date: today, session: :pm }

  // A child who's absent with no word from home is called about, unless they've turned up since.
  // Being in school in the morning doesn't account for the afternoon, and nor does a note for one
  // half of the day account for the other.
  claim result
    == (calendar.is_school_day(today)
      and pupil.class_on(today) is not none
      and (is_absent_without_word(attendance, pupil, pm)
        or (is_absent_without_word(attendance, pupil, am)
          and not attendance.has_signed_in(pupil.id, pm)
          and attendance.mark(pupil.id, pm) is none | some(:absent))))

  morning = attendance.status(calendar, pupil, HalfDay { date: today, session: :am })
  afternoon = HalfDay { date: today, session: :pm }
  match attendance.status(calendar, pupil, afternoon) {
    some(:unexplained) => true
    some(:present | :late) | none => false
    some(:unmarked | :excused | :unexcused) =>
      morning == :unexplained and not attendance.has_signed_in(pupil.id, afternoon)
  }
}

spec fn is_absent_without_word(attendance: Attendance, pupil: Pupil, half_day: HalfDay) -> Bool {
  attendance.was_away(pupil.id, half_day) and attendance.word_from_home(pupil.id, half_day) == :void
}

// The children to ask about, under the id of the household to call.
pub fn calls(
  attendance: Attendance,
  calendar: Calendar,
  pupils: [Pupil],
  today: Date,
) -> Map<Text, List<Pupil>> {
  // No child who is unaccounted for is left off their household's call.
  claim every pupil in pupils {
    if is_unaccounted_for(attendance, calendar, pupil, today) {
      result.get(pupil.household) is some(children) and children.has(pupil)
    }
  }

  // No home is called about someone else's child, or one who is accounted for.
  claim every household, children in result {
    every child in children {
      child.household == household and is_unaccounted_for(attendance, calendar, child, today)
    }
  }

  var by_household = Map<Text, List<Pupil>>()
  for pupil in pupils {
    if is_unaccounted_for(attendance, calendar, pupil, today) {
      by_household.get_or_insert(pupil.household, []).push(pupil)
    }
  }

  by_household
}
