// Who is enrolled, in which class, and which household they belong to.
import csv
import time { Date }
import ./calendar { Span }
import ./refusal { Refusal }
import ./sheet { Filled, Sheet }

pub data Household { id: Filled, name: Filled, phone: Text, address: Text }
Household is csv.Csv { id as "household" }

pub fn Household.label(self) -> Text { "{@name} ({@id})" }

pub fn Household.phone_label(self) -> Str {
  if @phone.is_empty() { "no phone" } else { @phone }
}

pub data Enrollment { class: Text, dates: Span }
pub data Pupil { id: Text, name: Text, household: Text, enrollments: List<Enrollment> = [] }

pub fn Pupil.label(self) -> Text { "{@name} ({@id})" }

pub spec fn Pupil.is_enrolled_on(self, date: Date) -> Bool {
  any stay in @enrollments { stay.dates.from <= date <= stay.dates.to }
}

// None if the pupil isn't enrolled on that date.
pub fn Pupil.class_on(self, date: Date) -> Str? {
  claim (result is not none) == @is_enrolled_on(date)
  claim if result is some(class) {
    any stay in @enrollments {
      stay.class == class and stay.dates.from <= date <= stay.dates.to
    }
  }

  @enrollments.first_where(enrollment => enrollment.dates.has(date))?.class
}

// Both are in the order of their files.
pub type Roster {
  pub readonly households: Map<Text, Household> = Map(),
  pub readonly pupils: Map<Text, Pupil> = Map(),
}
  // Each pupil is listed under their own id, and has a household to call and write to.
  claim every id, pupil in @pupils { pupil.id == id and @households.has(pupil.household) }
  claim every id, household in @households { household.id == id }

  // Nobody is in two classes at once.
  claim every _, pupil in @pupils {
    every j, later in pupil.enrollments {
      every earlier in pupil.enrollments[..j] {
        earlier.dates.to < later.dates.from or later.dates.to < earlier.dates.from
      }
    }
  }

pub fn Roster.household(self, id: Str) -> read Household {
  @households.get(id) else fail Refusal("household {id} isn't in households.csv")
}

pub fn Roster.pupil(self, id: Str) -> read Pupil {
  @pupils.get(id) else fail Refusal("pupil {id} isn't in pupils.csv")
}

// A pupil who changes class, or leaves and comes back, has a row for each stay.
data PupilRow {
  pupil: Filled,
  name: Filled,
  household: Filled,
  class: Filled,
  from: Date?,
  to: Date?,
}

PupilRow is csv.Csv

const earliest = Date { year: 0, month: 1, day: 1 }
const latest = Date { year: 9999, month: 12, day: 31 }

pub fn Roster.parse(households: Str, pupils: Str) -> Roster {
  var roster = Roster {}
  Sheet("households.csv", households).each_row<Household>(row => roster.add_household(row))
  Sheet("pupils.csv", pupils).each_row<PupilRow>(row => roster.enroll(row))
  roster
}

fn Roster.add_household(edit self, household: Household) {
  if @households.has(household.id) { fail Refusal("household {household.id} is listed twice") }
  @households[household.id] = household
}

fn Roster.enroll(edit self, row: PupilRow) {
  _ = @household(row.household)
  dates = Span.between(row.from else earliest, row.to else latest)
    else fail Refusal("the enrollment ends before it begins")

  edit pupil = @pupils.get_or_insert(row.pupil, Pupil {
    id: row.pupil,
    name: row.name,
    household: row.household,
  })

  if pupil.name != row.name or pupil.household != row.household {
    fail Refusal("pupil {row.pupil} is already listed with another name or household")
  }

  if pupil.enrollments.any(enrollment => enrollment.dates.overlaps(dates)) {
    fail Refusal("pupil {row.pupil} is already enrolled on some of these dates")
  }

  pupil.enrollments.push(Enrollment { class: row.class, dates })
}
