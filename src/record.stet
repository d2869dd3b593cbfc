// Everything that's remembered from one run to the next.
import json { Json }
import time { Date }
import ./attendance { Attendance }
import ./family { Family }
import ./letter { Absence, Letter, LetterId, Mailed }
import ./office { Office }
import ./refusal { Refusal }

pub data Record {
  updated_on: Date,
  attendance: Attendance,
  families: Map<Text, Family> = Map(),  // by household, for those that have had a letter drafted
}

pub Record is Json { is_saved = true }

pub fn Record.new(today: Date) -> Record { Record { updated_on: today, attendance: Attendance() } }

// Refuses a date, a roster or a calendar that would quietly leave part of the record out of
// account.
pub fn Record.check_against(self, office: Office) {
  if office.today < @updated_on {
    fail Refusal("today can't be {office.today}, since the record was updated on {@updated_on}")
  }

  if @attendance.has_marks_outside(office.school.calendar.year) {
    fail Refusal(
      "the record has registers from outside the school year. Start a new folder for a new year"
    )
  }

  for id in @attendance.pupils() {
    if not office.roster.pupils.has(id) {
      fail Refusal(
        "pupil {id} is in the record but not in pupils.csv. Keep the row, and give it a \"to\" date"
      )
    }
  }

  for id, _ in @families {
    if not office.roster.households.has(id) {
      fail Refusal("household {id} has letters in the record, so it has to stay in households.csv")
    }
  }
}

// Every half day of the year so far that counts toward a letter, by pupil and then in order.
fn Record.absences(self, office: Office) -> List<Absence> {
  calendar = office.school.calendar
  half_days = calendar.half_days_through(office.today)
  var absences = List<Absence>()
  for id, pupil in office.roster.pupils {
    for half_day in half_days {
      status = @attendance.status(calendar, pupil, half_day) else continue
      if status.counts_toward_letters { absences.push(Absence { pupil: id, half_day }) }
    }
  }

  absences
}

// Applies the school's thresholds: cancels, flags and drafts letters.
pub fn Record.review_letters(edit self, office: Office) {
  counted = Set.of(@absences(office))
  window_start = office.school.calendar.window_start(office.today, office.school.window_days)
  var recent = Map<Text, List<Absence>>()
  for absence in counted {
    pupil = office.roster.pupil(absence.pupil)
    if absence.half_day.date >= window_start and pupil.class_on(office.today) is not none {
      recent.get_or_insert(pupil.household, []).push(absence)
    }
  }

  for id, _ in office.roster.households {
    edit family = @families.get_or_insert(id, Family())
    family.review(office.school.letters, counted, recent.get(id) else [], office.today)
  }

  @families.retain((_, family) => family.has_letters())
}

// A letter that's waiting or has been mailed. A canceled one is refused.
pub fn Record.letter(self, id: LetterId) -> Letter {
  family = @families.get(id.household) else fail no_such_letter(id)
  if family.draft is some(draft) and draft.number == id.number { return draft }
  if family.mailed.first_where(mailed => mailed.letter.number == id.number) is some(found) {
    return found.letter
  }

  canceled = family.canceled.first_where(lapsed => lapsed.letter.number == id.number)
    else fail no_such_letter(id)
  fail Refusal(
    "letter {id} was canceled on {canceled.canceled_on}. If it has gone out, tell the family to disregard it"
  )
}

fn no_such_letter(id: LetterId) -> Refusal { Refusal("there's no letter {id}") }

// The drafts with these ids, or all of them if there are no ids.
pub fn Record.drafts_to_print(self, office: Office, ids: [LetterId]) -> List<(LetterId, Letter)> {
  for id in ids {
    if @letter(id) != @families[id.household].draft {
      fail Refusal("letter {id} has already been mailed")
    }
  }

  // The roster, the settings or the date may have changed since the letters were last reviewed.
  var reviewed = copy self
  reviewed.review_letters(office)

  var drafts = List<(LetterId, Letter)>()
  for household, family in @families {
    draft = family.draft else continue
    id = draft.id(household)
    if not ids.is_empty() and not ids.has(id) { continue }
    if reviewed.families[household].draft != draft {
      fail Refusal("letter {id} is out of date. Run the morning command first")
    }

    drafts.push((id, draft))
  }

  drafts
}

// Starts a letter's response period. Saying so a second time doesn't start it again.
pub fn Record.mark_sent(edit self, id: LetterId, today: Date) -> Mailed {
  letter = @letter(id)
  edit family = @families[id.household]
  if family.draft == letter {
    family.mail_draft(today) catch e {
      match e {
        :too_soon => fail Refusal("letter {id} has to wait for an earlier one's response period")
        :no_draft => panic("the letter is the family's draft")
      }
    }
  }

  family.mailed.first_where(mailed => mailed.letter == letter) else panic("it's been mailed")
}

pub fn Record.mark_told(edit self, id: LetterId) {
  letter = @letter(id)
  edit family = @families[id.household]
  at = family.mailed.find_where(
    mailed => mailed.letter == letter and not mailed.corrected.is_empty()
  ) else fail Refusal("letter {id} hasn't been flagged")
  family.tell(at)
}
