// Everything that's remembered from one run to the next.
import json { Json }
import time { Date }
import ./attendance { Attendance }
import ./office { Office }
import ./refusal { Refusal }

pub data Record { updated_on: Date, attendance: Attendance }
pub Record is Json { is_saved = true }

pub fn Record.new(today: Date) -> Record { Record { updated_on: today, attendance: Attendance() } }

// Refuses a date, a roster or a calendar that would quietly leave part of the record out of
// account.
pub fn Record.check_against(self, office: Office) {
  if office.today < @updated_on {
    fail Refusal("today can't be {office.today}, since the record was updated on {@updated_on}")
  }

  if @attendance.has_marks_outside(office.school.calendar.year) {
    fail Refusal(
      "the record has registers from outside the school year. Start a new folder for a new year"
    )
  }

  for id in @attendance.pupils() {
    if not office.roster.pupils.has(id) {
      fail Refusal(
        "pupil {id} is in the record but not in pupils.csv. Keep the row, and give it a \"to\" date"
      )
    }
  }
}
