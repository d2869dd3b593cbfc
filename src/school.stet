// The school's own settings, from school.json.
import json { Json }
import time { TimeOfDay }
import ./calendar { Calendar, Session }
import ./refusal { Refusal }
import ./sheet { Filled }

pub type Count = Size where it >= 1, "must be at least 1"

// One of the school's letters, and when it's due.
pub data Notice {
  title: Filled,
  half_days: Count,      // how many of one child's absences in the window it takes
  response_days: Count,  // calendar days, from the day after it's mailed
  text: Text,
}

pub data School {
  name: Filled,
  phone: Filled,
  calendar: Calendar,
  morning_ends: TimeOfDay,
  window_days: Count,
  explain_days: Size = 0,
  letters: List<Notice>,  // from the mildest to the sternest
}

School is Json

pub fn School.session_at(self, time: TimeOfDay) -> Session {
  if time < @morning_ends { :am } else { :pm }
}

pub fn School.parse(text: Str) -> School {
  school = json.decode_strict<School>(text) catch e { fail Refusal("school.json: {e}") }

  // Otherwise an unexplained absence would leave the window before it could be cited.
  if school.explain_days >= school.window_days {
    fail Refusal("school.json: explain_days must be less than window_days")
  }

  for i in 1..school.letters.size {
    if school.letters[i].half_days < school.letters[i - 1].half_days {
      fail Refusal("school.json: letter {i + 1} takes fewer half days than the one before it")
    }
  }

  school
}
