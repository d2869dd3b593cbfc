// What the office has been told about each pupil, and the one status that follows from it.
//
// Marks, sign-ins and notes are kept apart and a status is never stored, so it doesn't matter which
// of the three reaches the office first.
import json { Json }
import time { Date }
import ./calendar { Calendar, HalfDay, Session, Span }
import ./roster { Pupil }

// What a teacher writes in the register.
pub type Mark = present | late | absent

// What the school makes of a note from home. `void` takes back one that was entered by mistake.
pub type Decision = excused | unexcused | void

// A note with no session covers whole days.
pub data Note { dates: Span, session: Session?, decision: Decision, reason: Text }

pub fn Note.covers(self, half_day: HalfDay) -> Bool {
  @dates.has(half_day.date) and (@session is none or @session == half_day.session)
}

pub table Status | counts_toward_letters: Bool {
  unmarked       | false  // No register has a mark for it.
  present        | false
  late           | false
  excused        | false
  unexcused      | true  // Home gave a reason, which the school didn't accept.
  unexplained    | true  // There's no word from home.
}

fn status_from(mark: Mark?, has_signed_in: Bool, decision: Decision?) -> Status {
  // Nothing but a register makes a child present or absent.
  claim (result == :unmarked) == (mark is none)

  // A child who came to school, or was excused, never has the half day held against them.
  claim result.counts_toward_letters
    == (mark == :absent and not has_signed_in and decision != :excused)

  match mark {
    none => :unmarked
    some(:present) => :present
    some(:late) => :late
    some(:absent) if has_signed_in => :late
    some(:absent) => match decision {
      some(:excused) => :excused
      some(:unexcused) => :unexcused
      some(:void) | none => :unexplained
    }
  }
}

// Each Map is keyed by the pupil's id.
pub type Attendance {
  marks: Map<Text, Map<HalfDay, Mark>> = Map(),
  sign_ins: Map<Text, Set<HalfDay>> = Map(),
  notes: Map<Text, List<Note>> = Map(),  // in the order that they came
}

pub Attendance is Json

pub fn Attendance.new() -> Attendance {
  claim every pupil: Text, half_day: HalfDay { result.mark(pupil, half_day) is none }

  Attendance {}
}

pub fn Attendance.mark(self, pupil: Str, half_day: HalfDay) -> Mark? {
  (try @marks.get(pupil)).get(half_day)
}

pub fn Attendance.has_signed_in(self, pupil: Str, half_day: HalfDay) -> Bool {
  @sign_ins.get(pupil) is some(half_days) and half_days.has(half_day)
}

// Where notes overlap, the one that came last decides.
pub fn Attendance.note(self, pupil: Str, half_day: HalfDay) -> read Note? {
  (try @notes.get(pupil)).last_where(note => note.covers(half_day))
}

// None if the pupil wasn't due in school.
pub fn Attendance.status(self, calendar: Calendar, pupil: Pupil, half_day: HalfDay) -> Status? {
  // Each enrolled half day has one status, and no other half day has any.
  claim (result is not none)
    == (calendar.is_school_day(half_day.date)
      and pupil.enrollments.any(stay => stay.dates.from <= half_day.date <= stay.dates.to))

  // It's unmarked until a register marks it, whatever sign-ins and notes there are.
  claim if result is some(status) { (status == :unmarked) == (@mark(pupil.id, half_day) is none) }

  if not calendar.is_school_day(half_day.date) or pupil.class_on(half_day.date) is none {
    return none
  }

  status_from(
    @mark(pupil.id, half_day),
    @has_signed_in(pupil.id, half_day),
    @note(pupil.id, half_day)?.decision,
  )
}

// The ids of all the pupils that there's anything about.
pub fn Attendance.pupils(self) -> Set<Text> {
  Set.of(@marks.keys() + @sign_ins.keys() + @notes.keys())
}

pub fn Attendance.has_marks_outside(self, dates: Span) -> Bool {
  @marks.any((_, marks) => marks.any((half_day, _) => not dates.has(half_day.date)))
}

// A second mark for the same half day corrects the first.
pub fn Attendance.set_mark(edit self, pupil: Str, half_day: HalfDay, mark: Mark) {
  // A row of a register marks that child for that half day, and nobody else.
  claim @mark(pupil, half_day) == mark
  claim every other: Text, time: HalfDay {
    (other == pupil and time == half_day) or @mark(other, time) == (old self).mark(other, time)
  }

  @marks.get_or_insert(pupil, Map())[half_day] = mark
}

pub fn Attendance.sign_in(edit self, pupil: Str, half_day: HalfDay) {
  claim identical(@marks, old @marks)

  @sign_ins.get_or_insert(pupil, Set()).add(half_day)
}

pub fn Attendance.void_sign_ins(edit self, pupil: Str, date: Date) {
  claim identical(@marks, old @marks)

  if edit @sign_ins.get(pupil) is some(half_days) {
    half_days.retain(half_day => half_day.date != date)
  }
}

pub fn Attendance.add_note(edit self, pupil: Str, take note: Note) {
  claim identical(@marks, old @marks)

  // The office may hand in the same growing file of notes every day.
  edit notes = @notes.get_or_insert(pupil, [])
  notes.retain(earlier => earlier != note)
  notes.push(note)
}
