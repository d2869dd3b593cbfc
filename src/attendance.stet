// What the office has been told about each pupil, and the one status that follows from it.
//
// Marks, sign-ins and notes are kept apart and a status is never stored, so it doesn't matter which
// of the three reaches the office first.
import json { Json }
import time { Date }
import ./calendar { Calendar, HalfDay, Session, Span }
import ./roster { Pupil }

// What a teacher writes in the register.
pub type Mark = present | late | absent

// What the school makes of a note from home. `void` takes back one that was entered by mistake.
pub type Decision = excused | unexcused | void

// A note with no session covers whole days.
pub data Note { dates: Span, session: Session?, decision: Decision, reason: Text }

pub fn Note.covers(self, half_day: HalfDay) -> Bool {
  @dates.has(half_day.date) and (@session is none or @session == half_day.session)
}

// What home has to say about a half day: the decision of the last note that's about it, or `void`
// if there's none. Claims use this to judge `covers` and `note`, so it mustn't call them.
spec fn last_word(notes: [Note], half_day: HalfDay) -> Decision {
  last = notes.last() else return :void
  if is_about(last, half_day) { return last.decision }
  last_word(notes[..notes.size - 1], half_day)
}

pub spec fn is_about(note: Note, half_day: HalfDay) -> Bool {
  note.dates.from <= half_day.date <= note.dates.to
    and if note.session is some(session) { session == half_day.session }
}

pub table Status | counts_toward_letters: Bool {
  unmarked       | false  // No register has a mark for it.
  present        | false
  late           | false
  excused        | false
  unexcused      | true  // Home gave a reason, which the school didn't accept.
  unexplained    | true  // There's no word from home.
}

fn status_from(mark: Mark?, has_signed_in: Bool, decision: Decision?) -> Status {
  // Nothing but a register makes a child present or absent.
  claim (result == :unmarked) == (mark is none)

  // A child who came to school, or was excused, never has the half day held against them.
  claim result.counts_toward_letters
    == (mark == :absent and not has_signed_in and decision != :excused)

  match mark {
    none => :unmarked
    some(:present) => :present
    some(:late) => :late
    some(:absent) if has_signed_in => :late
    some(:absent) => match decision {
      some(:excused) => :excused
      some(:unexcused) => :unexcused
      some(:void) | none => :unexplained
    }
  }
}

// Each Map is keyed by the pupil's id.
pub type Attendance {
  marks: Map<Text, Map<HalfDay, Mark>> = Map(),
  sign_ins: Map<Text, Set<HalfDay>> = Map(),
  notes: Map<Text, List<Note>> = Map(),  // in the order that they came
}

pub Attendance is Json

pub fn Attendance.new() -> Attendance {
  claim every pupil: Text, half_day: HalfDay { result.mark(pupil, half_day) is none }

  Attendance {}
}

pub fn Attendance.mark(self, pupil: Str, half_day: HalfDay) -> Mark? {
  (try @marks.get(pupil)).get(half_day)
}

pub fn Attendance.has_signed_in(self, pupil: Str, half_day: HalfDay) -> Bool {
  @sign_ins.get(pupil) is some(half_days) and half_days.has(half_day)
}

pub spec fn Attendance.word_from_home(self, pupil: Str, half_day: HalfDay) -> Decision {
  notes = @notes.get(pupil) else return :void
  last_word(notes, half_day)
}

// Marked absent, and didn't sign in.
pub spec fn Attendance.was_away(self, pupil: Str, half_day: HalfDay) -> Bool {
  @mark(pupil, half_day) == :absent and not @has_signed_in(pupil, half_day)
}

// Where notes overlap, the one that came last decides.
pub fn Attendance.note(self, pupil: Str, half_day: HalfDay) -> read Note? {
  claim (result?.decision else :void) == @word_from_home(pupil, half_day)

  (try @notes.get(pupil)).last_where(note => note.covers(half_day))
}

// None if the pupil wasn't due in school.
pub fn Attendance.status(self, calendar: Calendar, pupil: Pupil, half_day: HalfDay) -> Status? {
  // Each enrolled half day has one status, and no other half day has any.
  claim (result is not none)
    == (calendar.is_school_day(half_day.date)
      and pupil.enrollments.any(stay => stay.dates.from <= half_day.date <= stay.dates.to))

  // It's unmarked until a register marks it, whatever sign-ins and notes there are.
  claim if result is some(status) { (status == :unmarked) == (@mark(pupil.id, half_day) is none) }

  // Only a register makes a child present, and only the last note says what an absence is.
  spec is_away = @was_away(pupil.id, half_day)
  spec word = @word_from_home(pupil.id, half_day)
  claim if result is some(status) {
    (status == :present) == (@mark(pupil.id, half_day) == :present)
      and (status == :excused) == (is_away and word == :excused)
      and (status == :unexcused) == (is_away and word == :unexcused)
      and (status == :unexplained) == (is_away and word == :void)
  }

  if not calendar.is_school_day(half_day.date) or pupil.class_on(half_day.date) is none {
    return none
  }

  status_from(
    @mark(pupil.id, half_day),
    @has_signed_in(pupil.id, half_day),
    @note(pupil.id, half_day)?.decision,
  )
}

pub spec fn Attendance.names(self, pupil: Str) -> Bool {
  @marks.has(pupil) or @sign_ins.has(pupil) or @notes.has(pupil)
}

// The ids of all the pupils that there's anything about.
pub fn Attendance.pupils(self) -> Set<Text> {
  Set.of(@marks.keys() + @sign_ins.keys() + @notes.keys())
}

pub fn Attendance.has_marks_outside(self, dates: Span) -> Bool {
  @marks.any((_, marks) => marks.any((half_day, _) => not dates.has(half_day.date)))
}

// A second mark for the same half day corrects the first.
pub fn Attendance.set_mark(edit self, pupil: Str, half_day: HalfDay, mark: Mark) {
  // A row of a register marks that child for that half day, and nobody else.
  claim @mark(pupil, half_day) == mark
  claim every other: Text, when: HalfDay {
    (other == pupil and when == half_day) or @mark(other, when) == (old self).mark(other, when)
  }

  claim identical(@sign_ins, old @sign_ins) and identical(@notes, old @notes)

  @marks.get_or_insert(pupil, Map())[half_day] = mark
}

// Takes back a mark that was entered by mistake. Its sign-ins and notes are kept for the next one.
pub fn Attendance.void_mark(edit self, pupil: Str, half_day: HalfDay) {
  claim @mark(pupil, half_day) is none
  claim every other: Text, when: HalfDay {
    (other == pupil and when == half_day) or @mark(other, when) == (old self).mark(other, when)
  }

  claim identical(@sign_ins, old @sign_ins) and identical(@notes, old @notes)

  edit marks = @marks.get(pupil) else return
  marks.swap_remove(half_day)

  // An empty entry would still count among the `pupils`, who have to stay on the roster.
  if marks.is_empty() { @marks.swap_remove(pupil) }
}

pub fn Attendance.sign_in(edit self, pupil: Str, half_day: HalfDay) {
  claim identical(@marks, old @marks) and identical(@notes, old @notes)
  claim every other: Text, when: HalfDay {
    @has_signed_in(other, when)
      == ((other == pupil and when == half_day) or (old self).has_signed_in(other, when))
  }

  @sign_ins.get_or_insert(pupil, Set()).add(half_day)
}

pub fn Attendance.void_sign_ins(edit self, pupil: Str, date: Date) {
  claim identical(@marks, old @marks) and identical(@notes, old @notes)
  claim every other: Text, when: HalfDay {
    @has_signed_in(other, when)
      == ((old self).has_signed_in(other, when) and not (other == pupil and when.date == date))
  }

  if edit @sign_ins.get(pupil) is some(half_days) {
    half_days.retain(half_day => half_day.date != date)
  }
}

pub fn Attendance.add_note(edit self, pupil: Str, take note: Note) {
  claim identical(@marks, old @marks) and identical(@sign_ins, old @sign_ins)

  // A note decides the half days that it's about, for that child, and changes nothing else.
  claim every other: Text, when: HalfDay {
    @word_from_home(other, when)
      == if other == pupil and is_about(old note, when) {
        (old note).decision
      } else {
        (old self).word_from_home(other, when)
      }
  }

  // The office may hand in the same growing file of notes every day.
  edit notes = @notes.get_or_insert(pupil, [])
  proof dropping_changes_no_other_half_day(notes, note)
  notes.retain(earlier => earlier != note)
  notes.push(note)
}

proof fn dropping_changes_no_other_half_day(notes: [Note], dropped: Note) {
  claim every half_day: HalfDay {
    is_about(dropped, half_day)
      or last_word(notes.filter(note => note != dropped), half_day) == last_word(notes, half_day)
  }

  if notes.size > 0 {
    dropping_changes_no_other_half_day(notes[..notes.size - 1], dropped)
  }
}
