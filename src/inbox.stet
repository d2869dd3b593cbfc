// Checks the morning's registers, sign-ins and notes, and merges them into the attendance.
import csv
import time { Date, TimeOfDay }
import ./attendance { Attendance, Decision, Mark, Note }
import ./calendar { HalfDay, Session, Span }
import ./office { Office }
import ./refusal { Refusal }
import ./sheet { Filled, Sheet }

data RegisterRow { date: Date, session: Text, class: Filled, pupil: Filled, mark: Text }
data SignInRow { date: Date, pupil: Filled, time: Text }
data NoteRow { pupil: Filled, from: Date, to: Date?, session: Text, decision: Text, reason: Text }

RegisterRow is csv.Csv
SignInRow is csv.Csv
NoteRow is csv.Csv

pub data File { name: Text, text: Text }

// A mark, or none for `void`, and the name of the first file that gave it.
data Entry { mark: Mark?, file: Str }

// What a run's registers say of each pupil's half day.
type Given = Map<(Text, HalfDay), Entry>

// Merges all of a run's files. Sign-ins and notes go in order, but the registers have to agree. If
// a file is refused, some rows may have been merged, so the caller mustn't save the attendance.
pub fn merge(edit attendance: Attendance, office: Office, files: [File]) {
  var given = Given()
  for file in files {
    read_file(edit attendance, edit given, office, file.name, file.text)
  }

  for (pupil, half_day), entry in given {
    match entry.mark {
      some(mark) => attendance.set_mark(pupil, half_day, mark)
      none => attendance.void_mark(pupil, half_day)
    }
  }
}

// A file's headings say which of the three kinds it is.
fn read_file(edit attendance: Attendance, edit given: Given, office: Office, name: Str, text: Str) {
  from name

  file = Sheet(name, text)
  match ["mark", "time", "decision"].filter(heading => file.has_column(heading)) {
    ["mark"] => file.each_row<RegisterRow>(row => collect_mark(edit given, office, name, row))
    ["time"] => file.each_row<SignInRow>(row => merge_sign_in(edit attendance, office, row))
    ["decision"] =>
      file.each_row<NoteRow>(row => attendance.add_note(row.pupil, note_from(office, row)))
    [one, other, ..] => fail Refusal(
      "{name}: a file can't have both \"{one}\" and \"{other}\" columns. Split it, or rename one"
    )
    else => fail Refusal(
      "{name}: a register needs a \"mark\" column, sign-ins a \"time\" and notes a \"decision\""
    )
  }
}

fn collect_mark(edit given: Given, office: Office, file: Str, row: RegisterRow) {
  from file

  // A line of the form that the teacher hasn't filled in says nothing.
  if row.mark.is_empty() { return }

  mark = parse_mark(row.mark)
  half_day = HalfDay { date: row.date, session: parse_session(row.session) }
  class = expected_class(office, row.pupil, row.date)
  if class != row.class {
    fail Refusal("pupil {row.pupil} is in class {class} on {row.date}, not {row.class}")
  }

  if half_day == HalfDay { date: office.today, session: :pm } and office.session() == :am {
    fail Refusal("{half_day} is in the future")
  }

  // This may be a mistyped id, or a correction. Guessing could hide a missing child.
  first = given.get_or_insert((row.pupil, half_day), Entry { mark, file })
  if first.mark != mark {
    places = if first.file == file { "" } else { ", here and in {first.file}" }
    fail Refusal("pupil {row.pupil} has two different marks for {half_day}{places}")
  }
}

fn merge_sign_in(edit attendance: Attendance, office: Office, row: SignInRow) {
  _ = expected_class(office, row.pupil, row.date)
  if row.time.lower_ascii() == "void" { return attendance.void_sign_ins(row.pupil, row.date) }

  time = parse_time(row.time)
  if row.date == office.today and time > office.time {
    fail Refusal("{row.date} {row.time} is in the future")
  }

  session = office.school.session_at(time)
  attendance.sign_in(row.pupil, HalfDay { date: row.date, session })
}

// A note may be about days that are still to come.
fn note_from(office: Office, row: NoteRow) -> Note {
  pupil = office.roster.pupil(row.pupil)
  calendar = office.school.calendar
  dates =
    Span.between(row.from, row.to else row.from) else fail Refusal("the note ends before it begins")

  // A mistyped year would otherwise excuse every absence, and stop every call.
  if not calendar.year.has(dates.from) or not calendar.year.has(dates.to) {
    fail Refusal("the note has dates outside the school year")
  }

  if not dates.from.through(dates.to)
      .any(date => calendar.is_school_day(date) and pupil.class_on(date) is not none) {
    fail Refusal("pupil {pupil.id} isn't due in school on any of the note's dates")
  }

  decision = Decision.from_name(row.decision.lower_ascii())
    else fail Refusal("the decision must be excused, unexcused or void")
  session: Session? = if row.session.is_empty() { none } else { parse_session(row.session) }
  Note { dates, session, decision, reason: row.reason }
}

// The class that the pupil was due in on a date that has come.
fn expected_class(office: Office, pupil: Str, date: Date) -> Text {
  if date > office.today { fail Refusal("{date} is in the future") }
  if not office.school.calendar.is_school_day(date) { fail Refusal("{date} isn't a school day") }
  office.roster.pupil(pupil).class_on(date)
    else fail Refusal("pupil {pupil} isn't enrolled on {date}")
}

fn parse_mark(text: Str) -> Mark? {
  name = text.lower_ascii()
  if name == "void" { return none }
  mark =
    Mark.from_name(name) else fail Refusal("the mark must be present, late or absent, or be void")
  mark
}

fn parse_session(text: Str) -> Session {
  Session.from_name(text.lower_ascii()) else fail Refusal("the session must be am or pm")
}

// Spreadsheets drop the zero of 09:05. A time before 06:00, such as 1:15 or 01:15, probably means
// the afternoon, so it's refused.
fn parse_time(text: Str) -> TimeOfDay {
  padding = if text.get(1) == ':' { "0" } else { "" }
  if TimeOfDay.parse("{padding}{text}") is some(time) and time.hour >= 6 { return time }
  fail Refusal("the time must be on the 24-hour clock, such as 09:05 or 13:15, or be void")
}
