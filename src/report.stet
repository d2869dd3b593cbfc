// What the secretary reads on the screen.
import unicode
import ./absence { Absence }
import ./attendance { Attendance, Status }
import ./calendar { HalfDay }
import ./call { Call, Outcome }
import ./family { Family }
import ./follow_up
import ./letter { Letter, LetterId, Mailed }
import ./office { Office }
import ./printable
import ./record { Record }
import ./roll_call
import ./roster { Household, Pupil }

type Rows = List<List<Text>>

// `before` is the attendance as it was until this run's files were merged.
pub fn morning(record: Record, office: Office, before: Attendance) -> Text {
  // The letters that it lists to mail and to correct take account of all that's been merged.
  proved require record.is_reviewed(office)

  closed = if office.school.calendar.is_school_day(office.today) { "" } else { " (no school)" }
  var sections: List<Text> = ["Attendance on {office.today}{closed}\n"]
  sections.push(section("Missing registers", gap_rows(record, office)))
  sections.push(section("Unaccounted for today, by household to call", todays_rows(record, office)))
  sections.push(
    section("Earlier absences to follow up, by household to call", follow_up_rows(record, office))
  )
  sections.push(section("Corrections made by this run", correction_rows(record, office, before)))
  sections.push(section("Letters canceled today, not to be mailed", canceled_rows(record, office)))
  sections.push(section("Mailed letters to correct with the family", flagged_rows(record, office)))
  sections.push(section("Letters to mail", draft_rows(record, office)))
  sections.join("\n")
}

fn gap_rows(record: Record, office: Office) -> Rows {
  pupils = office.roster.pupils.values()
  now = HalfDay { date: office.today, session: office.session() }
  roll_call.gaps(record.attendance, office.school.calendar, pupils, now)
    .map(gap => ["{gap.half_day}", gap.class, shortfall(gap, office)])
}

fn shortfall(gap: roll_call.Gap, office: Office) -> Text {
  if gap.is_missing { return "not handed in" }
  "no mark for {gap.unmarked.map(id => office.roster.pupil(id).label()).join(", ")}"
}

fn todays_rows(record: Record, office: Office) -> Rows {
  pupils = office.roster.pupils.values()
  var rows = Rows()
  for id, children in roll_call.todays_list(
    record.attendance, office.school.calendar, pupils, office.today,
  ) {
    absences =
      roll_call.unexplained_today(record.attendance, office.school.calendar, children, office.today)
    rows.push(household_row(record, office, id, children.map(child => child.label()), absences))
  }

  rows
}

fn follow_up_rows(record: Record, office: Office) -> Rows {
  follow_up.list(record, office).map(row => {
    children = row.absences.group_by(absence => absence.pupil).map((id, absences) => {
      child = office.roster.pupil(id).label()
      "{child}: {amount(absences)} since {absences[0].half_day.date}"
    })

    household_row(record, office, row.household, children, row.absences)
  })
}

fn household_row(
  record: Record,
  office: Office,
  id: Str,
  children: [Text],
  absences: [Absence],
) -> List<Text> {
  household = office.roster.household(id)
  var row: List<Text> = [household.label(), household.phone_label(), children.join(", ")]
  match record.calls.progress(id, absences) {
    :untried => {}
    :unanswered(calls) => row.push("{calls} unanswered")
    :reached => row.push("reached")
  }

  row
}

fn correction_rows(record: Record, office: Office, before: Attendance) -> Rows {
  calendar = office.school.calendar
  half_days = calendar.half_days_through(office.today)
  var rows = Rows()
  for _, pupil in office.roster.pupils {
    for half_day in half_days {
      was = before.status(calendar, pupil, half_day) else continue
      if was != :unmarked
          and record.attendance.status(calendar, pupil, half_day) is some(now)
          and now != was {
        rows.push([pupil.label(), "{half_day}", "was {was.name}, now {now.name}"])
      }
    }
  }

  rows
}

// These come from the record and not from this run, so running it again doesn't hide them.
fn canceled_rows(record: Record, office: Office) -> Rows {
  var rows = Rows()
  for id, family in record.families {
    for canceled in family.canceled {
      if canceled.canceled_on != office.today { continue }
      rows.push(letter_row(office, id, canceled.letter, canceled.why.explanation))
    }
  }

  rows
}

fn flagged_rows(record: Record, office: Office) -> Rows {
  var rows = Rows()
  for id, family in record.families {
    for mailed in family.mailed {
      if not mailed.is_flagged() { continue }
      phone = office.roster.household(id).phone_label()
      rows.push(letter_row(office, id, mailed.letter, phone) + [correction(mailed, office)])
    }
  }

  rows
}

fn correction(mailed: Mailed, office: Office) -> Text {
  verdict = if mailed.is_withdrawn() { "withdrawn" } else { "still stands" }
  children = mailed.corrected
    .group_by(absence => absence.pupil)
    .map(
      (
        id,
        absences,
      ) => "{office.roster.pupil(id).name} on {absences.map(absence => "{absence.half_day}").join(", ")}"
    )
  "{verdict}; wrong about {children.join(" and ")}"
}

fn draft_rows(record: Record, office: Office) -> Rows {
  var rows = Rows()
  for id, family in record.families {
    draft = family.draft else continue
    rows.push(letter_row(office, id, draft, tallies(draft.cited, office)))
  }

  rows
}

fn tallies(cited: [Absence], office: Office) -> Text {
  cited
    .group_by(absence => absence.pupil)
    .map((id, absences) => "{office.roster.pupil(id).name}: {amount(absences)}")
    .join(", ")
}

fn amount(absences: [Absence]) -> Text { absences.size.with_noun("half day", "half days") }

fn letter_row(office: Office, household: Str, letter: Letter, detail: Str) -> List<Text> {
  ["{letter.id(household)}", letter.notice.title, office.roster.household(household).name, detail]
}

pub fn sent(id: LetterId, mailed: Mailed) -> Text { line("{id}: {mailing(mailed)}") }
pub fn told(id: LetterId) -> Text { line("{id}: the family has been told of the corrections") }

pub fn called(household: Str, outcome: Outcome, office: Office) -> Text {
  line("{household}: {outcome.name} on {office.today}")
}

pub fn took_back(household: Str, call: Call) -> Text {
  line("{household}: took back the call of {call.made_on}")
}

fn mailing(mailed: Mailed) -> Text {
  match mailed.respond_by() {
    some(last_day) => "mailed on {mailed.sent_on}, response due by {last_day}"
    none => "mailed on {mailed.sent_on}, response due after the year 9999"
  }
}

pub fn letters_and_calls(record: Record, office: Office, household: Household) -> Text {
  calls: Rows = record.calls.to(household.id)
    .map(call => ["{call.made_on}", call.outcome.name, tallies(call.about, office)])
  letters(record, office, household) + "\n" + section("Calls", calls)
}

// A household's stage, and what became of each of its letters.
fn letters(record: Record, office: Office, household: Household) -> Text {
  family = record.families.get(household.id) else Family()
  var fates = List<(Letter, Text)>()
  if family.draft is some(draft) { fates.push((draft, "to be mailed")) }
  for canceled in family.canceled {
    fates.push((canceled.letter, "canceled on {canceled.canceled_on}: {canceled.why.explanation}"))
  }

  for mailed in family.mailed {
    var fate = mailing(mailed)
    if not mailed.corrected.is_empty() {
      fate += "; {correction(mailed, office)}; "
      fate += if mailed.is_flagged() { "family not yet told" } else { "family told" }
    }

    fates.push((mailed.letter, fate))
  }

  fates.sort_by(((letter, _)) => letter.number)
  rows: Rows = fates.map(((letter, fate)) => [
    "{letter.id(household.id)}",
    letter.notice.title,
    tallies(letter.cited, office),
    fate,
  ])
  section("Letters to {household.label()}, who is at stage {family.stage()}", rows)
}

// The status of every half day that the pupil has been enrolled for.
pub fn history(record: Record, office: Office, pupil: Pupil) -> Text {
  var rows = Rows(), statuses = List<Status>()
  for half_day in office.school.calendar.half_days_through(office.today) {
    status = record.attendance.status(office.school.calendar, pupil, half_day) else continue
    var row: List<Text> = ["{half_day}", status.name]
    if status is :excused | :unexcused
        and record.attendance.note(pupil.id, half_day) is some(note) {
      row.push(note.reason)
    }

    rows.push(row)
    statuses.push(status)
  }

  totals = Status.all.map(status => "{statuses.count(other => other == status)} {status.name}")
  section(pupil.label(), rows) + "\nHalf days: {totals.join(", ")}\n"
}

// Other people's text is only shown by way of `line` and `section`, which make it fit to print.
fn line(text: Str) -> Text { "{printable.on_one_line(text)}\n" }

fn section(title: Str, take rows: Rows) -> Text {
  if rows.is_empty() { return line("{title}: none") }
  for edit row in rows {
    for edit cell in row { cell = printable.on_one_line(cell) }
  }

  line("{title}:") + unicode.format_table(rows, []).lines().map(row => "  {row}\n").join("")
}
