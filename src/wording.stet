// A letter as the family reads it.
import time { Date }
import unicode
import zone
import unicode/wrapping
import ./absence { Absence }
import ./letter { Letter }
import ./office { Office }
import ./printable
import ./roster { Household }

const page_columns = 72.0

pub fn page(letter: Letter, household: Household, office: Office) -> Text {
  school = office.school
  var lines: List<Text> = [school.name, long_date(office.today), "", household.name]
  for line in printable.lines(household.address).lines() { lines.push(line) }
  lines += [
    "",
    "{letter.notice.title} ({letter.id(household.id)})",
    "",
    "Dear {household.name},",
    "",
  ]

  for id, absences in letter.cited.group_by(absence => absence.pupil) {
    name = printable.line(office.roster.pupil(id).name)
    missed = absences.size.with_noun("half day", "half days")
    lines += wrapped(
      "Our records show that {name} missed {missed} of school without an accepted excuse:"
    )
    lines += [""] + date_lines(absences) + [""]
  }

  // The period runs from the mailing, which is never before the printing, so the family gets at
  // least what this promises.
  period = letter.notice.response_days.with_noun("day", "days")
  lines += wrapped("""
    {printable.lines(letter.notice.text)}

    Please respond within {period}. You can call the office at {printable.line(school.phone)}.

    Sincerely,
    {printable.line(school.name)}
    """)
  lines.map(line => "{printable.line(line)}\n").join("")
}

fn date_lines(absences: [Absence]) -> List<Text> {
  absences.group_by(absence => absence.half_day.date).map((date, halves) => {
    part = if halves is [only] { only.half_day.session.label } else { "all day" }
    "  {long_date(date)} ({part})"
  })
}

fn long_date(date: Date) -> Text { zone.format("%A, %B %-d, %Y", date.start_of_day()) }

// Keeps the text's own line breaks, so what goes into it has to be made printable first.
fn wrapped(text: Str) -> List<Text> {
  text.lines().flat_map(line => {
    if line.is_blank() { return [""] }
    wrapping.at_spaces(line, page_columns, word => F64(unicode.display_width(word)))
  })
}
