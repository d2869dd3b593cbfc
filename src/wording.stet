// A letter as the family reads it.
import time { Date }
import unicode
import zone
import unicode/wrapping
import ./absence { Absence }
import ./letter { Letter }
import ./office { Office }
import ./printable
import ./roster { Household }

const page_columns = 72.0

// Fields go in as they were typed. Each part of the page is made by `line`, `paragraph`, `address`
// or `school_words`, which makes its text fit to print, once.
pub fn page(letter: Letter, household: Household, office: Office) -> Text {
  school = office.school
  var blocks: List<Text> = [
    line(school.name) + line(long_date(office.today)),
    line(household.name) + address(household.address),
    line("{letter.notice.title} ({letter.id(household.id)})"),
    line("Dear {household.name},"),
  ]

  for id, absences in letter.cited.group_by(absence => absence.pupil) {
    name = office.roster.pupil(id).name
    missed = absences.size.with_noun("half day", "half days")
    blocks += [
      paragraph(
        "Our records show that {name} missed {missed} of school without an accepted excuse:"
      ),
      date_lines(absences),
    ]
  }

  // The period runs from the mailing, which is never before the printing, so the family gets at
  // least what this promises.
  period = letter.notice.response_days.with_noun("day", "days")
  blocks += [
    school_words(letter.notice.text),
    paragraph("Please respond within {period}. You can call the office at {school.phone}."),
    line("Sincerely,") + paragraph(school.name),
  ]

  blocks.join("\n")
}

fn date_lines(absences: [Absence]) -> Text {
  absences
    .group_by(absence => absence.half_day.date)
    .map((date, halves) => {
      part = if halves is [only] { only.half_day.session.label } else { "all day" }
      line("  {long_date(date)} ({part})")
    })
    .join("")
}

fn long_date(date: Date) -> Text { zone.format("%A, %B %-d, %Y", date.start_of_day()) }

// One line, however long it is.
fn line(text: Str) -> Text { "{printable.on_one_line(text)}\n" }

// Wrapped to the page, with no line breaks of its own.
fn paragraph(text: Str) -> Text { wrapped(printable.on_one_line(text)) }

// Keeps its own line breaks, and isn't wrapped.
fn address(text: Str) -> Text {
  printable.with_line_breaks(text).lines().map(row => "{row}\n").join("")
}

// Keeps its own line breaks, even one at its end, and is wrapped to the page.
fn school_words(text: Str) -> Text { wrapped("{printable.with_line_breaks(text)}\n") }

// The text has to be fit to print already, since that changes its width and where it can break.
fn wrapped(text: Str) -> Text {
  rows: List<Text> = text.lines().flat_map(row => {
    if row.is_blank() { return [""] }
    wrapping.at_spaces(row, page_columns, word => F64(unicode.display_width(word)))
  })

  rows.map(row => "{row}\n").join("")
}
