// What the secretary reads on the screen.
import unicode
import ./office { Office }
import ./record { Record }
import ./roll_call

type Rows = List<List<Text>>

pub fn morning(record: Record, office: Office) -> Text {
  closed = if office.school.calendar.is_school_day(office.today) { "" } else { " (no school)" }
  var sections: List<Text> = ["Attendance on {office.today}{closed}\n"]
  sections.push(section("Missing registers", gap_rows(record, office)))
  sections.push(section("Unaccounted for today, by household to call", call_rows(record, office)))
  sections.join("\n")
}

fn gap_rows(record: Record, office: Office) -> Rows {
  pupils = office.roster.pupils.values()
  roll_call.gaps(record.attendance, office.school.calendar, pupils, office.today).map(gap => [
    "{gap.half_day}",
    gap.class,
    if gap.is_missing { "not handed in" } else { "no mark for {gap.unmarked.join(", ")}" },
  ])
}

fn call_rows(record: Record, office: Office) -> Rows {
  pupils = office.roster.pupils.values()
  var rows = Rows()
  for id, children in roll_call.calls(
    record.attendance, office.school.calendar, pupils, office.today,
  ) {
    household = office.roster.household(id)
    rows.push([
      household.label(),
      household.phone_label(),
      children.map(child => child.label()).join(", "),
    ])
  }

  rows
}

// The table also makes other people's text safe to show in a terminal.
fn section(title: Str, rows: Rows) -> Text {
  if rows.is_empty() { return "{title}: none\n" }
  "{title}:\n" + unicode.format_table(rows, []).lines().map(line => "  {line}\n").join("")
}
