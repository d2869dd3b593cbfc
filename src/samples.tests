// Values and helpers that all the tests share. September 2, 2024 is a Monday.
import time { Date, TimeOfDay }
import ./calendar { HalfDay, Span }
import ./office { Office }
import ./refusal { Refusal }
import ./roster { Roster }
import ./school { School }

pub fn date(text: Str) -> Date { Date.parse(text) else panic("a test's date is valid") }

pub fn clock(text: Str) -> TimeOfDay { TimeOfDay.parse(text) else panic("a test's time is valid") }

// A day of September 2024. Numbers past 30 run on into the months after it.
pub fn sep(day: Int) -> Date {
  date("2024-08-31").plus_days(day) else panic("a test's date is valid")
}

pub fn days(from: Int, to: Int) -> Span { Span { from: sep(from), to: sep(to) } }
pub fn am(day: Int) -> HalfDay { HalfDay { date: sep(day), session: :am } }
pub fn pm(day: Int) -> HalfDay { HalfDay { date: sep(day), session: :pm } }

pub const households_csv = """
  household,name,phone,address
  H1,Rosa Diaz,555-0101,"12 Elm St
  Springfield"
  H2,Sam Okafor,555-0102,3 Oak Ave
  H3,Lee Park,,9 Pine Rd
  """

// Ana and Ben are siblings. Dev joins on the 4th, changes class on the 9th and leaves on the 20th.
pub const pupils_csv = """
  pupil,name,household,class,from,to
  ana,Ana Diaz,H1,1A,,
  ben,Ben Diaz,H1,3B,,
  cy,Cy Okafor,H2,1A,,
  dev,Dev Park,H3,1A,2024-09-04,2024-09-08
  dev,Dev Park,H3,3B,2024-09-09,2024-09-20
  """

// The reasons why `attempt` is refused, which are none if it succeeds.
pub fn reasons(attempt: fn() fails Refusal) -> List<Text> {
  attempt() catch refusal { return refusal.reasons }
  []
}

pub fn sample_roster() -> Roster {
  Roster.parse(households_csv, pupils_csv) catch _ { panic("the sample roster is valid") }
}

pub const school_json = `
  {
    "name": "Maple Elementary", "phone": "555-0100", "morning_ends": "12:00", "window_days": 10,
    "calendar": {
      "year": {"from": "2024-09-02", "to": "2024-12-20"},
      "closed": [{"from": "2024-09-13", "to": "2024-09-16"}]
    },
    "letters": [
      {"title": "Reminder", "half_days": 2, "response_days": 3, "text": "Please send a note."},
      {"title": "Warning", "half_days": 4, "response_days": 5, "text": "Please call us."},
      {"title": "Final notice", "half_days": 6, "response_days": 2, "text": "Please come in."}
    ]
  }
  `

pub fn school_json_with(explain_days: Str) -> Text {
  school_json.replace(`"window_days"`, "\"explain_days\": {explain_days}, \"window_days\"")
}

pub fn sample_school() -> School {
  School.parse(school_json) catch _ { panic("the sample school is valid") }
}

pub fn office_on(day: Int) -> Office {
  Office { school: sample_school(), roster: sample_roster(), today: sep(day), time: clock("16:00") }
}

pub const register_headings = "date,session,class,pupil,mark\n"
pub const sign_in_headings = "date,pupil,time\n"
pub const note_headings = "pupil,from,to,session,decision,reason\n"

pub const ditto_reason =
  `a lone " here runs this line into the next ones. If it's a ditto mark, write the value out`

// The rows of one of the report's sections.
pub fn lines_under(printed: Str, heading: Str) -> List<Text> {
  section = printed.split_text("\n\n").first_where(part => part.starts_with(heading))
    else panic("the report has every section")
  section.lines()[1..].map(line => "{line.trim()}")
}
