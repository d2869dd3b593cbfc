// What the tests of the commands share. They run the real main on a simulated machine.
import server/scenarios { CommandResult, read_file, run_command, write_file }
import ../calendar { HalfDay }
import ../main
import ../samples {
  am, households_csv, lines_under, note_headings, pm, pupils_csv, register_headings, school_json,
  sep, sign_in_headings,
}

// Days are numbered as `samples.sep` numbers them.
pub const december_20 = 111
pub const january_6 = 128

pub const holiday_school_json = school_json
  .replace("2024-12-20", "2025-06-13")
  .replace("2024-09-13", "2024-12-23")
  .replace("2024-09-16", "2025-01-03")
  .replace(`"response_days": 3`, `"response_days": 10`)
  .replace(`"window_days": 10`, `"window_days": 30`)

pub const class_of_two = ["101", "102"]

pub const class_of_two_csv =
  "pupil,name,household,class,from,to\n101,Ana Diaz,H1,1A,,\n102,Cy Okafor,H2,1A,,"

pub const example_school_json: Str = embed "../../example/school.json"
pub const example_households_csv: Str = embed "../../example/households.csv"
pub const example_pupils_csv: Str = embed "../../example/pupils.csv"
pub const example_registers_csv: Str = embed "../../example/inbox/registers.csv"

// On the first Monday, class 1A's registers have Ana absent all day, and Cy until she signs in.
pub fn in_school(settings: [Str] = [], scene: fn()) {
  scenarios.run(main.main, autostart: false, settings: settings, () => {
    write_file("school.json", school_json)
    write_file("households.csv", households_csv)
    write_file("pupils.csv", pupils_csv)
    write_registers(
      "1A.csv",
      marked("absent", ["ana"], all_day([2])) + marked("absent", ["cy"], [am(2)]),
    )
    write_registers("3B.csv", marked("absent", ["ben"], [am(2)]))
    write_file("late.csv", sign_in_headings + "2024-09-02,cy,09:20")
    write_file("note.csv", note_headings + "ana,2024-09-02,,,excused,flu")
    scene()
  })
}

pub fn on(day: Int, arguments: Str) -> Text { "--today {sep(day)} {arguments}" }

pub fn output(day: Int, arguments: Str) -> Text {
  result = run_command(on(day, arguments))
  expect result.stderr == "" and result.exit_code == 0
  result.stdout
}

pub fn expect_refused(day: Int, arguments: Str, reason: Str) {
  before = read_file("record.json")
  expect run_command(on(day, arguments))
    == CommandResult { exit_code: 1, stderr: "absences: {reason}\n" }
  expect read_file("record.json") == before
}

// Runs `morning`, and gives the rows of its follow-up list.
pub fn follow_ups(day: Int, files: Str = "") -> List<Text> {
  lines_under(output(day, "morning {files}"), "Earlier absences")
}

pub fn saved_record() -> Text { read_file("record.json") else panic("the record was saved") }

// Changes the saved text, to stand for an edit by hand or an older version's record.
pub fn edit_record(was: Str, now: Str) {
  expect saved_record().contains(was)
  write_file("record.json", saved_record().replace(was, now))
}

pub fn write_registers(file: Str, rows: Str) { write_file(file, register_headings + rows) }

// The rows that give each of these pupils one mark for each of these half days. They're in their
// usual classes, unless one is named.
pub fn marked(mark: Str, pupils: [Str], half_days: [HalfDay], class: Str? = none) -> Text {
  var rows = ""
  for half_day in half_days {
    for pupil in pupils {
      rows += "{half_day.date},{half_day.session.name},{class else class_of(pupil)},{pupil},{mark}\n"
    }
  }

  rows
}

fn class_of(pupil: Str) -> Str {
  if pupil == "ben" { "3B" } else { "1A" }
}

pub fn all_day(days: [Int]) -> List<HalfDay> { days.flat_map(day => [am(day), pm(day)]) }

// Ana has missed enough for a warning, and the reminder, H1-1, is still to be mailed.
pub fn miss_two_days() {
  write_registers("more.csv", marked("absent", ["ana"], all_day([3])))
  _ = output(3, "morning 1A.csv more.csv")
}

// Leaves letter H1-1 flagged, so that `told` has something to save.
pub fn mail_and_excuse() {
  _ = output(2, "sent H1-1")
  _ = output(2, "morning note.csv")
}

// In the example school, both children miss the first week. H1-1 and H2-1 are drafted on the 9th.
pub fn miss_first_week() {
  write_file("school.json", example_school_json)
  write_file("pupils.csv", class_of_two_csv)
  write_registers("registers.csv", marked("absent", class_of_two, all_day([3, 4, 5, 6, 9])))
  _ = output(9, "morning registers.csv")
}

// The school is shut from December 23 to January 3, and Ana has missed the week before.
pub fn before_the_holiday() {
  write_file("school.json", holiday_school_json)
  week = List.filled_by(5, i => december_20 - 4 + i)
  write_registers("week.csv", marked("absent", ["ana"], all_day(week)))
  _ = output(december_20, "morning week.csv")
}
