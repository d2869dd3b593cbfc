// The letters that `print` gives, and how every command prints the school's own text.
import json
import server/scenarios { write_file }
import ../samples { households_csv, note_headings, pm, pupils_csv, school_json }
import ./helpers {
  all_day, expect_refused, in_school, marked, miss_first_week, output, write_registers,
}

// What may be in a cell or a setting, and the plain text that it has to print as: in most places,
// and in an address or a letter's words.
table Piece      | typed: Str                                 | in_a_line: Str                     | in_lines: Str {
  word           | "é中"                                      | "é中"                              | "é中"
  space          | " "                                        | " "                                | " "
  tab            | "\t"                                       | " "                                | " "
  lf             | "\n"                                       | " "                                | "\n"
  cr_lf          | "\r\n"                                     | " "                                | "\n"
  cr             | "\rx"                                      | " x"                               | "\nx"
  marks          | "\u{61c}\u{200e}\u{200f}"                  | ""                                 | ""
  embeddings     | "\u{202a}\u{202b}\u{202c}\u{202d}\u{202e}" | ""                                 | ""
  isolates       | "\u{2066}\u{2067}\u{2068}\u{2069}"         | ""                                 | ""
  escape         | "\u{1b}"                                   | "\u{fffd}"                         | "\u{fffd}"
  other_controls | "\u{b}\u{c}\u{7f}\u{85}"                   | "\u{fffd}\u{fffd}\u{fffd}\u{fffd}" | "\u{fffd}\u{fffd}\u{fffd}\u{fffd}"
}

// All that the commands print for a new school, which has `lines` in its addresses and its letters'
// words, and `line` in every other text, ids included.
fn all_output(line: Str, lines: Str) -> List<Text> {
  (id, words) = ("a{line}z", "a{lines}z")
  scenarios.remove_file("record.json")
  write_file(
    "school.json",
    school_json
      .replace(`"Maple Elementary"`, json.encode(id))
      .replace(`"555-0100"`, json.encode(id))
      .replace(`"Reminder"`, json.encode(id))
      .replace(`"Please send a note."`, json.encode("{words} ".repeat(20))),
  )

  cell = "\"{id}\""
  write_file("households.csv", "{households_csv}\n{cell},{cell},{cell},\"{words}\"")
  write_file("pupils.csv", "{pupils_csv}\n{cell},{cell},{cell},{cell},,")
  write_registers("more.csv", marked("absent", [cell], all_day([2]), class: cell))
  write_file("note.csv", note_headings + "{cell},2024-09-02,,,excused,{cell}")
  [
    "morning 1A.csv more.csv",
    "called '{id}' reached",
    "print",
    "sent '{id}-1'",
    "sent --on 2024-09-03 '{id}-1'",
    "morning note.csv",
    "told '{id}-1'",
    "household '{id}'",
    "pupil '{id}'",
    "called '{id}' void",
  ].map(arguments => output(3, arguments))
}

fn expect_printed_plainly(pieces: [Piece]) {
  typed = pieces.map(piece => piece.typed).join("")
  line = pieces.map(piece => piece.in_a_line).join("")
  lines = pieces.map(piece => piece.in_lines).join("")
  printed = all_output(typed, typed)
  expect printed == all_output(line, lines)
  expect printed.all(text => text.contains("a{line}z"))
  expect printed.any(text => text.contains("\na{line}z\na{lines}z\n\n"))
}

test "a printed letter gives the dates, the school's words and the time to respond" with scenarios {
  in_school(() => {
    write_registers("more.csv", marked("absent", ["ana"], [pm(3)]))
    _ = output(3, "morning 1A.csv 3B.csv more.csv")
    expect output(4, "print H1-1") == """
      Maple Elementary
      Wednesday, September 4, 2024

      Rosa Diaz
      12 Elm St
      Springfield

      Reminder (H1-1)

      Dear Rosa Diaz,

      Our records show that Ana Diaz missed 3 half days of school without an
      accepted excuse:

        Monday, September 2, 2024 (all day)
        Tuesday, September 3, 2024 (afternoon)

      Please send a note.

      Please respond within 3 days. You can call the office at 555-0100.

      Sincerely,
      Maple Elementary

      """
  })
}

test "a sterner letter names every child at its threshold, and promises its own period"
    with scenarios {
  in_school(() => {
    write_registers("more.csv", marked("absent", ["ana", "ben"], all_day([3, 4])))
    _ = output(2, "morning 1A.csv")
    _ = output(2, "sent H1-1")
    _ = output(6, "morning more.csv")

    page = output(6, "print")
    expect page.contains("Warning (H1-2)") and page.contains("Please respond within 5 days.")
    expect page.contains("Ana Diaz missed 6 half days")
      and page.contains("Ben Diaz missed 4 half days")
    expect output(6, "sent H1-2") == "H1-2: mailed on 2024-09-06, response due by 2024-09-11\n"
  })
}

test "each household's letter has its own page, and only letters still to mail print"
    with scenarios {
  in_school(() => {
    write_registers("more.csv", marked("absent", ["cy"], [pm(3)]))
    _ = output(3, "morning 1A.csv more.csv")
    second = output(3, "print H2-1")
    expect output(3, "print") == output(3, "print H1-1") + "\u{c}" + second
    expect not second.contains("Diaz")

    _ = output(3, "sent H1-1")
    expect output(3, "print") == second
    expect_refused(3, "print H1-1", "letter H1-1 has already been mailed")

    // The 3rd is declared a closure after the fact.
    write_file("school.json", school_json.replace("2024-09-13", "2024-09-03"))
    expect_refused(3, "print", "letter H2-1 is out of date. Run the morning command first")
    _ = output(3, "morning")
    expect output(3, "print") == ""
  })
}

test "a home with no phone, a hyphen in its id and control characters in its name is still reached"
    with scenarios {
  in_school(() => {
    write_file("households.csv", households_csv + "\nH-4,Jo\u{1b}[2J,,Elm\u{c}St")
    write_file("pupils.csv", pupils_csv.replace("H1", "H-4"))
    expect output(2, "morning 1A.csv").contains("Jo\u{fffd}[2J (H-4)     no phone  Ana Diaz (ana)")
    expect output(2, "print H-4-1").contains("Jo\u{fffd}[2J\nElm\u{fffd}St\n")
  })
}

test "a name of two lines, a tab and pasted direction marks don't garble a letter or the report"
    with scenarios {
  in_school(() => {
    rows: List<Text> = [
      "household,name,phone,address",
      "H1,\"Rosa Diaz\r\nJo Diaz\",\"555-0101\n555-0199\",\"12\tElm Street\u{200e}\nSpringfield\"",
      "H2,Sam\u{200f} Okafor,\u{202a}555-0102\u{202c},\"3 Oak Avenue, Springfield\"",
    ]
    write_file("households.csv", rows.join("\r\n"))
    miss_first_week()
    printed = output(9, "morning")
    expect printed.contains("""
      Unaccounted for today, by household to call:
        Rosa Diaz Jo Diaz (H1)  555-0101 555-0199  Ana Diaz (101)
        Sam Okafor (H2)         555-0102           Cy Okafor (102)
      """)
    expect printed.ends_with("""
      Letters to mail:
        H1-1  Attendance reminder  Rosa Diaz Jo Diaz  Ana Diaz: 10 half days
        H2-1  Attendance reminder  Sam Okafor         Cy Okafor: 10 half days

      """)
    expect output(9, "print H1-1").starts_with("""
      Maple Street Elementary School
      Monday, September 9, 2024

      Rosa Diaz Jo Diaz
      12 Elm Street
      Springfield

      Attendance reminder (H1-1)

      Dear Rosa Diaz Jo Diaz,

      """)

    write_file("note.csv", note_headings + "101,2024-09-03,,,excused,\"fever\nand cough\"")
    _ = output(9, "morning note.csv")
    expect output(9, "pupil 101").contains("2024-09-03 am  excused      fever and cough\n")
  })
}

test "whatever any cell or setting holds, every command prints it as its plain text" (
  pieces: List<Piece>,
) with scenarios {
  set_time_limit(120s)
  in_school(() => expect_printed_plainly(pieces))
}

test "a cell with tabs on both sides of a line break prints as its plain text" with scenarios {
  in_school(() => expect_printed_plainly([:tab, :lf, :tab]))
}

test "each kind of character, by itself in a cell or a setting, prints as its plain text"
    with scenarios {
  in_school(() => expect_printed_plainly([each(Piece.all)]))
}

test "an error message shows a line break in an id as an escape" with scenarios {
  in_school(() => expect_refused(2, "pupil 'a\nna'", `pupil a\x0ana isn't in pupils.csv`))
}
