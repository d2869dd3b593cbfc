// The saved record: what it's refused with, and how it survives age, damage, crashes and other
// runs.
import server/scenarios {
  check_all_or_nothing, check_concurrent, read_file, run_command, write_file,
}
import ../samples { am, households_csv, pupils_csv, school_json }
import ./helpers {
  all_day, class_of_two, class_of_two_csv, expect_refused, in_school, mail_and_excuse, marked,
  miss_first_week, on, output, write_registers,
}

table Concurrent | arguments: Str {
  register       | "morning 3B.csv"
  note           | "morning note.csv"
  sent           | "sent H1-1"
  sent_earlier   | "sent --on 2024-09-02 H1-1"
  sent_today     | "sent --on 2024-09-03 H1-1"
  told           | "told H1-1"
  call           | "called H2 reached"
  void           | "called H2 void"
  look           | "household H1"
}

test "the record isn't used with a roster or a year that leaves part of it out" with scenarios {
  in_school(() => {
    _ = output(2, "morning 1A.csv")
    write_file("pupils.csv", pupils_csv.replace("ana,", "anna,"))
    expect_refused(
      2,
      "morning",
      `pupil ana is in the record but not in pupils.csv. Keep the row, and give it a "to" date`,
    )
    write_file("school.json", school_json.replace("2024-09-02", "2024-09-03"))
    expect_refused(
      3,
      "morning",
      "the record has registers from outside the school year. Start a new folder for a new year",
    )
  })
}

test "a pupil with only a sign-in or a note can't be dropped from the roster" with scenarios {
  in_school(() => {
    (file, pupil) = each(("late.csv", "cy"), ("note.csv", "ana"))
    _ = output(2, "morning {file}")
    write_file("pupils.csv", pupils_csv.replace("{pupil},", "zed,"))
    expect_refused(
      2,
      "morning",
      "pupil {pupil} is in the record but not in pupils.csv. Keep the row, and give it a \"to\" date",
    )
  })
}

test "a pupil who is only named in a canceled or withdrawn letter can't be dropped from the roster"
    with scenarios {
  in_school(() => {
    miss_first_week()
    is_mailed = each(false, true)
    if is_mailed { _ = output(9, "sent H1-1") }
    write_registers("registers.csv", marked("void", class_of_two, all_day([3, 4, 5, 6, 9])))
    _ = output(9, "morning registers.csv")
    if is_mailed and each(false, true) { _ = output(9, "told H1-1") }

    write_file("pupils.csv", class_of_two_csv.replace("101,Ana Diaz,H1,1A,,\n", ""))
    for arguments in [
      "morning",
      "called H1 reached",
      "print",
      "sent H1-1",
      "sent --on 2024-09-10 H1-1",
      "told H1-1",
      "household H1",
      "pupil 102",
    ] {
      expect_refused(
        10,
        arguments,
        `pupil 101 is in the record but not in pupils.csv. Keep the row, and give it a "to" date`,
      )
    }

    write_file("pupils.csv", class_of_two_csv.replace("H1,1A,,", "H1,1A,,2024-09-01"))
    expect output(10, "household H1").contains("Ana Diaz: 10 half days")
  })
}

test "a call keeps its household and its children on the roster, until it's taken back"
    with scenarios {
  in_school(() => {
    write_registers("void.csv", marked("void", ["cy"], [am(2)]))
    _ = output(2, "morning 1A.csv")
    _ = output(2, "called H2 unanswered")
    _ = output(2, "morning void.csv")
    is_taken_back = each(false, true)
    if is_taken_back { _ = output(2, "called H2 void") }

    (id, reason) = each(
      ("H2,", "household H2 has calls in the record, so it has to stay in households.csv"),
      (
        "cy,",
        `pupil cy is in the record but not in pupils.csv. Keep the row, and give it a "to" date`,
      ),
    )
    write_file("households.csv", households_csv.replace(id, "zed,"))
    write_file("pupils.csv", pupils_csv.replace(id, "zed,"))
    if is_taken_back { _ = output(2, "morning") } else { expect_refused(2, "morning", reason) }
  })
}

test "a record that an older version saved opens with no calls" with scenarios {
  in_school(() => {
    write_file(
      "record.json",
      `{"updated_on":"2024-09-02","families":{},"attendance":{"marks":{"cy":{"2024-09-02 am":"absent"}},"sign_ins":{},"notes":{}}}`,
    )
    expect output(2, "household H2").ends_with("Calls: none\n")
    expect output(2, "called H2 reached") == "H2: reached on 2024-09-02\n"
  })
}

test "a damaged record is left as it is" with scenarios {
  in_school(() => {
    write_file("record.json", "[")
    result = run_command(on(2, "morning 1A.csv"))
    expect result.exit_code == 1 and result.stderr.starts_with("absences: record.json is damaged: ")
    expect read_file("record.json") == "["
  })
}

test "two commands at once act as if one ran after the other" (
  first: Concurrent,
  second: Concurrent,
  is_flagged: Bool,
) with scenarios {
  in_school(() => {
    _ = output(2, "morning 1A.csv")
    _ = output(2, "called H2 unanswered")
    if is_flagged { mail_and_excuse() }
    check_concurrent(on(3, first.arguments), on(3, second.arguments))
  })
}

test "after a crash or a power cut, the record is the old one or the new one" with scenarios {
  in_school(() => {
    _ = output(2, "morning 1A.csv")
    arguments = each(
      "morning 3B.csv note.csv",
      "sent H1-1",
      "sent --on 2024-09-02 H1-1",
      "told H1-1",
      "called H1 reached",
      "called H1 void",
    )
    if arguments == "called H1 void" { _ = output(2, "called H1 reached") }
    if arguments == "told H1-1" { mail_and_excuse() }
    check_all_or_nothing(on(3, arguments))
  })
}
