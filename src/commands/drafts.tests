// When a letter is drafted, and when its draft lapses.
import server/scenarios { write_file }
import ../samples { households_csv, note_headings, pm, pupils_csv, school_json, school_json_with }
import ./helpers {
  all_day, december_20, edit_record, expect_refused, in_school, marked, output, saved_record,
  write_registers,
}

test "an unexplained half day waits for school days, but not after the year's last" with scenarios {
  in_school(() => {
    // From a Tuesday, over a weekend, over a closure, and from the year's last day but one.
    (absent, due) = each((3, 5), (5, 9), (12, 18), (december_20 - 1, december_20 + 1))
    write_file("school.json", school_json_with(explain_days: "2"))
    write_registers("more.csv", marked("absent", ["ana"], all_day([absent])))
    expect output(due - 1, "morning more.csv").ends_with("Letters to mail: none\n")
    expect output(due - 1, "pupil ana").ends_with("2 unexplained\n")
    expect output(due, "morning").ends_with("H1-1  Reminder  Rosa Diaz  Ana Diaz: 2 half days\n")
  })
}

test "an unexcused half day doesn't wait, until its note is taken back" with scenarios {
  in_school(() => {
    write_file("school.json", school_json_with(explain_days: "2"))
    write_file("trip.csv", note_headings + "ana,2024-09-02,,,unexcused,trip")
    write_file("void.csv", note_headings + "ana,2024-09-02,,pm,void,")
    expect output(2, "morning 1A.csv trip.csv").ends_with("Ana Diaz: 2 half days\n")
    expect output(3, "morning void.csv").contains(
      "H1-1  Reminder  Rosa Diaz  the family still has time to explain a day that it cites\n"
    )
    expect output(4, "morning").ends_with("H1-2  Reminder  Rosa Diaz  Ana Diaz: 2 half days\n")
  })
}

test "more time to explain stops a draft from printing, and leaves a mailed letter alone"
    with scenarios {
  in_school(() => {
    _ = output(2, "morning 1A.csv")
    write_file("school.json", school_json_with(explain_days: "2"))
    expect_refused(2, "print", "letter H1-1 is out of date. Run the morning command first")

    _ = output(2, "sent H1-1")
    expect not output(3, "morning").contains("H1-1")
    expect output(3, "household H1").contains("at stage 1")
  })
}

test "a draft lapses when its absences leave the window, which skips closed days" with scenarios {
  in_school(() => {
    expect output(17, "morning 1A.csv").ends_with("Ana Diaz: 2 half days\n")
    expect output(18, "morning").ends_with("Letters to mail: none\n")
  })
}

test "a draft doesn't outlast a child's leaving or change of household" with scenarios {
  in_school(() => {
    _ = output(2, "morning 1A.csv")
    write_file("pupils.csv", pupils_csv.replace("H1,1A,,", "H2,1A,,2024-09-03"))
    expect output(3, "morning")
      .ends_with("mail:\n  H2-1  Reminder  Sam Okafor  Ana Diaz: 2 half days\n")
    expect output(4, "morning").ends_with("Letters to mail: none\n")

    write_file("pupils.csv", pupils_csv.replace("H1", "H7"))
    write_file("households.csv", households_csv.replace("H1", "H7"))
    expect_refused(
      4,
      "morning",
      "household H1 has letters in the record, so it has to stay in households.csv",
    )
  })
}

test "the sterner letter comes the day after the response period, even for a sibling"
    with scenarios {
  in_school(() => {
    write_registers("more.csv", marked("absent", ["ben"], all_day([3, 4])))
    _ = output(2, "morning 1A.csv")
    for day in [3, 4] {
      expect output(day, "sent H1-1") == "H1-1: mailed on 2024-09-03, response due by 2024-09-06\n"
    }

    expect output(6, "morning more.csv").ends_with("Letters to mail: none\n")
    expect output(7, "morning").ends_with("H1-2  Warning  Rosa Diaz  Ben Diaz: 4 half days\n")
    expect output(7, "household H1") == """
      Letters to Rosa Diaz (H1), who is at stage 1:
        H1-1  Reminder  Ana Diaz: 2 half days  mailed on 2024-09-03, response due by 2024-09-06
        H1-2  Warning   Ben Diaz: 4 half days  to be mailed

      Calls: none

      """
  })
}

test "a record that was edited by hand can't hurry the sterner letter" with scenarios {
  in_school(() => {
    write_registers("more.csv", marked("absent", ["ana"], all_day([3])))
    _ = output(2, "morning 1A.csv")
    _ = output(2, "sent H1-1")
    expect output(6, "morning more.csv").contains("H1-2  Warning")

    edit_record(`"sent_on":"2024-09-02"`, `"sent_on":"2024-09-03"`)
    expect_refused(
      6,
      each("print", "sent H1-2"),
      "letter H1-2 has to wait for an earlier one's response period",
    )

    expect output(6, "morning").ends_with("""
      Letters canceled today, not to be mailed:
        H1-2  Warning  Rosa Diaz  the family still has time to respond to an earlier letter

      Mailed letters to correct with the family: none

      Letters to mail: none

      """)
    expect output(7, "morning").ends_with("H1-3  Warning  Rosa Diaz  Ana Diaz: 4 half days\n")
  })
}

test "taking a mailed letter out of school.json doesn't let a family skip the next one"
    with scenarios {
  in_school(() => {
    write_registers("more.csv", marked("absent", ["ana"], all_day([3, 4])))
    _ = output(4, "morning 1A.csv more.csv")
    _ = output(4, "sent H1-1")

    without_reminder = school_json.lines().filter(line => not line.contains("Reminder"))
    write_file("school.json", without_reminder.join("\n"))
    expect_refused(
      9,
      "morning",
      `school.json: letter 1 has been mailed as "Reminder", so it has to keep that title and place`,
    )

    write_file("school.json", school_json.replace("Please send a note.", "New words."))
    expect output(10, "morning").ends_with("H1-2  Warning  Rosa Diaz  Ana Diaz: 6 half days\n")
  })
}

test "an older record, with one letter mailed under two titles, can go on with either"
    with scenarios {
  in_school(() => {
    write_registers("more.csv", marked("absent", ["cy"], [pm(2)]))
    _ = output(2, "morning 1A.csv more.csv")
    _ = output(2, "sent H1-1 H2-1")

    (start, some(rest)) = saved_record().cut_text("Reminder") else panic("a reminder was mailed")
    write_file("record.json", "{start}Remindr{rest}")
    write_file("school.json", school_json.replace("Reminder", each("Remindr", "Reminder")))
    expect output(9, "morning").ends_with("Letters to mail: none\n")
  })
}
