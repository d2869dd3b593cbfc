// Recording mailings, with and without --on, and the response periods that they start.
import server/scenarios { read_file, run_command, write_file }
import ../samples { note_headings, pm, school_json, sep }
import ./helpers {
  all_day, before_the_holiday, class_of_two, class_of_two_csv, december_20, edit_record,
  example_school_json, expect_refused, holiday_school_json, in_school, january_6, mail_and_excuse,
  marked, miss_first_week, miss_two_days, on, output, saved_record, write_registers,
}

test "a canceled or unknown letter can't be sent" with scenarios {
  in_school(() => {
    _ = output(2, "morning 1A.csv")
    expect_refused(2, "sent H1-1 H1-2", "there's no letter H1-2")
    expect_refused(2, "sent H3-1", "there's no letter H3-1")
    expect output(2, "household H3")
      == "Letters to Lee Park (H3), who is at stage 0: none\n\nCalls: none\n"
    expect run_command(on(2, "sent H1")).exit_code == 2

    _ = output(3, "morning note.csv")
    expect_refused(
      3,
      "sent H1-1",
      "letter H1-1 was canceled on 2024-09-03. If it has gone out, tell the family to disregard it",
    )
    expect output(3, "household H1").contains("canceled on 2024-09-03: a day that it cites")
  })
}

test "plain `sent` stops at the first letter that it refuses" with scenarios {
  in_school(() => {
    _ = output(2, "morning 1A.csv")
    expect_refused(2, "sent H1-2 H1-1 H9-1", "there's no letter H1-2")
  })
}

test "plain `sent` keeps even a date that's too early, but won't give one" with scenarios {
  in_school(() => {
    miss_first_week()
    _ = output(9, "sent H1-1")
    edit_record(`_on":"2024-09-09"`, `_on":"2024-09-06"`)

    expect output(6, "sent H1-1") == "H1-1: mailed on 2024-09-06, response due by 2024-09-16\n"
    expect_refused(
      6,
      "sent H2-1",
      "letter H2-1 can't be dated 2024-09-06: it cites an absence on 2024-09-09",
    )
  })
}

test "a period ends as counted on a school day, or if the year has none left" with scenarios {
  in_school(() => {
    (period, last_day) = each(
      (4, "by 2024-09-06"),
      (5, "by 2024-09-09"),  // from a Saturday
      (109, "by 2024-12-20"),
      (110, "by 2024-12-21"),  // a Saturday, after the year's last day
      (9_999_999, "after the year 9999"),
    )
    write_file(
      "school.json",
      school_json.replace(`"response_days": 3`, "\"response_days\": {period}"),
    )
    _ = output(2, "morning 1A.csv")
    expect output(2, "sent H1-1") == "H1-1: mailed on 2024-09-02, response due {last_day}\n"
  })
}

test "a period that would end in a holiday runs through the next school day" with scenarios {
  in_school(() => {
    before_the_holiday()
    expect output(december_20, "print").contains("Please respond within 10 days.")
    mailing = "mailed on 2024-12-20, response due by 2025-01-06\n"
    expect output(december_20, "sent H1-1") == "H1-1: {mailing}"

    // It makes no difference if the holiday is then shortened or lengthened.
    holiday_ends = each("2025-01-03", "2024-12-27", "2025-01-10")
    write_file("school.json", holiday_school_json.replace("2025-01-03", holiday_ends))
    expect output(january_6, "sent H1-1") == "H1-1: {mailing}"
    expect output(january_6, "morning").ends_with("Letters to mail: none\n")
    expect output(january_6, "household H1").ends_with("{mailing}\nCalls: none\n")
    expect output(january_6 + 1, "morning")
      .ends_with("H1-2  Warning  Rosa Diaz  Ana Diaz: 10 half days\n")
  })
}

test "a mailing that an older version recorded keeps its date" with scenarios {
  in_school(() => {
    before_the_holiday()
    _ = output(december_20, "sent H1-1")
    edit_record(`"extra_days":7,`, "")

    expect output(december_20 + 10, "morning").ends_with("Letters to mail: none\n")
    expect output(december_20 + 10, "household H1")
      .ends_with("response due by 2024-12-30\n\nCalls: none\n")
    expect output(december_20 + 11, "morning").contains("H1-2  Warning")
  })
}

test "a mailing can be recorded late, and its date put right" with scenarios {
  in_school(() => {
    write_file("school.json", example_school_json.replace(`"half_days": 10`, `"half_days": 6`))
    write_file("pupils.csv", class_of_two_csv)
    trip = "2024-09-03,2024-09-05,,unexcused,family trip"
    write_file("notes.csv", note_headings + "101,{trip}\n102,{trip}")
    reminders = """
      Letters to mail:
        H1-1  Attendance reminder  Rosa Diaz   Ana Diaz: 6 half days
        H2-1  Attendance reminder  Sam Okafor  Cy Okafor: 6 half days

      """
    write_registers("registers.csv", marked("absent", class_of_two, all_day([3, 4, 5])))
    expect output(5, "morning registers.csv notes.csv").ends_with(reminders)
    write_registers("registers.csv", marked("present", class_of_two, all_day([6, 9])))
    expect output(9, "morning registers.csv").ends_with(reminders)

    expect output(9, "sent --on 2024-09-05 H1-1 H2-1") == """
      H1-1: mailed on 2024-09-05, response due by 2024-09-16
      H2-1: mailed on 2024-09-05, response due by 2024-09-16

      """
    expect output(11, "sent --on 2024-09-10 H2-1")
      == "H2-1: mailed on 2024-09-10, response due by 2024-09-20\n"
    expect_refused(
      11,
      "sent --on 2024-09-12 H2-1",
      "letter H2-1 can't be dated 2024-09-12: that's after today",
    )
    expect_refused(11, "sent --on 2024-09-09 H1-1 H2-7", "there's no letter H2-7")

    write_registers("registers.csv", marked("present", class_of_two, all_day([
      10, 11, 12, 13, 16, 17,
    ])))
    expect output(17, "morning registers.csv")
      .ends_with("to mail:\n  H1-2  Attendance warning  Rosa Diaz  Ana Diaz: 6 half days\n")
    expect output(17, "household H2") == """
      Letters to Sam Okafor (H2), who is at stage 1:
        H2-1  Attendance reminder  Cy Okafor: 6 half days  mailed on 2024-09-10, response due by 2024-09-20

      Calls: none

      """
  })
}

test "--on needs a date and a letter, and names each letter that it refuses" with scenarios {
  in_school(() => {
    _ = output(2, "morning 1A.csv")
    for rest in ["2024-02-30 H1-1", "Thursday H1-1", "H1-1", "2024-09-02"] {
      expect run_command(on(2, "sent --on {rest}")).exit_code == 2
    }

    _ = output(3, "morning note.csv")
    expect_refused(
      3,
      "sent --on 2024-09-02 H1-1 H9-1",
      """
        letter H1-1 was canceled on 2024-09-03. If it has gone out, tell the family to disregard it
        absences: there's no letter H9-1
        """,
    )
  })
}

test "a mistyped month can't bring the warning on the day of the reminder" with scenarios {
  in_school(() => {
    miss_first_week()
    if each(false, true) { _ = output(9, "sent H1-1") }

    date = each("2024-08-09", "2024-09-08")
    expect_refused(
      9,
      "sent --on {date} H2-1 H1-1",
      """
        letter H2-1 can't be dated {date}: it cites an absence on 2024-09-09
        absences: letter H1-1 can't be dated {date}: it cites an absence on 2024-09-09
        """,
    )
    expect output(10, "sent --on 2024-09-09 H1-1")
      == "H1-1: mailed on 2024-09-09, response due by 2024-09-19\n"
    expect not output(10, "morning").contains("Attendance warning")
  })
}

test "a record with a letter dated before its absences opens, and can be put right" with scenarios {
  in_school(() => {
    miss_first_week()
    _ = output(9, "sent H1-1")
    edit_record(`"sent_on":"2024-09-09"`, `"sent_on":"2024-08-09"`)

    expect output(9, "household H1").contains("mailed on 2024-08-09")
    expect output(9, "morning").contains("H1-2  Attendance warning")
    expect_refused(
      9,
      "sent --on 2024-08-09 H1-1",
      "letter H1-1 can't be dated 2024-08-09: it cites an absence on 2024-09-09",
    )
    _ = output(9, "sent --on 2024-09-09 H1-1")
    expect output(9, "morning").contains("not to be mailed:\n  H1-2  Attendance warning")
  })
}

test "any date from the last absence to today will do, and is today's update, which drafts nothing"
    with scenarios {
  in_school(() => {
    miss_two_days()
    if each(false, true) { _ = output(4, "sent H1-1") }

    for day in [2, -20] {
      expect_refused(
        10,
        "sent --on {sep(day)} H1-1",
        "letter H1-1 can't be dated {sep(day)}: it cites an absence on 2024-09-03",
      )
    }

    // Today, a Saturday, and the day of the last absence, whose period is over.
    (day, last_day) = each((10, 17), (7, 10), (3, 6))
    mailing = "mailed on {sep(day)}, response due by {sep(last_day)}\n"
    expect output(10, "sent --on {sep(day)} H1-1 H1-1") == "H1-1: {mailing}".repeat(2)
    expect output(10, "household H1").ends_with("{mailing}\nCalls: none\n")
    expect_refused(
      9,
      "morning",
      "today can't be 2024-09-09, since the record was updated on 2024-09-10",
    )
    expect output(10, "morning").contains("H1-2  Warning") == (last_day < 10)
  })
}

test "a new date goes by today's calendar and the letter's own promise, and the same one moves nothing"
    with scenarios {
  in_school(() => {
    before_the_holiday()
    _ = output(december_20, "sent H1-1")
    write_file(
      "school.json",
      holiday_school_json
        .replace("2025-01-03", "2025-01-10")
        .replace(`"response_days": 10`, `"response_days": 40`),
    )
    expect output(january_6, "sent --on 2024-12-20 H1-1").ends_with("due by 2025-01-06\n")
    expect output(january_6, "sent --on 2024-12-21 H1-1").ends_with("due by 2025-01-13\n")
    expect output(january_6, "sent --on 2025-01-06 H1-1").ends_with("due by 2025-01-16\n")
  })
}

test "a new date leaves all the rest of the record alone, corrections and calls included"
    with scenarios {
  in_school(() => {
    _ = output(2, "morning 1A.csv")
    _ = output(2, "called H1 reached")
    mail_and_excuse()
    _ = output(3, each("morning", "told H1-1"))

    saved = saved_record()
    _ = output(3, "sent --on 2024-09-03 H1-1")
    expect read_file("record.json")
      == saved.replace(`"sent_on":"2024-09-02"`, `"sent_on":"2024-09-03"`)
  })
}

test "no date can put a letter within an earlier one's response period" with scenarios {
  in_school(() => {
    miss_two_days()
    _ = output(3, "sent H1-1")
    _ = output(9, "morning")
    if each(false, true) { _ = output(9, "sent H1-2") }
    expect_refused(
      30,
      "sent --on 2024-09-06 H1-2",
      "letter H1-2 can't be dated 2024-09-06: that's before the end of an earlier letter's response period",
    )
    _ = output(30, "sent --on 2024-09-07 H1-2")
    _ = output(30, "sent --on 2024-09-09 H1-2")

    // From the 4th, the period runs over the weekend to the 9th.
    date = sep(each(4, 9, 30))
    expect_refused(
      30,
      "sent --on {date} H1-1",
      "letter H1-1 can't be dated {date}: a later letter was mailed before its response period would end",
    )
    _ = output(30, "sent --on 2024-09-10 H1-2")
    _ = output(30, "sent --on 2024-09-04 H1-1")
  })
}

test "a letter that's found in the tray holds back the sterner one that was drafted"
    with scenarios {
  in_school(() => {
    miss_two_days()
    _ = output(3, "sent H1-1")
    write_registers("more.csv", marked("absent", ["cy"], [pm(2)]))
    expect output(9, "morning more.csv").contains("H1-2  Warning")

    _ = output(9, "sent --on 2024-09-07 H1-1")
    for arguments in ["print", "print H1-2", "sent H1-2"] {
      expect_refused(9, arguments, "letter H1-2 has to wait for an earlier one's response period")
    }

    expect output(9, "print H2-1").contains("Reminder (H2-1)")
    printed = output(10, "morning")
    expect printed.contains("not to be mailed:\n  H1-2  Warning")
    expect printed.ends_with("to mail:\n  H2-1  Reminder  Sam Okafor  Cy Okafor: 2 half days\n")
    expect output(10, "print") == output(10, "print H2-1")
    expect output(11, "morning").contains("H1-3  Warning")
  })
}
