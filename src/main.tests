// The options and exit codes that all the commands share. Their other tests are in commands/.
import server/scenarios { read_file, run_command }
import ./commands/helpers { expect_refused, in_school, miss_first_week, on, output }
import ./samples { sep }

test "an option that's given twice is a wrong command line, even with the same value"
    with scenarios {
  in_school(() => {
    miss_first_week()
    saved = read_file("record.json")
    (option, arguments) = each(
      ("--on", "sent --on 2024-09-16 H1-1 --on 2024-09-09 H2-1"),
      ("--on", "sent --on=2024-09-16 --on 2024-09-16 H1-1"),
      ("--today", "--today 2024-09-17 sent H1-1"),
      ("--today", "morning --today=2024-09-16"),
      ("--dir", "--dir . --dir . called H1 reached"),
      ("--dir", "--dir . household H1 --dir ."),
    )
    result = run_command(on(16, arguments))
    expect result.exit_code == 2 and result.stdout == ""
    expect result.stderr.contains("{option} was given twice")
    expect read_file("record.json") == saved
  })
}

test "the date can't go back, or run ahead of the clock" with scenarios {
  in_school(() => {
    _ = output(3, "morning")
    expect_refused(
      2,
      "morning",
      "today can't be 2024-09-02, since the record was updated on 2024-09-03",
    )
    expect_refused(99_999, "morning", "--today {sep(99_999)} is in the future")
  })
}

test "a run whose output is lost says so, and has still saved its work" with scenarios {
  in_school(() => {
    process = scenarios.start_command(on(2, "morning 1A.csv"))
    process.close_output()
    expect process.wait_for_exit(1m) == 3
    expect output(2, "morning").contains("H1-1  Reminder")
  })
}
