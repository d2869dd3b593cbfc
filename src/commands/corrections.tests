// What a late note or a void mark does to letters, and how `told` clears a flag.
import server/scenarios { write_file }
import ../samples { am, pm, sign_in_headings }
import ./helpers { all_day, expect_refused, in_school, marked, output, write_registers }

test "a late note cancels the unsent letter, and a second run that day still says so"
    with scenarios {
  in_school(() => {
    _ = output(2, "morning 1A.csv")
    letters = """
      Letters canceled today, not to be mailed:
        H1-1  Reminder  Rosa Diaz  a day that it cites was excused or corrected

      Mailed letters to correct with the family: none

      Letters to mail: none

      """
    expect output(3, "morning note.csv").ends_with(letters)
    expect output(3, "morning").ends_with(letters)
    expect not output(4, "morning").contains("H1-1")
  })
}

test "a late note flags a mailed letter every morning, until the family is told" with scenarios {
  in_school(() => {
    _ = output(2, "morning 1A.csv")
    _ = output(2, "sent H1-1")
    expect_refused(2, "told H1-1", "letter H1-1 hasn't been flagged")

    flag = "withdrawn; wrong about Ana Diaz on 2024-09-02 am, 2024-09-02 pm"
    expect output(3, "morning note.csv").contains("H1-1  Reminder  Rosa Diaz  555-0101  {flag}\n")
    expect output(40, "morning").contains(flag)

    expect output(40, "told H1-1") == "H1-1: the family has been told of the corrections\n"
    expect not output(40, "morning").contains("H1-1")
    expect output(40, "household H1").contains("at stage 0")
    expect output(40, "household H1").ends_with("{flag}; family told\n\nCalls: none\n")
  })
}

test "a partly corrected letter still stands, and `told` clears just the letters that it names"
    with scenarios {
  in_school(() => {
    write_registers("more.csv", marked("absent", ["ana", "cy"], [am(3)]))
    write_file("both.csv", sign_in_headings + "2024-09-03,ana,09:20\n2024-09-03,cy,09:20")
    _ = output(3, "morning 1A.csv more.csv")
    _ = output(3, "sent H1-1 H2-1")
    _ = output(4, "morning both.csv")
    expect output(4, "household H1").ends_with(
      "still stands; wrong about Ana Diaz on 2024-09-03 am; family not yet told\n\nCalls: none\n"
    )

    (ids, is_first_left) = each(("H2-1", true), ("H1-1 H2-1", false))
    _ = output(4, "told {ids}")
    expect output(4, "morning").contains("H1-1") == is_first_left
    expect not output(4, "morning").contains("H2-1")
  })
}

test "voiding a register makes it missing again, and corrects the letters that cite it"
    with scenarios {
  in_school(() => {
    write_registers(
      "more.csv",
      marked("absent", ["ana"], all_day([3])) + marked("present", ["cy"], all_day([3])),
    )
    write_registers("void.csv", marked("void", ["ana", "cy"], [pm(3)]))
    _ = output(3, "morning 1A.csv more.csv")
    _ = output(3, "sent H1-1")
    expect output(9, "morning").contains("H1-2  Warning")

    printed = output(9, "morning void.csv")
    expect printed.contains("2024-09-03 pm  1A  not handed in")
    expect printed.ends_with("""
      Corrections made by this run:
        Ana Diaz (ana)  2024-09-03 pm  was unexplained, now unmarked
        Cy Okafor (cy)  2024-09-03 pm  was present, now unmarked

      Letters canceled today, not to be mailed:
        H1-2  Warning  Rosa Diaz  a day that it cites was excused or corrected

      Mailed letters to correct with the family:
        H1-1  Reminder  Rosa Diaz  555-0101  still stands; wrong about Ana Diaz on 2024-09-03 pm

      Letters to mail: none

      """)
  })
}

test "a void mark stops the call and withdraws the letter, and its sign-in is kept for a new mark"
    with scenarios {
  in_school(() => {
    write_registers(
      "void.csv",
      marked("void", ["ana"], all_day([2])) + marked("void", ["cy"], [am(2)]),
    )
    _ = output(2, "morning 1A.csv late.csv")
    _ = output(2, "sent H1-1")

    printed = output(2, "morning void.csv")
    expect printed.contains("today, by household to call: none")
      and printed.contains("555-0101  withdrawn")
    expect output(2, "pupil cy").contains("2024-09-02 am  unmarked")

    _ = output(2, "morning 1A.csv")
    expect output(2, "pupil cy").contains("2024-09-02 am  late")
  })
}
