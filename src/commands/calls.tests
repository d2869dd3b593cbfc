// Recording calls, and the two lists of homes to call.
import server/scenarios { run_command, write_file }
import ../samples { am, note_headings, pm, pupils_csv, school_json, sep }
import ./helpers {
  before_the_holiday, december_20, expect_refused, follow_ups, in_school, january_6, marked, on,
  output, write_registers,
}

test "a call is about what's unexplained when it's made, and `void` takes back the latest"
    with scenarios {
  in_school(() => {
    _ = output(2, "morning 1A.csv")
    expect output(2, "called H1 unanswered") == "H1: unanswered on 2024-09-02\n"
    _ = output(3, "morning 3B.csv")
    _ = output(3, "called H1 unanswered")
    _ = output(3, "morning note.csv")
    expect output(7, "called H1 reached") == "H1: reached on 2024-09-07\n"
    _ = output(7, "called H2 reached")
    expect output(7, "household H1").ends_with("""
      Calls:
        2024-09-02  unanswered  Ana Diaz: 2 half days
        2024-09-03  unanswered  Ana Diaz: 2 half days, Ben Diaz: 1 half day
        2024-09-07  reached     Ben Diaz: 1 half day

      """)

    for day in [7, 3, 2] {
      expect output(40, "called H1 void") == "H1: took back the call of {sep(day)}\n"
    }

    expect_refused(40, "called H1 void", "household H1 has no call to take back")
    expect output(40, "household H2").ends_with("2024-09-07  reached  Cy Okafor: 1 half day\n")
  })
}

test "a call needs a known household, a known outcome and something to be about" with scenarios {
  in_school(() => {
    _ = output(2, "morning 1A.csv note.csv")
    for word in ["reached", "unanswered", "void"] {
      expect_refused(2, "called H9 {word}", "household H9 isn't in households.csv")
    }

    expect run_command(on(2, "called H2 busy")).exit_code == 2
    expect run_command(on(2, "called H2")).exit_code == 2
    expect_refused(2, "called H1 reached", "household H1 has no unexplained absences to call about")

    // By the 18th, Cy's absence has left the window.
    _ = output(17, "called H2 reached")
    expect_refused(
      18,
      "called H2 reached",
      "household H2 has no unexplained absences to call about",
    )
  })
}

test "a call leaves the letters alone, even those that the next review will change" with scenarios {
  in_school(() => {
    _ = output(2, "morning 1A.csv")
    before = output(2, "household H1")
    write_file("school.json", school_json.replace("Please send a note.", "New words."))
    _ = output(2, "called H1 reached")
    _ = output(2, "called H1 void")
    expect output(2, "household H1") == before
  })
}

test "an absence is followed up until the family is reached about that very half day"
    with scenarios {
  in_school(() => {
    ana = "Rosa Diaz (H1)  555-0101  Ana Diaz (ana): 2 half days since 2024-09-02"
    ben = "Ben Diaz (ben): 1 half day since 2024-09-02"
    expect follow_ups(3, "1A.csv late.csv") == [ana]

    _ = output(3, "called H1 reached")
    expect follow_ups(3).is_empty()
    expect follow_ups(3, "3B.csv") == ["Rosa Diaz (H1)  555-0101  {ben}"]

    _ = output(3, "called H1 void")
    expect follow_ups(17) == ["{ana}, {ben}"]
    expect follow_ups(18).is_empty()
  })
}

test "a call doesn't count for a child's new household, and one who has left isn't followed up"
    with scenarios {
  in_school(() => {
    _ = output(2, "morning 1A.csv late.csv")
    _ = output(2, "called H1 reached")
    write_file("pupils.csv", pupils_csv.replace("H1,1A,,", "H3,1A,,2024-09-03"))
    expect follow_ups(3)
      == ["Lee Park (H3)  no phone  Ana Diaz (ana): 2 half days since 2024-09-02"]
    expect output(3, "household H1").ends_with("reached  Ana Diaz: 2 half days\n")
    expect follow_ups(4).is_empty()
  })
}

test "a morning is followed up before that afternoon, and a tie goes by households.csv"
    with scenarios {
  in_school(() => {
    write_file("households.csv", "household,name,phone,address\nH3,Lee,,\nH2,Sam,,\nH1,Rosa,,")
    (half_day, first) = each((am(2), "Sam"), (pm(2), "Rosa"))
    write_registers("more.csv", marked("absent", ["cy"], [half_day]))
    expect follow_ups(3, "3B.csv more.csv") is [row, _] and row.starts_with(first)
  })
}

test "absences are followed up across a holiday, whatever letters have gone out" with scenarios {
  in_school(() => {
    before_the_holiday()
    write_file("trip.csv", note_headings + "ana,2024-12-16,,,unexcused,a trip")
    write_registers("void.csv", marked("void", ["ana"], [pm(december_20)]))
    ana = "Rosa Diaz (H1)  555-0101  Ana Diaz (ana)"
    expect follow_ups(december_20, "trip.csv") == ["{ana}: 6 half days since 2024-12-17"]

    _ = output(december_20, "sent H1-1")
    expect follow_ups(january_6) == ["{ana}: 8 half days since 2024-12-17"]
    expect follow_ups(january_6 + 1) == ["{ana}: 8 half days since 2024-12-17"]
    expect follow_ups(january_6 + 1, "void.csv") == ["{ana}: 7 half days since 2024-12-17"]
  })
}

test "a morning's call doesn't cover a child who is still away that afternoon" with scenarios {
  in_school(() => {
    write_registers("more.csv", marked("absent", ["ben"], [pm(2)]))
    row = "Rosa Diaz (H1)  555-0101  Ben Diaz (ben)"
    _ = output(2, "morning 3B.csv")
    for (outcome, cell) in [
      ("unanswered", "1 unanswered"),
      ("reached", "reached"),
      ("unanswered", "reached"),
    ] {
      _ = output(2, "called H1 {outcome}")
      expect output(2, "morning").contains("{row}  {cell}\n")
    }

    expect output(2, "morning more.csv").contains("{row}  2 unanswered\n")
    expect follow_ups(3) == ["{row}: 1 half day since 2024-09-02"]

    _ = output(3, "called H1 unanswered")
    expect follow_ups(3) == ["{row}: 1 half day since 2024-09-02  1 unanswered"]
  })
}

test "a sibling who has turned up has no bearing on today's row" with scenarios {
  in_school(() => {
    write_registers("more.csv", marked("present", ["ben"], [pm(2)]))
    _ = output(2, "morning 1A.csv")
    _ = output(2, "called H1 reached")
    expect output(2, "morning 3B.csv more.csv").contains("555-0101  Ana Diaz (ana)  reached\n")
  })
}
