// Whole weeks in the school of example/, with all that the commands print.
import server/scenarios { write_file }
import ../samples { note_headings, sign_in_headings }
import ./helpers {
  example_households_csv, example_pupils_csv, example_registers_csv, example_school_json,
  expect_refused, in_school, output, write_registers,
}

test "the example school's first week, with two days to explain" with scenarios {
  in_school(() => {
    write_file(
      "school.json",
      example_school_json.replace(`"letters"`, `"explain_days": 2, "letters"`),
    )
    write_file("households.csv", example_households_csv)
    write_file("pupils.csv", example_pupils_csv)
    write_file("registers.csv", example_registers_csv)
    expect output(5, "morning registers.csv") == """
      Attendance on 2024-09-05

      Missing registers:
        2024-09-05 am  2A  not handed in
        2024-09-05 pm  2A  not handed in

      Unaccounted for today, by household to call:
        Rosa Diaz (H1)  555-0101  Ana Diaz (101), Ben Diaz (301)

      Earlier absences to follow up, by household to call:
        Rosa Diaz (H1)  555-0101  Ana Diaz (101): 4 half days since 2024-09-03

      Corrections made by this run: none

      Letters canceled today, not to be mailed: none

      Mailed letters to correct with the family: none

      Letters to mail: none

      """

    expect output(5, "called H1 unanswered") == "H1: unanswered on 2024-09-05\n"

    write_registers(
      "friday.csv",
      """
        2024-09-06,am,1A,101,absent
        2024-09-06,am,1A,102,present
        2024-09-06,am,3B,301,present
        2024-09-06,pm,1A,101,absent
        2024-09-06,pm,1A,102,present
        2024-09-06,pm,3B,301,present
        """,
    )
    expect output(6, "morning friday.csv") == """
      Attendance on 2024-09-06

      Missing registers:
        2024-09-05 am  2A  not handed in
        2024-09-05 pm  2A  not handed in
        2024-09-06 am  2A  not handed in
        2024-09-06 pm  2A  not handed in

      Unaccounted for today, by household to call:
        Rosa Diaz (H1)  555-0101  Ana Diaz (101)

      Earlier absences to follow up, by household to call:
        Rosa Diaz (H1)   555-0101  Ana Diaz (101): 6 half days since 2024-09-03, Ben Diaz (301): 2 half days since 2024-09-05  1 unanswered
        Sam Okafor (H2)  555-0102  Cy Okafor (102): 1 half day since 2024-09-05

      Corrections made by this run: none

      Letters canceled today, not to be mailed: none

      Mailed letters to correct with the family: none

      Letters to mail:
        H1-1  Attendance reminder  Rosa Diaz  Ana Diaz: 4 half days

      """

    expect output(6, "called H1 reached") == "H1: reached on 2024-09-06\n"

    write_registers(
      "late.csv",
      """
        2024-09-03,pm,1A,102,absent
        2024-09-04,pm,3B,301,absent
        2024-09-05,am,2A,201,absent
        2024-09-05,pm,2A,201,absent
        2024-09-06,am,2A,201,absent
        2024-09-06,pm,2A,201,absent
        """,
    )
    write_file("notes.csv", note_headings + "201,2024-09-05,2024-09-06,,unexcused,family trip")
    expect output(6, "morning late.csv notes.csv") == """
      Attendance on 2024-09-06

      Missing registers: none

      Unaccounted for today, by household to call:
        Rosa Diaz (H1)  555-0101  Ana Diaz (101)  reached

      Earlier absences to follow up, by household to call:
        Sam Okafor (H2)  555-0102  Cy Okafor (102): 2 half days since 2024-09-03
        Rosa Diaz (H1)   555-0101  Ben Diaz (301): 1 half day since 2024-09-04

      Corrections made by this run:
        Cy Okafor (102)  2024-09-03 pm  was present, now unexplained
        Ben Diaz (301)   2024-09-04 pm  was present, now unexplained

      Letters canceled today, not to be mailed: none

      Mailed letters to correct with the family: none

      Letters to mail:
        H1-1  Attendance reminder  Rosa Diaz  Ana Diaz: 4 half days
        H3-1  Attendance reminder  Lee Park   Dev Park: 4 half days

      """

    write_file("mistake.csv", note_headings + "201,2024-09-05,2024-09-06,,void,wrong child")
    expect output(6, "morning mistake.csv") == """
      Attendance on 2024-09-06

      Missing registers: none

      Unaccounted for today, by household to call:
        Rosa Diaz (H1)  555-0101  Ana Diaz (101)  reached
        Lee Park (H3)   555-0103  Dev Park (201)

      Earlier absences to follow up, by household to call:
        Sam Okafor (H2)  555-0102  Cy Okafor (102): 2 half days since 2024-09-03
        Rosa Diaz (H1)   555-0101  Ben Diaz (301): 1 half day since 2024-09-04
        Lee Park (H3)    555-0103  Dev Park (201): 2 half days since 2024-09-05

      Corrections made by this run:
        Dev Park (201)  2024-09-05 am  was unexcused, now unexplained
        Dev Park (201)  2024-09-05 pm  was unexcused, now unexplained
        Dev Park (201)  2024-09-06 am  was unexcused, now unexplained
        Dev Park (201)  2024-09-06 pm  was unexcused, now unexplained

      Letters canceled today, not to be mailed:
        H3-1  Attendance reminder  Lee Park  the family still has time to explain a day that it cites

      Mailed letters to correct with the family: none

      Letters to mail:
        H1-1  Attendance reminder  Rosa Diaz  Ana Diaz: 4 half days

      """

    expect output(6, "household H1") == """
      Letters to Rosa Diaz (H1), who is at stage 0:
        H1-1  Attendance reminder  Ana Diaz: 4 half days  to be mailed

      Calls:
        2024-09-05  unanswered  Ana Diaz: 6 half days, Ben Diaz: 2 half days
        2024-09-06  reached     Ana Diaz: 8 half days, Ben Diaz: 2 half days

      """

    expect output(9, "called H1 void") == "H1: took back the call of 2024-09-06\n"
  })
}

test "the example school's first week, with sign-ins, two letters and a note that withdraws one"
    with scenarios {
  in_school(() => {
    write_file("school.json", example_school_json)
    write_file("households.csv", example_households_csv)
    write_file("pupils.csv", example_pupils_csv)
    write_file("registers.csv", example_registers_csv)
    write_registers(
      "friday.csv",
      """
        2024-09-05,am,2A,201,absent
        2024-09-05,pm,2A,201,absent
        2024-09-06,am,1A,101,present
        2024-09-06,am,1A,102,present
        2024-09-06,am,2A,201,absent
        2024-09-06,am,3B,301,absent
        2024-09-06,pm,1A,101,present
        2024-09-06,pm,1A,102,present
        2024-09-06,pm,2A,201,absent
        2024-09-06,pm,3B,301,absent
        """,
    )
    write_file(
      "sign-ins.csv",
      sign_in_headings + """
        2024-09-05,102,9:20
        2024-09-05,101,13:15
        2024-09-06,301,12:00
        """,
    )
    expect output(6, "morning registers.csv friday.csv sign-ins.csv") == """
      Attendance on 2024-09-06

      Missing registers: none

      Unaccounted for today, by household to call:
        Lee Park (H3)  555-0103  Dev Park (201)

      Earlier absences to follow up, by household to call:
        Rosa Diaz (H1)  555-0101  Ana Diaz (101): 5 half days since 2024-09-03, Ben Diaz (301): 2 half days since 2024-09-05
        Lee Park (H3)   555-0103  Dev Park (201): 2 half days since 2024-09-05

      Corrections made by this run: none

      Letters canceled today, not to be mailed: none

      Mailed letters to correct with the family: none

      Letters to mail:
        H1-1  Attendance reminder  Rosa Diaz  Ana Diaz: 5 half days
        H3-1  Attendance reminder  Lee Park   Dev Park: 4 half days

      """

    expect output(6, "print") == """
      Maple Street Elementary School
      Friday, September 6, 2024

      Rosa Diaz
      12 Elm Street, Springfield

      Attendance reminder (H1-1)

      Dear Rosa Diaz,

      Our records show that Ana Diaz missed 5 half days of school without an
      accepted excuse:

        Tuesday, September 3, 2024 (all day)
        Wednesday, September 4, 2024 (all day)
        Thursday, September 5, 2024 (morning)

      Every day at school matters. If there was a reason for these absences,
      or if our records are wrong, please send us a note so that we can put
      them right.

      Please respond within 10 days. You can call the office at 555-0100.

      Sincerely,
      Maple Street Elementary School
      \u{c}Maple Street Elementary School
      Friday, September 6, 2024

      Lee Park
      9 Pine Road, Springfield

      Attendance reminder (H3-1)

      Dear Lee Park,

      Our records show that Dev Park missed 4 half days of school without an
      accepted excuse:

        Thursday, September 5, 2024 (all day)
        Friday, September 6, 2024 (all day)

      Every day at school matters. If there was a reason for these absences,
      or if our records are wrong, please send us a note so that we can put
      them right.

      Please respond within 10 days. You can call the office at 555-0100.

      Sincerely,
      Maple Street Elementary School

      """

    expect output(6, "sent H1-1 H3-1") == """
      H1-1: mailed on 2024-09-06, response due by 2024-09-16
      H3-1: mailed on 2024-09-06, response due by 2024-09-16

      """

    write_registers(
      "monday.csv",
      """
        2024-09-09,am,1A,101,present
        2024-09-09,am,1A,102,present
        2024-09-09,am,2A,201,present
        2024-09-09,am,3B,301,present
        2024-09-09,pm,1A,101,
        2024-09-09,pm,1A,102,present
        2024-09-09,pm,2A,201,present
        2024-09-09,pm,3B,301,present
        """,
    )
    write_file(
      "notes.csv",
      note_headings + """
        101,2024-09-03,2024-09-04,,excused,fever
        101,2024-09-05,,am,unexcused,overslept
        """,
    )
    expect output(9, "morning monday.csv notes.csv") == """
      Attendance on 2024-09-09

      Missing registers:
        2024-09-09 pm  1A  no mark for Ana Diaz (101)

      Unaccounted for today, by household to call: none

      Earlier absences to follow up, by household to call:
        Rosa Diaz (H1)  555-0101  Ben Diaz (301): 3 half days since 2024-09-05
        Lee Park (H3)   555-0103  Dev Park (201): 4 half days since 2024-09-05

      Corrections made by this run:
        Ana Diaz (101)  2024-09-03 am  was unexplained, now excused
        Ana Diaz (101)  2024-09-03 pm  was unexplained, now excused
        Ana Diaz (101)  2024-09-04 am  was unexplained, now excused
        Ana Diaz (101)  2024-09-04 pm  was unexplained, now excused
        Ana Diaz (101)  2024-09-05 am  was unexplained, now unexcused

      Letters canceled today, not to be mailed: none

      Mailed letters to correct with the family:
        H1-1  Attendance reminder  Rosa Diaz  555-0101  withdrawn; wrong about Ana Diaz on 2024-09-03 am, 2024-09-03 pm, 2024-09-04 am, 2024-09-04 pm

      Letters to mail: none

      """

    expect_refused(9, "told H1-1 H3-1", "letter H3-1 hasn't been flagged")
    expect output(9, "household H1") == """
      Letters to Rosa Diaz (H1), who is at stage 0:
        H1-1  Attendance reminder  Ana Diaz: 5 half days  mailed on 2024-09-06, response due by 2024-09-16; withdrawn; wrong about Ana Diaz on 2024-09-03 am, 2024-09-03 pm, 2024-09-04 am, 2024-09-04 pm; family not yet told

      Calls: none

      """

    expect output(9, "told H1-1") == "H1-1: the family has been told of the corrections\n"
    expect output(9, "pupil 101") == """
      Ana Diaz (101):
        2024-09-03 am  excused    fever
        2024-09-03 pm  excused    fever
        2024-09-04 am  excused    fever
        2024-09-04 pm  excused    fever
        2024-09-05 am  unexcused  overslept
        2024-09-05 pm  late
        2024-09-06 am  present
        2024-09-06 pm  present
        2024-09-09 am  present
        2024-09-09 pm  unmarked

      Half days: 1 unmarked, 3 present, 1 late, 4 excused, 1 unexcused, 0 unexplained

      """
  })
}
