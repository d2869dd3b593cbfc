// What `morning` merges, refuses and reports, and the statuses that `pupil` then shows.
import server/scenarios { CommandResult, read_file, run_command, write_file }
import ../calendar { HalfDay, Session }
import ../samples {
  am, ditto_reason, note_headings, pm, register_headings, school_json, sep, sign_in_headings,
}
import ./helpers { expect_refused, in_school, marked, on, output, saved_record, write_registers }

table Entry | cell: Str | status: Str? {
  blank     | ""        | none
  present   | "present" | "present"
  late      | "late"    | "late"
  absent    | "absent"  | "unexplained"
  void      | "void"    | "unmarked"
}

// A half day of the first Monday, and its status once 1A.csv has been merged.
table Slot | pupil: Str | session: Session | was: Str {
  ana_am   | "ana"      | :am              | "unexplained"
  ana_pm   | "ana"      | :pm              | "unexplained"
  cy_pm    | "cy"       | :pm              | "unmarked"
}

fn Slot.half_day(self) -> HalfDay { HalfDay { date: sep(2), session: @session } }

type FileName = a | b | c

data Written { file: FileName, slot: Slot, entry: Entry }

fn Written.contradicts(self, other: Written) -> Bool {
  @slot == other.slot and @entry != other.entry and @entry != :blank and other.entry != :blank
}

test "the morning's report builds on what earlier runs saved" with scenarios {
  in_school(() => {
    expect output(2, "morning 1A.csv").contains("Sam Okafor (H2)  555-0102  Cy Okafor (cy)")
    expect output(2, "morning 3B.csv late.csv") == """
      Attendance on 2024-09-02

      Missing registers:
        2024-09-02 pm  1A  no mark for Cy Okafor (cy)
        2024-09-02 pm  3B  not handed in

      Unaccounted for today, by household to call:
        Rosa Diaz (H1)  555-0101  Ana Diaz (ana), Ben Diaz (ben)

      Earlier absences to follow up, by household to call: none

      Corrections made by this run:
        Cy Okafor (cy)  2024-09-02 am  was unexplained, now late

      Letters canceled today, not to be mailed: none

      Mailed letters to correct with the family: none

      Letters to mail:
        H1-1  Reminder  Rosa Diaz  Ana Diaz: 2 half days

      """
  })
}

test "a pupil's history has one line for each enrolled half day" with scenarios {
  in_school(() => {
    _ = output(2, "morning 1A.csv note.csv")
    expect output(3, "pupil ana") == """
      Ana Diaz (ana):
        2024-09-02 am  excused   flu
        2024-09-02 pm  excused   flu
        2024-09-03 am  unmarked
        2024-09-03 pm  unmarked

      Half days: 2 unmarked, 0 present, 0 late, 2 excused, 0 unexcused, 0 unexplained

      """
    expect output(3, "pupil dev").starts_with("Dev Park (dev): none\n")
    expect_refused(3, "pupil zed", "pupil zed isn't in pupils.csv")
  })
}

test "by the clock, today's afternoon registers aren't missing until the morning ends"
    with scenarios {
  in_school(() => {
    scenarios.move_clock(sep(3).start_of_day() + 11h + 59m - Clock.now())
    missing = """
      Missing registers:
        2024-09-02 am  1A  not handed in
        2024-09-02 am  3B  not handed in
        2024-09-02 pm  1A  not handed in
        2024-09-02 pm  3B  not handed in
        2024-09-03 am  1A  not handed in
        2024-09-03 am  3B  not handed in
      """
    expect run_command("morning").stdout.contains("{missing}\n\n")

    scenarios.move_clock(1m)
    expect run_command("morning").stdout.contains("{missing}\n  2024-09-03 pm  1A  not handed in")
  })
}

test "the date and the end of the morning are the school's own" with scenarios {
  in_school(settings: ["TZ=EST5"], () => {
    write_file("school.json", school_json.replace("12:00", "12:30"))
    scenarios.move_clock(sep(2).start_of_day() + 17h + 29m - Clock.now())
    expect not run_command("morning").stdout.contains("2024-09-02 pm")

    scenarios.move_clock(1m)
    expect run_command("morning").stdout.contains("2024-09-02 pm  1A  not handed in")

    // It's already the 3rd in UTC. Working as of tomorrow could end a response period early.
    scenarios.move_clock(11h)
    expect_refused(3, "morning", "--today 2024-09-03 is in the future")
  })
}

test "a row about later today can't take an absent child off the call list" with scenarios {
  in_school(() => {
    scenarios.move_clock(sep(2).start_of_day() + 9h + 30m - Clock.now())
    (text, when) = each(
      (register_headings + marked("present", ["ben"], [pm(2)]), "pm"),
      (sign_in_headings + "2024-09-02,ben,19:20", "19:20"),
      (sign_in_headings + "2024-09-02,ben,11:00", "11:00"),
    )
    write_file("early.csv", text)
    expect_refused(
      2,
      "morning 3B.csv early.csv",
      "early.csv: line 2: 2024-09-02 {when} is in the future",
    )

    // Once that time has come, it does.
    scenarios.move_clock(10h)
    expect not output(2, "morning 3B.csv early.csv").contains("555-0101")
  })
}

test "a sign-in at 01:15 can't make a missed morning late" with scenarios {
  in_school(() => {
    write_file("early.csv", sign_in_headings + "2024-09-02,cy,06:00\n2024-09-02,ana,01:15")
    expect_refused(
      2,
      "morning 1A.csv early.csv",
      "early.csv: line 3: the time must be on the 24-hour clock, such as 09:05 or 13:15, or be void",
    )
  })
}

test "a run's notes and sign-ins are merged in the order that they're named" with scenarios {
  in_school(() => {
    (file, void, phone) = each(
      ("note.csv", note_headings + "ana,2024-09-02,,,void,", "555-0101"),
      ("late.csv", sign_in_headings + "2024-09-02,cy,void", "555-0102"),
    )
    write_file("void.csv", void)
    expect not output(2, "morning void.csv {file} 1A.csv").contains(phone)
    expect output(2, "morning {file} void.csv").contains(phone)
  })
}

test "a correction that sorts before its register can't leave a child off the call list"
    with scenarios {
  in_school(() => {
    write_registers("1A-corrected.csv", marked("absent", ["ana"], [am(2)]))
    write_registers("1A.csv", marked(each("present", "void"), ["ana"], [am(2)]))
    (first, second) = each(("1A-corrected.csv", "1A.csv"), ("1A.csv", "1A-corrected.csv"))
    expect_refused(
      2,
      "morning {first} 3B.csv late.csv {second}",
      "{second}: line 2: pupil ana has two different marks for 2024-09-02 am, here and in {first}",
    )

    expect not output(2, "morning 1A.csv").contains("555-0101")
    expect output(2, "morning 1A-corrected.csv").contains("555-0101  Ana Diaz (ana)\n")
  })
}

test "in any order, a run's registers are refused if they disagree, and otherwise all count" (
  written: List<Written>,
) with scenarios {
  // Nearly every longer list has rows that disagree.
  rows = written.first_items(5)
  in_school(() => {
    for file in FileName.all {
      lines = rows
        .filter(row => row.file == file)
        .map(row => marked(row.entry.cell, [row.slot.pupil], [row.slot.half_day()]))
      write_registers("{file.name}.csv", lines.join(""))
    }

    _ = output(2, "morning 1A.csv")
    saved = saved_record()
    for order in ["a b c", "a c b", "b a c", "b c a", "c a b", "c b a a"] {
      write_file("record.json", saved)
      files = order.words().map(name => "{name}.csv").join(" ")
      result = run_command(on(2, "morning {files}"))
      if rows.any(row => rows.any(other => row.contradicts(other))) {
        expect result.exit_code == 1 and read_file("record.json") == saved
        expect rows.any(
          row => rows.any(
            other => row.contradicts(other)
              and [
                "pupil {row.slot.pupil}",
                "2024-09-02 {row.slot.session.name}",
                "{row.file.name}.csv",
                "{other.file.name}.csv",
              ].all(part => result.stderr.contains(part))
          )
        )
        continue
      }

      expect result.exit_code == 0
      for slot in Slot.all {
        given = rows.first_where(row => row.slot == slot and row.entry != :blank)
        status = given?.entry.status else slot.was
        expect output(2, "pupil {slot.pupil}")
          .contains("2024-09-02 {slot.session.name}  {status}\n")
      }
    }
  })
}

test "one bad row keeps every file of the run out of the record" with scenarios {
  in_school(() => {
    write_file("bad.csv", sign_in_headings + "2024-09-02,cy,09:20\n2024-09-02,zed,09:20")
    expect_refused(2, "morning 1A.csv bad.csv", "bad.csv: line 3: pupil zed isn't in pupils.csv")
    expect run_command(on(2, "morning 1A.csv nothing.csv")) == CommandResult {
      exit_code: 2,
      stderr: "absences: \"nothing.csv\": no such file or folder\n",
    }

    expect read_file("record.json") is none
  })
}

test "ditto marks can't swallow a note" with scenarios {
  in_school(() => {
    write_file(
      "dittos.csv",
      note_headings + """
        cy,2024-09-02,,,excused,fever
        ben,2024-09-02,,,excused,"
        ana,2024-09-02,2024-09-03,,excused,"
        """,
    )
    expect_refused(3, "morning 1A.csv dittos.csv", "dittos.csv: line 3: {ditto_reason}")
  })
}

test "ditto marks can't swallow a pupil, even in a column of the school's own" with scenarios {
  in_school(() => {
    write_file(
      "pupils.csv",
      """
        pupil,name,household,class,teacher,from,to
        ana,Ana Diaz,H1,1A,Lo,,
        cy,Cy Okafor,H2,1A,Lo,,
        ben,Ben Diaz,H1,3B,",,
        dev,Dev Park,H3,2A,",,
        """,
    )
    expect_refused(2, "morning 1A.csv", "pupils.csv: line 4: {ditto_reason}")
  })
}
