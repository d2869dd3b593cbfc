import ./samples {
  am, days, note_headings, office_on, pm, reasons, register_headings, sign_in_headings,
}

// Each file is a run of its own.
fn merged(files: [Text]) -> Attendance {
  var attendance = Attendance()
  for text in files {
    merge(edit attendance, office_on(10), [File { name: "in.csv", text }])
  }

  attendance
}

fn expect_refused(headings: Str, row: Str, reason: Str) {
  expect reasons(() => { _ = merged([headings + row]) }) == ["in.csv: line 2: {reason}"]
}

test "a register marks just the rows that are filled in, and a later one corrects it" {
  first = register_headings + "2024-09-10,AM,1A,ana,Absent\n2024-09-10,am,1A,cy,\n"
  expect merged([first]).mark("ana", am(10)) == :absent
  expect merged([first]).mark("cy", am(10)) is none and merged([first]).mark("ana", pm(10)) is none
  expect merged([first, first.replace("Absent", "present")]).mark("ana", am(10)) == :present
}

test "one file can't mark a child both ways" {
  (first, second) = each(("absent", "present"), ("absent", "void"), ("void", "late"))
  text = register_headings + "2024-09-10,am,1A,ana,{first}\n2024-09-10,am,1A,ana,{second}\n"
  expect reasons(() => { _ = merged([text]) })
    == ["in.csv: line 3: pupil ana has two different marks for 2024-09-10 am"]
}

test "a mark that can't be right is refused" {
  (row, reason) = each(
    ("2024-09-11,am,1A,ana,absent", "2024-09-11 is in the future"),
    ("2024-09-07,am,1A,ana,absent", "2024-09-07 isn't a school day"),
    ("2024-09-03,am,1A,dev,absent", "pupil dev isn't enrolled on 2024-09-03"),
    ("2024-09-10,am,1A,dev,absent", "pupil dev is in class 3B on 2024-09-10, not 1A"),
    ("2024-09-10,am,1A,zed,absent", "pupil zed isn't in pupils.csv"),
    ("2024-09-10,,1A,ana,absent", "the session must be am or pm"),
    ("2024-09-10,am,1A,ana,x", "the mark must be present, late or absent, or be void"),
  )
  expect_refused(register_headings, row.replace("absent", each("absent", "void")), reason)
}

test "a void leaves the attendance as if the mark had never come, or as it is if none did" {
  others = [
    register_headings + "2024-09-10,am,1A,cy,absent\n" + each("", "2024-09-10,pm,1A,ana,late"),
    sign_in_headings + each("", "2024-09-10,ana,09:05"),
    note_headings + each("", "ana,2024-09-10,,,excused,flu"),
  ]
  mistake = register_headings + "2024-09-10,am,1A,ana,{each("", "present", "late", "absent")}"
  void = register_headings + "2024-09-10,am,1A,ana,Void\n2024-09-10,am,1A,ana,void"
  expect merged(others + [mistake, void]) == merged(others)
}

test "a sign-in belongs to the half day that its time falls in" {
  (time, is_morning) = each(("9:05", true), ("11:59", true), ("12:00", false), ("13:15", false))
  attendance = merged([sign_in_headings + "2024-09-10,ana,{time}"])
  expect attendance.has_signed_in("ana", am(10)) == is_morning
  expect attendance.has_signed_in("ana", pm(10)) == not is_morning
}

type Minute = Int where 0 <= it < 60

test "however a time is written, it signs a child in just when it's 06:00 or later" (
  minute: Minute,
) {
  for hour in 0..24 {
    for digits in ["{hour}", hour.zero_pad(2)] {
      for seconds in ["", ":00", ":59.999"] {
        row = "2024-09-09,ana,{digits}:{minute.zero_pad(2)}{seconds}"
        attendance = merged([sign_in_headings + row]) catch _ {
          expect hour < 6
          continue
        }

        expect hour >= 6
        expect attendance.has_signed_in("ana", am(9)) == (hour < 12)
        expect attendance.has_signed_in("ana", pm(9)) == (hour >= 12)
      }
    }
  }
}

test "a sign-in can be voided, and one that can't be right is refused" {
  text = sign_in_headings + "2024-09-10,ana,09:05\n2024-09-10,ana,void"
  expect not merged([text]).has_signed_in("ana", am(10))
  expect_refused(sign_in_headings, "2024-09-11,ana,09:05", "2024-09-11 is in the future")
  expect_refused(
    sign_in_headings,
    "2024-09-10,ana,1:15",
    "the time must be on the 24-hour clock, such as 09:05 or 13:15, or be void",
  )
}

test "a note is for one day unless it says otherwise, and may be for days to come" {
  attendance = merged([
    note_headings + "ana,2024-09-03,,pm,excused,dentist\nana,2024-09-11,2024-09-17,,unexcused,trip",
  ])
  expect attendance.note("ana", pm(3))
    == Note { dates: days(3, 3), session: :pm, decision: :excused, reason: "dentist" }
  expect attendance.note("ana", am(17))
    == Note { dates: days(11, 17), session: none, decision: :unexcused, reason: "trip" }
}

test "a note that can't be right is refused" {
  (row, reason) = each(
    ("ana,2024-09-04,2024-09-03,,excused,", "the note ends before it begins"),
    ("ana,2024-09-04,2042-09-05,,excused,", "the note has dates outside the school year"),
    (
      "ana,2024-09-13,2024-09-16,,excused,",
      "pupil ana isn't due in school on any of the note's dates",
    ),
    ("dev,2024-09-03,,,excused,", "pupil dev isn't due in school on any of the note's dates"),
    ("ana,2024-09-04,,,,", "the decision must be excused, unexcused or void"),
  )
  expect_refused(note_headings, row, reason)
}

test "a file of no known kind is refused" {
  text = each("", "pupil,date\nana,2024-09-10\n")
  expect reasons(() => { _ = merged([text]) })
    == [`in.csv: a register needs a "mark" column, sign-ins a "time" and notes a "decision"`]
}

test "a register with sign-ins or notes written beside its marks is refused" {
  (column, cell) = each(("time", "09:20"), ("decision", "excused"))
  text = "date,session,class,pupil,mark,{column}\n2024-09-10,am,1A,ana,absent,{cell}"
  expect reasons(() => { _ = merged([text]) })
    == ["in.csv: a file can't have both \"mark\" and \"{column}\" columns. Split it, or rename one"]
}

table Column | cell: Str {
  pupil      | "ana"
  date       | "2024-09-10"
  session    | "am"
  class      | "1A"
  mark       | "absent"
  time       | "09:20"
  from       | "2024-09-10"
  to         | ""
  decision   | "excused"
  reason     | "flu"
  comment    | "seen"
}

test "whatever other columns a file has, no mark, time or decision in it is dropped" (
  others: List<Column>,
) {
  headings = each(register_headings, sign_in_headings, note_headings)
  var columns = headings.trim().split(',').filter_map(name => Column.from_name(name))
  for column in others { columns.push_unique(column) }
  names = columns.map(column => column.name).join(",")
  cells = columns.map(column => column.cell).join(",")

  attendance = merged(["{names}\n{cells}"]) catch _ {
    expect columns.count(column => column is :mark | :time | :decision) > 1
    return
  }

  expect (attendance.mark("ana", am(10)) is not none) == columns.has(:mark)
  expect attendance.has_signed_in("ana", am(10)) == columns.has(:time)
  expect (attendance.note("ana", am(10)) is not none) == columns.has(:decision)
}

test "a file with two columns of one name is refused" {
  expect reasons(() => { _ = merged(["date,pupil,time,Time\n"]) })
    == ["in.csv: line 1: two columns have the same name"]
}

test "a damaged file is merged or refused, with no crash" (position: u16, new_byte: u8?) {
  for text in [
    register_headings + "2024-09-10,am,1A,ana,absent\n",
    sign_in_headings + "2024-09-10,ana,9:05\n",
    note_headings + "ana,2024-09-03,2024-09-04,pm,excused,\"flu, bad\"\n",
  ] {
    var bytes = copy text.bytes
    at = Int(position) % bytes.size
    if new_byte is some(byte) { bytes[at] = byte } else { bytes.truncate(at) }
    _ = reasons(() => { _ = merged([bytes.utf8_lossy()]) })
  }
}
