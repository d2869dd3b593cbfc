import ./samples { am, days, pm, sample_roster, sep }

fn Attendance.of(self, pupil: Str, half_day: HalfDay) -> Status? {
  @status(
    Calendar { year: days(2, 30), closed: [days(6, 6)] },
    sample_roster().pupil(pupil),
    half_day,
  )
}

fn note(from: Int, to: Int, decision: Decision, session: Session? = none) -> Note {
  Note { dates: days(from, to), session, decision, reason: "" }
}

fn ana_absent(half_days: [HalfDay]) -> Attendance {
  var attendance = Attendance()
  for half_day in half_days { attendance.set_mark("ana", half_day, :absent) }
  attendance
}

test "a sign-in and a note are kept until the register comes" {
  var attendance = Attendance()
  attendance.sign_in("ana", am(2))
  attendance.add_note("ben", note(2, 2, :excused))
  expect attendance.of("ana", am(2)) == :unmarked and attendance.of("ben", am(2)) == :unmarked

  for pupil in ["ana", "ben", "cy"] { attendance.set_mark(pupil, am(2), :absent) }
  expect attendance.of("ana", am(2)) == :late and attendance.of("ben", am(2)) == :excused
  expect attendance.of("cy", am(2)) == :unexplained and attendance.of("cy", pm(2)) == :unmarked
}

test "a closed day, or one outside the enrollment, has no status even with a mark" {
  var attendance = ana_absent([am(6)])
  attendance.set_mark("dev", am(3), :absent)
  expect attendance.of("ana", am(6)) is none and attendance.of("dev", am(3)) is none
}

test "a note covers just its dates and session, and doesn't make a present child absent" {
  half_days = [am(2), am(3), pm(3), am(4), am(5)]
  var attendance = ana_absent(half_days)
  attendance.set_mark("ana", am(4), :present)
  attendance.add_note("ana", note(3, 4, :excused, :am))
  expect half_days.map(half_day => attendance.of("ana", half_day))
    == [:unexplained, :excused, :unexplained, :present, :unexplained]
}

test "the last note decides, and a repeated one is kept once" {
  var attendance = ana_absent([am(2), am(3)])
  attendance.add_note("ana", note(2, 3, :excused))
  attendance.add_note("ana", note(2, 2, :unexcused))
  attendance.add_note("ana", note(3, 3, :void))
  expect attendance.of("ana", am(2)) == :unexcused and attendance.of("ana", am(3)) == :unexplained

  attendance.add_note("ana", note(2, 3, :excused))
  expect attendance.of("ana", am(2)) == :excused and attendance.notes["ana"].size == 3
}

test "voiding a day's sign-ins leaves the other days' alone" {
  var attendance = ana_absent([am(2), am(3)])
  attendance.sign_in("ana", am(2))
  attendance.sign_in("ana", am(3))
  attendance.void_sign_ins("ana", sep(3))
  expect attendance.of("ana", am(2)) == :late and attendance.of("ana", am(3)) == :unexplained
}
