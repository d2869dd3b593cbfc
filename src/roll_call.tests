import ./attendance { Decision, Mark, Note }
import ./calendar { Session }
import ./samples { am, days, pm, sample_roster, sample_school, sep }

fn listed(attendance: Attendance) -> List<Text> {
  todays_list(attendance, sample_school().calendar, sample_roster().pupils.values(), sep(3))
    .map((household, children) => "{household}: {children.map(child => child.id).join(" ")}")
}

fn ana_marked(morning: Mark, afternoon: Mark?) -> Attendance {
  var attendance = Attendance()
  attendance.set_mark("ana", am(3), morning)
  if afternoon is some(mark) { attendance.set_mark("ana", pm(3), mark) }
  attendance
}

fn note(decision: Decision, session: Session?) -> Note {
  Note { dates: days(3, 3), session, decision, reason: "" }
}

test "siblings share one call, and yesterday's absence gets none" {
  var attendance = Attendance()
  attendance.set_mark("cy", pm(2), :absent)
  expect listed(attendance).is_empty()

  for pupil in ["cy", "ben", "ana"] { attendance.set_mark(pupil, am(3), :absent) }
  expect listed(attendance) == ["H1: ana ben", "H2: cy"]
}

test "a child who has turned up since is accounted for" {
  expect listed(ana_marked(:absent, :present)).is_empty()

  var attendance = ana_marked(:absent, none)
  attendance.sign_in("ana", each(am(3), pm(3)))
  expect listed(attendance).is_empty()
}

test "a child who came in the morning and is gone in the afternoon is called about" {
  var attendance = ana_marked(each(Mark.all), :absent)
  attendance.sign_in("ana", am(3))
  expect listed(attendance) == ["H1: ana"]
}

test "any word from home about the absence saves the call" {
  var attendance = ana_marked(:absent, none)
  attendance.add_note("ana", note(each(:excused, :unexcused), none))
  expect listed(attendance).is_empty()
}

test "a note for one half of the day doesn't account for the other" {
  var attendance = ana_marked(:absent, :absent)
  attendance.add_note("ana", note(:excused, each(Session.all)))
  expect listed(attendance) == ["H1: ana"]
}

test "a missing register is told apart from one that leaves a child out" {
  var attendance = Attendance()
  attendance.set_mark("ana", am(2), :present)
  attendance.set_mark("ben", pm(2), :absent)

  // Dev isn't enrolled yet.
  expect gaps(attendance, sample_school().calendar, sample_roster().pupils.values(), pm(2)) == [
    Gap { half_day: am(2), class: "1A", is_missing: false, unmarked: ["cy"] },
    Gap { half_day: am(2), class: "3B", is_missing: true, unmarked: ["ben"] },
    Gap { half_day: pm(2), class: "1A", is_missing: true, unmarked: ["ana", "cy"] },
  ]
}
