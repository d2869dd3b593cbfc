// The sample school's letters take 2, 4 and 6 half days, and allow 3, 5 and 2 days for a response.
import ./samples { am, sample_school, sep }

fn mornings(pupil: Str, from: Int, to: Int) -> List<Absence> {
  List.filled_by(to - from + 1, i => Absence { pupil, half_day: am(from + i) })
}

fn Family.see(edit self, absences: [Absence], day: Int) {
  @review(sample_school().letters, absences, sep(day))
}

// A family that was mailed a letter about these absences on each of these days.
fn written_to(absences: [Absence], days: [Int]) -> Family {
  var family = Family()
  for day in days {
    family.see(absences, day)
    family.mail_draft(sep(day))
  }

  family
}

test "one letter names the children who have reached the threshold, each by their own count" {
  var family = Family()
  family.see(mornings("ana", 2, 2) + mornings("ben", 2, 2), 2)
  expect family.draft is none

  family.see(mornings("ana", 2, 3) + mornings("ben", 2, 2) + mornings("eve", 2, 3), 3)
  expect family.draft?.cited == mornings("ana", 2, 3) + mornings("eve", 2, 3)
}

test "however many absences there are, each letter waits for the one before it" {
  absences = mornings("ana", 1, 9)
  var family = Family()
  family.see(absences, 9)
  family.see(absences, 20)
  expect family.draft?.stage == 1

  family.mail_draft(sep(20))
  family.see(absences, 23)
  expect family.mail_draft(sep(24)) fails :no_draft

  family.see(absences, 24)
  expect family.draft?.stage == 2
  expect family.mail_draft(sep(23)) fails :too_soon
}

test "a sterner letter needs its own threshold, and nothing follows the last" {
  var family = written_to(mornings("ana", 1, 3), [10])
  family.see(mornings("ana", 1, 3), 20)
  expect family.draft is none

  family = written_to(mornings("ana", 1, 9), [10, 14, 20])
  family.see(mornings("ana", 1, 20), 30)
  expect family.stage() == 3 and family.draft is none
}

test "a saved family that skips a stage or a response period can't be read" {
  saved = json.encode(written_to(mornings("ana", 1, 9), [10, 14]))
  expect json.try_decode<Family>(saved) is not none
  expect json.try_decode<Family>(saved.replace(`"stage":2`, `"stage":3`)) is none
  expect json.try_decode<Family>(saved.replace("2024-09-14", "2024-09-13")) is none
}
