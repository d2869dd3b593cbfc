// The sample school's letters take 2, 4 and 6 half days, and allow 3, 5 and 2 days for a response.
import ./samples { am, days, sample_school, sep }

const sample_notices: List<Notice> = sample_school().letters

fn mornings(pupil: Str, from: Int, to: Int) -> List<Absence> {
  List.filled_by(to - from + 1, i => Absence { pupil, half_day: am(from + i) })
}

// Reviews the letters on this day. Unless the caller says otherwise, nothing waits and all that
// counts is in the window.
fn Family.see(
  edit self,
  absences: [Absence],
  day: Int,
  recent: [Absence]? = none,
  waiting: [Absence] = [],
  notices: [Notice] = sample_notices,
) {
  @review(Grounds {
    notices,
    counted: Set.of(absences),
    waiting: Set.of(waiting),
    recent: recent else absences,
    today: sep(day),
  })
}

// This year has no school days left, so each period ends as it's counted.
fn Family.mail(edit self, day: Int) { @mail_draft(sep(day), Calendar { year: days(0, 0) }) }

// A family that was mailed a letter about these absences on each of these days.
fn written_to(absences: [Absence], days: [Int]) -> Family {
  var family = Family()
  for day in days {
    family.see(absences, day)
    family.mail(day)
  }

  family
}

test "one letter names the children who have reached the threshold, each by their own count" {
  var family = Family()
  family.see(mornings("ana", 2, 2) + mornings("ben", 2, 2), 2)
  expect family.draft is none

  family.see(mornings("ana", 2, 3) + mornings("ben", 2, 2) + mornings("eve", 2, 3), 3)
  expect family.draft?.cited == mornings("ana", 2, 3) + mornings("eve", 2, 3)
}

test "however many absences there are, a letter only follows the last one's response period" {
  absences = mornings("ana", 1, 9)
  var family = Family()
  family.see(absences, 9)
  family.see(absences, 20)
  expect family.draft?.stage == 1

  family.mail(20)
  family.see(absences, 23)
  expect family.draft is none

  family.see(absences, 24)
  expect family.draft?.stage == 2
  expect family.mail(23) fails :too_soon
}

test "a period that runs on to a school day holds up the next letter, withdrawn or not" {
  absences = mornings("ana", 1, 9)
  var family = Family()
  family.see(absences, 10)
  family.mail_draft(sep(10), sample_school().calendar)  // The 13th to the 16th are closed.

  left = each(absences, mornings("ben", 1, 9))
  family.see(left, 17)
  expect family.draft is none

  family.see(left, 18)
  expect family.mail(17) fails :too_soon
  family.mail(18)
}

test "a sterner letter needs its own threshold, and nothing follows the last" {
  var family = written_to(mornings("ana", 1, 3), [10])
  family.see(mornings("ana", 1, 3), 20)
  expect family.draft is none

  family = written_to(mornings("ana", 1, 9), [10, 14, 20])
  family.see(mornings("ana", 1, 20), 30)
  expect family.stage() == 3 and family.draft is none
}

test "a saved family that skips a stage or a response period can't be read" {
  saved = json.encode(written_to(mornings("ana", 1, 9), [10, 14]))
  expect json.try_decode<Family>(saved) is not none
  expect json.try_decode<Family>(saved.replace(`"stage":2`, `"stage":3`)) is none
  expect json.try_decode<Family>(saved.replace("2024-09-14", "2024-09-13")) is none
}

test "a saved family can't be read if a letter cites too little, or its draft reuses a number" {
  var family = written_to(mornings("ana", 1, 4), [4])
  family.see(mornings("ana", 1, 4), 8)
  saved = json.encode(family)
  expect json.try_decode<Family>(saved) == family

  (good, bad) = each(
    (`"half_days":2`, `"half_days":5`),
    (`"half_days":4`, `"half_days":5`),
    (`"number":2`, `"number":1`),
    (`"number":1`, `"number":2`),
  )
  expect json.try_decode<Family>(saved.replace(good, bad)) is none
}

fn Family.lapses(self) -> List<Lapse> { @canceled.map(canceled => canceled.why) }

test "a correction cancels a draft, and one with a new number follows if it's still due" {
  var family = Family()
  family.see(mornings("ana", 1, 3), 3)
  family.see(mornings("ana", 1, 4), 4)
  expect family.draft?.cited == mornings("ana", 1, 3) and family.canceled.is_empty()

  family.see(mornings("ana", 3, 4), 5)
  expect family.draft?.number == 2 and family.draft?.cited == mornings("ana", 3, 4)

  family.see(mornings("ana", 4, 4), 6)
  expect family.draft is none and family.lapses() == [:corrected, :corrected]
}

test "only a correction outranks waiting as the reason for canceling a draft" {
  (first, later) = (mornings("ana", 1, 2), mornings("ana", 20, 23))
  var family = written_to(first, [2])
  family.see(first + later, 23, recent: later)

  // The stage and the settings change too, and nobody is left at the threshold.
  (counted, why) = each((later[..], Lapse.waiting_again), (later[1..], Lapse.corrected))
  family.see(counted, 23, recent: [], waiting: later[3..], notices: [])
  expect family.lapses() == [why]
}

test "absences that leave the window cancel a draft, but don't touch a mailed letter" {
  absences = mornings("ana", 1, 4)
  var family = written_to(absences, [4])
  family.see(absences, 8)
  family.see(absences, 15, recent: absences[1..])
  expect family.lapses() == [:no_longer_due] and family.draft is none
  expect family.stage() == 1 and not family.mailed[0].is_flagged()
}

test "new wording replaces a draft, and a shorter period doesn't apply to a mailed letter" {
  absences = mornings("ana", 1, 4)
  var notices = sample_school().letters
  notices[0].response_days = 1
  notices[1].text = "New words."

  var family = written_to(absences, [4])
  family.see(absences, 7, notices: notices)
  expect family.draft is none

  family.see(absences, 8)
  family.see(absences, 8, notices: notices)
  expect family.lapses() == [:settings_changed] and family.draft?.notice == notices[1]
}

test "each correction flags a mailed letter, and one that takes it under its threshold withdraws it" {
  var family = written_to(mornings("ana", 1, 3), [3])
  family.see(mornings("ana", 2, 3), 4)
  expect family.mailed[0].is_flagged() and family.stage() == 1

  family.tell(0)
  family.see(mornings("ana", 2, 3), 5)
  expect not family.mailed[0].is_flagged()

  family.see(mornings("ana", 3, 3), 6)
  expect family.mailed[0].is_flagged() and family.stage() == 0
}

test "a letter stands while one of the children that it names is still at the threshold" {
  var family = written_to(mornings("ana", 1, 2) + mornings("ben", 1, 2), [3])
  family.see(mornings("ben", 1, 2), 4)
  expect family.mailed[0].is_flagged() and family.stage() == 1
}

test "withdrawing a letter takes back the sterner draft that followed it" {
  var family = written_to(mornings("ana", 1, 2), [2])
  later = mornings("ana", 20, 23)
  family.see(mornings("ana", 1, 2) + later, 23, recent: later)
  expect family.draft?.stage == 2

  family.see(later, 24)
  expect family.lapses() == [:stage_changed] and family.draft?.stage == 1
}

test "undoing a correction restores a letter, unless the family was told to disregard it" {
  was_told = each(false, true)
  var family = written_to(mornings("ana", 1, 2), [2])
  family.see([], 3)
  if was_told { family.tell(0) }
  family.see(mornings("ana", 1, 2), 4)
  expect family.mailed[0].is_withdrawn() == was_told and not family.mailed[0].is_flagged()
}
