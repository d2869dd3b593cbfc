// Everything that's remembered from one run to the next, and the ways that it's kept up to date.
// counting.stet says when an absence counts, and mailing.stet records a mailing.
import json { Json }
import time { Date }
import ./absence { Absence }
import ./attendance { Attendance }
import ./call { Call, CallLog, Outcome }
import ./counting { Absences, concerns, counts, is_open, waits }
import ./family { Family, Grounds }
import ./letter { Letter, LetterId, tally }
import ./office { Office }
import ./refusal { Refusal }

pub data Record {
  updated_on: Date,
  attendance: Attendance,
  families: Map<Text, Family> = Map(),  // by household, for those that have had a letter drafted
  calls: CallLog = CallLog(),
}

pub Record is Json { is_saved = true }

pub fn Record.new(today: Date) -> Record { Record { updated_on: today, attendance: Attendance() } }

// Time doesn't run backward, no family is missed by a review of the roster's households, and the
// roster has every child that the record names.
pub spec fn Record.fits(self, office: Office) -> Bool {
  @updated_on <= office.today
    and (every id, _ in @families { office.roster.households.has(id) })
    and every pupil: Text {
      if @names(pupil) { office.roster.pupils.has(pupil) }
    }
}

spec fn Record.names(self, pupil: Str) -> Bool {
  @attendance.names(pupil)
    or @calls.names(pupil)
    or any _, family in @families { family.names(pupil) }
}

// Refuses a date, a roster or settings that would quietly leave part of the record out of account.
pub fn Record.check_against(self, office: Office) {
  claim if succeeds { @fits(office) }

  if office.today < @updated_on {
    fail Refusal("today can't be {office.today}, since the record was updated on {@updated_on}")
  }

  if @attendance.has_marks_outside(office.school.calendar.year) {
    fail Refusal(
      "the record has registers from outside the school year. Start a new folder for a new year"
    )
  }

  for id in @pupils() {
    if not office.roster.pupils.has(id) {
      fail Refusal(
        "pupil {id} is in the record but not in pupils.csv. Keep the row, and give it a \"to\" date"
      )
    }
  }

  for id, _ in @families {
    if not office.roster.households.has(id) {
      fail Refusal("household {id} has letters in the record, so it has to stay in households.csv")
    }
  }

  for id in @calls.households() {
    if not office.roster.households.has(id) {
      fail Refusal("household {id} has calls in the record, so it has to stay in households.csv")
    }
  }

  // A stage is a place in this list, so another letter in a mailed one's place would count as sent.
  for at, notice in office.school.letters {
    titles = @titles_mailed(at + 1)
    if titles.first() is some(title) and not titles.has(notice.title) {
      fail Refusal(
        "school.json: letter {at + 1} has been mailed as \"{title}\", so it has to keep that title and place"
      )
    }
  }
}

// The ids of all the pupils that it has anything about.
fn Record.pupils(self) -> Set<Text> {
  claim every pupil: Text { result.has(pupil) == @names(pupil) }

  var pupils = @attendance.pupils().union(@calls.pupils())
  for _, family in @families {
    invariant every pupil: Text {
      pupils.has(pupil)
        == (@attendance.names(pupil)
          or @calls.names(pupil)
          or any id, done in @families { not _rest.has(id) and done.names(pupil) })
    }

    pupils.add_all(family.pupils())
  }

  pupils
}

// There's at most one, except in a record from a version that let a mailed letter be retitled.
fn Record.titles_mailed(self, stage: Int) -> List<Text> {
  var titles = List<Text>()
  for _, family in @families {
    for mailed in family.mailed {
      if mailed.letter.stage == stage { titles.push_unique(mailed.letter.notice.title) }
    }
  }

  titles
}

pub spec fn Record.family(self, household: Str) -> Family { @families.get(household) else Family() }

fn grounds_for(household: Str, absences: Absences, office: Office) -> Grounds {
  Grounds {
    notices: office.school.letters,
    counted: absences.counted,
    waiting: absences.waiting,
    recent: absences.recent.get(household) else [],
    today: office.today,
  }
}

// What a household's letters have to be right for: all of the year's absences, and its own in the
// window that aren't waiting. Claims use this to judge `grounds_for`, so it mustn't call that.
spec fn Record.grounds(self, household: Str, office: Office) -> Grounds {
  Absences { counted, waiting, recent } = counting.for_letters(@attendance, office)
  notices = office.school.letters
  Grounds { notices, counted, waiting, recent: recent.get(household) else [], today: office.today }
}

pub spec fn Record.is_reviewed(self, office: Office) -> Bool {
  every id, _ in office.roster.households { @family(id).is_up_to_date(@grounds(id, office)) }
}

// Applies the school's thresholds: cancels, flags and drafts letters.
pub fn Record.review_letters(edit self, office: Office) {
  claim @is_reviewed(office)

  // No draft is left that cites an excused day, a waiting one, or another household's child.
  claim every id, _ in office.roster.households {
    if @family(id).draft is some(draft) {
      every absence in draft.cited {
        counts(absence, @attendance, office)
          and not waits(absence, @attendance, office)
          and concerns(absence, id, office)
      }
    }
  }

  // No draft is canceled without cause, or begun during a response period.
  claim every id: Text {
    @family(id).follows((old self).family(id), @grounds(id, office))
  }

  // No mailing is forgotten, and the attendance and the calls are left alone.
  claim every id: Text { @family(id).has_same_mailings((old self).family(id)) }
  claim identical(@attendance, old @attendance) and identical(@calls, old @calls)

  absences = counting.for_letters(@attendance, office)
  for id, _ in office.roster.households {
    invariant every done, _ in office.roster.households {
      _rest.has(done) or @family(done).is_up_to_date(@grounds(done, office))
    }

    invariant every other: Text {
      if _rest.has(other) {
        identical(@family(other), (old self).family(other))
      } else {
        @family(other).follows((old self).family(other), @grounds(other, office))
      }
    }

    invariant every other: Text { @family(other).has_same_mailings((old self).family(other)) }

    edit family = @families.get_or_insert(id, Family())
    family.review(grounds_for(id, absences, office))
  }

  @families.retain((_, family) => family.has_letters())

  // A child can only be at a threshold by having absences in the household's window.
  prove every id: Text, absence: Absence {
    if tally(absences.recent.get(id) else [], absence.pupil) > 0 { concerns(absence, id, office) }
  }
}

// The draft or the mailed letter with this id. A canceled one is refused.
pub fn Record.letter(self, id: LetterId) -> Letter {
  family = @families.get(id.household) else fail no_such_letter(id)
  if family.draft is some(draft) and draft.number == id.number { return draft }
  if family.mailed.first_where(mailed => mailed.letter.number == id.number) is some(found) {
    return found.letter
  }

  canceled = family.canceled.first_where(lapsed => lapsed.letter.number == id.number)
    else fail no_such_letter(id)
  fail Refusal(
    "letter {id} was canceled on {canceled.canceled_on}. If it has gone out, tell the family to disregard it"
  )
}

fn no_such_letter(id: LetterId) -> Refusal { Refusal("there's no letter {id}") }

// No status or call has changed, and nor have any other household's letters.
pub spec fn Record.changes_only(self, household: Str, before: Record) -> Bool {
  identical(@attendance, before.attendance)
    and identical(@calls, before.calls)
    and every other: Text { other == household or @family(other) == before.family(other) }
}

pub fn Record.mark_told(edit self, id: LetterId) {
  spec was = (old self).family(id.household)

  // It clears this letter's flag, and no other's.
  claim if succeeds {
    any mailed in @family(id.household).mailed {
      mailed.letter.number == id.number and not mailed.is_flagged()
    }
  }

  claim @family(id.household).mailed.size == was.mailed.size and every i, mailed in was.mailed {
    mailed.letter.number == id.number or @family(id.household).mailed[i] == mailed
  }

  claim @changes_only(id.household, old self)

  letter = @letter(id)
  edit family = @families[id.household]
  at = family.mailed.find_where(
    mailed => mailed.letter == letter and not mailed.corrected.is_empty()
  ) else fail Refusal("letter {id} hasn't been flagged")
  family.tell(at)
}

// No status or letter has changed, and nor have any other household's calls.
spec fn Record.changes_only_calls_to(self, household: Str, before: Record) -> Bool {
  identical(self, Record { ..before, calls: @calls }) and every other: Text {
    other == household or @calls.to(other) == before.calls.to(other)
  }
}

pub fn Record.add_call(edit self, household: Str, outcome: Outcome, office: Office) {
  claim @changes_only_calls_to(household, old self)

  // One call is added, about all that there is to ask, and it's refused only if there's nothing.
  spec was = (old self).calls.to(household)
  claim if succeeds {
    @calls.to(household).last() is some(call)
      and @calls.to(household) == was + [call]
      and call.made_on == office.today
      and call.outcome == outcome
      and call.about.size > 0
      and every absence: Absence {
        call.about.has(absence) == is_open(absence, household, @attendance, office)
      }
  } else {
    @calls.to(household) == was
      and every absence: Absence { not is_open(absence, household, @attendance, office) }
  }

  _ = office.roster.household(household)
  open = counting.open_absences(@attendance, office)
  about = open.get(household) else []
  if about.is_empty() {
    fail Refusal("household {household} has no unexplained absences to call about")
  }

  @calls.add(household, Call { made_on: office.today, outcome, about })
}

// Takes back the household's latest call.
pub fn Record.void_call(edit self, household: Str, office: Office) -> Call {
  claim @changes_only_calls_to(household, old self)

  spec was = (old self).calls.to(household)
  claim succeeds == (office.roster.households.has(household) and was.size > 0)
  claim if succeeds { @calls.to(household) + [result] == was } else { @calls.to(household) == was }

  _ = office.roster.household(household)
  @calls.take_back(household) else fail Refusal("household {household} has no call to take back")
}
