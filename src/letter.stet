// A letter, the absences that call for one, and what corrections do to one that's been mailed.
import time { Date }
import ./absence { Absence }
import ./calendar { Calendar }
import ./school { Count, Notice }

// A letter doesn't change once it's drafted, so its number always means the same piece of paper.
pub data Letter {
  number: Count,   // among the household's letters
  stage: Count,    // 1 is the mildest
  notice: Notice,  // as the school's settings had it at the time
  cited: List<Absence>,
}

// What the office calls a letter: H1-2 is household H1's second.
pub data LetterId { household: Text, number: Count }

pub LetterId is Shown {
  fn text(self) -> Text { "{@household}-{@number}" }
}

pub LetterId is FromText {
  misfit = "must be a letter's id, such as H1-2"

  fn read(text: Str) -> LetterId? {
    (household, digits) = text.cut_last('-')
    LetterId { household, number: try Count.of(try (try digits).to_int()) }
  }
}

pub fn Letter.id(self, household: Str) -> LetterId { LetterId { household, number: @number } }

// A letter can't have been mailed before an absence that it tells of, even one that's since been
// corrected.
pub spec fn Letter.could_go_out_on(self, date: Date) -> Bool {
  every absence in @cited { absence.half_day.date <= date }
}

// Whether one of the children is still at the letter's threshold, once these are struck out.
pub spec fn Letter.stands_without(self, struck: [Absence]) -> Bool {
  any absence in @cited {
    @cited.count(other => other.pupil == absence.pupil and not struck.has(other))
      >= @notice.half_days
  }
}

pub spec fn tally(absences: [Absence], pupil: Str) -> Int {
  absences.count(absence => absence.pupil == pupil)
}

// The absences of those children who have at least `threshold` of them.
pub fn reaching(absences: [Absence], threshold: Int) -> List<Absence> {
  claim every absence: Absence {
    result.has(absence) == (absences.has(absence) and tally(absences, absence.pupil) >= threshold)
  }

  absences.filter(absence => absences.count(other => other.pupil == absence.pupil) >= threshold)
}

pub data Mailed {
  letter: Letter,
  sent_on: Date,
  extra_days: Size = 0,           // added to the letter's period, so that it ends on a school day
  corrected: List<Absence> = [],  // what it cites that no longer counts
  told: List<Absence> = [],       // the corrections that the family has been told of
}

// The response period is fixed here, by the calendar as it is when the mailing date is given.
pub fn Mailed.new(take letter: Letter, sent_on: Date, calendar: Calendar) -> Mailed {
  claim result == Mailed { letter: old letter, sent_on, extra_days: result.extra_days }
  claim result.runs_to_school_day(calendar)

  var extra_days: Size = 0
  if sent_on.plus_days(letter.notice.response_days) is some(counted)
      and calendar.school_day_from(counted) is some(last_day) {
    extra_days = time.days_between(counted, last_day)
  }

  Mailed { letter, sent_on, extra_days }
}

// The same mailing on another date. Giving the date that it has doesn't move its period.
pub fn Mailed.redated(self, sent_on: Date, calendar: Calendar) -> Mailed {
  claim result == Mailed { ..self, sent_on, extra_days: result.extra_days }
  claim if sent_on == @sent_on { result == self } else { result.runs_to_school_day(calendar) }

  if sent_on == @sent_on { return self }
  Mailed { ..Mailed(@letter, sent_on, calendar), corrected: @corrected, told: @told }
}

// The period ends on the first school day that gives the family all the days that the letter
// promised, or as counted if there's no such day.
pub spec fn Mailed.runs_to_school_day(self, calendar: Calendar) -> Bool {
  promised = @sent_on.day_number() + @letter.notice.response_days
  if @respond_by() is some(last_day) and calendar.is_school_day(last_day) {
    every date: Date {
      if promised <= date.day_number() and date < last_day { not calendar.is_school_day(date) }
    }
  } else {
    @extra_days == 0 and every date: Date {
      if promised <= date.day_number() { not calendar.is_school_day(date) }
    }
  }
}

// The last day of the response period, or none if that's after the year 9999.
pub fn Mailed.respond_by(self) -> Date? {
  // It never gives the family less time than the letter promised.
  claim if result is some(last_day) {
    last_day.day_number() >= @sent_on.day_number() + @letter.notice.response_days
  }

  @sent_on.plus_days(@letter.notice.response_days + @extra_days)
}

pub fn Mailed.has_period_ended(self, today: Date) -> Bool {
  // The family has the whole of the last day to respond, and that's the date that they're given.
  claim result
    == (today.day_number() > @sent_on.day_number() + @letter.notice.response_days + @extra_days)
  claim result == (@respond_by() is some(last_day) and today > last_day)

  time.days_between(@sent_on, today) > @letter.notice.response_days + @extra_days
}

pub fn Mailed.is_flagged(self) -> Bool {
  claim result == not every absence in @corrected { @told.has(absence) }

  @corrected.any(absence => not @told.has(absence))
}

// It's withdrawn if what's left of it wouldn't have called for the letter.
pub fn Mailed.is_withdrawn(self) -> Bool {
  claim result == not @letter.stands_without(@corrected)

  left = @letter.cited.filter(absence => not @corrected.has(absence))
  prove every absence in @letter.cited {
    tally(left, absence.pupil)
      == @letter.cited.count(other => other.pupil == absence.pupil and not @corrected.has(other))
  }

  prove every absence in @letter.cited {
    tally(left, absence.pupil) == 0 or any other in left { other.pupil == absence.pupil }
  }

  reaching(left, @letter.notice.half_days).is_empty()
}

// A correction that was a mistake can be undone, but not once the family has been told to disregard
// the letter.
pub fn Mailed.is_disregarded(self) -> Bool {
  claim if result { not @letter.stands_without(@told) }
  claim if @corrected == @told { result == not @letter.stands_without(@told) }

  @is_withdrawn() and not @is_flagged()
}

// `counted` has every absence of the year that still counts.
pub fn Mailed.reviewed(self, counted: Set<Absence>) -> Mailed {
  claim result.letter == @letter and result.sent_on == @sent_on and result.told == @told
  claim result.extra_days == @extra_days
  claim result.owns_up(counted) and result.is_fairly_flagged(counted)
  claim if @is_disregarded() {
    result == self
  } else {
    every absence: Absence {
      result.corrected.has(absence) == (@letter.cited.has(absence) and not counted.has(absence))
    }
  }

  if @is_disregarded() { return self }
  Mailed { ..self, corrected: @letter.cited.filter(absence => not counted.has(absence)) }
}

// If the family holds a letter that's wrong about a day, it's flagged over that day until they've
// been told of it, or of enough others to withdraw the letter.
pub spec fn Mailed.owns_up(self, counted: Set<Absence>) -> Bool {
  not @letter.stands_without(@told) or every absence in @letter.cited {
    counted.has(absence) or @told.has(absence) or (@is_flagged() and @corrected.has(absence))
  }
}

// No family is asked to overlook a day that still counts.
pub spec fn Mailed.is_fairly_flagged(self, counted: Set<Absence>) -> Bool {
  if @is_flagged() {
    every absence in @corrected { @letter.cited.has(absence) and not counted.has(absence) }
  }
}
