// Records the day that a letter went out, and says why when that's refused.
import time { Date }
import ./family { BadDate }
import ./letter { Letter, LetterId, Mailed }
import ./office { Office }
import ./record { Record }
import ./refusal { Refusal }

// Starts a letter's response period from the date `on`, or from today if there's none. A letter
// that's already recorded as mailed only moves if it's given a date.
pub fn mark_sent(edit record: Record, id: LetterId, office: Office, on: Date? = none) -> Mailed {
  spec was = (old record).family(id.household)
  spec sent_on = on else office.today
  spec calendar = office.school.calendar

  // A draft is mailed on the date, and a mailed letter moves to it, unless it's still to come, is
  // before a day that the letter cites or would cut a response period short. Any other id, such as
  // a canceled letter's, is refused.
  claim if was.draft is some(draft) and draft.number == id.number {
    succeeds
        == (sent_on <= office.today
          and draft.could_go_out_on(sent_on)
          and was.has_had_time(sent_on))
      and if succeeds {
        record.family(id.household).draft is none
          and record.family(id.household).mailed == was.mailed + [Mailed(draft, sent_on, calendar)]
      }
  } else if was.mailed.find_where(mailed => mailed.letter.number == id.number) is some(i) {
    if on is none {
      succeeds and record.family(id.household) == was
    } else {
      moved = was.mailed[i].redated(sent_on, calendar)
      succeeds
          == (sent_on <= office.today
            and moved.letter.could_go_out_on(sent_on)
            and was.has_room_for(i, moved))
        and if succeeds {
          record.family(id.household).draft == was.draft
            and record.family(id.household).mailed == was.mailed.with_item_at(i, moved)
        }
    }
  } else {
    fails
  }

  // What's shown is what's kept.
  claim if succeeds {
    record.family(id.household).mailed.has(result) and result.letter.number == id.number
  }

  // From a date that's given, the family has all the days that the letter promised.
  claim if succeeds and on is not none {
    result.sent_on == sent_on and every day: Date {
      if record.family(id.household).has_had_time(day) {
        day.day_number() > sent_on.day_number() + result.letter.notice.response_days
      }
    }
  }

  claim record.changes_only(id.household, old record)
  claim if fails { record.family(id.household) == was }

  letter = record.letter(id)
  edit family = record.families[id.household]
  recorded = family.mailed.find_where(mailed => mailed.letter == letter)

  // Saying `sent` a second time doesn't start the period again.
  if on is none and recorded is some(at) { return family.mailed[at] }

  date = on else office.today
  {
    check_date(letter, date, office.today)
    match recorded {
      none => family.mail_draft(date, office.school.calendar)
      some(at) => family.redate(at, date, office.school.calendar)
    }
  } catch why {
    fail refusal(id, why, office, on)
  }

  family.mailed[recorded else (family.mailed.size - 1)]
}

fn check_date(letter: Letter, date: Date, today: Date) {
  claim succeeds == (date <= today and letter.could_go_out_on(date))

  if date > today { fail BadDate.after_today }
  if letter.cited.max_by(absence => absence.half_day.date) is some(last)
      and date < last.half_day.date {
    fail BadDate.before_absence(last.half_day.date)
  }
}

// Says why a letter can't go out on the date `on`, or today if there's none.
pub fn refusal(id: LetterId, why: BadDate, office: Office, on: Date? = none) -> Refusal {
  reason: Text = match why {
    :after_today => "that's after today"
    :before_absence(last_cited) => "it cites an absence on {last_cited}"
    :too_soon if on is none =>
      return Refusal("letter {id} has to wait for an earlier one's response period")
    :too_soon => "that's before the end of an earlier letter's response period"
    :too_late => "a later letter was mailed before its response period would end"
  }

  Refusal("letter {id} can't be dated {on else office.today}: {reason}")
}
