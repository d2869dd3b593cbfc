// One household's letters, and the rules for when the next may go out.
import json { Json }
import time { Date }
import ./absence { Absence, is_named, pupils_in }
import ./calendar { Calendar }
import ./letter { Letter, Mailed, reaching, tally }
import ./school { Notice }

pub table Lapse    | explanation: Str {
  corrected        | "a day that it cites was excused or corrected"
  waiting_again    | "the family still has time to explain a day that it cites"
  stage_changed    | "a correction to an earlier letter changed the family's stage"
  settings_changed | "the school's settings for this letter changed"
  no_longer_due    | "a child that it names has left, or is now under the threshold"
  period_running   | "the family still has time to respond to an earlier letter"
}

pub data Canceled { letter: Letter, canceled_on: Date, why: Lapse }

pub type Family {
  pub readonly draft: Letter? = none,
  pub readonly mailed: List<Mailed> = [],  // oldest first
  pub readonly canceled: List<Canceled> = [],
}
  // No letter is mailed until the response periods of all the earlier ones have ended.
  // allow(slow-guard): a household gets only a few letters in a year.
  claim every j in 0..@mailed.size {
    every i in 0..j { @mailed[i].has_period_ended(@mailed[j].sent_on) }
  }

  // No stage is skipped, in the mail or in a draft.
  // allow(slow-guard): a household gets only a few letters in a year.
  claim every j in 0..@mailed.size {
    @mailed[j].letter.stage == 1
      or any i in 0..j { @mailed[i].letter.stage == @mailed[j].letter.stage - 1 }
  }

  claim if @draft is some(draft) {
    draft.stage == 1 or any i in 0..@mailed.size { @mailed[i].letter.stage == draft.stage - 1 }
  }

  // Every letter cites enough to call for it, so it takes a correction to withdraw one.
  claim if @draft is some(draft) { draft.stands_without([]) }
  // allow(slow-guard): a household gets only a few letters in a year.
  claim every mailed in @mailed { mailed.letter.stands_without([]) }

  // A draft has a number that no earlier letter had, so a canceled letter's id can't name it.
  claim if @draft is some(draft) { draft.number == @mailed.size + @canceled.size + 1 }
  // allow(slow-guard): a household gets only a few letters in a year.
  claim every mailed in @mailed { mailed.letter.number <= @mailed.size + @canceled.size }
  // allow(slow-guard): a household gets only a few letters in a year.
  claim every lapsed in @canceled { lapsed.letter.number <= @mailed.size + @canceled.size }

  // No letter is given a mailing date before a day that it cites. This is about each change and not
  // each value, since a saved record with such a date has to open to be put right.
  claim every method {
    every i, mailed in @mailed {
      mailed.letter.could_go_out_on(mailed.sent_on)
        or ((old @mailed).get(i) is some(was)
          and was.letter == mailed.letter
          and was.sent_on == mailed.sent_on)
    }
  }

pub Family is Json

pub fn Family.new() -> Family { Family {} }

pub fn Family.has_letters(self) -> Bool { @draft is not none or @mailed.size + @canceled.size > 0 }

pub spec fn Family.names(self, pupil: Str) -> Bool {
  (@draft is some(draft) and is_named(pupil, draft.cited))
    or (any lapsed in @canceled { is_named(pupil, lapsed.letter.cited) })
    or any mailed in @mailed {
      is_named(pupil, mailed.letter.cited)
        or is_named(pupil, mailed.corrected)
        or is_named(pupil, mailed.told)
    }
}

// The ids of all the pupils that a letter is about, whatever has become of it.
pub fn Family.pupils(self) -> Set<Text> {
  claim every pupil: Text { result.has(pupil) == @names(pupil) }

  var pupils = pupils_in(@draft?.cited else [])
  for lapsed in @canceled { pupils.add_all(pupils_in(lapsed.letter.cited)) }
  for mailed in @mailed {
    pupils.add_all(pupils_in(mailed.letter.cited + mailed.corrected + mailed.told))
  }

  pupils
}

// The stage of the sternest letter that was mailed and isn't withdrawn, or 0.
pub fn Family.stage(self) -> Size {
  claim result == 0 or any i in 0..@mailed.size {
    @mailed[i].letter.stage == result and not @mailed[i].is_withdrawn()
  }

  claim every mailed in @mailed { mailed.is_withdrawn() or mailed.letter.stage <= result }

  var stage: Size = 0
  for mailed in @mailed {
    if not mailed.is_withdrawn() { stage = max(stage, mailed.letter.stage) }
  }

  stage
}

pub spec fn Family.has_had_time(self, today: Date) -> Bool {
  every mailed in @mailed { mailed.has_period_ended(today) }
}

// Whether every response period is over by this date, even a withdrawn letter's.
pub fn Family.have_periods_ended(self, date: Date) -> Bool {
  claim result == @has_had_time(date)

  @mailed.all(mailed => mailed.has_period_ended(date))
}

// What a review of one household's letters goes by.
pub data Grounds {
  notices: [Notice],
  counted: read Set<Absence>,  // every absence of the year that still counts
  waiting: read Set<Absence>,  // those of them that there's still time to explain
  recent: [Absence],           // this household's others in the window
  today: Date,
}

// Whether a child is at the threshold of the family's next letter, and nothing holds that up.
pub spec fn Family.is_owed_letter(self, grounds: Grounds) -> Bool {
  @has_had_time(grounds.today)
    and grounds.notices.get(@stage()) is some(next)
    and any absence in grounds.recent { tally(grounds.recent, absence.pupil) >= next.half_days }
}

// Whether this is the family's next letter as the school words it now, no response period is
// running, every day that it cites counts and isn't waiting, and every child that it names is at
// its threshold.
pub spec fn Family.deserves(self, letter: Letter, grounds: Grounds) -> Bool {
  letter.stage == @stage() + 1
    and @has_had_time(grounds.today)
    and grounds.notices.get(letter.stage - 1) == letter.notice
    and every absence in letter.cited {
      grounds.counted.has(absence)
        and not grounds.waiting.has(absence)
        and tally(grounds.recent, absence.pupil) >= letter.notice.half_days
    }
}

// Whether it cites all the recent absences of the children at its threshold, and no others.
pub spec fn cites_all(letter: Letter, recent: [Absence]) -> Bool {
  every absence: Absence {
    letter.cited.has(absence)
      == (recent.has(absence) and tally(recent, absence.pupil) >= letter.notice.half_days)
  }
}

// What a review leaves true, so that a claim about the whole record can say it of each family.
pub spec fn Family.is_up_to_date(self, grounds: Grounds) -> Bool {
  (every mailed in @mailed {
    mailed.owns_up(grounds.counted) and mailed.is_fairly_flagged(grounds.counted)
  })
    and if @draft is some(draft) { @deserves(draft, grounds) } else { not @is_owed_letter(grounds) }
}

// A draft that's still deserved is kept, and no new one is begun during a response period.
pub spec fn Family.follows(self, before: Family, grounds: Grounds) -> Bool {
  @draft == before.draft
    or (not (before.draft is some(was) and @deserves(was, grounds))
      and (@draft is none or @has_had_time(grounds.today)))
}

pub spec fn Family.has_same_mailings(self, other: Family) -> Bool {
  @mailed.size == other.mailed.size and every i in 0..@mailed.size {
    @mailed[i].letter == other.mailed[i].letter
      and @mailed[i].sent_on == other.mailed[i].sent_on
      and @mailed[i].extra_days == other.mailed[i].extra_days
      and @mailed[i].told == other.mailed[i].told
  }
}

// Brings the letters into line with the attendance.
pub fn Family.review(edit self, grounds: Grounds) {
  proved require every absence in grounds.recent {
    grounds.counted.has(absence) and not grounds.waiting.has(absence)
  }

  // This carries the rules. A family that's owed a letter has a draft, and none has a draft that it
  // doesn't deserve, such as one over an excused day or during a response period. A mailed letter
  // is flagged over each day that no longer counts, and no other.
  claim @is_up_to_date(grounds)

  // What was mailed, and when, is never forgotten.
  claim @has_same_mailings(old self)

  // A withdrawn letter isn't a step toward a sterner one.
  claim if @draft is some(draft) {
    draft.stage == 1 or any i in 0..@mailed.size {
      @mailed[i].letter.stage == draft.stage - 1 and not @mailed[i].is_withdrawn()
    }
  }

  // A draft is kept for as long as it's deserved. Otherwise it's put among the canceled ones.
  claim if old @draft is some(was) and not @deserves(was, grounds) {
    @canceled.size == (old @canceled).size + 1
      and (old @canceled).is_prefix_of(@canceled)
      and @canceled.last() is some(lapsed)
      and lapsed.letter == was
      and lapsed.canceled_on == grounds.today
  } else {
    @canceled == old @canceled and (old @draft is none or @draft == old @draft)
  }

  // A new draft leaves out no child.
  claim if @draft is some(draft) and @draft != old @draft { cites_all(draft, grounds.recent) }

  @mailed = @mailed.map(mailed => mailed.reviewed(grounds.counted))
  if @draft is some(letter) and @lapse(letter, grounds) is some(why) {
    @canceled.push(Canceled { letter, canceled_on: grounds.today, why })
    @draft = none
  }

  if @draft is none { @draft = @due(grounds) }
}

// Why a draft mustn't be mailed any more, if it mustn't.
fn Family.lapse(self, draft: Letter, grounds: Grounds) -> Lapse? {
  claim (result is none) == @deserves(draft, grounds)

  if not draft.cited.all(absence => grounds.counted.has(absence)) { return :corrected }
  if draft.cited.any(absence => grounds.waiting.has(absence)) { return :waiting_again }
  if draft.stage - 1 != @stage() { return :stage_changed }
  if grounds.notices.get(draft.stage - 1) != draft.notice { return :settings_changed }

  still_due = reaching(grounds.recent, draft.notice.half_days)
  if not draft.cited.all(cited => still_due.any(absence => absence.pupil == cited.pupil)) {
    return :no_longer_due
  }

  // An earlier letter may have been given a new date since this one was drafted.
  if not @have_periods_ended(grounds.today) { return :period_running }

  none
}

// The letter that's due today, if any.
fn Family.due(self, grounds: Grounds) -> Letter? {
  // Nothing is drafted while the family still has time to respond.
  claim result is none or every mailed in @mailed { mailed.has_period_ended(grounds.today) }

  // Otherwise it's the next letter, as soon as one child is at its threshold.
  claim (result is not none) == @is_owed_letter(grounds)
  claim if result is some(letter) {
    letter.stage == @stage() + 1
      and grounds.notices.get(@stage()) == letter.notice
      and cites_all(letter, grounds.recent)
      and letter.stands_without([])
  }

  if not @have_periods_ended(grounds.today) { return none }
  stage = @stage()
  notice = try grounds.notices.get(stage)
  cited = reaching(grounds.recent, notice.half_days)
  if cited.is_empty() { return none }
  Letter { number: @mailed.size + @canceled.size + 1, stage: stage + 1, notice, cited }
}

// Why a letter can't be given a mailing date.
pub type BadDate =
  | after_today
  | before_absence(last_cited: Date)
  | too_soon  // An earlier letter's response period wouldn't have ended.
  | too_late  // Its own period wouldn't have ended when a later letter was mailed.

pub fn Family.mail_draft(edit self, sent_on: Date, calendar: Calendar) {
  proved require @draft is some(letter) and letter.could_go_out_on(sent_on)

  claim succeeds == (old self).has_had_time(sent_on)
  claim if succeeds and old @draft is some(letter) {
    @draft is none and @mailed == old @mailed + [Mailed(letter, sent_on, calendar)]
  }

  if not @have_periods_ended(sent_on) { fail BadDate.too_soon }
  letter = @draft.take() else panic("the caller has proved that there's a draft")
  @mailed.push(Mailed(letter, sent_on, calendar))
}

// Changes the day that `mailed[at]` went out.
pub fn Family.redate(edit self, at: Size, sent_on: Date, calendar: Calendar) {
  require at < @mailed.size
  proved require @mailed[at].letter.could_go_out_on(sent_on)

  spec wanted = (old @mailed)[at].redated(sent_on, calendar)
  claim succeeds == (old self).has_room_for(at, wanted)
  claim @mailed == if succeeds { (old @mailed).with_item_at(at, wanted) } else { old @mailed }
  claim @draft == old @draft and @canceled == old @canceled

  moved = @mailed[at].redated(sent_on, calendar)
  if not @mailed[..at].all(earlier => earlier.has_period_ended(sent_on)) { fail BadDate.too_soon }
  if not @mailed[at + 1..].all(later => moved.has_period_ended(later.sent_on)) {
    fail BadDate.too_late
  }

  @mailed[at] = moved
}

// Whether `moved` could take the place of `mailed[at]` without cutting a response period short.
pub spec fn Family.has_room_for(self, at: Int, moved: Mailed) -> Bool {
  every i, other in @mailed {
    (if i < at { other.has_period_ended(moved.sent_on) })
      and (if i > at { moved.has_period_ended(other.sent_on) })
  }
}

// Records that the family has been told of the corrections to `mailed[at]`, which clears its flag.
pub fn Family.tell(edit self, at: Size) {
  require at < @mailed.size

  claim not @mailed[at].is_flagged()
  claim @mailed == (old @mailed).with_item_at(at, Mailed {
    ..(old @mailed)[at],
    told: (old @mailed)[at].corrected,
  })

  claim @draft == old @draft and @canceled == old @canceled

  @mailed[at].told = @mailed[at].corrected
}
