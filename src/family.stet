// One household's letters, and the rules for when the next may go out.
import json { Json }
import time { Date }
import ./letter { Absence, Letter, reaching }
import ./school { Notice }

pub data Mailed { letter: Letter, sent_on: Date }

pub fn Mailed.has_period_ended(self, today: Date) -> Bool {
  // The family has the whole of the last day to respond.
  claim result == (today.day_number() > @sent_on.day_number() + @letter.notice.response_days)

  time.days_between(@sent_on, today) > @letter.notice.response_days
}

pub type Family {
  pub readonly draft: Letter? = none,
  pub readonly mailed: List<Mailed> = [],  // oldest first
}
  // No letter is mailed until the response periods of all the earlier ones have ended.
  // allow(slow-guard): a household gets only a few letters in a year.
  claim every j in 0..@mailed.size {
    every i in 0..j { @mailed[i].has_period_ended(@mailed[j].sent_on) }
  }

  // No stage is skipped, in the mail or in a draft.
  // allow(slow-guard): a household gets only a few letters in a year.
  claim every j in 0..@mailed.size {
    @mailed[j].letter.stage == 1
      or any i in 0..j { @mailed[i].letter.stage == @mailed[j].letter.stage - 1 }
  }

  claim if @draft is some(draft) {
    draft.stage == 1 or any i in 0..@mailed.size { @mailed[i].letter.stage == draft.stage - 1 }
  }

pub Family is Json

pub fn Family.new() -> Family { Family {} }

// The stage of the sternest letter that was mailed, or 0.
pub fn Family.stage(self) -> Size {
  claim result == 0 or any i in 0..@mailed.size { @mailed[i].letter.stage == result }

  var stage: Size = 0
  for mailed in @mailed { stage = max(stage, mailed.letter.stage) }
  stage
}

// The letter that's due today, if any. `recent` has the household's absences in the window.
fn Family.due(self, notices: [Notice], recent: [Absence], today: Date) -> Letter? {
  if not @mailed.all(mailed => mailed.has_period_ended(today)) { return none }
  stage = @stage()
  notice = try notices.get(stage)
  cited = reaching(recent, notice.half_days)
  if cited.is_empty() { return none }
  Letter { number: @mailed.size + 1, stage: stage + 1, notice, cited }
}

pub fn Family.review(edit self, notices: [Notice], recent: [Absence], today: Date) {
  if @draft is none { @draft = @due(notices, recent, today) }
}

pub type NotMailed = no_draft | too_soon

pub fn Family.mail_draft(edit self, today: Date) {
  claim succeeds
    == (old @draft is not none and (old @mailed).all(mailed => mailed.has_period_ended(today)))
  claim if succeeds and old @draft is some(letter) {
    @draft is none and @mailed == old @mailed + [Mailed { letter, sent_on: today }]
  }

  if not @mailed.all(mailed => mailed.has_period_ended(today)) { fail NotMailed.too_soon }
  letter = @draft.take() else fail NotMailed.no_draft
  @mailed.push(Mailed { letter, sent_on: today })
}
