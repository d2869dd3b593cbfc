// Plays generated weeks of school through the CSV readers and the saved form, and compares the
// statuses and letters with a plain model. Days are numbered as `sep` numbers them.
import ./attendance { Decision, Mark, Status }
import ./calendar { HalfDay, Session }
import ./inbox
import ./samples { note_headings, office_on, register_headings, sep, sign_in_headings }

table Child | class: Str | home: Str {
  ana       | "1A"       | "H1"
  ben       | "3B"       | "H1"
  cy        | "1A"       | "H2"
}

type DaysAgo = Int where 0 <= it <= 12

type Step =
  | stay_home(Child)  // for the next three days
  | mark(Child, DaysAgo, Session, Mark)
  | sign_in(Child, DaysAgo)
  | note(Child, DaysAgo, DaysAgo, Decision)
  | wait(DaysAgo)
  | mail_all
  | tell_all

type Slot = (Child, Int, Session)

data Paper {
  stage: Int,
  cited: List<Slot>,
  sent_on: Int = 0,
  wrong: List<Slot> = [],
  told: List<Slot> = [],
}

data Home { draft: Paper? = none, mailed: List<Paper> = [], canceled: Int = 0 }

data Facts {
  marks: Map<Slot, Mark> = Map(),
  sign_ins: Set<Slot> = Set(),
  decisions: Map<Slot, Decision> = Map(),
}

const response_days = [3, 5, 2]

fn is_open(day: Int) -> Bool { 2 <= day <= 111 and day % 7 >= 2 and not 13 <= day <= 16 }

fn Facts.status(self, slot: Slot) -> Status {
  mark = @marks.get(slot) else return :unmarked
  if mark == :present { return :present }
  if mark == :late or @sign_ins.has(slot) { return :late }
  if @decisions.get(slot) == :excused { return :excused }
  if @decisions.get(slot) == :unexcused { :unexcused } else { :unexplained }
}

fn Facts.counts(self, slot: Slot) -> Bool { @status(slot) is :unexcused | :unexplained }

fn slots(days: [Int]) -> List<Slot> {
  var all = List<Slot>()
  for child in Child.all {
    for day in days { all += [(child, day, :am), (child, day, :pm)] }
  }

  all
}

fn is_over(child: Child, absences: [Slot], stage: Int) -> Bool {
  absences.count(slot => slot.0 == child) >= 2 * stage
}

fn Paper.stands(self) -> Bool {
  Child.all.any(child => is_over(child, @cited.filter(slot => not @wrong.has(slot)), @stage))
}

fn Paper.needs_call(self) -> Bool { not @wrong.all(slot => @told.has(slot)) }

fn Home.stage(self) -> Int {
  @mailed.filter(paper => paper.stands()).map(paper => paper.stage).max() else 0
}

fn Home.review(edit self, facts: Facts, recent: [Slot], today: Int) {
  for edit paper in @mailed {
    if paper.stands() or paper.needs_call() {
      paper.wrong = paper.cited.filter(slot => not facts.counts(slot))
    }
  }

  next = @stage() + 1
  if @draft is some(paper) {
    if paper.stage == next
        and paper.cited.all(slot => facts.counts(slot) and is_over(slot.0, recent, next)) {
      return
    }

    @draft = none
    @canceled += 1
  }

  cited = recent.filter(slot => is_over(slot.0, recent, next))
  is_waiting = @mailed.any(paper => today <= paper.sent_on + response_days[paper.stage - 1])
  if next <= 3 and cited.size > 0 and not is_waiting { @draft = Paper { stage: next, cited } }
}

fn Paper.matches(self, letter: Letter) -> Bool {
  letter.stage == @stage
    and letter.cited == @cited.map(((child, day, session)) => Absence {
      pupil: child.name,
      half_day: HalfDay { date: sep(day), session },
    })
}

// The program's state beside the model's.
data Trial { record: Record, office: Office, today: Int, facts: Facts, homes: Map<Text, Home> }

fn Trial.hand_in(edit self, text: Str) { inbox.merge(edit @record.attendance, @office, "in", text) }

fn Trial.mark(edit self, child: Child, day: Int, session: Session, mark: Mark) {
  if not is_open(day) { return }
  @facts.marks[(child, day, session)] = mark
  @hand_in("{register_headings}{sep(day)},{session.name},{child.class},{child.name},{mark.name}")
}

fn Trial.perform(edit self, step: Step) {
  match step {
    :stay_home(child) => for _ in 0..3 {
      @perform(:wait(1))
      for session in Session.all { @mark(child, @today, session, :absent) }
    }
    :mark(child, ago, session, mark) => @mark(child, @today - ago, session, mark)
    :sign_in(child, ago) => if is_open(@today - ago) {
      @facts.sign_ins.add((child, @today - ago, :am))
      @hand_in("{sign_in_headings}{sep(@today - ago)},{child.name},09:30")
    }
    :note(child, one, other, decision) => {
      (from, to) = (@today - max(one, other), @today - min(one, other))
      if not is_open(from) or to > 111 { return }
      for day in from..=to {
        for session in Session.all { @facts.decisions[(child, day, session)] = decision }
      }

      @hand_in("{note_headings}{child.name},{sep(from)},{sep(to)},,{decision.name},why")
    }
    :wait(days) => {
      @today += days
      @office.today = sep(@today)
    }
    :mail_all => for id in @homes.keys() {
      edit home = @homes[id]
      paper = home.draft.take() else continue
      home.mailed.push(Paper { ..paper, sent_on: @today })
      _ = @record.mark_sent(
        LetterId { household: id, number: home.mailed.size + home.canceled },
        sep(@today),
      )
    }
    :tell_all => for id in @homes.keys() {
      for i, edit paper in @homes[id].mailed {
        if not paper.needs_call() { continue }
        paper.told = paper.wrong
        @record.mark_told(@record.families[id].mailed[i].letter.id(id))
      }
    }
  }
}

fn Trial.review_and_compare(edit self) {
  @record.review_letters(@office)
  @record = json.decode_saved<Record>(json.encode(@record))

  window = slots(List.filled_by(@today + 1, day => day).filter(is_open).last_items(10))
  for (child, day, session) in window {
    pupil = @office.roster.pupil(child.name)
    expect @record.attendance.status(@office.school.calendar, pupil, HalfDay {
      date: sep(day),
      session,
    }) == @facts.status((child, day, session))
  }

  for id in @homes.keys() {
    edit home = @homes[id]
    home.review(@facts, window.filter(slot => slot.0.home == id and @facts.counts(slot)), @today)

    family = @record.families.get(id) else Family()
    expect family.stage() == home.stage() and family.canceled.size == home.canceled
    expect (family.draft is none) == (home.draft is none) and family.mailed.size == home.mailed.size
    if home.draft is some(paper) and family.draft is some(letter) { expect paper.matches(letter) }
    for i, paper in home.mailed {
      expect paper.matches(family.mailed[i].letter)
        and family.mailed[i].is_flagged() == paper.needs_call()
    }
  }
}

fn play(steps: [Step]) -> Record {
  var trial = Trial {
    record: Record(sep(1)),
    office: office_on(1),
    today: 1,
    facts: Facts {},
    homes: Map.of_pairs([("H1", Home {}), ("H2", Home {})]),
  }

  for step in steps {
    trial.perform(step)
    trial.review_and_compare()
  }

  trial.record
}

// Generated steps seldom climb far, so each run begins with some of this.
const climb: List<Step> = [
  :stay_home(:ana),
  :mail_all,
  :wait(4),
  :stay_home(:ben),
  :mail_all,
  :wait(6),
  :mail_all,
]

type Head = Int where 0 <= it <= 7

test "a family that never responds reaches the last letter" {
  expect play(climb).families["H1"].stage() == 3
}

test "statuses and letters match a plain model" (head: Head, steps: List<Step>) {
  set_time_limit(120s)
  _ = play(climb[..head] + steps)
}
