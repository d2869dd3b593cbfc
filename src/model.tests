// A plain model of the office, written from README.md and NOTES.md, which record.tests compares the
// program with. It calls none of the program's code. Days are numbered as `samples.sep` numbers
// them.
import ./attendance { Decision, Mark, Status }
import ./calendar { Session }

pub table Child | class: Str | home: Str {
  ana           | "1A"       | "H1"
  ben           | "3B"       | "H1"
  cy            | "1A"       | "H2"
}

pub type Slot = (Child, Int, Session)

pub data Facts {
  today: Int = 1,
  session: Session = :am,
  marks: Map<Slot, Mark> = Map(),
  sign_ins: Set<Slot> = Set(),
  decisions: Map<Slot, Decision> = Map(),
}

const response_days = [3, 5, 2]

pub fn is_in_year(day: Int) -> Bool { 2 <= day <= 111 }
pub fn is_open(day: Int) -> Bool { is_in_year(day) and day % 7 >= 2 and not 13 <= day <= 16 }

pub fn Facts.school_days(self) -> List<Int> {
  List.filled_by(@today + 1, day => day).filter(is_open)
}

pub fn Facts.status(self, slot: Slot) -> Status? {
  if not is_open(slot.1) { return none }
  mark = @marks.get(slot) else return :unmarked
  if mark == :present { return :present }
  if mark == :late or @sign_ins.has(slot) { return :late }
  if @decisions.get(slot) == :excused { return :excused }
  if @decisions.get(slot) == :unexcused { :unexcused } else { :unexplained }
}

fn Facts.counts(self, slot: Slot) -> Bool { @status(slot) is some(:unexcused | :unexplained) }

pub fn Facts.needs_call(self, child: Child) -> Bool {
  morning = (child, @today, Session.am)
  afternoon = (child, @today, Session.pm)
  has_turned_up = @sign_ins.has(afternoon) or @marks.get(afternoon) is some(:present | :late)
  @status(afternoon) == :unexplained or (@status(morning) == :unexplained and not has_turned_up)
}

pub fn slots(days: [Int]) -> List<Slot> {
  var all = List<Slot>()
  for child in Child.all {
    for day in days { all += [(child, day, :am), (child, day, :pm)] }
  }

  all
}

pub data Paper {
  number: Int,
  stage: Int,
  cited: List<Slot>,
  sent_on: Int = 0,
  wrong: List<Slot> = [],
  told: List<Slot> = [],
}

fn is_over(child: Child, absences: [Slot], stage: Int) -> Bool {
  absences.count(slot => slot.0 == child) >= 2 * stage
}

pub fn Paper.stands(self) -> Bool {
  Child.all.any(child => is_over(child, @cited.filter(slot => not @wrong.has(slot)), @stage))
}

pub fn Paper.needs_call(self) -> Bool { not @wrong.all(slot => @told.has(slot)) }

pub data Home {
  id: Text,
  draft: Paper? = none,
  mailed: List<Paper> = [],
  canceled_on: Map<Int, Int> = Map(),  // by the letter's number
}

pub fn Home.stage(self) -> Int {
  @mailed.filter(paper => paper.stands()).map(paper => paper.stage).max() else 0
}

pub fn Home.review(edit self, facts: Facts) {
  for edit paper in @mailed {
    if paper.stands() or paper.needs_call() {
      paper.wrong = paper.cited.filter(slot => not facts.counts(slot))
    }
  }

  recent = slots(facts.school_days().last_items(10))
    .filter(slot => slot.0.home == @id and facts.counts(slot))
  next = @stage() + 1
  if @draft is some(paper) {
    if paper.stage == next
        and paper.cited.all(slot => facts.counts(slot) and is_over(slot.0, recent, next)) {
      return
    }

    @canceled_on[paper.number] = facts.today
    @draft = none
  }

  cited = recent.filter(slot => is_over(slot.0, recent, next))
  is_waiting = @mailed.any(paper => facts.today <= paper.sent_on + response_days[paper.stage - 1])
  if next <= 3 and cited.size > 0 and not is_waiting {
    @draft = Paper { number: @mailed.size + @canceled_on.size + 1, stage: next, cited }
  }
}
