// A plain model of the office, written from README.md and NOTES.md, which record.tests compares the
// program with. It calls none of the program's code. Days are numbered as `samples.sep` numbers
// them.
import ./attendance { Decision, Mark, Status }
import ./calendar { Session }

pub type Child = ana | ben | cy
pub type Slot = (Child, Int, Session)

// From this day until their next move, a child is in this class, or isn't enrolled.
pub data Move { day: Int, class: Text? }

pub data Rule { half_days: Int, response_days: Int }

// In order.
pub table Time   | text: Str | session: Session {
  morning        | "9:30"    | :am
  late_morning   | "11:59"   | :am
  afternoon      | "13:30"   | :pm
  late_afternoon | "13:31"   | :pm
}

pub data Facts {
  today: Int = 1,
  now: Time = :morning,
  closed: List<Int> = [13, 16],
  window_days: Int = 10,
  explain_days: Int = 0,
  rules: List<Rule> = [
    Rule { half_days: 2, response_days: 3 },
    Rule { half_days: 4, response_days: 5 },
    Rule { half_days: 6, response_days: 2 },
  ],
  homes: Map<Child, Text> = Map.of_pairs([(Child.ana, "H1"), (Child.ben, "H1"), (Child.cy, "H2")]),
  moves: Map<Child, List<Move>> = Map.of(Child.all, child => (child, [first_move(child)])),
  marks: Map<Slot, Mark> = Map(),
  sign_ins: Set<Slot> = Set(),
  decisions: Map<Slot, Decision> = Map(),
}

fn first_move(child: Child) -> Move {
  Move { day: 0, class: if child == :ben { "3B" } else { "1A" } }
}

const last_day = 111

pub fn is_in_year(day: Int) -> Bool { 2 <= day <= last_day }

fn Facts.is_open(self, day: Int) -> Bool {
  is_in_year(day) and day % 7 >= 2 and not @closed.has(day)
}

pub fn Facts.school_days(self) -> List<Int> {
  List.filled_by(@today + 1, day => day).filter(day => @is_open(day))
}

// The date to respond by, for a letter that's mailed on this day.
fn Facts.deadline(self, rule: Rule, mailed_on: Int) -> Int {
  counted = mailed_on + rule.response_days
  var day = counted
  while day <= last_day {
    if @is_open(day) { return day }
    day += 1
  }

  counted
}

pub fn Facts.class(self, child: Child, day: Int) -> Text? {
  (try @moves[child].last_where(move => move.day <= day)).class
}

pub fn Facts.is_due(self, child: Child, day: Int) -> Bool {
  @is_open(day) and @class(child, day) is not none
}

pub fn Facts.has_come(self, day: Int, time: Time) -> Bool {
  (day, Int(time)) <= (@today, Int(@now))
}

pub fn Facts.has_begun(self, day: Int, session: Session) -> Bool {
  Time.all.any(time => time.session == session and @has_come(day, time))
}

pub fn Facts.status(self, slot: Slot) -> Status? {
  if not @is_due(slot.0, slot.1) { return none }
  mark = @marks.get(slot) else return :unmarked
  if mark == :present { return :present }
  if mark == :late or @sign_ins.has(slot) { return :late }
  if @decisions.get(slot) == :excused { return :excused }
  if @decisions.get(slot) == :unexcused { :unexcused } else { :unexplained }
}

fn Facts.counts(self, slot: Slot) -> Bool { @status(slot) is some(:unexcused | :unexplained) }

fn Facts.waits(self, slot: Slot) -> Bool {
  @status(slot) == :unexplained
    and is_in_year(@today)
    and @school_days().count(day => day > slot.1) < @explain_days
}

// Every half day in the window, for the household's children who are enrolled today.
fn Facts.window(self, home: Str) -> List<Slot> {
  slots(@school_days().last_items(@window_days))
    .filter(slot => @homes[slot.0] == home and @class(slot.0, @today) is not none)
}

pub fn Facts.unexplained(self, home: Str) -> List<Slot> {
  @window(home).filter(slot => @status(slot) == :unexplained)
}

pub fn Facts.is_unaccounted_for(self, child: Child) -> Bool {
  morning = (child, @today, Session.am)
  afternoon = (child, @today, Session.pm)
  has_turned_up = @sign_ins.has(afternoon) or @marks.get(afternoon) is some(:present | :late)
  @status(afternoon) == :unexplained or (@status(morning) == :unexplained and not has_turned_up)
}

pub fn slots(days: [Int]) -> List<Slot> {
  var all = List<Slot>()
  for child in Child.all {
    for day in days { all += [(child, day, :am), (child, day, :pm)] }
  }

  all
}

pub data Paper {
  number: Int,
  stage: Int,
  rule: Rule,
  cited: List<Slot>,
  mailed_on: Int? = none,
  respond_by: Int = 0,
  wrong: List<Slot> = [],
  told: List<Slot> = [],
}

fn is_over(child: Child, absences: [Slot], rule: Rule) -> Bool {
  absences.count(slot => slot.0 == child) >= rule.half_days
}

pub fn Paper.stands(self) -> Bool {
  Child.all.any(child => is_over(child, @cited.filter(slot => not @wrong.has(slot)), @rule))
}

pub fn Paper.is_flagged(self) -> Bool { not @wrong.all(slot => @told.has(slot)) }

pub data Ring { day: Int, was_answered: Bool, about: List<Slot> }

pub data Home {
  id: Text,
  draft: Paper? = none,
  mailed: List<Paper> = [],
  canceled_on: Map<Int, Int> = Map(),  // by the letter's number
  rings: List<Ring> = [],
}

fn Home.has_heard(self, slot: Slot) -> Bool {
  @rings.any(ring => ring.was_answered and ring.about.has(slot))
}

// The cell that ends a row about these half days, if there is one.
pub fn Home.last_cell(self, listed: [Slot]) -> Text? {
  if listed.all(slot => @has_heard(slot)) { return "reached" }
  missed =
    @rings.filter(ring => not ring.was_answered and Set.of(ring.about).has_any(Set.of(listed)))
  if missed.is_empty() { none } else { "{missed.size} unanswered" }
}

pub fn Home.to_follow_up(self, facts: Facts) -> List<Slot> {
  facts.unexplained(@id).filter(slot => slot.1 < facts.today and not @has_heard(slot))
}

pub fn Home.stage(self) -> Int {
  @mailed.filter(paper => paper.stands()).map(paper => paper.stage).max() else 0
}

// Says which day a letter went out. Returns false, and changes nothing, if that's refused.
pub fn Home.mail(edit self, number: Int, day: Int, facts: Facts) -> Bool {
  var home = copy self
  if home.draft?.number == number and home.draft.take() is some(draft) { home.mailed.push(draft) }
  edit paper = home.mailed.first_where(other => other.number == number) else return false
  if paper.mailed_on != day { paper.respond_by = facts.deadline(paper.rule, day) }
  paper.mailed_on = day

  if day > facts.today or paper.cited.any(slot => slot.1 > day) { return false }
  for i in 1..home.mailed.size {
    if home.mailed[i].mailed_on is some(next) and next <= home.mailed[i - 1].respond_by {
      return false
    }
  }

  self = home
  true
}

pub fn Home.review(edit self, facts: Facts) {
  for edit paper in @mailed {
    if paper.stands() or paper.is_flagged() {
      paper.wrong = paper.cited.filter(slot => not facts.counts(slot))
    }
  }

  recent = facts.window(@id).filter(slot => facts.counts(slot) and not facts.waits(slot))
  next = @stage() + 1
  is_period_running = @mailed.any(paper => facts.today <= paper.respond_by)
  if @draft is some(paper) {
    if paper.stage == next
        and not is_period_running
        and facts.rules.get(next - 1) == paper.rule
        and not paper.cited.any(slot => facts.waits(slot))
        and paper.cited.all(slot => facts.counts(slot) and is_over(slot.0, recent, paper.rule)) {
      return
    }

    @canceled_on[paper.number] = facts.today
    @draft = none
  }

  rule = facts.rules.get(next - 1) else return
  cited = recent.filter(slot => is_over(slot.0, recent, rule))
  if cited.size > 0 and not is_period_running {
    @draft = Paper { number: @mailed.size + @canceled_on.size + 1, stage: next, rule, cited }
  }
}
