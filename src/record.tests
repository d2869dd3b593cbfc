// Plays generated weeks of school through the CSV readers, the saved form and the morning's report,
// and compares the statuses, missing registers, calls and letters with a plain model's.
import time { TimeOfDay }
import ./attendance { Decision, Mark }
import ./calendar { HalfDay, Session }
import ./inbox
import ./mailing
import ./model { Child, Facts, Home, Move, Paper, Ring, Rule, Slot, Time, is_in_year, slots }
import ./print_run { drafts_to_print }
import ./report
import ./roster { Roster }
import ./school { School }
import ./samples {
  clock, households_csv, lines_under, note_headings, office_on, pupils_csv, reasons,
  register_headings, sep, sign_in_headings,
}

type DaysAgo = Int where -1 <= it <= 12
type Days = Int where 0 <= it <= 12

// What's written in a register's mark column.
type Entry = blank | void | marked(Mark)

data MarkRow { child: Child, ago: DaysAgo, session: Session, mark: Entry }
data SignInRow { child: Child, ago: DaysAgo, time: Time? }  // With no time, it's void.
data NoteRow { child: Child, ago: DaysAgo, more: Days, session: Session?, decision: Decision }

type Step =
  | stay_home(Child)  // for the next three days
  | registers(List<MarkRow>)
  | take_back(Child, DaysAgo)  // both of that day's marks
  | sign_ins(List<SignInRow>)
  | notes(List<NoteRow>)
  | wait(Days)
  | afternoon
  | call_home(Child, was_answered: Bool)
  | void_call(Child)
  | mail_all
  | mail_on(Child, number: Few, DaysAgo)  // which no review follows until a later step
  | tell_all
  | edit_files(Edit)

type Few = Int where 1 <= it <= 6

// A change to pupils.csv or school.json, which no review follows until a later step.
type Edit =
  | move_class(Child, DaysAgo, is_older: Bool)  // or come back to school
  | leave(Child, DaysAgo)
  | move_house(Child)
  | close_or_reopen(DaysAgo)
  | close_ahead(Days, more: Days)
  | set_window(Days)
  | set_time_to_explain(Days)
  | set_letter(at: Few, half_days: Few, response_days: Few)
  | drop_last_letter

fn Facts.move(edit self, child: Child, ago: Int, class: Text?) {
  day = max(@today - ago, 1)
  @moves[child].retain(move => move.day < day)
  @moves[child].push(Move { day, class })
}

fn Facts.apply(edit self, change: Edit) {
  match change {
    :move_class(child, ago, is_older) => @move(child, ago, if is_older { "3B" } else { "1A" })
    :leave(child, ago) => @move(child, ago, none)
    :move_house(child) => @homes[child] = if @homes[child] == "H1" { "H2" } else { "H1" }
    :close_or_reopen(ago) => match @closed.find(@today - ago) {
      some(at) => { _ = @closed.remove(at) }
      none => @closed.push(@today - ago)
    }
    :close_ahead(days, more) => @closed += List.filled_by(more + 1, i => @today + days + i)
    :set_window(days) => {
      @window_days = days + 1
      @explain_days = min(@explain_days, days)
    }
    :set_time_to_explain(days) => @explain_days = min(days, @window_days - 1)
    :set_letter(at, half_days, response_days) => {
      rule = Rule { half_days, response_days }
      if at > @rules.size { @rules.push(rule) } else { @rules[at - 1] = rule }
      @rules.sort_by(other => other.half_days)
    }
    :drop_last_letter => { _ = @rules.pop() }
  }
}

// Writes out the school's files, and has the program read them.
fn Facts.office(self) -> Office {
  var pupils = "pupil,name,household,class,from,to\n"
  for child, moves in @moves {
    for i, move in moves {
      class = move.class else continue
      to = moves.get(i + 1).map(next => "{sep(next.day - 1)}") else ""
      pupils += "{child.name},{child.name},{@homes[child]},{class},{sep(move.day)},{to}\n"
    }
  }

  closed = @closed.map(day => span_json(day, day))
  letters = @rules.map(rule => """
    \{"title": "Notice", "text": "", "half_days": {rule.half_days}, "response_days": {rule.response_days}}
    """)
  settings = """
    \{
      "name": "Maple", "phone": "1", "morning_ends": "12:00", "window_days": {@window_days},
      "explain_days": {@explain_days},
      "calendar": \{"year": {span_json(2, 111)}, "closed": [{closed.join(", ")}]},
      "letters": [{letters.join(", ")}]
    }
    """
  Office {
    school: School.parse(settings),
    roster: Roster.parse(households_csv, pupils),
    today: sep(@today),
    time: clock_at(@now),
  }
}

fn clock_at(now: Time) -> TimeOfDay { clock(now.text.pad_start(5, '0')) }

fn span_json(from: Int, to: Int) -> Text { "\{\"from\": \"{sep(from)}\", \"to\": \"{sep(to)}\"}" }

// The program's state beside the model's.
data Trial { record: Record, office: Office, facts: Facts, homes: List<Home> }

// A line of a file, and whether the model accepts it.
type Line = (Text, Bool)

// Each bad line has to be refused. The office then hands in the file without them.
fn Trial.hand_in(edit self, headings: Str, lines: [Line]) {
  var unsaved = copy @record.attendance
  all = headings + lines.map(line => line.0).join("\n")
  expect reasons(() => inbox.merge(edit unsaved, @office, [
    inbox.File { name: "in", text: all },
  ])).size == lines.count(line => not line.1)

  good = headings + lines.filter(line => line.1).map(line => line.0).join("\n")
  inbox.merge(edit @record.attendance, @office, [inbox.File { name: "in", text: good }])
}

fn Trial.was_due(self, child: Child, day: Int) -> Bool {
  @facts.is_due(child, day) and day <= @facts.today
}

fn Trial.hand_in_registers(edit self, rows: [MarkRow]) {
  var lines = List<Line>(), given = Map<Slot, Entry>()
  for row in rows {
    day = @facts.today - row.ago
    class = @facts.class(row.child, day) else "1A"
    start = "{sep(day)},{row.session.name},{class},{row.child.name}"
    if row.mark == :blank {
      lines.push(("{start},", true))
      continue
    }

    is_good = @was_due(row.child, day)
      and @facts.has_begun(day, row.session)
      and given.get_or_insert((row.child, day, row.session), row.mark) == row.mark
    word = if row.mark is :marked(mark) { mark.name } else { "void" }
    lines.push(("{start},{word}", is_good))
  }

  for slot, entry in given {
    @facts.marks.swap_remove(slot)
    if entry is :marked(mark) { @facts.marks[slot] = mark }
  }

  @hand_in(register_headings, lines)
}

fn Trial.hand_in_sign_ins(edit self, rows: [SignInRow]) {
  var lines = List<Line>()
  for row in rows {
    day = @facts.today - row.ago
    is_good = @was_due(row.child, day) and @facts.has_come(day, row.time else :morning)
    lines.push(("{sep(day)},{row.child.name},{row.time?.text else "void"}", is_good))
    if not is_good { continue }
    match row.time {
      some(when) => { @facts.sign_ins.add((row.child, day, when.session)) }
      none => @facts.sign_ins.retain(slot => slot.0 != row.child or slot.1 != day)
    }
  }

  @hand_in(sign_in_headings, lines)
}

fn Trial.hand_in_notes(edit self, rows: [NoteRow]) {
  var lines = List<Line>()
  for row in rows {
    days = List.filled_by(row.more + 1, i => @facts.today - row.ago + i)
    is_good = days.all(is_in_year) and days.any(day => @facts.is_due(row.child, day))
    dates = "{sep(days[0])},{sep(days[row.more])}"
    lines.push(
      ("{row.child.name},{dates},{row.session?.name else ""},{row.decision.name},why", is_good)
    )
    for slot in slots(days) {
      if is_good and slot.0 == row.child and (row.session is none or row.session == slot.2) {
        @facts.decisions[slot] = row.decision
      }
    }
  }

  @hand_in(note_headings, lines)
}

fn Trial.call_home(edit self, child: Child, was_answered: Bool) {
  id = @facts.homes[child]
  outcome: Outcome = if was_answered { :reached } else { :unanswered }
  about = @facts.unexplained(id)
  expect reasons(() => @record.add_call(id, outcome, @office)).is_empty() == (about.size > 0)
  for edit home in @homes {
    if home.id == id and about.size > 0 {
      home.rings.push(Ring { day: @facts.today, was_answered, about })
    }
  }
}

fn Trial.void_call(edit self, child: Child) {
  for edit home in @homes {
    if home.id != @facts.homes[child] { continue }
    match home.rings.pop() {
      some(ring) => expect @record.void_call(home.id, @office).made_on == sep(ring.day)
      none => expect @record.void_call(home.id, @office) fails Refusal { .. }
    }
  }
}

fn Trial.mail_on(edit self, child: Child, number: Few, day: Int) {
  for edit home in @homes {
    if home.id != @facts.homes[child] { continue }
    id = LetterId { household: home.id, number }
    refusals = reasons(() => { _ = mailing.mark_sent(edit @record, id, @office, sep(day)) })
    expect refusals.is_empty() == home.mail(number, day, @facts)
  }
}

fn Trial.move_clock(edit self, days: Int, now: Time) {
  @facts.today += days
  @facts.now = now
  @office.today = sep(@facts.today)
  @office.time = clock_at(now)
}

fn Trial.perform(edit self, step: Step) {
  match step {
    :stay_home(child) => for _ in 0..3 {
      @move_clock(1, :afternoon)
      @hand_in_registers(Session.all.map(session => MarkRow {
        child,
        ago: 0,
        session,
        mark: :marked(:absent),
      }))
    }
    :registers(rows) => @hand_in_registers(rows)
    :take_back(child, ago) =>
      @hand_in_registers(Session.all.map(session => MarkRow { child, ago, session, mark: :void }))
    :sign_ins(rows) => @hand_in_sign_ins(rows)
    :notes(rows) => @hand_in_notes(rows)
    :wait(days) => if days > 0 { @move_clock(days, :morning) }
    :afternoon => @move_clock(0, :afternoon)
    :call_home(child, was_answered) => @call_home(child, was_answered)
    :void_call(child) => @void_call(child)
    :mail_all => for edit home in @homes {
      paper = home.draft else continue
      refusals = reasons(() => {
        _ = mailing.mark_sent(edit @record, id_of(home.id, paper), @office)
      })

      expect refusals.is_empty() == home.mail(paper.number, @facts.today, @facts)
    }
    :mail_on(child, number, ago) => @mail_on(child, number, @facts.today - ago)
    :tell_all => for edit home in @homes {
      for edit paper in home.mailed {
        if not paper.is_flagged() { continue }
        paper.told = paper.wrong
        @record.mark_told(id_of(home.id, paper))
      }
    }
    :edit_files(change) => {
      @facts.apply(change)
      @office = @facts.office()
    }
  }
}

fn id_of(household: Str, paper: Paper) -> LetterId { LetterId { household, number: paper.number } }

fn absence_at(slot: Slot) -> Absence {
  Absence { pupil: slot.0.name, half_day: HalfDay { date: sep(slot.1), session: slot.2 } }
}

fn is_same(paper: Paper, letter: Letter) -> Bool {
  letter.number == paper.number
    and letter.stage == paper.stage
    and letter.cited == paper.cited.map(absence_at)
}

fn Trial.compare_record(self) {
  for slot in slots(List.filled_by(14, i => @facts.today + 1 - i)) {
    pupil = @office.roster.pupil(slot.0.name)
    expect @record.attendance.status(@office.school.calendar, pupil, absence_at(slot).half_day)
      == @facts.status(slot)
  }

  for home in @homes {
    expect @record.calls.to(home.id)
        .map(call => (call.made_on, call.outcome == :reached, call.about))
      == home.rings.map(ring => (sep(ring.day), ring.was_answered, ring.about.map(absence_at)))

    family = @record.families.get(home.id) else Family()
    expect family.stage() == home.stage() and family.canceled.size == home.canceled_on.size
    expect (family.draft is none) == (home.draft is none) and family.mailed.size == home.mailed.size
    if home.draft is some(paper) and family.draft is some(letter) { expect is_same(paper, letter) }
    for i, paper in home.mailed {
      expect is_same(paper, family.mailed[i].letter)
      expect family.mailed[i].sent_on == paper.mailed_on.map(sep)
      expect family.mailed[i].respond_by() == sep(paper.respond_by)
      expect family.mailed[i].corrected == paper.wrong.map(absence_at)
      expect family.mailed[i].is_flagged() == paper.is_flagged()
    }
  }
}

// Runs the morning's review in both. `before` is the trial as it was until the files were merged.
fn Trial.morning(edit self, before: Trial) {
  for edit home in @homes { home.review(@facts) }
  @record.review_letters(@office)
  printed = report.morning(@record, @office, before.record.attendance)

  expect rows_under(printed, "Missing registers") == missing_rows(@facts)
  expect rows_under(printed, "Unaccounted for").sorted() == todays_rows(@facts, @homes)
  expect rows_under(printed, "Earlier absences") == follow_up_rows(@facts, @homes)
  expect rows_under(printed, "Corrections made") == correction_rows(before.facts, @facts)

  var canceled = List<Text>(), flagged = List<(Text, Bool)>(), drafts = List<Text>()
  for home in @homes {
    for number, day in home.canceled_on {
      if day == @facts.today { canceled.push("{home.id}-{number}") }
    }

    for paper in home.mailed {
      if paper.is_flagged() { flagged.push(("{home.id}-{paper.number}", paper.stands())) }
    }

    if home.draft is some(paper) { drafts.push("{home.id}-{paper.number}") }
  }

  expect rows_under(printed, "Letters canceled").map(row => row[0]).sorted() == canceled.sorted()
  expect rows_under(printed, "Mailed letters")
      .map(row => (row[0], row[4].starts_with("still stands")))
      .sorted()
    == flagged.sorted()
  expect rows_under(printed, "Letters to mail").map(row => row[0]).sorted() == drafts
}

// Every draft prints, unless the next review would cancel one of them.
fn Trial.compare_printing(self) {
  var drafts = List<Text>(), is_stale = false
  for home in @homes {
    paper = home.draft else continue
    drafts.push("{home.id}-{paper.number}")
    var reviewed = copy home
    reviewed.review(@facts)
    if reviewed.draft != paper { is_stale = true }
  }

  if is_stale {
    expect drafts_to_print(@record, @office, []) fails Refusal { .. }
  } else {
    expect drafts_to_print(@record, @office, []).map(((id, _)) => "{id}").sorted() == drafts
  }
}

type Rows = List<List<Text>>

// The cells of one of the report's tables, which have two or more spaces between them.
fn rows_under(printed: Str, heading: Str) -> Rows {
  lines_under(printed, heading).map(
    line => line.split_text("  ").filter(cell => not cell.is_blank()).map(cell => "{cell.trim()}")
  )
}

fn labels(children: [Child]) -> Text {
  children.map(child => "{child.name} ({child.name})").join(", ")
}

fn missing_rows(facts: Facts) -> Rows {
  var rows = Rows()
  for day in facts.school_days() {
    for session in Session.all {
      if not facts.has_begun(day, session) { continue }
      for class in ["1A", "3B"] {
        children = Child.all.filter(child => facts.class(child, day) == class)
        left_out = children.filter(child => not facts.marks.has((child, day, session)))
        if left_out.is_empty() { continue }
        problem = if left_out == children {
          "not handed in"
        } else {
          "no mark for {labels(left_out)}"
        }

        rows.push(["{sep(day)} {session.name}", class, problem])
      }
    }
  }

  rows
}

fn todays_rows(facts: Facts, homes: [Home]) -> Rows {
  var rows = Rows()
  for home in homes {
    children =
      Child.all.filter(child => facts.homes[child] == home.id and facts.is_unaccounted_for(child))
    listed = slots([facts.today])
      .filter(slot => children.has(slot.0) and facts.status(slot) == :unexplained)
    if not children.is_empty() { rows.push(home_row(home, labels(children), listed)) }
  }

  rows
}

fn home_row(home: Home, children: Str, listed: [Slot]) -> List<Text> {
  (parent, phone) = if home.id == "H1" {
    ("Rosa Diaz", "555-0101")
  } else {
    ("Sam Okafor", "555-0102")
  }

  var row: List<Text> = ["{parent} ({home.id})", phone, children]
  if home.last_cell(listed) is some(cell) { row.push(cell) }
  row
}

fn follow_up_rows(facts: Facts, homes: [Home]) -> Rows {
  var rows = List<((Int, Bool), Int, List<Text>)>()
  for place, home in homes {
    listed = home.to_follow_up(facts)
    oldest = listed.map(slot => (slot.1, slot.2 == :pm)).min() else continue
    var children = List<Text>()
    for child in Child.all {
      days = listed.filter(slot => slot.0 == child).map(slot => slot.1)
      since = days.min() else continue
      children.push(
        "{labels([child])}: {days.size.with_noun("half day", "half days")} since {sep(since)}"
      )
    }

    rows.push((oldest, place, home_row(home, children.join(", "), listed)))
  }

  rows.sorted().map(row => row.2)
}

fn correction_rows(before: Facts, after: Facts) -> Rows {
  var rows = Rows()
  for slot in slots(after.school_days()) {
    (some(was), some(now)) = (before.status(slot), after.status(slot)) else continue
    if was == :unmarked or was == now { continue }
    rows.push([labels([slot.0]), "{sep(slot.1)} {slot.2.name}", "was {was.name}, now {now.name}"])
  }

  rows
}

fn play(steps: [Step]) -> Record {
  var trial = Trial {
    record: Record(sep(1)),
    office: Facts {}.office(),
    facts: Facts {},
    homes: [Home { id: "H1" }, Home { id: "H2" }],
  }

  for step in steps {
    before = copy trial
    trial.perform(step)
    if step is not :edit_files(_) | :mail_on(_, _, _) { trial.morning(before) }
    trial.record = json.decode_saved<Record>(json.encode(trial.record))
    trial.record.check_against(trial.office)
    trial.compare_record()
    trial.compare_printing()
  }

  trial.record
}

// Generated steps seldom climb far, so each run begins with some of this.
const climb: List<Step> = [
  :stay_home(:ana),
  :mail_all,
  :wait(4),
  :stay_home(:ben),
  :mail_all,
  :wait(7),
  :mail_all,
]

type Head = Int where 0 <= it <= 7

test "a family that never responds reaches the last letter" {
  expect play(climb).families["H1"].stage() == 3
}

test "the record and the report match a plain model" (head: Head, steps: List<Step>) {
  set_time_limit(120s)
  _ = play(climb[..head] + steps)
}

test "the program matches the model when families have time to explain" (
  days: Few,
  head: Head,
  steps: List<Step>,
) {
  set_time_limit(120s)
  start: List<Step> = [:edit_files(:set_time_to_explain(days))]
  _ = play(start + climb[..head] + steps)
}

// A call is refused unless there are absences, so these steps keep to what bears on one.
type PhoneStep =
  | stay_home(Child)
  | late_mark(Child, DaysAgo, Session)
  | note(Child, DaysAgo, Decision)
  | call_home(Child, was_answered: Bool)
  | void_call(Child)
  | move_house(Child)

test "the program matches the model when the office is often on the phone" (
  steps: List<PhoneStep>,
) {
  set_time_limit(120s)
  var week: List<Step> = [:stay_home(:cy), :stay_home(:ana)]
  for step in steps {
    week.push(match step {
      :stay_home(child) => :stay_home(child)
      :late_mark(child, ago, session) =>
        :registers([MarkRow { child, ago, session, mark: :marked(:absent) }])
      :note(child, ago, decision) =>
        :notes([NoteRow { child, ago, more: 0, session: none, decision }])
      :call_home(child, was_answered) => :call_home(child, was_answered)
      :void_call(child) => :void_call(child)
      :move_house(child) => :edit_files(:move_house(child))
    })
  }

  _ = play(week)
}

// These steps keep to one family's few letters, so that their dates often run into each other.
type MailStep =
  | mail_on(number: LetterNumber, DaysAgo)
  | mail_all
  | wait(Days)
  | excuse(DaysAgo)
  | tell_all

type LetterNumber = Int where 1 <= it <= 4

test "the program matches the model when mailing dates are often put right" (
  head: Head,
  steps: List<MailStep>,
) {
  set_time_limit(120s)
  var weeks = copy climb[..head]
  for step in steps {
    weeks.push(match step {
      :mail_on(number, ago) => :mail_on(:ana, number, ago)
      :mail_all => :mail_all
      :wait(days) => :wait(days)
      :excuse(ago) =>
        :notes([NoteRow { child: :ana, ago, more: 2, session: none, decision: :excused }])
      :tell_all => :tell_all
    })
  }

  _ = play(weeks)
}

test "the program matches the model whichever letter is given whichever mailing date" {
  set_time_limit(120s)
  steps: List<Step> = [:mail_on(:ana, each(1, 2, 3), each(-1..13)), :wait(0)]
  _ = play(climb[..each(1..8)] + steps)
}

// A letter cites its children in the roster's order, so its last day may be anywhere in the list.
test "mailing dates match the model for a letter about two children, even with its last day excused" {
  (first, second) = each((Child.ana, Child.ben), (Child.ben, Child.ana))
  excuse = NoteRow { child: second, ago: 0, more: 0, session: none, decision: :excused }
  _ = play([
    :edit_files(:set_letter(1, 1, 3)),
    :wait(4),
    :registers([
      MarkRow { child: first, ago: 2, session: :am, mark: :marked(:absent) },
      MarkRow { child: second, ago: 0, session: :am, mark: :marked(:absent) },
    ]),
    each(Step.wait(0), Step.mail_all),
    each(Step.wait(0), Step.notes([excuse])),
    :mail_on(:ana, 1, each(0..4)),
  ])
}

// Generated steps seldom pile up on one child's day, which is what decides a call.
test "today's list matches the model whatever comes in about a child today" {
  marks: List<Entry> = [:blank, :marked(:present), :marked(:late), :marked(:absent)]
  times: List<Time?> = [none, :morning, :late_morning, :afternoon, :late_afternoon]
  _ = play([
    :wait(1),
    each(Step.wait(0), Step.afternoon),
    :registers([
      MarkRow { child: :ana, ago: 0, session: :am, mark: each(marks) },
      MarkRow { child: :ana, ago: 0, session: :pm, mark: each(marks) },
    ]),
    :sign_ins([SignInRow { child: :ana, ago: 0, time: each(times) }]),
    :notes([
      NoteRow {
        child: :ana,
        ago: 0,
        more: 0,
        session: each(none, some(Session.am), some(Session.pm)),
        decision: each(Decision.all),
      },
    ]),
  ])
}

test "today's list matches the model whichever of today's marks is taken back" {
  _ = play([
    :wait(1),
    :afternoon,
    :registers(Session.all.map(session => MarkRow {
      child: :ana,
      ago: 0,
      session,
      mark: :marked(each(Mark.all)),
    })),
    :registers([MarkRow { child: :ana, ago: 0, session: each(Session.all), mark: :void }]),
  ])
}

// This looks for her id in the saved text, so it covers whatever part of the record has it.
test "a child can be deleted from the roster just when the record doesn't name her" (
  head: Head,
  steps: List<Step>,
) {
  set_time_limit(120s)
  var record = play(climb[..head] + steps.first_items(6))
  for attendance in [record.attendance, Attendance()] {
    record.attendance = attendance
    for child in Child.all {
      rows = pupils_csv.lines().filter(row => not row.starts_with("{child.name},"))
      var office = office_on(200)
      office.roster = Roster.parse(households_csv, rows.join("\n"))
      office.school.letters = []
      is_saved = json.encode(record).contains("\"{child.name}\"")
      expect reasons(() => record.check_against(office)).is_empty() == not is_saved
    }
  }
}

// The model's ids and reasons are all plain words.
test "any attendance that's saved reads back the same" (attendance: Attendance) {
  record = Record { updated_on: sep(2), attendance }
  expect json.decode_saved<Record>(json.encode(record)) == record
}
