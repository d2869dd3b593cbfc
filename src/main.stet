// The command line. Each command returns what to print, and it's printed once any change is saved.
import cli
import io
import system
import time { Date, TimeOfDay }
import zone { LocalTime }
import ./call { Outcome }
import ./folder
import ./inbox
import ./letter { LetterId }
import ./mailing
import ./office { Office }
import ./print_run
import ./refusal { Refusal }
import ./report
import ./wording

// No command writes a file, other than by the one function that locks and saves the record.
claim never uses files except [files.read, folder.change_record]

// No command prints a letter over an excused day or one that there's still time to explain, about
// another household's child, or before the previous one was mailed and its response period ended.
claim before wording.page(letter, household, office) {
  last folder.read_record returned record
    and print_run.may_print(record, household.id, letter, office)
}

// Turns class registers, late sign-ins and notes from home into calls and letters.
data Options {
  dir: cli.File?,  // the school's folder, if it isn't the current one
  today: Date?,    // an earlier date to work as of, when catching up
  command: Command,
}

type Command =
  | morning(files: List<cli.File>)  // merge registers, sign-ins and notes, and say what to do
  // record a call as reached or unanswered, or void the last
  | called(household: Text, outcome: Called)
  | print(letters: List<LetterId>)  // print these unsent letters, or all of them, a page each
  | sent(letters: LetterIds, Sent)  // record that letters were mailed today, or --on a date
  | told(letters: LetterIds)        // record that families were told of their letters' corrections
  | household(id: Text)             // show a household's stage, letters and calls
  | pupil(id: Text)                 // show the status of each of a pupil's half days

type LetterIds = List<LetterId> where it.size > 0

data Sent {
  on: Date?,  // the day that they really went out, even if another is recorded
}

Sent is cli.Cli { on as "--on DATE" }

table Called | outcome: Outcome? {
  reached    | :reached
  unanswered | :unanswered
  void       | none
}

Options is cli.Cli {
  dir as "--dir FOLDER", today as "--today DATE", command as "COMMAND"
}

const end_of_day = TimeOfDay { hour: 23, minute: 59, second: 59, ms: 999 }

// An earlier date is over. One still to come could end a response period early, so it's refused.
fn working_time(chosen: Date?) -> LocalTime {
  now = zone.local(system.time_zone()).to_local(Clock.now())
  date = chosen else now.date
  if date > now.date { fail Refusal("--today {date} is in the future") }
  if date == now.date { now } else { LocalTime { date, time: end_of_day } }
}

fn morning(dir: Path, office: Office, files: [cli.File]) -> Text {
  incoming = files.map(file => inbox.File { name: file.text(), text: io.read_text(file.path()) })
  folder.change_record(dir, office, (edit record) => {
    before = copy record.attendance
    inbox.merge(edit record.attendance, office, incoming)
    record.review_letters(office)
    report.morning(record, office, before)
  })
}

fn called(dir: Path, office: Office, household: Str, word: Called) -> Text {
  folder.change_record(dir, office, (edit record) => {
    outcome =
      word.outcome else return report.took_back(household, record.void_call(household, office))
    record.add_call(household, outcome, office)
    report.called(household, outcome, office)
  })
}

const page_break = "\u{c}"

fn print(dir: Path, office: Office, ids: [LetterId]) -> Text {
  print_run.drafts_to_print(folder.read_record(dir, office), office, ids)
    .map(((id, letter)) => wording.page(letter, office.roster.household(id.household), office))
    .join(page_break)
}

fn sent(dir: Path, office: Office, ids: [LetterId], on: Date?) -> Text {
  folder.change_record(dir, office, (edit record) => {
    var output = "", reasons = List<Text>()
    for id in ids {
      mailed = mailing.mark_sent(edit record, id, office, on) catch refusal {
        // Plain `sent` stops at the first letter that's refused, while --on names them all.
        if on is none { fail refusal }
        reasons += refusal.reasons
        continue
      }

      output += report.sent(id, mailed)
    }

    if not reasons.is_empty() { fail Refusal { reasons } }
    output
  })
}

fn told(dir: Path, office: Office, ids: [LetterId]) -> Text {
  folder.change_record(dir, office, (edit record) => {
    for id in ids { record.mark_told(id) }
    ids.map(id => report.told(id)).join("")
  })
}

fn run(options: Options) -> Text {
  dir: Path = options.dir?.path() else "."
  office = folder.read_office(dir, working_time(options.today))
  match options.command {
    :morning(files) => morning(dir, office, files)
    :called(household, word) => called(dir, office, household, word)
    :print(ids) => print(dir, office, ids)
    :sent(ids, Sent { on }) => sent(dir, office, ids, on)
    :told(ids) => told(dir, office, ids)
    :household(id) =>
      report.letters_and_calls(folder.read_record(dir, office), office, office.roster.household(id))
    :pupil(id) => report.history(folder.read_record(dir, office), office, office.roster.pupil(id))
  }
}

fn complain(exit_code: u8, reasons: [Text]) -> u8 {
  for reason in reasons { Log.line("absences: {system.unquoted_line(reason)}") }
  exit_code
}

fn main() -> u8 {
  options = cli.read<Options>("absences", reject_repeats: true) catch e { return cli.report(e) }
  output = run(options) catch e {
    return match e {
      Refusal(refusal) => complain(1, refusal.reasons)
      io.Error(error) => complain(2, ["{error}"])
      zone.UnknownZone(error) => complain(2, ["{error}"])
    }
  }

  io.write_stdout(output) catch e {
    return complain(3, ["the work was done, but its output was lost: {e}"])
  }

  0
}
