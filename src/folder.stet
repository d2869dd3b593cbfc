// The school's folder: three files that the office writes, and the record that this program keeps.
import io
import json
import zone { LocalTime }
import ./office { Office }
import ./record { Record }
import ./refusal { Refusal }
import ./roster { Roster }
import ./school { School }

pub fn read_office(dir: Path, now: LocalTime) -> Office {
  school = School.parse(io.read_text("{dir}/school.json"))
  roster = Roster.parse(io.read_text("{dir}/households.csv"), io.read_text("{dir}/pupils.csv"))
  Office { today: now.date, time: now.time, school, roster }
}

pub fn read_record(dir: Path, office: Office) -> Record {
  claim if succeeds { result.fits(office) }

  // A record that's unreadable or damaged is never taken for a new one, which would be saved over
  // it.
  claim if succeeds {
    json.decode_saved returned _ or io.read failed io.Error { reason: :missing, .. }
  }

  saved = io.read("{dir}/record.json") catch io.Error { reason: :missing, .. } {
    return Record(office.today)
  }

  record = json.decode_saved<Record>(saved) catch e { fail Refusal("record.json is damaged: {e}") }
  record.check_against(office)
  record
}

// The one way that the record is saved. Other runs wait meanwhile, and nothing is saved if `change`
// fails. Returns what `change` has to tell the user.
pub fn change_record<E>(
  dir: Path,
  office: Office,
  change: fn(edit Record) -> Text fails E,
) -> Text {
  // The record isn't read until the lock is taken, and success means that it was saved, in one go.
  claim before read_record(_, _) { io.lock returned _ }
  claim before io.save(_, _) { read_record returned _ }
  claim io.save.calls.size <= 1
  claim if succeeds { io.save returned _ }

  _lock = io.lock("{dir}/")
  var record = read_record(dir, office)
  output = change(edit record)
  record.updated_on = office.today
  io.save("{dir}/record.json", json.encode(record))
  output
}
