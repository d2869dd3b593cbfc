// What every command works from, apart from the saved record.
import time { Date }
import ./calendar { Session }
import ./roster { Roster }
import ./school { School }

pub data Office {
  school: School,
  roster: Roster,
  today: Date,
  session: Session,  // the half of today that has been reached
}
