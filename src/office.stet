// What every command works from, apart from the saved record.
import time { Date, TimeOfDay }
import ./calendar { Session }
import ./roster { Roster }
import ./school { School }

pub data Office { school: School, roster: Roster, today: Date, time: TimeOfDay }

// The half of today that has been reached.
pub fn Office.session(self) -> Session { @school.session_at(@time) }
