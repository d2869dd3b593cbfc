// What every command works from, apart from the saved record.
import time { Date }
import ./roster { Roster }
import ./school { School }

pub data Office { school: School, roster: Roster, today: Date }
