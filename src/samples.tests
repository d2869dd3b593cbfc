// Values that the tests share. September 2, 2024 is a Monday.
import time { Date }
import ./calendar { HalfDay, Span }

pub fn date(text: Str) -> Date { Date.parse(text) else panic("a test's date is valid") }

// A day of September 2024. Numbers past 30 run on into the months after it.
pub fn sep(day: Int) -> Date {
  date("2024-08-31").plus_days(day) else panic("a test's date is valid")
}

pub fn days(from: Int, to: Int) -> Span { Span { from: sep(from), to: sep(to) } }
pub fn am(day: Int) -> HalfDay { HalfDay { date: sep(day), session: :am } }
pub fn pm(day: Int) -> HalfDay { HalfDay { date: sep(day), session: :pm } }
