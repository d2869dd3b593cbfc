// The school year: which days are school days, and the two halves of each.
import json { Json }
import time { Date }

pub table Session | label: Str {
  am              | "morning"
  pm              | "afternoon"
}

pub data HalfDay { date: Date, session: Session }

pub HalfDay is Shown {
  fn text(self) -> Text { "{@date} {@session.name}" }
}

pub HalfDay is FromText {
  fn read(text: Str) -> HalfDay? {
    (date, session) = text.cut(' ')
    HalfDay { date: try Date.parse(date), session: try Session.from_name(try session) }
  }
}

// A run of dates, which includes both of its ends.
pub data Span { from: Date, to: Date } where from <= to, "ends before it begins"

pub fn Span.between(from: Date, to: Date) -> Span? {
  if from <= to { Span { from, to } } else { none }
}

pub fn Span.has(self, date: Date) -> Bool { @from <= date <= @to }

pub fn Span.overlaps(self, other: Span) -> Bool { @from <= other.to and other.from <= @to }

pub data Calendar { year: Span, closed: List<Span> = [] }
pub Calendar is Json

pub fn Calendar.is_school_day(self, date: Date) -> Bool {
  @year.has(date) and date.weekday() <= 5 and not @closed.any(closure => closure.has(date))
}

// Every half day of school from the start of the year to the end of `last`, in order.
pub fn Calendar.half_days_through(self, last: Date) -> List<HalfDay> {
  var half_days = List<HalfDay>()
  for date in @year.from.through(min(last, @year.to)) {
    if not @is_school_day(date) { continue }
    for session in Session.all { half_days.push(HalfDay { date, session }) }
  }

  half_days
}

// The first day of the rolling window that holds the last `days` school days, counting today.
pub fn Calendar.window_start(self, today: Date, days: Size) -> Date {
  school_days = @year.from.through(min(today, @year.to)).filter(date => @is_school_day(date))
  school_days.last_items(days).first() else @year.from
}
