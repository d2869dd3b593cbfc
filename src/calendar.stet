// The school year: which days are school days, and the two halves of each.
import json { Json }
import time { Date }

pub table Session | label: Str {
  am              | "morning"
  pm              | "afternoon"
}

pub data HalfDay { date: Date, session: Session }

// An earlier half day has a lower rank.
pub fn HalfDay.rank(self) -> Int { 2 * @date.day_number() + Int(@session) }

pub HalfDay is Shown {
  fn text(self) -> Text { "{@date} {@session.name}" }
}

pub HalfDay is FromText {
  fn read(text: Str) -> HalfDay? {
    (date, session) = text.cut(' ')
    HalfDay { date: try Date.parse(date), session: try Session.from_name(try session) }
  }
}

// A run of dates, which includes both of its ends.
pub data Span { from: Date, to: Date } where from <= to, "ends before it begins"

pub fn Span.between(from: Date, to: Date) -> Span? {
  if from <= to { Span { from, to } } else { none }
}

pub fn Span.has(self, date: Date) -> Bool { @from <= date <= @to }

pub fn Span.overlaps(self, other: Span) -> Bool { @from <= other.to and other.from <= @to }

pub data Calendar { year: Span, closed: List<Span> = [] }
pub Calendar is Json

pub fn Calendar.is_school_day(self, date: Date) -> Bool {
  // It's a Monday to Friday of the year, and a span includes both of its ends.
  claim result
    == (@year.from <= date <= @year.to
      and date.weekday() is not 6 | 7
      and every closure in @closed { date < closure.from or closure.to < date })

  @year.has(date) and date.weekday() <= 5 and not @closed.any(closure => closure.has(date))
}

// The first school day that isn't before `date`, if the year has one.
pub fn Calendar.school_day_from(self, date: Date) -> Date? {
  claim if result is some(found) { found >= date and @is_school_day(found) }
  claim every other: Date {
    if other >= date and @is_school_day(other) { result is some(found) and found <= other }
  }

  max(date, @year.from).through(@year.to).first_where(day => @is_school_day(day))
}

// Every half day of school from the start of the year to the end of `last`, in order.
pub fn Calendar.half_days_through(self, last: Date) -> List<HalfDay> {
  claim every half_day: HalfDay {
    result.has(half_day) == (@is_school_day(half_day.date) and half_day.date <= last)
  }

  var half_days = List<HalfDay>()
  dates = @year.from.through(min(last, @year.to))
  for at, date in dates {
    invariant every half_day: HalfDay {
      half_days.has(half_day) == (@is_school_day(half_day.date) and dates[..at].has(half_day.date))
    }

    if not @is_school_day(date) { continue }
    half_days.push(HalfDay { date, session: :am })
    half_days.push(HalfDay { date, session: :pm })
  }

  half_days
}

// How many school days have come after `date`, counting today.
pub spec fn Calendar.school_days_after(self, date: Date, today: Date) -> Int {
  @year.from.through(min(today, @year.to))
    .filter(day => @is_school_day(day))
    .count(day => day > date)
}

// The first day of the rolling window that holds the last `days` school days, counting today.
pub fn Calendar.window_start(self, today: Date, days: Size) -> Date {
  // The window is never longer than the school says, and is only shorter as the year begins.
  spec so_far = @year.from.through(min(today, @year.to)).filter(date => @is_school_day(date))
  claim if days > 0 {
    so_far.count(date => date >= result) == min(days, so_far.size)
  }

  claim every date: Date {
    if days > 0 and @is_school_day(date) and date <= today {
      (date >= result) == (@school_days_after(date, today) < days)
    }
  }

  school_days = @year.from.through(min(today, @year.to)).filter(date => @is_school_day(date))
  prove is_rising(school_days)
  if days > 0 and school_days.size > 0 {
    proof count_from(school_days, max(school_days.size - days, 0))
    prove every date in school_days {
      (date >= school_days[max(school_days.size - days, 0)])
        == (@school_days_after(date, today) < days)
    } by {
      count_from(school_days, school_days.find(date) else 0)
    }
  }

  school_days.last_items(days).first() else @year.from
}

spec fn is_rising(dates: [Date]) -> Bool {
  every j in 0..dates.size {
    every i in 0..j { dates[i] < dates[j] }
  }
}

proof fn count_from(dates: [Date], at: Int) {
  require is_rising(dates), 0 <= at < dates.size
  claim dates.count(date => date >= dates[at]) == dates.size - at
  claim dates.count(date => date > dates[at]) == dates.size - at - 1
}
