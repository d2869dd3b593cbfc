import ./samples { am, date, days, pm, sep }

fn september() -> Calendar {
  Calendar { year: days(3, 27), closed: [days(5, 5), days(16, 20)] }
}

test "weekends, closures and days outside the year aren't school days" {
  open = sep(1).through(sep(30)).filter(day => september().is_school_day(day))
  expect open.map(day => Int(day.day)) == [3, 4, 6, 9, 10, 11, 12, 13, 23, 24, 25, 26, 27]
}

test "each school day has a morning and an afternoon" {
  expect september().half_days_through(sep(8)) == [am(3), pm(3), am(4), pm(4), am(6), pm(6)]
  expect september().half_days_through(sep(1)).is_empty()
  expect september().half_days_through(date("9999-12-31")).size == 26
}

test "the next school day is past any weekend or closure, and within the year" {
  expect september().school_day_from(sep(13)) == sep(13)
  expect september().school_day_from(sep(14)) == sep(23)
  expect september().school_day_from(sep(1)) == sep(3)
  expect september().school_day_from(sep(28)) is none
  expect Calendar { year: days(3, 27), closed: [days(23, 27)] }.school_day_from(sep(21)) is none
}

test "the window counts school days, and today is one of them" {
  expect september().window_start(sep(24), 1) == sep(24)
  expect september().window_start(sep(24), 3) == sep(13)
  expect september().window_start(sep(22), 2) == sep(12)
  expect september().window_start(sep(4), 30) == sep(3)
  expect september().window_start(sep(1), 30) == sep(3)
  expect september().window_start(date("9999-12-31"), 2) == sep(26)
}

test "a half day reads back from its text" (half_day: HalfDay) {
  expect HalfDay.read("{half_day}") == half_day
}

test "spans that share just one day overlap" {
  expect days(2, 4).overlaps(days(4, 6)) and days(4, 6).overlaps(days(2, 4))
  expect not days(2, 3).overlaps(days(4, 6))
  expect Span.between(sep(3), sep(2)) is none
}
