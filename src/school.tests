import ./samples { days, reasons, school_json, school_json_with }

fn refused(good: Str, bad: Str) -> List<Text> {
  reasons(() => { _ = School.parse(school_json.replace(good, bad)) })
}

test "the settings are read" {
  school = School.parse(school_json)
  expect school.calendar.closed == [days(13, 16)]
  expect school.letters.map(notice => Int(notice.half_days)) == [2, 4, 6]
}

test "a setting that's misspelled, out of range or out of order is refused" {
  expect refused(`"half_days": 6`, `"half_days": 3`)
    == ["school.json: letter 3 takes fewer half days than the one before it"]
  expect refused("closed", "close")
    == [`school.json: "calendar": line 5: close isn't allowed here. Did you mean closed?`]
  expect refused(`"window_days": 10`, `"window_days": 0`)
    == [`school.json: "window_days": must be at least 1`]
  expect refused("2024-12-20", "2023-12-20")
    == [`school.json: "calendar.year": ends before it begins`]
}

test "the time to explain is a whole number of days under the window's, or 0 if it's left out" {
  expect School.parse(school_json).explain_days == 0
  expect School.parse(school_json_with("9")).explain_days == 9
  expect reasons(() => { _ = School.parse(school_json_with(each("10", "11"))) })
    == ["school.json: explain_days must be less than window_days"]
  expect School.parse(school_json_with(each("-1", "1.5", `"2"`))) fails Refusal { .. }
}
