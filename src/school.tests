import ./samples { days, reasons, school_json }

fn refused(good: Str, bad: Str) -> List<Text> {
  reasons(() => { _ = School.parse(school_json.replace(good, bad)) })
}

test "the settings are read" {
  school = School.parse(school_json)
  expect school.calendar.closed == [days(13, 16)]
  expect school.letters.map(notice => Int(notice.half_days)) == [2, 4, 6]
}

test "a setting that's misspelled, out of range or out of order is refused" {
  expect refused(`"half_days": 6`, `"half_days": 3`)
    == ["school.json: letter 3 takes fewer half days than the one before it"]
  expect refused("closed", "close")
    == [`school.json: "calendar": line 5: close isn't allowed here. Did you mean closed?`]
  expect refused(`"window_days": 10`, `"window_days": 0`)
    == [`school.json: "window_days": must be at least 1`]
  expect refused("2024-12-20", "2023-12-20")
    == [`school.json: "calendar.year": ends before it begins`]
}
