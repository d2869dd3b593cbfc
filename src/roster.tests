import ./samples { households_csv, pupils_csv, reasons, sep }

fn refused(households: Str, pupils: Str) -> List<Text> {
  reasons(() => { _ = Roster.parse(households, pupils) })
}

test "a pupil is in one class at a time, and in none before joining or after leaving" {
  roster = Roster.parse(households_csv, pupils_csv)
  dev = roster.pupil("dev")
  expect dev.class_on(sep(3)) is none and dev.class_on(sep(21)) is none
  expect dev.class_on(sep(4)) == "1A" and dev.class_on(sep(8)) == "1A"
  expect dev.class_on(sep(9)) == "3B" and dev.class_on(sep(20)) == "3B"
  expect roster.pupil("ana").class_on(sep(200)) == "1A"
}

test "a spreadsheet's export is read, with its mark, capitals, blank rows and extra columns" {
  roster = Roster.parse(
    "\u{feff}Name; Household ;Phone;Address;Email\r\n Zoë Ng ;H1;1;2 Elm St;z@x\r\n;;;;\r\n",
    "pupil,name,household,class,from,to\n",
  )
  expect roster.households.values()
    == [Household { id: "H1", name: "Zoë Ng", phone: "1", address: "2 Elm St" }]
}

test "every bad row is reported" {
  rows = """
    eve,Eve,H9,1A,,
    ana,Ann Other,H1,1A,,
    dev,Dev Park,H3,1A,2024-09-20,
    fay,Fay,H1,1A,2024-09-09,2024-09-08
    gus,Gus,H1,,,
    """
  expect refused(households_csv, "{pupils_csv}\n{rows}") == [
    "pupils.csv: line 7: household H9 isn't in households.csv",
    "pupils.csv: line 8: pupil ana is already listed with another name or household",
    "pupils.csv: line 9: pupil dev is already enrolled on some of these dates",
    "pupils.csv: line 10: the enrollment ends before it begins",
    "pupils.csv: line 11: class: can't be blank",
  ]
}

test "a repeated household, a missing column and a broken row are refused" {
  expect refused("{households_csv}\nH2,Again,,", pupils_csv)
    == ["households.csv: line 6: household H2 is listed twice"]
  expect refused("", pupils_csv) == ["households.csv: there's no \"household\" column"]
  expect refused("{households_csv}\nH4,Short", pupils_csv)
    == ["households.csv: line 6: a row has a different number of cells than the header"]
}
