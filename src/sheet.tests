import ./samples { ditto_reason, reasons }

data Row { a: Text, b: Text, c: Text }
Row is csv.Csv

fn rows_in(text: Str) -> List<Row> {
  var rows = List<Row>()
  Sheet("in.csv", text).each_row<Row>(row => rows.push(row))
  rows
}

// What a person means by a cell, and how it's written in a file of commas and line feeds.
table Cell        | value: Str   | written: Str {
  word            | "flu"        | "flu"
  blank           | ""           | ""
  with_separator  | "flu, bad"   | `"flu, bad"`
  separator_first | ", Jr"       | `", Jr"`
  with_quotes     | `"flu"`      | `"""flu"""`
  two_lines       | "Elm,\nTown" | "\" Elm,\nTown\""
}

type Column = Size where it < 3

// A ditto mark takes the place of one of the cells.
data Typed { cells: [Cell; 3], ditto: Column? }

test "every row of a file is read as it was meant, or the first ditto mark's line is refused" (
  typed: List<Typed>,
) {
  separator = each(",", ";", "\t", "|")
  line_end = each("\n", "\r\n")

  var text = "a,b,c\n", meant = List<Row>(), ditto_lines = List<Int>()
  for row in typed {
    for column, cell in row.cells {
      if row.ditto == column { ditto_lines.push(text.count("\n") + 1) }
      text += if row.ditto == column { `"` } else { cell.written }
      text += if column < 2 { "," } else { "\n" }
    }

    values = row.cells.map(cell => cell.value.replace(",", separator).replace("\n", line_end))
    if row.cells.any(cell => cell != :blank) {
      meant.push(Row { a: values[0].trim(), b: values[1].trim(), c: values[2].trim() })
    }
  }

  file = text.replace(",", separator).replace("\n", line_end)
  if ditto_lines.first() is some(line) {
    expect reasons(() => { _ = rows_in(file) }).first() is some(reason)
      and reason.starts_with("in.csv: line {line}: ")
  } else {
    expect rows_in(file) == meant
  }
}

test "a ditto mark is refused in the headings, before spaces, and in a row that looks blank" {
  (text, line) = each(
    ("\na,b,c,\"\n1,2,3,\"\n4,5,6,\n", 2),
    ("a,b,c\n1,2,\"  \n4,5,\"\n", 2),
    ("a,b,c\n\"1\n1\",\" ,3\n4,\",6\n", 3),
    ("a,b,c\n,,\"\n\"\n", 2),
  )
  expect reasons(() => { _ = rows_in(text) }) == ["in.csv: line {line}: {ditto_reason}"]
}

test "a cell of several lines may begin with another file's separator" {
  expect rows_in("a;b;c\n1;2;\",\n3\"\n") == [Row { a: "1", b: "2", c: ",\n3" }]
}

test "what's in a quoted cell doesn't decide the file's separator" {
  separators = [",", ";", "\t", "|"]
  (separator, other) = (each(separators), each(separators))
  value = "x" + "{other}\n{other}z".repeat(each(1..5))
  count = each(1..4)
  headings = ["a", "b", "c"].map(name => "\"{name}\"").join(separator)
  row = ["1", "\"{value}\"", "\"{value}\""].join(separator) + "\n"
  text = "{each(headings, headings.replace(`"`, ""))}\n{row.repeat(count)}"
  expect rows_in(text) == List.filled(count, Row { a: "1", b: value, c: value })
}

test "each pair of ditto marks is reported once, along with the file's other mistakes" {
  expect reasons(() => {
    _ = rows_in("a,b,c\n1,2,\"\n1,2,\"\n1,2,\"\n1,2,\"\nx\"y,2,3\n")
  })
    == [
      "in.csv: line 2: {ditto_reason}",
      "in.csv: line 4: {ditto_reason}",
      "in.csv: line 6: an unquoted cell contains a quote",
    ]
}

test "a quote that isn't closed neither hides a ditto mark nor repeats it" {
  (text, line) = each(("a,b,c\n1,2,\"\n1,2,\"\n\"x,2,3\n", 4), ("a,b,c\n1,\",3\n1,\",\"\n", 3))
  expect reasons(() => { _ = rows_in(text) })
    == ["in.csv: line 2: {ditto_reason}", "in.csv: line {line}: a quote isn't closed"]
}
