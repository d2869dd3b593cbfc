// Reads the CSV files that the office keeps in a spreadsheet.
import csv
import unicode
import ./refusal { Refusal }

pub type Filled = Text where not it.is_blank(), "can't be blank"

pub type Sheet { name: Str, separator: csv.Separator, reader: csv.Reader }

// `name` is the file's name, for messages. Headings are matched whatever their case.
pub fn Sheet.new(name: Str, text: Str) -> Sheet {
  separator = csv.guess_separator(text)
  var reader = csv.named_reader(text, separator) catch e {
    fail Refusal(located(name, e.line, e.kind.message().text()))
  }

  reasons = dittos(name, separator, reader.line, reader.names)
  if not reasons.is_empty() { fail Refusal { reasons } }

  reader.rename_columns(heading => unicode.lower(heading.trim())) catch e {
    fail Refusal(located(name, e.line, e.kind.message().text()))
  }

  Sheet { name, separator, reader }
}

pub fn Sheet.has_column(self, heading: Str) -> Bool { @reader.names.has(heading) }

// Hands each row to `accept`. It carries on past a row that's refused, and then fails with all of
// them, so that a file can be put right in one go.
pub fn Sheet.each_row<Row: csv.Csv + Owned>(take self, accept: fn(Row) fails Refusal) {
  for column in csv.column_names<Row>() {
    if not @has_column(column) { fail Refusal("{@name}: there's no \"{column}\" column") }
  }

  var reasons = List<Text>()
  loop {
    has_row = @reader.next() catch e {
      // The cells that were read so far may show that a ditto mark is what broke the row.
      reasons += dittos(@name, @separator, @reader.line, @reader.row)
      reasons.push(located(@name, e.line, e.kind.message().text()))
      break
    }

    if not has_row { break }
    found = dittos(@name, @separator, @reader.line, @reader.row)
    if not found.is_empty() {
      reasons += found
      continue
    }

    if @reader.row.all(cell => cell.is_blank()) { continue }
    row = @reader.decode<Row>(csv.RecordOptions { trim_cells: true }) catch e {
      reasons.push(located(@name, e.line, "{e.column}: {e.message}"))
      continue
    }

    accept(row) catch refusal {
      for reason in refusal.reasons { reasons.push(located(@name, @reader.line, reason)) }
    }
  }

  if not reasons.is_empty() { fail Refusal { reasons } }
}

// A ditto mark (") opens a quoted cell, which swallows every row up to the next quote. That cell
// begins with what followed the mark, a separator or a line break, as a real one hardly ever does.
// Gives a reason for each such cell in a row that begins on `first_line`.
fn dittos(file: Str, separator: csv.Separator, first_line: Int, cells: [Text]) -> List<Text> {
  var reasons = List<Text>(), line = first_line
  for cell in cells {
    if not cell.has('\n') { continue }
    first = cell[cell.skip(0, " ")]
    if first == separator or first is '\r' | '\n' {
      reasons.push(located(file, line, ditto_advice))
    }

    line += cell.count("\n")
  }

  reasons
}

const ditto_advice =
  `a lone " here runs this line into the next ones. If it's a ditto mark, write the value out`

fn located(file: Str, line: Int, reason: Str) -> Text { "{file}: line {line}: {reason}" }
