// Reads the CSV files that the office keeps in a spreadsheet.
import csv
import unicode
import ./refusal { Refusal }

pub type Filled = Text where not it.is_blank(), "can't be blank"

pub type Sheet { name: Str, reader: csv.Reader }

// `name` is the file's name, for messages. Headings are matched whatever their case.
pub fn Sheet.new(name: Str, text: Str) -> Sheet {
  var reader = csv.named_reader(text, csv.guess_separator(text)) catch e {
    fail Refusal(located(name, e.line, e.kind.message().text()))
  }

  reader.rename_columns(heading => unicode.lower(heading.trim())) catch e {
    fail Refusal(located(name, e.line, e.kind.message().text()))
  }

  Sheet { name, reader }
}

pub fn Sheet.has_column(self, heading: Str) -> Bool { @reader.names.has(heading) }

// Hands each row to `accept`. It carries on past a row that's refused, and then fails with all of
// them, so that a file can be put right in one go.
pub fn Sheet.each_row<Row: csv.Csv + Owned>(take self, accept: fn(Row) fails Refusal) {
  for column in csv.column_names<Row>() {
    if not @has_column(column) { fail Refusal("{@name}: there's no \"{column}\" column") }
  }

  var reasons = List<Text>()
  loop {
    has_row = @reader.next() catch e {
      reasons.push(located(@name, e.line, e.kind.message().text()))
      break
    }

    if not has_row { break }
    if @reader.row.all(cell => cell.is_blank()) { continue }
    row = @reader.decode<Row>(csv.RecordOptions { trim_cells: true }) catch e {
      reasons.push(located(@name, e.line, "{e.column}: {e.message}"))
      continue
    }

    accept(row) catch refusal {
      for reason in refusal.reasons { reasons.push(located(@name, @reader.line, reason)) }
    }
  }

  if not reasons.is_empty() { fail Refusal { reasons } }
}

fn located(file: Str, line: Int, reason: Str) -> Text { "{file}: line {line}: {reason}" }
