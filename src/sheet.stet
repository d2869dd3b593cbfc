// Reads the CSV files that the office keeps in a spreadsheet.
import csv
import unicode
import ./refusal { Refusal }

pub type Filled = Text where not it.is_blank(), "can't be blank"

pub type Sheet { name: Str, separator: csv.Separator, reader: csv.Reader }

// `name` is the file's name, for messages. Headings are matched whatever their case.
pub fn Sheet.new(name: Str, text: Str) -> Sheet {
  separator = separator_of(text)
  var reader = csv.named_reader(text, separator) catch e {
    fail Refusal(located(name, e.line, e.kind.message().text()))
  }

  dittos = ditto_lines(reader.names, separator, reader.line)
  if not dittos.is_empty() {
    fail Refusal { reasons: dittos.map(line => ditto_at(name, line)) }
  }

  reader.rename_columns(heading => unicode.lower(heading.trim())) catch e {
    fail Refusal(located(name, e.line, e.kind.message().text()))
  }

  Sheet { name, separator, reader }
}

// Cells of several lines can mislead the guess, so it only stands if it splits the headings.
fn separator_of(text: Str) -> csv.Separator {
  guess = csv.guess_separator(text)
  candidates: List<csv.Separator> = [guess, ',', ';', '\t', '|']
  for separator in candidates {
    var reader = csv.reader(text, separator)
    has_row = reader.next() catch _ { continue }
    if has_row and reader.row.size > 1 { return separator }
  }

  guess
}

pub fn Sheet.has_column(self, heading: Str) -> Bool { @reader.names.has(heading) }

// Hands each row to `accept`. It carries on past a row that's refused, and then fails with all of
// them, so that a file can be put right in one go.
pub fn Sheet.each_row<Row: csv.Csv + Owned>(take self, accept: fn(Row) fails Refusal) {
  for column in csv.column_names<Row>() {
    if not @has_column(column) { fail Refusal("{@name}: there's no \"{column}\" column") }
  }

  var reasons = List<Text>()
  loop {
    has_row = @reader.next() catch e {
      // The cells that were read so far may show that a ditto mark is what broke the row. Those
      // after a quote that isn't closed are left over from the row before.
      for line in ditto_lines(@reader.row, @separator, @reader.line) {
        if e.kind != :unclosed_quote or line < e.line { reasons.push(ditto_at(@name, line)) }
      }

      reasons.push(located(@name, e.line, e.kind.message().text()))
      break
    }

    if not has_row { break }
    dittos = ditto_lines(@reader.row, @separator, @reader.line)
    if not dittos.is_empty() {
      reasons += dittos.map(line => ditto_at(@name, line))
      continue
    }

    if @reader.row.all(cell => cell.is_blank()) { continue }
    row = @reader.decode<Row>(csv.RecordOptions { trim_cells: true }) catch e {
      reasons.push(located(@name, e.line, "{e.column}: {e.message}"))
      continue
    }

    accept(row) catch refusal {
      for reason in refusal.reasons { reasons.push(located(@name, @reader.line, reason)) }
    }
  }

  if not reasons.is_empty() { fail Refusal { reasons } }
}

// A ditto mark (") opens a quoted cell, which swallows every row up to the next quote. That cell
// begins with what followed the mark, a separator or a line break, as a real one hardly ever does.
// Gives the line where each such cell begins, in a row that begins on `first_line`.
fn ditto_lines(cells: [Text], separator: csv.Separator, first_line: Int) -> List<Int> {
  var lines = List<Int>(), line = first_line
  for cell in cells {
    if not cell.has('\n') { continue }
    first = cell[cell.skip(0, " ")]
    if first == separator or first is '\r' | '\n' { lines.push(line) }
    line += cell.count("\n")
  }

  lines
}

fn ditto_at(file: Str, line: Int) -> Text {
  advice =
    `a lone " here runs this line into the next ones. If it's a ditto mark, write the value out`
  located(file, line, advice)
}

fn located(file: Str, line: Int, reason: Str) -> Text { "{file}: line {line}: {reason}" }
