// Makes the text of a cell or a setting fit to print, on paper or in a terminal.

// For text that belongs on one line. Each line break becomes a space.
pub fn on_one_line(text: Str) -> Text { cleaned(text, ' ') }

// For text that keeps its line breaks. Each becomes a line feed.
pub fn with_line_breaks(text: Str) -> Text { cleaned(text, '\n') }

fn cleaned(text: Str, line_break: Char) -> Text {
  // A report can have a million cells, and nearly all are plain.
  if text.bytes.all(byte => byte is ' '..='~') { return text }

  var output = ""
  for char in text.replace("\r\n", "\n").chars {
    if is_direction_mark(char) { continue }
    output.push_char(match char {
      '\n' | '\r' => line_break
      '\t' => ' '
      else => if char.is_unsafe_to_print() { '\u{fffd}' } else { char }
    })
  }

  output
}

fn is_direction_mark(char: Char) -> Bool {
  char is '\u{61c}' | '\u{200e}' | '\u{200f}' | '\u{202a}'..='\u{202e}' | '\u{2066}'..='\u{2069}'
}
