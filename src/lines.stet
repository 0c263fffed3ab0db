// Splits a list's file into lines.
import unicode

// `onward` is the rest of the file from the start of this line, with its line breaks as they were.
pub data Line { text: Str, onward: Str }

// Some programs begin each file that they save with this.
pub const byte_order_mark = "\u{feff}"

pub fn lines_of(contents: Str) -> List<Line> {
  // There are two marks if a program took the first for text, and then saved the file with its own.
  text = contents.trim_prefix(byte_order_mark).trim_prefix(byte_order_mark)
  var lines = List<Line>(), start = 0
  for (at, char) in unicode.char_indices(text) {
    if not is_line_break(char) { continue }
    ends_cr_lf = char == '\n' and text[..at].ends_with("\r")
    if not ends_cr_lf {
      lines.push(Line { text: text[start..at], onward: text[start..] })
    }

    start = at + char.utf8_size()
  }

  if start < text.size {
    lines.push(Line { text: text[start..], onward: text[start..] })
  }

  lines
}

// A reason runs to the end of its line, so a line break that was missed would hide the next row.
// These are all of Unicode's.
fn is_line_break(char: Char) -> Bool {
  char is '\n' | '\x0b' | '\x0c' | '\r' | '\u{85}' | '\u{2028}' | '\u{2029}'
}
