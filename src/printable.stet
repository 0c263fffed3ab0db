// A stranger's text, made safe for one line of a terminal or of the printed shortlist.
import printf
import unicode

pub type Printable { pub readonly text: Text }
  claim is_safe(@text)

// There's no control character, line break or mark that changes the direction of text. The same is
// said of the bytes, which are what a terminal gets.
pub spec fn is_safe(text: Str) -> Bool {
  (every char in text.chars { not char.is_unsafe_to_print() })
    and every byte in text.bytes { byte >= ' ' and byte != 127 }
}

// Turns each run of spaces and line breaks into one space, and replaces any other unsafe character.
pub fn Printable.of(text: Str) -> Printable {
  Printable { text: printf.replace_control_chars(unicode.words(text).join(" ")) }
}

// Changes only what's unsafe. Each tab or line break becomes one space.
pub fn Printable.as_written(text: Str) -> Printable {
  var spaced = ""
  for char in text.replace("\r\n", "\n").chars {
    spaced.push_char(if char.is_space() and char.is_unsafe_to_print() { ' ' } else { char })
  }

  Printable { text: printf.replace_control_chars(spaced) }
}

fn cleaned(text: Str) -> Text { Printable.of(text).text }

test cleaned {
  "spam, 差別 😀"             => "spam, 差別 😀"
  " a\r\n\tb\u{2028}c\u{85} " => "a b c"
  "\x1b[2J\x07\x7f"           => "\u{fffd}[2J\u{fffd}\u{fffd}"
  "\u{9b}2J\u{202e}"          => "\u{fffd}2J\u{fffd}"
}

fn kept(text: Str) -> Text { Printable.as_written(text).text }

test kept {
  "a  b\u{a0}c\u{3000}差別 👩\u{200d}💻" => "a  b\u{a0}c\u{3000}差別 👩\u{200d}💻"
  "a\r\nb\n\nc\td\re\u{2028}f\u{85}g"    => "a b  c d e f g"
  "\x1b[2J  \x07\x7f"                    => "\u{fffd}[2J  \u{fffd}\u{fffd}"
  "\u{9b}2J\u{202e}"                     => "\u{fffd}2J\u{fffd}"
}

test "every safe character is kept as it was written" (text: Text) {
  var safe = ""
  for char in text.chars {
    if not char.is_unsafe_to_print() { safe.push_char(char) }
  }

  expect kept(safe) == safe
}
