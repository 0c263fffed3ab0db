// A stranger's text, made safe for one line of a terminal or of the printed shortlist.
import printf
import unicode

pub type Printable { pub readonly text: Text }
  claim is_safe(@text)

// There's no control character, line break or mark that changes the direction of text. The same is
// said of the bytes, which are what a terminal gets.
pub spec fn is_safe(text: Str) -> Bool {
  (every char in text.chars { not char.is_unsafe_to_print() })
    and every byte in text.bytes { byte >= ' ' and byte != 127 }
}

// Turns each run of spaces and line breaks into one space, and replaces any other unsafe character.
pub fn Printable.of(text: Str) -> Printable {
  Printable { text: printf.replace_control_chars(unicode.words(text).join(" ")) }
}

fn cleaned(text: Str) -> Text { Printable.of(text).text }

test cleaned {
  "spam, 差別 😀"             => "spam, 差別 😀"
  " a\r\n\tb\u{2028}c\u{85} " => "a b c"
  "\x1b[2J\x07\x7f"           => "\u{fffd}[2J\u{fffd}\u{fffd}"
  "\u{9b}2J\u{202e}"          => "\u{fffd}2J\u{fffd}"
}
