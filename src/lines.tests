const breaks = ["\r\n", "\n", "\r", "\x0b", "\x0c", "\u{85}", "\u{2028}", "\u{2029}"]

// The last two share bytes with a line break, and aren't one.
const pieces = ["a", " ", "\u{feff}", "\u{a9}", "\u{2026}"]

test "the lines are those of the text with each line break made LF" (choices: List<u8>) {
  all = breaks[..] + pieces[..]
  text = choices.map(choice => all[choice % all.size]).join("")
  var plain = Text(text.trim_prefix("\u{feff}"))
  for line_break in breaks { plain = plain.replace(line_break, "\n") }

  // `lines` drops a second byte-order mark.
  expect lines_of(text).map(line => line.text) == plain.lines()
}

test "a line knows the rest of the file, as it was written" {
  expect lines_of("\u{feff}a\r\n\u{2028}b\r").map(line => line.onward)
    == ["a\r\n\u{2028}b\r", "\u{2028}b\r", "b\r"]
}
