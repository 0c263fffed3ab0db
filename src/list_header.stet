// Finds a list's CSV header. A list that has none is plain text.
import unicode
import ./lines { Line, byte_order_mark }

// Returns the number of lines above the header. CSV begins by naming a domain column. Since a
// comment can look like that too, as #domain does, the rest has to agree.
pub fn find_header(lines: [Line]) -> Size? {
  // No row is passed over on the way.
  claim if result is some(header) {
    header < lines.size
      and every line in lines[..header] { unicode.trim(line.text.cut('#').0) == "" }
  }

  // Comments don't count here, so this is the same whichever line is the header.
  may_have_columns = lines.any(line => before_comment(line).has(','))
    or not lines.any(line => has_name(before_comment(line)))
  for at, line in lines {
    if looks_like_header(line.text) {
      // With one column, only a comment tells the formats apart. With more, CSV's rows have commas.
      rest_agrees = if line.text.has(',') {
        may_have_columns
      } else {
        not lines[at + 1..].any(later => later.text.has('#'))
      }

      if rest_agrees { return at }
    }

    if not unicode.trim(before_comment(line)).is_empty() { break }
  }

  none
}

fn before_comment(line: Line) -> Str { line.text.cut('#').0 }

fn looks_like_header(line: Str) -> Bool {
  // An export keeps its byte-order mark when comments are put above it. The CSV reader drops it
  // too.
  text = line.trim_prefix(byte_order_mark).trim_start()
  headings = text.split(',').map(column_name)
  headings.has("domain") and not text.starts_with("# ") and not headings.any(has_name)
}

// The dot in bad.example is inside a word, unlike the one in "no. of reports".
fn has_name(text: Str) -> Bool { text.words().any(word => word.trim_suffix(".").has('.')) }

// Mastodon's export puts # before each name.
pub fn column_name(heading: Str) -> Text {
  heading.trim().trim_chars("\"").trim_prefix("#").lower_ascii()
}
