// Reads the rows of a list, from CSV or from plain text.
import csv
import unicode
import ./hidden { HiddenName }
import ./listing { Listing }
import ./note
import ./verdict { Verdict, is_spelling_of, unmarked, verdict_on }

// A row of either format. Its verdict is the domain that it blocks, or the cause for skipping it.
pub type Row {
  pub readonly line: Size,
  pub readonly name: Text,
  pub readonly listing: Listing,
  pub readonly verdict: Verdict,
}
  // A row blocks exactly the domain that it names, or is skipped.
  claim if @verdict is :block(blocked) { is_spelling_of(@name, blocked) }

pub fn Row.hidden_name(self) -> HiddenName? {
  if @verdict is :skip(:partly_hidden) { HiddenName.parse(unmarked(@name)) } else { none }
}

// The file is probably in some other format, or is a download that failed.
pub data NoBlocks {}

pub NoBlocks is Shown {
  fn text(self) -> LogLine {
    "no blocks found: expected a domain on each line, or CSV with a domain column"
  }
}

const reason_columns = ["public_comment", "comment", "reason", "reasons"]

const byte_order_mark = "\u{feff}"

pub fn rows_of(contents: Str) -> List<Row> {
  text = contents.trim_prefix(byte_order_mark)
  plain = with_line_feeds(text)
  lines = plain.lines()
  header = find_header(lines) else return plain_rows(lines)
  csv_rows(blanked(text, lines[..header]))
}

// CSV begins by naming a domain column. Since a comment can look like that too, as #domain does,
// the rest has to agree.
fn find_header(lines: [Str]) -> Size? {
  // No row is passed over on the way.
  claim if result is some(header) {
    header < lines.size and every line in lines[..header] { unicode.trim(line.cut('#').0) == "" }
  }

  // Comments don't count here, so this is the same whichever line is the header.
  rows = lines.map(line => line.cut('#').0)
  fits_columns = rows.any(row => row.has(',')) or not rows.any(has_name)
  for at, line in lines {
    // With one column, only a comment tells the formats apart. With more, CSV's rows have commas.
    match column_count(line) {
      some(1) => if not lines[at + 1..].any(later => later.has('#')) { return at }
      some(_) => if fits_columns { return at }
      none => {}
    }

    if not unicode.trim(rows[at]).is_empty() { break }
  }

  none
}

// Returns none if the line can't be a header.
fn column_count(line: Str) -> Size? {
  text = line.trim_prefix(byte_order_mark).trim_start()
  headings = text.split(',').map(column_name)
  if not headings.has("domain") or text.starts_with("# ") or headings.any(has_name) { return none }
  headings.size
}

// Empties the first lines of the text. They're still there, so that line numbers count them.
fn blanked(text: Str, first_lines: [Str]) -> Text {
  var rest = text
  for line in first_lines {
    rest = rest[line.size..]
    rest = rest[(line_breaks.first_where(each => rest.starts_with(each)) else "\n").size..]
  }

  "\n".repeat(first_lines.size) + rest.trim_prefix(byte_order_mark)
}

// The dot in bad.example is inside a word, unlike the one in "no. of reports".
fn has_name(text: Str) -> Bool { text.words().any(word => word.trim_suffix(".").has('.')) }

// Mastodon's export puts # before each name.
fn column_name(heading: Str) -> Text {
  heading.trim().trim_chars("\"").trim_prefix("#").lower_ascii()
}

fn csv_rows(text: Str) -> List<Row> {
  // There's a row for each record after the header, and its name is one of that record's cells.
  spec records = csv.table_of(csv.without_bom(text, true), ',')
  claim if succeeds { result.size == max(records.size - 1, 0) }
  claim if succeeds {
    every at, row in result { has_cell(records[at + 1], row.name) }
  }

  var reader = csv.named_reader(text, ','), rows = List<Row>()
  reader.rename_columns(column_name)
  while reader.next() { rows.push(csv_row(reader)) }
  rows
}

spec fn has_cell(record: [List<u8>], name: Str) -> Bool {
  any cell in record {
    cell.size <= Size.max_items() and is_utf8(cell) and unicode.trim(cell) == name
  }
}

fn csv_row(reader: csv.Reader) -> Row {
  claim if succeeds {
    reader.get("domain") is some(cell) and result.name == unicode.trim(cell)
  }

  name = unicode.trim(reader.get("domain") else fail NoBlocks {})
  reasons = reason_columns.filter_map(column => reader.get(column).map(unicode.trim))
  reason = reasons.filter(each => not each.is_empty()).join("; ")
  severity = (reader.get("severity") else "").trim().lower_ascii()
  listing = Listing.of(reason, is_silence: severity is "silence" | "limit")
  Row { line: reader.line, name, listing, verdict: verdict_on(name, severity) }
}

// Each line is a domain, which may be followed by # and a reason.
fn plain_rows(lines: [Str]) -> List<Row> {
  // Only a line that has nothing before its comment goes without a row.
  claim every index, line in lines {
    name = unicode.trim(line.cut('#').0)
    name.is_empty() or any row in result { row.line == index + 1 and row.name == name }
  }

  // And no row has any other name than its line's.
  claim every row in result {
    lines.get(row.line - 1) is some(line) and row.name == unicode.trim(line.cut('#').0)
  }

  var rows = List<Row>()
  for index, line in lines {
    (before, comment) = line.cut('#')
    name = unicode.trim(before)
    if name.is_empty() { continue }
    listing = Listing.of(note.reason_in(comment else ""), is_silence: false)
    rows.push(Row { line: index + 1, name, listing, verdict: verdict_on(name, severity: "") })
  }

  rows
}

// A reason runs to the end of its line, so a line break that was missed would hide the next row.
// These are all of Unicode's besides LF. CR LF is one break, so it has to come before CR.
const line_breaks = ["\r\n", "\r", "\x0b", "\x0c", "\u{85}", "\u{2028}", "\u{2029}"]

fn with_line_feeds(text: Str) -> Text {
  var plain = Text(text)
  for line_break in line_breaks { plain = plain.replace(line_break, "\n") }
  plain
}
