// Reads the rows of a list, from CSV or from plain text.
import csv
import unicode
import ./hidden { HiddenName }
import ./lines { Line, lines_of }
import ./list_header { column_name, find_header }
import ./listing { Listing, reason_separator }
import ./note
import ./verdict { Verdict, is_spelling_of, unmarked, verdict_on }

// A row of either format. Its verdict is the domain that it blocks, or the cause for skipping it.
pub type Row {
  pub readonly line: Size,
  pub readonly name: Text,
  pub readonly listing: Listing,
  pub readonly verdict: Verdict,
}
  // A row blocks exactly the domain that it names, or is skipped.
  claim if @verdict is :block(blocked) { is_spelling_of(@name, blocked) }

pub fn Row.hidden_name(self) -> HiddenName? {
  if @verdict is :skip(:partly_hidden) { HiddenName.parse(unmarked(@name)) } else { none }
}

// The file is probably in some other format, or is a download that failed.
pub data NoBlocks {}

pub NoBlocks is Shown {
  fn text(self) -> LogLine {
    "no blocks found: expected a domain on each line, or CSV with a domain column"
  }
}

const reason_columns = ["public_comment", "comment", "reason", "reasons"]

pub fn rows_of(contents: Str) -> List<Row> {
  lines = lines_of(contents)
  above = find_header(lines) else return plain_rows(lines)
  csv_rows(lines[above].onward, above) catch csv.ParseError(error) {
    fail csv.ParseError { ..error, line: above + error.line }
  }
}

// The text begins with the header, and a row's number counts the lines above that too.
fn csv_rows(text: Str, lines_above: Size) -> List<Row> {
  // There's a row for each record after the header, and its name is one of that record's cells.
  spec records = csv.table_of(csv.without_bom(text, true), ',')
  claim if succeeds { result.size == max(records.size - 1, 0) }
  claim if succeeds {
    every at, row in result { has_cell(records[at + 1], row.name) }
  }

  var reader = csv.named_reader(text, ','), rows = List<Row>()
  reader.rename_columns(column_name)
  while reader.next() { rows.push(csv_row(reader, lines_above)) }
  rows
}

spec fn has_cell(record: [List<u8>], name: Str) -> Bool {
  any cell in record {
    cell.size <= Size.max_items() and is_utf8(cell) and unicode.trim(cell) == name
  }
}

fn csv_row(reader: csv.Reader, lines_above: Size) -> Row {
  claim if succeeds {
    reader.get("domain") is some(cell) and result.name == unicode.trim(cell)
  }

  name = unicode.trim(reader.get("domain") else fail NoBlocks {})
  reasons = reason_columns.filter_map(column => reader.get(column).map(unicode.trim))
  reason = reasons.filter(each => not each.is_empty()).join(reason_separator)
  severity = (reader.get("severity") else "").trim().lower_ascii()
  listing = Listing.of(reason, is_silence: severity is "silence" | "limit")
  Row { line: lines_above + reader.line, name, listing, verdict: verdict_on(name, severity) }
}

// Each line is a domain, which may be followed by # and a reason.
fn plain_rows(lines: [Line]) -> List<Row> {
  // Only a line that has nothing before its comment goes without a row.
  claim every index, line in lines {
    name = unicode.trim(line.text.cut('#').0)
    name.is_empty() or any row in result { row.line == index + 1 and row.name == name }
  }

  // And no row has any other name than its line's.
  claim every row in result {
    lines.get(row.line - 1) is some(line) and row.name == unicode.trim(line.text.cut('#').0)
  }

  var rows = List<Row>()
  for index, line in lines {
    (before, comment) = line.text.cut('#')
    name = unicode.trim(before)
    if name.is_empty() { continue }
    listing = Listing.of(note.reason_in(comment else ""), is_silence: false)
    rows.push(Row { line: index + 1, name, listing, verdict: verdict_on(name, severity: "") })
  }

  rows
}
