import ./blocklist { Blocklist }
import ./printable { Printable }
import ./samples { Labels, blocked_by, named, skips_of, spelled }
import ./verdict { SkipCause }

test "no kind of line break hides the next row in a reason or a comment" {
  end = each("\n", "\r\n", "\r", "\x0b", "\x0c", "\u{85}", "\u{2028}", "\u{2029}")
  list = Blocklist.parse("a.txt", "bad.example # spam{end}# note{end}odd.example # x{end}?{end}")
  expect blocked_by(list) == ["bad.example", "odd.example"]
  expect list.blocks[named("bad.example")].keys() == [Listing { reason: Printable.of("spam") }]
  expect skips_of(list) == [(4, :not_a_domain)]
}

test "CSV with a bare carriage return is refused for that" {
  text = each("domain,reason\ra.example,spam\r", "domain,reason\na.example,spam\rb.example,x\n")
  expect Blocklist.parse("a.csv", text) fails csv.ParseError { kind: :bare_cr, .. }
}

test "a first reason that ends in the word domain isn't a CSV header" {
  list = Blocklist.parse("a.txt", "bad.example # spam, domain\nodd.example")
  expect blocked_by(list) == ["bad.example", "odd.example"]
}

test "a first comment with the word domain doesn't make plain text into CSV" {
  comment = each("#domain", "#Blocked servers, domain, then reason")
  list = Blocklist.parse("a.txt", "{comment}\nSocial\nbad.example # spam\nodd.example")
  expect blocked_by(list) == ["bad.example", "odd.example"] and skips_of(list) == [(2, :bare_word)]
}

test "comments and blank lines above a header are passed over" {
  list = Blocklist.parse("a.csv", "# Exported today\ndomain,severity\nbad.example,suspend")
  expect blocked_by(list) == ["bad.example"] and list.skipped.is_empty()
}

test "a second byte-order mark at the start of a list is no part of its first line" {
  text = each("# note\nbad.example # spam", "reason,domain\nspam,bad.example")
  list = Blocklist.parse("a", "\u{feff}\u{feff}{text}")
  expect list.blocks[named("bad.example")].map(each => each.reason.text) == ["spam"]
  expect list.skipped.is_empty()
}

test "two byte-order marks don't move a header that has lines above it" {
  above = each("# one\n", "\n")
  list = Blocklist.parse("a", "\u{feff}\u{feff}{above}domain,reason\nbad.example,spam\n?,")
  expect blocked_by(list) == ["bad.example"] and skips_of(list) == [(4, :not_a_domain)]
}

test "a comment that names columns leaves plain text as it is" {
  list = Blocklist.parse("a", "# My list\n# domain, reason\nbad.example # spam, bots\nz.example")
  expect blocked_by(list) == ["bad.example", "z.example"] and list.skipped.is_empty()
}

test "a dot in a column's name doesn't make CSV into plain text" {
  list = Blocklist.parse("a.csv", "domain,no. of reports\nbad.example,3")
  expect blocked_by(list) == ["bad.example"] and list.skipped.is_empty()
}

test "CSV may have just one column, or a # before the commas of every line" {
  text = each("#domain\n\"bad.example\"\n*.tk", "#,domain\n#1,bad.example\n#2,*.tk")
  expect blocked_by(Blocklist.parse("a.csv", text)) == ["bad.example", "tk"]
}

test "a stray comma doesn't make plain text into CSV" {
  first = each("# Columns: reason, domain", "bad.example # spam, domain")
  list = Blocklist.parse("a.txt", "{first}\nbad.example\nAds, spam")
  expect blocked_by(list) == ["bad.example"] and skips_of(list) == [(3, :not_a_domain)]
}

test "a row that has a name and the word domain isn't a header" {
  row = each("bad.example,domain", "DOMAIN,bad.example", "*.tk,domain,spam")
  expect Blocklist.parse("a.csv", "{row}\n{row}") fails NoBlocks {}
}

test "CSV with a short row is refused, and not read as plain text" {
  text = each("#domain,#severity\na.example\nb.example,noop", "domain,severity\na.example")
  expect Blocklist.parse("a.csv", text) fails csv.ParseError { line: 2, .. }
}

// A row is generated as what it means, and then written out.
type Meaning = block(Labels, Reason) | hidden(Reason) | url(Reason) | blank | comment

table Reason | text: Str {
  absent     | ""
  word       | "spam"
  name       | "a.b"
  punctuated | "\"x\", # domain"
}

table LineEnd | text: Str {
  lf          | "\n"
  crlf        | "\r\n"
  cr          | "\r"
  separator   | "\u{2028}"
}

fn cells(meaning: Meaning) -> (Text, Text) {
  match meaning {
    :block(labels, reason) => ("*.{spelled(labels)}", reason.text)
    :hidden(reason) => ("b*d.example", reason.text)
    :url(reason) => ("https://bad.example/", reason.text)
    :blank => ("", "")
    :comment => ("", "note")
  }
}

// The list has to begin with first.example, and `meanings` at `first_line`.
fn expect_read_as(list: Blocklist, meanings: [Meaning], first_line: Int) {
  var blocks = Set.of([(Text("first.example"), Text(""))]), skipped = List<(Size, SkipCause)>()
  for at, meaning in meanings {
    match meaning {
      :block(labels, reason) => blocks.add((spelled(labels), reason.text))
      :hidden(_) => skipped.push((first_line + at, :partly_hidden))
      :url(_) => skipped.push((first_line + at, :not_a_domain))
      :blank | :comment => {}
    }
  }

  found = list.blocks.map((block, all) => all.map(each => (block.name, each.reason.text))).flatten()
  expect Set.of(found) == blocks and found.size == blocks.size
  expect skips_of(list) == skipped
}

fn plain_lines(lines: [(LineEnd, Meaning)]) -> Text {
  var text = ""
  for (end, meaning) in lines {
    (name, reason) = cells(meaning)

    // The space keeps the CR before a blank line apart from the LF after it.
    text.add("{end.text} {name}" + if reason.is_empty() { "" } else { " # {reason}" })
  }

  text
}

test "every line of plain text is a block, is skipped or is empty" (
  lines: List<(LineEnd, Meaning)>,
) {
  text = "first.example{plain_lines(lines)}"
  expect_read_as(Blocklist.parse("a.txt", text), lines.map(line => line.1), 2)
}

// The things in a first line that could make one format look like the other.
table Piece | text: Str {
  domain    | "domain"
  comma     | ","
  hash      | "#"
  space     | " "
  dotted    | "no. "
}

type Phrase = List<Piece> where it.size <= 5

fn text_of(phrase: Phrase) -> Text { phrase.map(piece => Text(piece.text)).join("") }

test "an opening comment changes nothing, whatever it says" (
  comment: Phrase,
  lines: List<(LineEnd, Meaning)>,
) {
  text = "#{text_of(comment)}\nfirst.example #{plain_lines(lines)}"
  expect_read_as(Blocklist.parse("a.txt", text), lines.map(line => line.1), 3)
}

test "every row of CSV is a block or is skipped, whatever its other columns are called" (
  rows: List<Meaning>,
  ending: csv.LineEnding,
  other: Phrase,
) {
  var writer = csv.Writer.for_programs(',', ending)
  writer.write_row(["reason", "x{text_of(other)}", "domain"])
  writer.write_row(["", "", "first.example"])
  for row in rows {
    (name, reason) = cells(row)
    writer.write_row([reason, "", name])
  }

  // CSV has no comments, so a row without a name is reported like any other that isn't a domain.
  meanings = rows.map(row => if row is :blank | :comment { Meaning.url(:absent) } else { row })
  expect_read_as(Blocklist.parse("a.csv", writer.take_text()), meanings, 3)
}

// A line that may come above a header. A comment may also look like a header, or be one.
type Opening = empty | spaces | comment(Phrase) | indented(Phrase) | quote(Phrase) | name(Phrase)

fn Opening.text(self) -> Text {
  match self {
    :empty => ""
    :spaces => " \t"
    :comment(phrase) => "#{text_of(phrase)}"
    :indented(phrase) => "  #{text_of(phrase)}"
    :quote(phrase) => "#\"{text_of(phrase)}"
    :name(phrase) => "#{text_of(phrase)} ref.no"
  }
}

const bodies = [
  "domain,reason\nbad.example,\"raided\ngood.example\n#1\"\nb*d.example,",
  "#domain,#severity\r\nbad.example,silence\r\n\r\n#x,\r\n",
  "\u{feff}severity,domain\nnoop,a.example",
  "domain,reason\na.example,spam,bots",
  "domain,ref.no\na.example,1",
  "domain\nbad.example",
  "domain\nbad.example # spam",
  "bad.example\nz.example",
  "bad.example # spam, bots\nAds, spam",
  "Title\ndomain,reason\nbad.example,spam",
]

// Whether a file of just these lines has its header on the first, by the rule in NOTES.md.
fn starts_with_header(lines: [Text]) -> Bool {
  first = lines[0].trim_prefix("\u{feff}").trim_start()
  columns = first.split(',').map(cell => Text(cell.trim().trim_chars("\"").trim_prefix("#")))
  if not columns.has("domain") or first.starts_with("# ") { return false }
  if first.contains("ref.no") or first.contains(".example") { return false }
  if columns.size == 1 { return lines[1..].all(line => not line.has('#')) }
  outside_comments = lines.map(line => Text(line.cut('#').0)).join("\n")
  outside_comments.has(',') or not outside_comments.has('.')
}

// Tries each line in turn, as if the file began there.
fn first_header(lines: [Text]) -> Int? {
  for at, line in lines {
    if starts_with_header(lines[at..]) { return at }
    if not line.is_blank() and not line.trim().starts_with("#") { break }
  }

  none
}

test "a list is CSV from its first header on, whatever is above that, or else is plain text" (
  openings: List<Opening>,
  end: LineEnd,
) {
  above = openings.map(opening => opening.text())
  for body in bodies {
    text = above.map(line => line + end.text).join("") + body
    lines = above + body.lines().map(line => Text(line))
    header = first_header(lines) else {
      expect rows_of(text) == plain_rows(lines.map(line => Line { text: line, onward: "" }))
      continue
    }

    rest = above[header..].map(line => line + end.text).join("") + body
    rows = csv_rows(rest, lines_above: 0) catch e {
      match e {
        NoBlocks(_) => expect rows_of(text) fails NoBlocks {}
        csv.ParseError(error) => expect rows_of(text) fails csv.ParseError {
          line: error.line + header,
          kind: error.kind,
        }
      }

      continue
    }

    expect rows_of(text) == rows.map(row => Row { ..row, line: row.line + header })
  }
}
