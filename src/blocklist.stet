// One published blocklist, read from CSV or from plain text.
import csv
import printf
import unicode
import ./domain { Domain }

// What a list says about a domain. A silence hides a server's posts without suspending it.
pub data Listing { reason: Text, is_silence: Bool = false }

pub table SkipCause | message: Str {
  partly_hidden     | "the name is partly hidden"
  not_a_domain      | "not a domain name"
  bare_word         | "a bare word (an ending needs *.)"
  no_action         | "its severity is noop"
  unknown_severity  | "its severity is unknown"
}

pub data SkippedRow { line: Size, text: Text, cause: SkipCause }

// All of the text in here is safe to print, and has no line breaks.
pub data Blocklist {
  name: Text,
  blocks: Map<Domain, List<Listing>> = Map(),
  skipped: List<SkippedRow> = [],
}

// The file is probably in some other format, or is a download that failed.
pub data NoBlocks {}

pub NoBlocks is Shown {
  fn text(self) -> LogLine {
    "no blocks found: expected a domain on each line, or CSV with a domain column"
  }
}

const reason_columns = ["public_comment", "comment", "reason", "reasons"]

pub fn Blocklist.parse(name: Str, contents: Str) -> Blocklist {
  text = contents.trim_prefix("\u{feff}")
  var list = Blocklist { name: printable(name) }
  if has_csv_header(text) { list.read_csv(text) } else { list.read_lines(text) }
  if list.blocks.is_empty() { fail NoBlocks {} }
  list
}

fn has_csv_header(text: Str) -> Bool {
  first = text.trim_start().cut('\n').0.cut('\r').0
  is_comment_or_block = first.starts_with("# ") or first.has('.')
  not is_comment_or_block and first.split(',').any(cell => column_name(cell) == "domain")
}

// Mastodon's export puts # before each name.
fn column_name(heading: Str) -> Text {
  heading.trim().trim_chars("\"").trim_prefix("#").lower_ascii()
}

fn Blocklist.read_csv(edit self, text: Str) {
  var reader = csv.named_reader(text, ',')
  reader.rename_columns(column_name)
  while reader.next() {
    name = unicode.trim(reader.get("domain") else fail NoBlocks {})
    reasons = reason_columns.filter_map(column => reader.get(column).map(printable))
    reason = reasons.filter(each => not each.is_empty()).join("; ")
    match (reader.get("severity") else "").trim().lower_ascii() {
      "" | "suspend" => @add(reader.line, name, Listing { reason })
      "silence" | "limit" => @add(reader.line, name, Listing { reason, is_silence: true })
      "noop" => @skip(reader.line, name, :no_action)
      else => @skip(reader.line, name, :unknown_severity)
    }
  }
}

// Each line is a domain, which may be followed by # and a reason.
fn Blocklist.read_lines(edit self, text: Str) {
  for index, line in with_line_feeds(text).lines() {
    (before, comment) = line.cut('#')
    name = unicode.trim(before)
    if name.is_empty() { continue }

    // A heading such as "Social" mustn't become a block of every server under .social.
    if name.trim_suffix(".").has('.') or Domain.parse(name) is none {
      @add(index + 1, name, Listing { reason: printable(comment else "") })
    } else {
      @skip(index + 1, name, :bare_word)
    }
  }
}

// A reason runs to the end of its line, so a line break that was missed would hide the next row.
// These are all of Unicode's besides LF. CR LF is one break, so it has to come before CR.
const line_breaks = ["\r\n", "\r", "\x0b", "\x0c", "\u{85}", "\u{2028}", "\u{2029}"]

fn with_line_feeds(text: Str) -> Text {
  var plain = Text(text)
  for line_break in line_breaks { plain = plain.replace(line_break, "\n") }
  plain
}

fn Blocklist.add(edit self, line: Size, name: Str, take listing: Listing) {
  // Every block covers subdomains, so *.bad.example and .bad.example are read as bad.example.
  bare = name.strip_prefix("*.") else name.trim_prefix(".")
  if Domain.parse(bare) is some(blocked) {
    @blocks.get_or_insert(blocked, []).push_unique(listing)
  } else {
    @skip(line, name, if bare.has('*') { :partly_hidden } else { :not_a_domain })
  }
}

fn Blocklist.skip(edit self, line: Size, text: Str, cause: SkipCause) {
  @skipped.push(SkippedRow { line, text: printable(text), cause })
}

// Makes a stranger's text safe for one line of a terminal or of the printed shortlist.
fn printable(text: Str) -> Text { printf.replace_control_chars(unicode.words(text).join(" ")) }
