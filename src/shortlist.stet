// The bookmarked domains, and what blocking all of them would cost.
import ./catalog { Catalog }
import ./domain { Domain }
import ./follows { Follows }
import ./printable { Printable, is_safe }

pub type Shortlist { pub readonly bookmarks: Set<Domain> = Set(), pub readonly lost: Int = 0 }

pub fn Shortlist.new() -> Shortlist { Shortlist {} }

pub fn Shortlist.toggle(edit self, name: Domain, local: Follows) {
  claim @bookmarks.has(name) != (old @bookmarks).has(name)
  claim every other: Domain {
    other == name or @bookmarks.has(other) == (old @bookmarks).has(other)
  }

  claim @lost == follows.cut_by_any(local.rows, @bookmarks)

  if @bookmarks.has(name) { @bookmarks.swap_remove(name) } else { @bookmarks.add(name) }
  @lost = local.lost_to_all(@bookmarks)
}

// Returns the widest bookmark, other than `name` itself, that covers it.
pub fn Shortlist.wider_bookmark(self, name: Domain) -> Domain? {
  name.covering_blocks().last_where(block => block != name and @bookmarks.has(block))
}

// Sorts by ending, so that a subdomain comes just after the bookmark that covers it.
pub fn Shortlist.sorted(self) -> List<Domain> {
  claim is_permutation(result, @bookmarks.keys())

  @bookmarks.keys().sorted_by(each => each.name.split('.').list().reversed())
}

pub fn Shortlist.summary(self, local: Follows) -> Text {
  count = @bookmarks.size.with_noun("domain", "domains")
  total = local.total.with_noun("follow", "follows")
  "Shortlist: {count}, which would cut {@lost.with_commas()} of {total}."
}

// The shortlist is itself a plain-text blocklist, with the evidence in comments.
pub fn Shortlist.report(self, known: Catalog) -> Text {
  claim if @bookmarks.is_empty() {
    result == ""
  } else {
    lists_exactly(result.bytes.parts('\n'), @sorted())
  }

  claim has_safe_lines(result)

  if @bookmarks.is_empty() { return "" }
  names = @sorted()
  width = names.map(name => list_spelling(name).size).max() else panic("there's a bookmark")
  var report = ""
  add_line(edit report, "", Printable.of(@summary(known.follows)))
  for at, name in names {
    invariant lists_exactly(report.bytes.parts('\n'), names[..at])
    invariant has_safe_lines(report) and report.ends_with("\n")

    column = name_column(name, width + 2)
    add_line(edit report, column, Printable.of(@evidence(known, name)))
  }

  report
}

// There's a comment, then a line for each name, and nothing after the last line break.
spec fn lists_exactly(lines: [List<u8>], names: [Domain]) -> Bool {
  lines.size == names.size + 2
    and lines[0].starts_with("# ")
    and lines[lines.size - 1] == ""
    and every at, name in names { spells(lines[at + 1].cut('#').0, name) }
}

// The name is all that's there, apart from any *. before it and spaces after it.
spec fn spells(column: [u8], block: Domain) -> Bool {
  word = if block.name.bytes.has('.') { block.name.bytes } else { "*.".bytes + block.name.bytes }
  column.starts_with(word) and every at in word.size..column.size { column[at] == ' ' }
}

spec fn has_safe_lines(text: Str) -> Bool {
  every char in text.chars { char == '\n' or not char.is_unsafe_to_print() }
}

fn name_column(name: Domain, width: Int) -> Text {
  claim spells(result.bytes, name)
  claim every byte in result.bytes { ' ' <= byte < 127 and byte != '#' }

  list_spelling(name).pad_end(width)
}

fn add_line(edit report: Text, column: Str, comment: Printable) {
  proved require every byte in column.bytes { ' ' <= byte < 127 and byte != '#' }
  proved require has_safe_lines(report) and (report.is_empty() or report.ends_with("\n"))
  spec before = (old report).bytes.parts('\n')
  spec line = column.bytes + "# ".bytes + comment.text.bytes
  claim report.bytes.parts('\n') == before[..before.size - 1] + [line, ""]
  claim has_safe_lines(report) and report.ends_with("\n")

  prove if not report.is_empty() {
    (report.bytes + line + "\n").parts('\n') == before[..before.size - 1] + [line, ""]
  } by {
    earlier = report.bytes[..report.size - 1]
    prove report.bytes == earlier + ['\n'] + ""
    prove report.bytes + line + "\n" == earlier + ['\n'] + (line + ['\n'] + "")
  }

  report.add("{column}# {comment.text}\n")
}

// A bare word isn't read as a block, so a whole ending is written as *.ending.
fn list_spelling(block: Domain) -> Text {
  if block.name.has('.') { block.name } else { "*.{block.name}" }
}

fn Shortlist.evidence(self, known: Catalog, name: Domain) -> Text {
  lost = known.follows.lost_to(name).with_noun("follow", "follows")
  var text = "{known.families.support_text(name)}, {lost} lost"
  if @wider_bookmark(name) is some(wider) { text.add(" (already covered by {wider.name})") }
  reasons = known.families.reasons_for(name).map(reason => reason.text)
  if not reasons.is_empty() { text.add(": {reasons.join("; ")}") }
  text
}
