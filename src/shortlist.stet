// The bookmarked domains, and what blocking all of them would cost.
import parallel
import ./catalog { Catalog, Entry, EntryId }
import ./domain { Domain, covers }
import ./follows { Follows }
import ./printable { Printable, is_safe }

pub type Shortlist {
  pub readonly bookmarks: Set<Domain> = Set(),
  pub readonly lost: Int = 0,
  // Every domain that she has pressed Space on, whether that left it bookmarked or not.
  pub readonly by_hand: Set<Domain> = Set(),
  // The bookmarks from the latest bulk addition that added any, until it's undone.
  pub readonly latest_bulk: List<Domain> = [],
}
  // The harm that must never happen: a bulk key overrules what she decided with Space.
  claim every method except [toggle] {
    identical(@by_hand, old @by_hand)
      and every name in @by_hand { @bookmarks.has(name) == (old @bookmarks).has(name) }
  }

pub fn Shortlist.new() -> Shortlist { Shortlist {} }

pub fn Shortlist.toggle(edit self, name: Domain, local: Follows) {
  claim @bookmarks.has(name) != (old @bookmarks).has(name)
  claim every other: Domain {
    other == name or @bookmarks.has(other) == (old @bookmarks).has(other)
  }

  claim @lost == follows.cut_by_any(local.rows, @bookmarks)
  claim every other: Domain {
    @by_hand.has(other) == (other == name or (old @by_hand).has(other))
  }

  @by_hand.add(name)
  if @bookmarks.has(name) { @bookmarks.swap_remove(name) } else { @bookmarks.add(name) }
  @lost = local.lost_to_all(@bookmarks)
}

// Bookmarks the candidates that are safe to block unseen, unless a bookmark covers them.
pub fn Shortlist.add_in_bulk(edit self, known: Catalog, candidates: [EntryId], minimum: Int) {
  // It cuts no more follows, and removes nothing.
  claim @lost == old @lost
  claim follows.cut_by_any(known.follows.rows, @bookmarks)
    == follows.cut_by_any(known.follows.rows, old @bookmarks)
  claim every name in old @bookmarks { @bookmarks.has(name) }

  // It adds only the safe candidates, and leaves none of those uncovered.
  claim every name in @bookmarks {
    (old @bookmarks).has(name) or any id in candidates {
      known.entries.get(id) is some(entry) and entry.domain == name and may_be_added(entry, minimum)
    }
  }

  claim every id in candidates {
    if known.entries.get(id) is some(entry) and may_be_added(entry, minimum) {
      @by_hand.has(entry.domain) or any block in @bookmarks { covers(block, entry.domain) }
    }
  }

  // An ending's id is below its subdomains', so a new bookmark is in time to cover them.
  var added = List<Domain>()
  ids = candidates.sorted()
  for at, id in ids {
    invariant every done in ids[..at] {
      if known.entries.get(done) is some(earlier) and may_be_added(earlier, minimum) {
        @by_hand.has(earlier.domain) or any block in @bookmarks { covers(block, earlier.domain) }
      }
    }

    entry = known.entries[id]
    if is_safe_in_bulk(entry, minimum)
        and not @by_hand.has(entry.domain)
        and not @is_covered(entry.domain) {
      @bookmarks.add(entry.domain)
      added.push(entry.domain)
    }
  }

  if not added.is_empty() { @latest_bulk = added }
}

// The rule for `a`: enough families suspend it, it loses no follows, and it isn't one word.
spec fn may_be_added(entry: Entry, minimum: Int) -> Bool {
  minimum <= entry.suspend
    and entry.lost == 0
    and any byte in entry.domain.name.bytes { byte == '.' }
}

fn is_safe_in_bulk(entry: Entry, minimum: Int) -> Bool {
  claim result == may_be_added(entry, minimum)

  entry.suspend >= minimum and entry.lost == 0 and entry.domain.name.has('.')
}

fn Shortlist.is_covered(self, name: Domain) -> Bool {
  claim result == any block in @bookmarks { covers(block, name) }

  name.covering_blocks().any(block => @bookmarks.has(block))
}

pub fn Shortlist.undo_bulk(edit self, local: Follows) {
  claim every name: Domain {
    @bookmarks.has(name)
      == ((old @bookmarks).has(name) and (@by_hand.has(name) or not (old @latest_bulk).has(name)))
  }

  claim @latest_bulk.is_empty()
  claim @lost == follows.cut_by_any(local.rows, @bookmarks)

  for name in replace(edit @latest_bulk, []) {
    if not @by_hand.has(name) { @bookmarks.swap_remove(name) }
  }

  @lost = local.lost_to_all(@bookmarks)
}

// Returns the widest bookmark, other than `name` itself, that covers it.
pub fn Shortlist.wider_bookmark(self, name: Domain) -> Domain? {
  name.covering_blocks().last_where(block => block != name and @bookmarks.has(block))
}

// Sorts by ending, so that a subdomain comes just after the bookmark that covers it.
pub fn Shortlist.sorted(self, known: Catalog) -> List<EntryId> {
  // Each bookmark is there once, and nothing else.
  claim result.all_distinct(id => id)
  claim every id in result {
    id < known.entries.size and @bookmarks.has(known.entries[id].domain)
  }

  claim every name in @bookmarks {
    any id in result { known.entries[id].domain == name }
  }

  known.sorted_by_ending(@bookmarks.map(name => known.id_of(name)))
}

pub fn names_of(ids: [EntryId], known: Catalog) -> List<Domain> {
  claim result.size == ids.size
  claim every at, id in ids {
    id < known.entries.size and result[at] == known.entries[id].domain
  }

  ids.map(id => known.entries[id].domain)
}

pub fn Shortlist.summary(self, local: Follows) -> Text {
  count = @bookmarks.size.with_noun("domain", "domains")
  total = local.total.with_noun("follow", "follows")
  "Shortlist: {count}, which would cut {@lost.with_commas()} of {total}."
}

// The shortlist is itself a plain-text blocklist, with the evidence in comments.
pub fn Shortlist.report(self, known: Catalog) -> Text {
  claim if @bookmarks.is_empty() {
    result == ""
  } else {
    lists_exactly(result.bytes.parts('\n'), names_of(@sorted(known), known))
  }

  claim has_safe_lines(result)

  if @bookmarks.is_empty() { return "" }
  ids = @sorted(known)
  names = names_of(ids, known)
  comments = parallel.map(ids, id => Printable.of(@evidence(known, known.entries[id])))
  width = names.map(name => list_spelling(name).size).max() else panic("there's a bookmark")
  var report = ""
  add_line(edit report, "", Printable.of(@summary(known.follows)))
  for at, name in names {
    invariant lists_exactly(report.bytes.parts('\n'), names[..at])

    column = name_column(name, width + 2)
    add_line(edit report, column, comments[at])
  }

  report
}

// There's a comment, then a line for each name, and nothing after the last line break.
spec fn lists_exactly(lines: [List<u8>], names: [Domain]) -> Bool {
  lines.size == names.size + 2
    and lines[0].starts_with("# ")
    and lines[lines.size - 1] == ""
    and every at, name in names { spells(lines[at + 1].cut('#').0, name) }
}

// The name is all that's there, apart from any *. before it and spaces after it.
spec fn spells(column: [u8], block: Domain) -> Bool {
  word = if block.name.bytes.has('.') { block.name.bytes } else { "*.".bytes + block.name.bytes }
  column.starts_with(word) and every at in word.size..column.size { column[at] == ' ' }
}

spec fn has_safe_lines(text: Str) -> Bool {
  every char in text.chars { char == '\n' or not char.is_unsafe_to_print() }
}

fn name_column(name: Domain, width: Int) -> Text {
  claim spells(result.bytes, name)
  claim every byte in result.bytes { ' ' <= byte < 127 and byte != '#' }

  list_spelling(name).pad_end(width)
}

fn add_line(edit report: Text, column: Str, comment: Printable) {
  proved require every byte in column.bytes { ' ' <= byte < 127 and byte != '#' }
  proved require has_safe_lines(report) and (report.is_empty() or report.ends_with("\n"))
  spec before = (old report).bytes.parts('\n')
  spec line = column.bytes + "# ".bytes + comment.text.bytes
  claim report.bytes.parts('\n') == before[..before.size - 1] + [line, ""]
  claim has_safe_lines(report) and report.ends_with("\n")

  prove if not report.is_empty() {
    (report.bytes + line + "\n").parts('\n') == before[..before.size - 1] + [line, ""]
  } by {
    earlier = report.bytes[..report.size - 1]
    prove report.bytes == earlier + ['\n'] + ""
    prove report.bytes + line + "\n" == earlier + ['\n'] + (line + ['\n'] + "")
  }

  report.add("{column}# {comment.text}\n")
}

// A bare word isn't read as a block, so a whole ending is written as *.ending.
fn list_spelling(block: Domain) -> Text {
  if block.name.has('.') { block.name } else { "*.{block.name}" }
}

// The note before the reasons has private counts, so note.stet has to know each of its forms.
fn Shortlist.evidence(self, known: Catalog, entry: Entry) -> Text {
  name = entry.domain
  lost = entry.lost.with_noun("follow", "follows")
  var text = "{known.support_text(entry)}, {lost} lost"
  if @wider_bookmark(name) is some(wider) { text.add(" (already covered by {wider.name})") }
  reasons = known.families.reasons_for(name).map(each => each.reason.text)
  if not reasons.is_empty() { text.add(": {reasons.join("; ")}") }
  text
}
