// The shortlist in its plain form, which is itself a blocklist, with the evidence in comments.
import parallel
import ./catalog { Catalog, Entry }
import ./domain { Domain }
import ./note { Note }
import ./printable { Printable }
import ./reasons
import ./shortlist { Shortlist, names_of }

pub fn report(shortlist: Shortlist, catalog: Catalog) -> Text {
  claim if shortlist.bookmarks.is_empty() {
    result == ""
  } else {
    lists_exactly(result.bytes.parts('\n'), names_of(shortlist.sorted(catalog), catalog))
  }

  claim has_safe_lines(result)

  if shortlist.bookmarks.is_empty() { return "" }
  ids = shortlist.sorted(catalog)
  names = names_of(ids, catalog)
  comments =
    parallel.map(ids, id => Printable.of(evidence(shortlist, catalog, catalog.entries[id])))
  width = names.map(name => list_spelling(name).size).max() else panic("there's a bookmark")
  var text = ""
  add_line(edit text, "", Printable.of(shortlist.summary(catalog.follows)))
  for at, name in names {
    invariant lists_exactly(text.bytes.parts('\n'), names[..at])

    column = name_column(name, width + 2)
    add_line(edit text, column, comments[at])
  }

  text
}

// There's a comment, then a line for each name, and nothing after the last line break.
spec fn lists_exactly(lines: [List<u8>], names: [Domain]) -> Bool {
  lines.size == names.size + 2
    and lines[0].starts_with("# ")
    and lines[lines.size - 1] == ""
    and every at, name in names { spells(lines[at + 1].cut('#').0, name) }
}

// The name is all that's there, apart from any *. before it and spaces after it.
spec fn spells(column: [u8], block: Domain) -> Bool {
  word = if block.name.bytes.has('.') { block.name.bytes } else { "*.".bytes + block.name.bytes }
  column.starts_with(word) and every at in word.size..column.size { column[at] == ' ' }
}

spec fn has_safe_lines(text: Str) -> Bool {
  every char in text.chars { char == '\n' or not char.is_unsafe_to_print() }
}

fn name_column(name: Domain, width: Int) -> Text {
  claim spells(result.bytes, name)
  claim every byte in result.bytes { ' ' <= byte < 127 and byte != '#' }

  list_spelling(name).pad_end(width)
}

fn add_line(edit text: Text, column: Str, comment: Printable) {
  proved require every byte in column.bytes { ' ' <= byte < 127 and byte != '#' }
  proved require has_safe_lines(text) and (text.is_empty() or text.ends_with("\n"))
  spec before = (old text).bytes.parts('\n')
  spec line = column.bytes + "# ".bytes + comment.text.bytes
  claim text.bytes.parts('\n') == before[..before.size - 1] + [line, ""]
  claim has_safe_lines(text) and text.ends_with("\n")

  prove if not text.is_empty() {
    (text.bytes + line + "\n").parts('\n') == before[..before.size - 1] + [line, ""]
  } by {
    earlier = text.bytes[..text.size - 1]
    prove text.bytes == earlier + ['\n'] + ""
    prove text.bytes + line + "\n" == earlier + ['\n'] + (line + ['\n'] + "")
  }

  text.add("{column}# {comment.text}\n")
}

// A bare word isn't read as a block, so a whole ending is written as *.ending.
fn list_spelling(block: Domain) -> Text {
  if block.name.has('.') { block.name } else { "*.{block.name}" }
}

fn evidence(shortlist: Shortlist, catalog: Catalog, entry: Entry) -> Text {
  note = Note {
    support: catalog.support_of(entry),
    lost: entry.lost,
    covered_by: shortlist.wider_bookmark(entry.domain),
  }

  note.before(reasons.as_shown(catalog.families, entry.domain))
}
