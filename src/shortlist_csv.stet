// The shortlist as the CSV that Mastodon imports.
import csv
import parallel
import ./catalog { Catalog }
import ./domain { Domain }
import ./families { Families }
import ./printable { Printable, is_safe }
import ./reasons
import ./shortlist { Shortlist, names_of }

const header: List<Text> = [
  "#domain", "#severity", "#reject_media", "#reject_reports", "#public_comment", "#obfuscate",
]

pub fn report(shortlist: Shortlist, catalog: Catalog) -> Text {
  claim if shortlist.bookmarks.is_empty() {
    result == ""
  } else {
    suspends_exactly(result, names_of(shortlist.sorted(catalog), catalog))
  }

  if shortlist.bookmarks.is_empty() { return "" }
  names = names_of(shortlist.sorted(catalog), catalog)
  table_text(names, parallel.map(names, name => public_comment(catalog.families, name)))
}

// It's valid CSV with a header, then a record that suspends each name, and nothing else.
spec fn suspends_exactly(text: Str, names: [Domain]) -> Bool {
  records = csv.table_of(text, ',')
  (any most_cells: Int { csv.is_table(text, ',', most_cells) })
    and records.size == names.size + 1
    and (every record in records { record.size == 6 })
    and records[0][0] == "#domain"
    and records[0][1] == "#severity"
    and every at, name in names {
      records[at + 1][0] == name.name.bytes and records[at + 1][1] == "suspend"
    }
}

fn public_comment(families: Families, name: Domain) -> Printable {
  Printable.as_written(reasons.as_written(families, name))
}

fn table_text(names: [Domain], comments: [Printable]) -> Text {
  proved require comments.size == names.size
  claim suspends_exactly(result, names)
  claim every at, comment in comments { csv.table_of(result, ',')[at + 1][4] == comment.text.bytes }

  // The harm that must never happen: a reason adds a line, or a command for the terminal.
  claim control_bytes(result) == List.filled(names.size + 1, u8('\n'))

  var writer = csv.Writer.for_programs(',', line_ending: :lf)
  spec var written: List<List<Text>> = [header]
  writer.write_row(header)
  proof csv.written_table_grows(writer.pending_text(), "", written, 0, writer)
  proof row_adds_no_control(header, 6)
  prove control_bytes(csv.format_row(header, 6, ',')) == ""
  prove control_bytes(writer.pending_text()) == "\n"
  for at, name in names {
    invariant not writer.escapes_formulas()
      and writer.separator_byte() == ','
      and writer.row_ending() == :lf
    invariant csv.is_written_table(writer.pending_text(), written, ',', false)
    invariant control_bytes(writer.pending_text()) == List.filled(at + 1, u8('\n'))
    invariant written.size == at + 1 and written[0] == header
    invariant every row in written { row.size == 6 }
    invariant every done in 0..at {
      written[done + 1][0] == names[done].name
        and written[done + 1][1] == "suspend"
        and written[done + 1][4] == comments[done].text
    }

    row: List<Text> = [name.name, "suspend", "false", "false", comments[at].text, "false"]
    spec before = writer.pending_text()
    writer.write_row(row)
    spec written = written + [row]
    proof csv.written_table_grows(writer.pending_text(), before, written, at + 1, writer)
    proof row_adds_no_control(row, 6)
    prove control_bytes(csv.format_row(row, 6, ',')) == ""
    prove control_bytes(writer.pending_text()) == control_bytes(before) + "\n"
  }

  proof csv.written_table_reads_back(writer.pending_text(), written, ',', false)
  writer.take_text()
}

spec fn control_bytes(text: [u8]) -> [u8] { text.filter(byte => byte < ' ' or byte == 127) }

proof fn row_adds_no_control(row: [Text], count: Int) {
  require 0 <= count <= row.size
  require every cell in row {
    every byte in cell.bytes { byte >= ' ' and byte != 127 }
  }

  claim every byte in csv.format_row(row, count, ',') { byte >= ' ' and byte != 127 }

  if count > 0 { row_adds_no_control(row, count - 1) }
}
