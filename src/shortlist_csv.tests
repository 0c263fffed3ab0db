import ./blocklist { Blocklist }
import ./samples { Labels, catalog_of, named, spelled }

fn report_of(names: [Text], known: Catalog) -> Text {
  var bookmarked = Shortlist.new()
  for name in names { bookmarked.toggle(named(name), known.follows) }
  report(bookmarked, known)
}

// Returns what's printed after the header, if bad.example is the only bookmark.
fn row_from(list: Str) -> Text {
  known = catalog_of([("list", list)], "domain,count")
  report_of(["bad.example"], known).cut('\n').1 else panic("there's a header")
}

test "a comment is its list's own words, and is quoted only where it has to be" {
  (reason, cell) = each(
    ("a  b\u{a0}c; it's #1 \\", "a  b\u{a0}c; it's #1 \\"),
    ("=1+1", "=1+1"),
    ("a,b", `"a,b"`),
    (`"`, `""""`),
    ("\u{feff}a", "\"\u{feff}a\""),
    (" \u{3000}", ""),
  )
  expect row_from("bad.example #{reason}") == "bad.example,suspend,false,false,{cell},false\n"
}

test "of a list's reasons that show as one, the first is quoted, even if it's a silence's" {
  (first, second) = each(("a  b", "a b"), ("a b", "a  b"))
  expect row_from("domain,severity,reason\nbad.example,silence,{first}\nbad.example,,{second}")
    == "bad.example,suspend,false,false,{first},false\n"
}

test "a reason can't add a line or a command, and the rest of it is kept" {
  expect row_from("domain,reason\nbad.example,\"a  b\r\nok.org,suspend\u{2028}\x1b[2J\"")
    == "bad.example,suspend,false,false,\"a  b ok.org,suspend \u{fffd}[2J\",false\n"
}

test "it reads back as exactly the bookmarked domains, whatever their reasons" (
  rows: List<(Labels, Text)>,
) {
  var list = "domain,reason\n"
  csv.add_exact_row(edit list, ["*.domain", "#domain"], ',')
  for (labels, reason) in rows {
    csv.add_exact_row(edit list, ["*.{spelled(labels)}", reason], ',')
  }

  known = catalog_of([("list", list)], "domain,count")
  names = Set.of(rows.map(row => spelled(row.0)) + [Text("domain")])
  text = report_of(names.keys(), known)
  again = Blocklist.parse("report", text)
  expect Set.of(again.blocks.map((block, _) => block.name)) == names and again.skipped.is_empty()
  expect again.blocks.all((block, _) => again.has_suspension(block))
  expect text.char_list().filter(char => char.is_unsafe_to_print())
    == List.filled(names.size + 1, Char('\n'))
}
