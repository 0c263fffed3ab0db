import random
import ./blocklist { Blocklist }
import ./display { screen_after }
import ./model { World }
import ./moderator { world_catalog }
import ./samples {
  Label, Labels, catalog_of, exported, is_under, printed_for, shortlist_of, spelled,
}

fn csv_for(catalog: Catalog, names: [Text]) -> Text {
  report(shortlist_of(catalog, names), catalog)
}

// Returns what's printed after the header, if bad.example is the only bookmark.
fn row_from(list: Str) -> Text {
  catalog = catalog_of([("list", list)], "domain,count")
  csv_for(catalog, ["bad.example"]).cut('\n').1 else panic("there's a header")
}

test "a comment is its list's own words, and is quoted only where it has to be" {
  (reason, cell) = each(
    ("a  b\u{a0}c; it's #1 \\", "a  b\u{a0}c; it's #1 \\"),
    ("=1+1", "=1+1"),
    ("a,b", `"a,b"`),
    (`"`, `""""`),
    ("\u{feff}a", "\"\u{feff}a\""),
    (" \u{3000}", ""),
  )
  expect row_from("bad.example #{reason}") == "bad.example,suspend,false,false,{cell},false\n"
}

test "of a list's reasons that show as one, the first is quoted, even if it's a silence's" {
  (first, second) = each(("a  b", "a b"), ("a b", "a  b"))
  expect row_from("domain,severity,reason\nbad.example,silence,{first}\nbad.example,,{second}")
    == "bad.example,suspend,false,false,{first},false\n"
}

test "a reason can't add a line or a command, and the rest of it is kept" {
  expect row_from("domain,reason\nbad.example,\"a  b\r\nok.org,suspend\u{2028}\x1b[2J\"")
    == "bad.example,suspend,false,false,\"a  b ok.org,suspend \u{fffd}[2J\",false\n"
}

test "the CSV reads back as exactly the bookmarked domains, whatever their reasons" (
  rows: List<(Labels, Text)>,
) {
  var list = "domain,reason\n"
  csv.add_exact_row(edit list, ["*.domain", "#domain"], ',')
  for (labels, reason) in rows {
    csv.add_exact_row(edit list, ["*.{spelled(labels)}", reason], ',')
  }

  catalog = catalog_of([("list", list)], "domain,count")
  names = Set.of(rows.map(row => spelled(row.0)) + [Text("domain")])
  text = csv_for(catalog, names.keys())
  again = Blocklist.parse("report", text)
  expect Set.of(again.blocks.map((block, _) => block.name)) == names and again.skipped.is_empty()
  expect again.blocks.all((block, _) => again.has_suspension(block))
  expect text.char_list().filter(char => char.is_unsafe_to_print())
    == List.filled(names.size + 1, Char('\n'))
}

test "what --csv printed loads as a list that suspends just those domains" {
  screen = screen_after(catalog_of([("a.csv", exported)], "big.social,40\nbad.example,3"), "5")
  expect screen.contains(" 5 candidates with ") and not screen.contains(" skipped")
  for name in ["xn--mller-kva.de", "bad.example", "eu.bad.example", "loud.test", "tk"] {
    expect screen.contains(" {name} 1 1 ")
  }
}

// There's at least one, and they're in the shortlist's order.
fn drawn_bookmarks(world: World, seed: u64) -> List<List<Label>> {
  var rng = random.new(seed), names = world.names()
  for _ in 0..rng.below(names.size) { names.remove(rng.below(names.size)) }
  names
}

fn public_comments(names: [Text], list: Str) -> List<Text> {
  text = csv_for(catalog_of([("list", list)], "domain,count"), names)
  csv.rows(text, ',')[1..].map(row => row[4])
}

test "a printed shortlist passes on its lists' reasons, and nothing else" (seed: u64, choice: u64) {
  world = World.from_seed(seed)
  bookmarks = drawn_bookmarks(world, choice)
  names = bookmarks.map(name => spelled(name))
  expected = bookmarks.map(name => {
    covering = bookmarks.filter(block => is_under(name, block)).reversed()
    reasons = covering.map(block => world.reasons(block)).filter(reason => not reason.is_empty())
    Set.of(reasons).keys().join("; ")
  })

  expect public_comments(names, printed_for(world_catalog(world), names)) == expected
}

// A World has no digit in a name or a reason, so any digit here would be from a count.
test "a printed shortlist doesn't pass on the counts of an earlier one that it quotes" (
  seed: u64,
  choice: u64,
) {
  world = World.from_seed(seed)
  names = drawn_bookmarks(world, choice).map(name => spelled(name))
  var quoting = "domain,reason\n"
  for line in printed_for(world_catalog(world), names).lines()[1..] {
    (name, comment) = line.cut('#')
    csv.add_exact_row(edit quoting, [name, comment else panic("there's a note")], ',')
  }

  printed = printed_for(catalog_of([("list", quoting)], world.follows_text()), names)
  for comment in public_comments(names, printed) {
    expect not comment.bytes.any(byte => byte.is_digit())
  }
}
