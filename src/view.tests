import ./display { Display, candidates_after, screen_after, screen_in, selection_after, squeezed }
import ./keyboard { Key, Keys }
import ./model { World }
import ./moderator { bookmarks_after }
import ./samples { catalog_of, small_catalog }

type Choices = List<u8> where it.size <= 40

const international = """
  نامه\u{200c}ای.com
  ශ්\u{200d}රී.com
  ᏣᎳᎩ.example
  İstanbul.com
  MÜLLER.de
  faß.de
  col·legi.cat
  """

const commented_export = """
  # Exported "today
  #by Ann

  #domain,#severity,#public_comment
  bad.example,silence,spam
  b*d.example,suspend,
  """

const noted = """
  a.example # 3 of 3 families (2 only silence), 7 follows lost: bots
  b.example # 1 of 1 family, 0 follows lost: raids
  c.example # 2 of 3 families left: spam
  """

// All the screens together

test "a screen keeps its place while another is shown" {
  expect selection_after(small_catalog(), "{Key.right}{Key.down}21").starts_with("notbad.example")
}

test "from 80 columns up, a name of 30 characters is whole, and so is a long count of skipped rows" {
  names = List.filled_by(40, n => "abcdefghijklmnopqrst{n + 10}.example")
  text = names.map(name => "{name} # {"spam ".repeat(30)}\n").join("") + "?\n".repeat(10_000)
  catalog = catalog_of([("a", text)], "{names[1]},1000000000000")
  for width in 80..=120 {
    var display = Display.new(catalog, width)
    for key in ["1", "2", "3", "4", "5s"] {
      tabs = squeezed(display.press(key).text().lines()[0])
      expect tabs == "1 Domains 2 Shortlist 3 Families 4 Skipped rows 5 Candidates 10,000 skipped"
    }

    screen = screen_in(display.press(""))
    expect screen.contains("{names[1]} 1 1 1,000,000,000,000 spam")
  }
}

test "any keys at any size keep the selection and the total right" (
  choices: Choices,
  width: u8,
  height: u8,
) {
  catalog = small_catalog()
  var display = Display.new(catalog, width % 100, height % 30)
  keys: List<Key> = [
    :down,
    :up,
    :right,
    :left,
    :space,
    :space,
    :sort,
    :tab,
    :end,
    :domains,
    :shortlist,
    :families,
    :skipped,
    :candidates,
    :plus,
    :minus,
    :add_in_bulk,
    :undo,
  ]
  for choice in choices {
    _ = display.press(keys[choice % keys.size].typed)
    app = display.app
    id = app.current() else panic("nothing is selected")
    expect catalog.entries[id].parent == app.inside

    marked = app.shortlist.bookmarks
    cut = catalog.follows.rows.filter(
      row => marked.any(block => ".{row.server.name}".ends_with(".{block.name}"))
    )
    expect app.shortlist.lost == cut.sum(row => row.count)
  }
}

test "after any keys, the screen has the model's numbers, reasons and stars" (
  seed: u64,
  keys: Keys,
) {
  _ = bookmarks_after(World.from_seed(seed), keys)
}

// How a list's rows reach the screens

test "an international name blocks its own server, or is skipped" {
  catalog = catalog_of([("a", international)], "xn--mgba3gch31f060k.com,40")
  expect candidates_after(catalog, "5") == [
    "xn--collegi-xma.cat 1 1 0",
    "xn--f9dt7l.example 1 1 0",
    "xn--fa-hia.de 1 1 0",
    "xn--istanbul-o0e.com 1 1 0",
    "xn--mller-kva.de 1 1 0",
  ]
  expect catalog.families.lists[0].skipped.map(row => (row.line, row.cause))
    == [(1, :not_a_domain), (2, :not_a_domain)]
}

test "a heading in CSV doesn't block a whole ending" {
  catalog = catalog_of([("a", "domain,severity\nSocial,\ntk,suspend\n*.xyz,")], "big.social,400")
  screen = screen_after(catalog, "")
  expect screen.contains("tk 1 0") and screen.contains("xyz 1 0")
  expect screen.contains("social › 0 400 on no list")
  expect screen_after(catalog, "4").contains("a 2 Social a bare word")
}

test "under comments, CSV keeps its severities, and its lines count from the top" {
  catalog = catalog_of([("list", commented_export)], "other.example,3")
  expect candidates_after(catalog, "5") == ["bad.example 1 0 0 spam"]
  expect screen_after(catalog, "4").contains("Why list 6 b*d.example the name is partly hidden ╰")
}

test "under comments, my own blocks keep their severities and line numbers" {
  catalog = catalog_of([("list", "bad.example")], "other.example,3", ours: commented_export)
  expect screen_after(catalog, "5").contains("Already silenced here, by bad.example.")
  expect selection_after(catalog, "4") == "(ours) 6 b*d.example the name is partly hidden"
}

test "a header is found past any kinds of line break, and a byte-order mark" {
  list = "# one\r# two\u{2028}# three\r\n\u{feff}domain,reason\nbad.example,spam\nb*d.example,"
  catalog = catalog_of([("list", list)], "other.example,3")
  expect candidates_after(catalog, "5", width: 100) == ["bad.example 1 1 0 spam"]
  expect screen_after(catalog, "4", width: 100)
    .contains("Why list 6 b*d.example the name is partly hidden ╰")
}

test "the note in a printed shortlist's comment isn't shown as a reason" {
  catalog = catalog_of([("list", noted)], "other.example,3")
  expect screen_after(catalog, "5", width: 120).contains(
    "a.example 1 1 0 bots b.example 1 1 0 raids c.example 1 1 0 2 of 3 families left: spam"
  )
}
