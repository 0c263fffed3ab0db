import ./display { Display, frame_after, screen_after, screen_in, selection_after, selection_in }
import ./keyboard { Key }
import ./samples { catalog_of, own_rows, printed_for, small_catalog, trial_catalog }

fn under_example(labels: Str) -> Text { labels.words().map(label => "{label}.example\n").join("") }

const original = under_example("alpha bravo charlie delta echo foxtrot golf hotel india juliet")
const hiding_copy = under_example("al**a br**o ch****e delta echo foxtrot golf hotel india juliet")

const alder_path = "Downloads/blocklists/alder/domain_blocks.csv"
const birch_path = "Downloads/blocklists/birch/domain_blocks.csv"

// Screen 3: the families

test "the families screen shows each list's family and its closest other list" {
  screen = screen_after(small_catalog(), "3")
  expect screen.contains("4 lists in 3 families")
  expect screen.contains("1 alder.txt 5 birch.txt 83% 1 birch.txt 6 alder.txt 83%")
  expect screen.contains("2 cedar.csv 2 birch.txt 33% 3 dogwood.txt 1 ╰")
}

test "each of several families has its own number, and its reason in the details" {
  texts = [1, 2, 3, 4, 5].map(n => ("list{n}", "*.bad # reason{n}\nown{n}.test"))
  catalog = catalog_of(texts.map(((name, text)) => (name[..], text[..])), "domain,count")
  var display = Display.new(catalog, height: 30)
  details = screen_in(display.press(""))
  families = screen_in(display.press("3"))
  for n in 1..=5 {
    expect details.contains("Family {n} list{n}: reason{n}")
      and families.contains(" {n} list{n} 2 ")
  }

  screen = display.press("4").text()
  expect screen.contains("Every row of every list was read") and not screen.contains("skipped")
}

// Screen 3: hidden names

test "a copy that hides names is in its original's family" {
  var lists: List<(Str, Str)> = [("A", original), ("B", hiding_copy)]
  if each(false, true) { lists.reverse() }
  catalog = catalog_of(lists, "bad.example,3")
  screen = screen_after(catalog, "3")
  expect screen.contains("2 lists in 1 family") and screen.contains(" 3 skipped")
  expect screen.contains("1 A 10 B 100%") and screen.contains("1 B 7 A 100%")
  expect printed_for(catalog, ["delta.example"]).lines()[1]
    == "delta.example  # 1 of 1 family, 0 follows lost"
}

test "a hidden name that two names fit is left out" {
  lists: List<(Str, Str)> = [
    ("A", original),
    ("B", hiding_copy),
    ("C", under_example("aloha brio")),
  ]
  screen = screen_after(catalog_of(lists, "bad.example,3"), "3")
  expect screen.contains("3 lists in 2 families") and screen.contains("1 A 10 B 90%")
  expect screen_after(catalog_of(lists, "bad.example,3", 95), "3").contains("3 lists in 3 families")
}

test "a hidden name counts toward likeness, and gives no support or reason" {
  catalog =
    catalog_of([("A", original), ("C", "al**a.example # spam\nzulu.example")], "bad.example,3")
  expect screen_after(catalog, "3").contains("1 A 10 C 9% 2 C 1 A 9%")
  expect printed_for(catalog, ["alpha.example"]).lines()[1]
    == "alpha.example  # 1 of 2 families, 0 follows lost"
}

test "hidden names that fit nothing don't keep two lists apart" {
  lists: List<(Str, Str)> = [
    ("A", "x.example\na*a.example\na*b.example"),
    ("B", "x.example\nb*a.example\nb*b.example"),
  ]
  screen = screen_after(catalog_of(lists, "other.example,3"), "3", width: 100)
  expect screen.contains("2 lists in 1 family") and screen.contains(" 4 skipped")
  expect screen.contains("1 A 1 B 100% 1 B 1 A 100%")
}

test "a hidden row plays no part in likeness if it's skipped for its severity" {
  (severity, percent) = each(("silence", 20), ("noop", 10), ("frown", 10))
  text = "domain,severity\nal**a.example,{severity}\ndelta.example,"
  catalog = catalog_of([("A", original), ("C", text)], "bad.example,3")
  expect screen_after(catalog, "3").contains("1 A 10 C {percent}%")
}

test "a name that's only followed is no rival to the one that a hidden name fits" {
  catalog = catalog_of([("A", original), ("B", hiding_copy)], "aloha.example,3")
  expect screen_after(catalog, "3").contains("1 A 10 B 100%")
}

test "my own blocks are no rival to a hidden name's fit, and one family's minimum stays at 1" {
  lists: List<(Str, Str)> = [
    ("A", "alpha.example\nbravo.example"),
    ("B", "al**a.example\nbravo.example"),
  ]
  catalog = catalog_of(lists, "big.social,40\ngood.example,10", ours: "aloha.example")
  expect screen_after(catalog, "3").contains("2 lists in 1 family")
  expect screen_after(catalog, "3").contains("1 A 2 B 100%")
  expect screen_after(catalog, each("5", "5+", "5-"))
    .contains("2 candidates with support of 1 or more, by support")
}

// Screen 4: the skipped rows

test "skipped rows are counted on every screen, and listed on their own" {
  catalog = small_catalog()
  expect frame_after(catalog, each("1", "2", "3", "4", "5")).text().contains("   1 skipped")
  expect selection_after(catalog, "4") == "cedar.csv 4 h**d.test the name is partly hidden"
}

test "the skipped rows of several lists come one after another" {
  catalog =
    catalog_of([("a", "a.test\n?\n!"), ("b", "b.test"), ("c", "Title\nc.test")], "domain,count")
  screen = screen_after(catalog, "4")
  expect screen.contains("a 2 ? not a domain name a 3 ! not a domain name c 1 Title a bare word")
}

test "every skipped row is in the count, and can be scrolled to" {
  catalog = catalog_of(
    [("a", "a.test" + "\n?".repeat(40)), ("b", "b.test" + "\n!".repeat(30))],
    "domain,count",
  )
  var display = Display.new(catalog)
  for row in 0..70 {
    frame = display.press(if row == 0 { "4" } else { "{Key.down}" })
    expected = if row < 40 { "a {row + 2} ?" } else { "b {row - 38} !" }
    expect selection_in(frame) == "{expected} not a domain name"
    expect frame.text().contains(" 70 skipped")
  }
}

test "my own blocks are in no family and not in the tree, but their skipped rows are shown" {
  catalog = trial_catalog(own_rows)
  expect screen_after(catalog, "{Key.enter}").contains("solo.example")
  expect not screen_after(catalog, "{Key.enter}").contains("mine.example")
  expect screen_after(catalog, "3").contains("4 lists in 3 families")
  expect screen_after(catalog, "4").contains("(ours) 5 h*d.example the name is partly hidden")
  expect screen_after(catalog, each("1", "2", "3", "4", "5")).contains(" 1 skipped")
}

test "my skipped rows come after those of the lists" {
  catalog = catalog_of([("a", "a.test\n?")], "domain,count", ours: "!\nb.test\n%")
  expect screen_after(catalog, "4")
    .contains("a 2 ? not a domain name (ours) 1 ! not a domain name (ours) 3 % not a domain name")
}

// Both screens: a list's long name

test "the whole path of a skipped row's list shows while that row is selected" {
  lists: List<(Str, Str)> = [
    (alder_path, "domain\na.example\nb*d.example"),
    (birch_path, "domain\nc.example\nw*rse.example"),
  ]
  catalog = catalog_of(lists, "other.example,3")
  expect screen_after(catalog, "4").contains(alder_path)
  expect screen_after(catalog, "4{Key.down}").contains(birch_path)
  expect not screen_after(catalog, "4{Key.down}").contains(alder_path)
}

test "a list's name of any length is whole while its row is selected" (
  size: u8,
  extra_width: u8,
  is_wide: Bool,
) {
  folder = if is_wide { "表".repeat(size) } else { "x".repeat(size) }
  paths = List.filled_by(25, n => "{folder}/{n}/a.csv")
  catalog = catalog_of(paths.map(path => (path[..], "a.test\n?")), "domain,count")
  for screen in ["3", "4"] {
    for row in [0, 24] {
      frame = frame_after(catalog, screen + "{Key.down}".repeat(row), width: 80 + extra_width % 130)
      expect screen_in(frame).replace(" ", "").contains(paths[row])
      expect not ui.highlighted_text(frame).is_blank()
    }
  }
}

test "the selected row stays in view as long names come and go" {
  paths = List.filled_by(40, n => "{n}/" + "folder name/".repeat(n % 3 * 7) + "a.csv")
  catalog = catalog_of(paths.map(path => (path[..], "a.test\n?")), "domain,count")
  var display = Display.new(catalog)
  screen = each("3", "4")
  for row in 0..paths.size {
    frame = display.press(if row == 0 { screen } else { "{Key.down}" })
    expect " {selection_in(frame)}".contains(" {row}/")
    expect screen_in(frame).contains(paths[row])
  }
}
