import ./display { Display, candidates_after, frame_after, screen_after, squeezed }
import ./keyboard { Key }
import ./samples {
  catalog_of, nested_lists, own_rows, silencing_lists, small_catalog, trial_catalog,
}

test "the details give each family's reasons, with copies on one line" {
  screen = screen_after(small_catalog(), "{Key.right}")
  expect screen.contains("Blocked by 2 of 3 families. A block would cut 7 of 1,048 follows.")
  expect screen.contains("Family 1 alder.txt, birch.txt: spam Family 2 cedar.csv: threats")
  expect not screen.contains("Family 3")
}

test "reasons go by family, then by list, and then from the narrowest block" {
  catalog = catalog_of(nested_lists, "other.example,3")
  expect candidates_after(catalog, "5", width: 100)
    == ["eu.bad.example 2 2 0 two; one; four; three"]
  lines = frame_after(catalog, "5", width: 100).text().lines().map(squeezed)
  first = lines.find("Family 1 A: two") else panic("the details have no first reason")
  expect lines[first + 1..first + 5]
    == ["A (via bad.example): one", "C: one", "C (via bad.example): four", "Family 2 B: three"]
}

test "the details mark a block of an ending, a silence and a missing reason" {
  catalog = small_catalog()
  expect screen_after(catalog, "{Key.enter}{Key.enter}")
    .contains("Family 2 cedar.csv (via bad.example): threats")
  expect screen_after(catalog, "{Key.down}{Key.right}")
    .contains("cedar.csv (silence only): no reason given")
}

test "reasons that differ only in their spacing show as one" {
  spaced = catalog_of([("a", "*.bad # x  y\n*.bad # x y"), ("b", "*.bad # x\ty")], "domain,count")
  tidy = catalog_of([("a", "*.bad # x y"), ("b", "*.bad # x y")], "domain,count")
  keys = each("", " 2", "3", "5")
  expect frame_after(spaced, keys).text() == frame_after(tidy, keys).text()
  expect screen_after(spaced, "").contains("Family 1 a, b: x y")
}

test "the details say how many families only silence a domain" {
  catalog = catalog_of(silencing_lists, "bad.example,3")
  expect screen_after(catalog, "{Key.right}")
    .contains("Blocked by 2 of 2 families (2 only silence). A block would cut 3 of 3 follows.")
}

test "the details say what I already block, in the tree and on the shortlist" {
  catalog = trial_catalog(own_rows)
  screen = screen_after(catalog, each("{Key.enter}{Key.enter}", "{Key.enter}{Key.enter} 2"))
  expect screen.contains("eu.bad.example 3 0")
  expect screen.contains("Already suspended here, by bad.example.")
  expect screen_after(catalog, "{Key.down}{Key.down}{Key.enter}")
    .contains("Already silenced here, by loud.test.")
  expect not screen_after(catalog, "").contains("Already")
}

test "long reasons scroll after Tab, and start at the top for the next entry" {
  reason = "first " + "word ".repeat(400) + "last"
  catalog = catalog_of([("a.txt", "*.a # {reason}\n*.b # {reason}")], "domain,count")
  var display = Display.new(catalog)
  expect not display.press(each("1", "5")).text().contains("last")
  expect display.press("{Key.tab}{Key.end}").text().contains("last")
  expect display.press("{Key.tab}{Key.down}").text().contains("a.txt: first")
}
