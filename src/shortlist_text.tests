import ./blocklist { Blocklist }
import ./samples { Labels, catalog_of, named, printed_for, silencing_lists, small_catalog, spelled }

test "the report gives the evidence, and counts overlapping bookmarks once" {
  report = printed_for(small_catalog(), ["org", "eu.bad.example", "loud.test", "bad.example"])
  expect report.lines() == [
    "# Shortlist: 4 domains, which would cut 1,008 of 1,048 follows.",
    "bad.example     # 2 of 3 families, 7 follows lost: spam; threats",
    "eu.bad.example  # 3 of 3 families, 2 follows lost (already covered by bad.example): spam; threats; bots",
    "*.org           # 0 of 3 families, 1,000 follows lost",
    "loud.test       # 2 of 3 families (1 only silences), 1 follow lost",
  ]
}

test "a line says how many families only silence its domain" {
  expect printed_for(catalog_of(silencing_lists, "bad.example,3"), ["eu.bad.example"]).lines()[1]
    == "eu.bad.example  # 2 of 2 families (1 only silences), 0 follows lost"
}

test "a family doesn't only silence a domain if one of its lists suspends it" {
  var lists: List<(Str, Str)> = [("c", "bad.example\np.test")]
  lists.extend(silencing_lists)
  if each(false, true) { lists.reverse() }
  expect printed_for(catalog_of(lists, "bad.example,3"), ["bad.example"]).lines()[1]
    == "bad.example  # 2 of 2 families (1 only silences), 3 follows lost"
}

test "a block of www.bad.example doesn't reach bad.example" {
  catalog = catalog_of([("a", "www.bad.example")], "bad.example,3")
  expect printed_for(catalog, ["www.bad.example"]).lines()[1]
    == "www.bad.example  # 1 of 1 family, 0 follows lost"
  expect printed_for(catalog, ["bad.example"]).lines()[1]
    == "bad.example  # 0 of 1 family, 3 follows lost"
}

test "removing the wider bookmark leaves the narrower one's cost" {
  report = printed_for(small_catalog(), ["bad.example", "eu.bad.example", "bad.example"])
  expect report.starts_with("# Shortlist: 1 domain, which would cut 2 of 1,048 follows.\n")
}

test "the report goes by whole labels from the ending, and a level by the whole name" {
  names: List<Text> = ["a.test", "x.a.test", "a-b.test", "a.test-b"]
  catalog = catalog_of([("list", names.reversed().join("\n"))], "domain,count")
  expect printed_for(catalog, names.sorted()).lines()[1..].map(line => Text(line.cut(' ').0))
    == names
  expect catalog.level(catalog.id_of(named("test")), :name)
      .map(id => catalog.entries[id].domain.name)
    == ["a-b.test", "a.test"]
}

test "a reason can't add a line to the report" {
  catalog = catalog_of(
    [("a.csv", "domain,reason\nbad.example,\"spam\nok.org\u{2028}ok.net\"")],
    "domain,count",
  )
  expect printed_for(catalog, ["bad.example"]).lines()[1..]
    == ["bad.example  # 1 of 1 family, 0 follows lost: spam ok.org ok.net"]
}

test "the report reads back as exactly the bookmarked domains" (toggled: List<Labels>) {
  names = toggled.map(labels => spelled(labels))
  bookmarked = Set.of(names.filter(name => names.count(each => each == name) % 2 == 1))
  catalog =
    catalog_of([("list", "z.test\n" + names.map(name => "*.{name}\n").join(""))], "domain,count")
  report = printed_for(catalog, names)
  if bookmarked.is_empty() {
    expect report == ""
  } else {
    list = Blocklist.parse("report", report)
    expect Set.of(list.blocks.map((block, _) => block.name)) == bookmarked
    expect report.lines().size == bookmarked.size + 1
  }
}
