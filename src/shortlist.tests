import ./blocklist { Blocklist }
import ./samples { Labels, catalog_of, named, small_catalog, spelled }

fn report_after(toggled: [Text], known: Catalog) -> Text {
  var shortlist = Shortlist.new()
  for name in toggled { shortlist.toggle(named(name), known.follows) }
  shortlist.report(known)
}

test "the report gives the evidence, and counts overlapping bookmarks once" {
  report = report_after(["org", "eu.bad.example", "loud.test", "bad.example"], small_catalog())
  expect report.lines() == [
    "# Shortlist: 4 domains, which would cut 1,008 of 1,048 follows.",
    "bad.example     # 2 of 3 families, 7 follows lost: spam; threats",
    "eu.bad.example  # 3 of 3 families, 2 follows lost (already covered by bad.example): spam; threats; bots",
    "*.org           # 0 of 3 families, 1,000 follows lost",
    "loud.test       # 2 of 3 families (1 only silences), 1 follow lost",
  ]
}

test "removing the wider bookmark leaves the narrower one's cost" {
  report = report_after(["bad.example", "eu.bad.example", "bad.example"], small_catalog())
  expect report.starts_with("# Shortlist: 1 domain, which would cut 2 of 1,048 follows.\n")
}

test "the report goes by whole labels from the ending, and a level by the whole name" {
  names: List<Text> = ["a.test", "x.a.test", "a-b.test", "a.test-b"]
  known = catalog_of([("list", names.reversed().join("\n"))], "domain,count")
  expect report_after(names.sorted(), known).lines()[1..].map(line => Text(line.cut(' ').0))
    == names
  expect known.level(known.id_of(named("test")), :name).map(id => known.entries[id].domain.name)
    == ["a-b.test", "a.test"]
}

test "a reason can't add a line to the report" {
  known = catalog_of(
    [("a.csv", "domain,reason\nbad.example,\"spam\nok.org\u{2028}ok.net\"")],
    "domain,count",
  )
  expect report_after(["bad.example"], known).lines()[1..]
    == ["bad.example  # 1 of 1 family, 0 follows lost: spam ok.org ok.net"]
}

test "the report reads back as exactly the bookmarked domains" (toggled: List<Labels>) {
  names = toggled.map(labels => spelled(labels))
  bookmarked = Set.of(names.filter(name => names.count(each => each == name) % 2 == 1))
  known =
    catalog_of([("list", "z.test\n" + names.map(name => "*.{name}\n").join(""))], "domain,count")
  report = report_after(names, known)
  if bookmarked.is_empty() {
    expect report == ""
  } else {
    list = Blocklist.parse("report", report)
    expect Set.of(list.blocks.map((block, _) => block.name)) == bookmarked
    expect report.lines().size == bookmarked.size + 1
  }
}
