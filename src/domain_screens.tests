import ./display { app_after, candidates_after, screen_after, selection_after }
import ./keyboard { Key }
import ./samples { catalog_of, own_rows, small_catalog, trial_catalog }
import ./shortlist_text

const trial_candidates: List<Text> = [
  "bad.example 3 3 0",
  "eu.bad.example 3 3 0",
  "loud.test 2 0 0",
  "notbad.example 2 2 0",
  "spam.test 2 2 0",
  "tk 2 2 0",
  "big.social 2 2 40",
]

const long_names = "activitypub-troll.cf\na.activitypub-troll.cf\nanother-very-long-server-name.cf"

fn bookmarked_after(catalog: Catalog, keys: Str) -> Text {
  app_after(catalog, keys).shortlist.bookmarks.map(each => each.name).sorted().join(" ")
}

// Screen 1: the tree

test "the tree opens on the endings, with the best-supported block first" {
  catalog = small_catalog()
  expect screen_after(catalog, "").contains("Domain endings, by support")
  expect selection_after(catalog, "") == "example › 0 3 47 2 listed inside"
  expect screen_after(catalog, "").contains("org › 0 1,000 on no list")
}

test "each entry shows its support, its cost and its reasons" {
  catalog = small_catalog()
  expect selection_after(catalog, "{Key.right}") == "bad.example › 2 3 7 spam; threats"
  expect selection_after(catalog, "{Key.right}{Key.down}") == "notbad.example 0 40 on no list"
  expect selection_after(catalog, "{Key.enter}{Key.enter}")
    == "eu.bad.example 3 2 spam; threats; bots"
}

test "going back selects the ending that was open, and both ends stop" {
  catalog = small_catalog()
  expect selection_after(catalog, "{Key.down}{Key.right}{Key.down}{Key.left}").starts_with("test ›")
  expect screen_after(catalog, "{Key.enter}".repeat(4)).contains("Inside bad.example")
  expect screen_after(catalog, "{Key.enter}{Key.enter}" + "{Key.backspace}".repeat(3))
    .contains("Domain endings")
}

test "s goes through the orders, and the order lasts between levels" {
  catalog = small_catalog()
  expect selection_after(catalog, "s").starts_with("org ›")
  expect selection_after(catalog, "s{Key.down}{Key.right}").starts_with("notbad.example")
  expect screen_after(catalog, "ss").contains("by name")
    and screen_after(catalog, "sss").contains("by support")
}

test "a name that's cut still shows that it can be opened" {
  catalog = catalog_of([("list", long_names)], "other.example,3")
  expect selection_after(catalog, "{Key.right}" + each("", " ", " 2"))
    .contains("activitypub-troll… › 1 ")
  expect selection_after(catalog, "{Key.right}{Key.down}") == "another-very-long-s… 1 0"
}

test "a domain of any length has a › just if it can be opened" {
  (width, count) = each((80, 0), (80, 1_000_000_000_000), (121, 0))
  has_subdomain = each(false, true)
  for size in 1..=63 {
    name = "x".repeat(size) + ".cf"
    list = if has_subdomain { "{name} # {name}\na.{name}" } else { "{name} # {name}" }
    catalog = catalog_of([("list", list)], "{name},{count}")
    for keys in ["{Key.right}", "{Key.right} 2"] {
      words = selection_after(catalog, keys, width).trim_prefix("★ ")
      (shown, after) = words.cut(' ')
      expect shown == name or (shown.starts_with("x") and shown.ends_with("…"))
      expect (after else "").starts_with("› ") == has_subdomain
    }
  }
}

// Screens 1 and 2: bookmarks

test "Space bookmarks a domain, and its subdomains show that they're covered" {
  catalog = small_catalog()
  expect selection_after(catalog, "{Key.enter} ").starts_with("★ bad.example")
  expect selection_after(catalog, "{Key.enter}  ").starts_with("bad.example")
  expect selection_after(catalog, "{Key.enter} {Key.down}").starts_with("notbad.example")
  expect selection_after(catalog, "{Key.enter} {Key.enter}").starts_with("☆ eu.bad.example")
  expect screen_after(catalog, "{Key.enter} {Key.enter}")
    .contains("Already covered by your bookmark of bad.example.")
}

test "the running total counts a follow once, under two bookmarks" {
  expect screen_after(small_catalog(), "{Key.enter} {Key.enter} ")
    .contains("Shortlist: 2 domains, which would cut 7 of 1,048 follows.")
}

test "the shortlist screen has the bookmarks, and Space removes one" {
  catalog = small_catalog()
  expect screen_after(catalog, "2 {Key.enter}").contains("Nothing is bookmarked")
  expect selection_after(catalog, "{Key.enter} {Key.enter} 2").starts_with("★ bad.example")
  expect selection_after(catalog, "{Key.enter} {Key.enter} 2 ").starts_with("★ eu.bad.example")
  expect screen_after(catalog, "{Key.enter} {Key.enter} 2 ")
    .contains("1 domain, which would cut 2 of")
  expect screen_after(catalog, "{Key.enter} {Key.enter} 2{Key.down}  ")
    .contains("Nothing is bookmarked")
}

test "Enter goes from a bookmark to its place in the tree" {
  catalog = small_catalog()
  keys = "{Key.enter}{Key.enter} {Key.left}{Key.left}2{Key.enter}"
  expect screen_after(catalog, keys).contains("Inside bad.example")
  expect selection_after(catalog, keys).starts_with("★ eu.bad.example")
}

// Screen 5: the candidates

test "the candidates come from all endings, and s goes through their orders" {
  catalog = trial_catalog()
  expect screen_after(catalog, "5").contains("7 candidates with support of 2 or more, by support")
  expect candidates_after(catalog, each("5", "5sss", "s5")) == trial_candidates
  expect screen_after(catalog, "5s").contains("or more, by follows lost")
  expect candidates_after(catalog, "5s") == trial_candidates[6..] + trial_candidates[..6]
  expect screen_after(catalog, "5ss").contains("or more, by name")
  expect candidates_after(catalog, "5ss") == trial_candidates.sorted()
}

test "a candidate's row has its Suspend and no ›, and its bookmark's has its Best inside" {
  name = "a-server-with-a-long-name.example"
  list = "domain,severity\n{name},silence\neu.{name},suspend"
  catalog = catalog_of([("list", list)], "other.example,3")
  expect candidates_after(catalog, "5")[0] == "a-server-with-a-long-name.exa… 1 0 0"
  expect screen_after(catalog, "5 2").contains("Domain Support Best inside Follows lost Reasons")
  expect selection_after(catalog, "5 2") == "★ a-server-with-a-l… › 1 1 0"
}

test "+ and - move the minimum, between 1 and the number of families" {
  catalog = trial_catalog()
  expect candidates_after(catalog, each("5+", "5++")) == trial_candidates[..2]
  expect screen_after(catalog, "5++").contains("2 candidates with support of 3 or more")
  expect candidates_after(catalog, each("5++--", "5++---"))
    == trial_candidates + ["solo.example 1 1 0"]
  expect screen_after(catalog, "5++---").contains("8 candidates with support of 1 or more")
  expect candidates_after(catalog, "+5") == trial_candidates
}

test "a change of order or minimum selects the first candidate, and nothing else does" {
  catalog = trial_catalog()
  expect selection_after(catalog, "5{Key.down}" + each("+", "-", "sss")).starts_with("bad.example")
  expect selection_after(catalog, each("5+{Key.down}+", "5-{Key.down}-", "5{Key.down}15"))
    .starts_with("eu.bad")
}

test "Right or Enter goes from a candidate to the tree, which keeps its own order" {
  keys = "5s{each(Key.right, :enter)}"
  expect screen_after(trial_catalog(), keys).contains("Inside social, by support")
  expect selection_after(trial_catalog(), keys) == "big.social 2 40"
}

test "Space bookmarks a candidate, even after Tab, and the signs show it" {
  expect candidates_after(trial_catalog(), each("5 ", "5{Key.tab} "))[..3]
    == ["★ bad.example 3 3 0", "☆ eu.bad.example 3 3 0", "loud.test 2 0 0"]
}

test "what I suspend is no candidate, and what I silence needs enough suspensions" {
  catalog = trial_catalog(own_rows)
  expect candidates_after(catalog, "5") == trial_candidates[3..]
  expect screen_after(catalog, "5{Key.down}").contains("Already silenced here, by spam.test.")
  expect screen_after(catalog, "5+").contains("0 candidates with support of 3 or more")
  expect screen_after(catalog, "5+{each(Key.space, :right, :enter, :down, :add_in_bulk, :undo)}")
    == screen_after(catalog, "5+")
}

test "my block of a subdomain leaves its ending a candidate" {
  catalog = trial_catalog("eu.bad.example")
  expect screen_after(catalog, "5+").contains("1 candidate with support of 3 or more, by support")
  expect candidates_after(catalog, "5+") == ["bad.example 3 3 0"]
}

test "my noop row is skipped, and makes no exception to my blocks" {
  ours = "domain,severity\nhost.example,suspend\ngood.host.example,noop\na.example,noop"
  catalog = catalog_of([("list", "a.example\ngood.host.example")], "other.example,3", ours: ours)
  expect candidates_after(catalog, "5", width: 100) == ["a.example 1 1 0"]
  expect bookmarked_after(catalog, "5a") == "a.example"
  expect screen_after(catalog, "4", width: 100).contains(
    "Why (ours) 3 good.host.example its severity is noop (ours) 4 a.example its severity is noop ╰"
  )
}

// Screen 5: bookmarking in bulk

test "a bookmarks the candidates that are suspended widely enough and cost nothing" {
  catalog = trial_catalog()
  expect candidates_after(catalog, "5a")[1] == "☆ eu.bad.example 3 3 0"
  expect shortlist_text.report(app_after(catalog, each("5a", "5sa", "5ssa")).shortlist, catalog)
      .lines()
    == [
      "# Shortlist: 3 domains, which would cut 0 of 50 follows.",
      "bad.example     # 3 of 3 families, 0 follows lost",
      "notbad.example  # 2 of 3 families, 0 follows lost",
      "spam.test       # 2 of 3 families, 0 follows lost",
    ]
  expect bookmarked_after(trial_catalog(follow_counts: "bad.example,3"), "5a")
    == "big.social eu.bad.example notbad.example spam.test"
}

test "a wider bookmark from the same press covers a subdomain that has more support" {
  lists: List<(Str, Str)> = [("a", "eu.bad.example\nbad.example"), ("b", "eu.bad.example")]
  expect bookmarked_after(catalog_of(lists, "domain,count"), "5-a") == "bad.example"
}

test "a passes over an ending of one word, but not one of two" {
  catalog = catalog_of([("list", "*.uk\n*.co.uk\nbad.co.uk")], "other.example,3")
  expect candidates_after(catalog, "5a", width: 100)
    == ["☆ bad.co.uk 1 1 0", "★ co.uk 1 1 0", "uk 1 1 0"]
  expect shortlist_text.report(app_after(catalog, "5a").shortlist, catalog).lines()[1..]
    == ["co.uk  # 1 of 1 family, 0 follows lost"]
}

test "u undoes the latest a that added any, except where I've pressed Space" {
  keys = "5" + "{Key.down}".repeat(4) + " aa{Key.up}  "
  expect bookmarked_after(trial_catalog(), keys) == "bad.example notbad.example spam.test"
  expect bookmarked_after(trial_catalog(), keys + each("u", "uu")) == "notbad.example spam.test"
}

test "a doesn't bring back what I removed, on any screen, and u goes back only once" {
  keys = each("5a a", "5a2 5a", "5a{Key.enter} 5a")
  expect bookmarked_after(trial_catalog(), keys) == "eu.bad.example notbad.example spam.test"
  expect bookmarked_after(trial_catalog(), keys + each("u", "uu")) == "notbad.example spam.test"
}

test "a brings back what u removed, and u works with no candidates" {
  expect bookmarked_after(trial_catalog(own_rows), "5aua") == "notbad.example spam.test"
  expect bookmarked_after(trial_catalog(own_rows), "5a+u") == ""
}

test "a and u work only on screen 5, whose help names its keys" {
  screen = each("1", "2", "3", "4")
  expect bookmarked_after(trial_catalog(), screen + "a") == ""
  expect bookmarked_after(trial_catalog(), "5+a{screen}u") == "bad.example"
  expect screen_after(trial_catalog(), "5").contains(
    "s sort + raise minimum - lower a bookmark in bulk u undo bulk q print shortlist and quit"
  )
}

// The help line

test "the help names what Right and Space do on each screen" {
  (keys, help) = each(
    ("1", "right open left back space bookmark s sort"),
    (" 2", "right go to space remove q print"),
    ("5", "right go to space bookmark s sort"),
  )
  expect screen_after(small_catalog(), keys).contains(help)
}
