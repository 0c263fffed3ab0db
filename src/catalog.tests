import ./model { World }
import ./moderator { world_catalog }
import ./samples {
  Label, Labels, ServerLabels, catalog_of, is_under, named, small_catalog, spelled,
}

fn Catalog.entry(self, name: Str) -> Entry { @entries[@ids[named(name)]] }

fn Catalog.names(self, parent: Str?, order: Order) -> List<Text> {
  @level(parent.map(name => @ids[named(name)]), order).map(id => @entries[id].domain.name)
}

test "endings lead down to single servers, listed or followed" {
  catalog = small_catalog()
  expect catalog.names(none, :name) == ["example", "org", "test"]
  expect catalog.names("example", :name) == ["bad.example", "notbad.example"]
  expect catalog.names("bad.example", :name) == ["eu.bad.example"]
  expect catalog.names("eu.bad.example", :name).is_empty()
}

test "a level sorts by the best support inside, or by cost, and then by name" {
  catalog = small_catalog()
  expect catalog.names(none, :support) == ["example", "test", "org"]
  expect catalog.names(none, :lost) == ["org", "example", "test"]
  expect catalog.names("test", :support)[..3] == ["loud.test", "ads.test", "bots.test"]
}

test "a block comes before a name that only has as much support inside it" {
  catalog = catalog_of([("list", "x.a.test\ny.a.test\nb.test")], "domain,count")
  expect catalog.names("test", :support) == ["b.test", "a.test"]
}

test "an entry counts the families that do more than silence it" (seed: u64) {
  world = World.from_seed(seed)
  catalog = world_catalog(world)
  for name in world.names() {
    expect catalog.entry(spelled(name)).suspend == world.suspend(name)
  }
}

test "my own blocks change no family and no entry" (seed: u64) {
  world = World.from_seed(seed)
  texts = world.list_texts()
  lists = texts.map(text => ("list", text[..]))
  alone = catalog_of(lists, world.follows_text(), world.similarity)
  ours = each(world.ours_text(), texts[0], World.from_seed(seed +% 1).list_texts()[0])
  with_ours = catalog_of(lists, world.follows_text(), world.similarity, ours)
  expect with_ours.families.members() == alone.families.members()
  expect with_ours.entries == alone.entries
}

type Lists = List<List<Labels>> where it.size <= 4

fn plain_support(lists: [List<Labels>], families: [List<Size>], name: [Label]) -> Int {
  families.count(family => family.any(list => lists[list].any(block => is_under(name, block))))
}

test "each entry agrees with a count by whole labels" (
  lists: Lists,
  rows: List<(ServerLabels, u8)>,
) {
  check_entries(lists, rows.map(((server, count)) => (Labels(server), Int(count))))
}

test "each entry of a deep tree agrees with a count by whole labels" (seed: u64) {
  world = World.from_seed(seed)
  check_entries(world.lists.map(list => list.map(block => block.name)), world.follows)
}

fn check_entries(lists: [List<Labels>], rows: [(Labels, Int)]) {
  // Every list ends with the same server, since one with no blocks is refused.
  texts = lists.map(list => "domain\n" + list.map(name => "*.{spelled(name)}\n").join("") + "*.z")
  counts = rows.map(((server, count)) => "{spelled(server)},{count}\n").join("")
  catalog = catalog_of(texts.map(text => ("list", text[..])), "domain,count\n{counts}")
  listed = Set.of(lists.flat_map(list => list))
  servers = listed.keys() + rows.map(((server, _)) => server)
  families = catalog.families.members()
  for server in servers {
    for length in 1..=server.size {
      name = server.last_items(length)
      entry = catalog.entry(spelled(name))
      expect entry.support == plain_support(lists, families, name)
      expect entry.lost == rows.sum(((other, n)) => if is_under(other, name) { n } else { 0 })
      expect entry.listed_inside
        == listed.count(other => other.size > length and is_under(other, name))

      inside = servers.filter(other => other.size > length and is_under(other, name))
      expect entry.best_support_inside
        == (inside.map(other => plain_support(lists, families, other)).max() else 0)

      parent: Text? = if length > 1 { spelled(name[1..]) } else { none }
      expect catalog.names(parent, :support).count(each => each == spelled(name)) == 1
    }
  }
}
