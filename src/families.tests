import ./listing { Listing }
import ./model { World }
import ./printable { Printable }
import ./samples { named }

// A list of the servers that have these numbers.
fn list_of(numbers: [Int]) -> Blocklist {
  blocks =
    Map.of(numbers, n => (named("s{n}.example"), Set.of([Listing { reason: Printable.of("") }])))
  Blocklist { name: Printable.of("list"), blocks }
}

fn span(from: Int, to: Int) -> Blocklist { list_of(List.filled_by(to - from, i => from + i)) }

test "lists are near-identical from exactly the threshold up" {
  expect Families.of([span(0, 100), span(0, 80)], 80).members() == [[0, 1]]
  expect Families.of([span(0, 1000), span(0, 799)], 80).members() == [[0], [1]]
  expect Families.of([span(0, 1000), span(0, 999)], 100).members() == [[0], [1]]
}

test "a short list inside a long one is a voice of its own" {
  families = Families.of([span(0, 100), span(0, 10)], 80)
  expect families.members() == [[0], [1]]
  expect families.similarity(0, 1) == 10 and families.similarity(1, 0) == 10
}

test "a later list joins two families that it's near" {
  families = Families.of([span(0, 100), span(500, 600), span(20, 120), span(10, 110)], 80)
  expect families.similarity(0, 2) == 66
  expect families.members() == [[0, 2, 3], [1]]
}

type Server = Int where 0 <= it < 5
type Lists = List<List<Server>> where it.size <= 7

fn share_enough(first: [Server], second: [Server], threshold: Int) -> Bool {
  servers = [0, 1, 2, 3, 4]
  both = servers.count(n => first.has(n) and second.has(n))
  100 * both >= threshold * servers.count(n => first.has(n) or second.has(n))
}

test "a family is all that a chain of copies reaches" (lists: Lists, threshold: Threshold) {
  families = Families.of(lists.map(list => list_of(list.map(n => Int(n)))), threshold)
  for start in 0..lists.size {
    var reached = Set.of([start])
    for _ in lists {
      for i, list in lists {
        if reached.any(j => share_enough(lists[j], list, threshold)) { reached.add(i) }
      }
    }

    family = families.members().first_where(members => members.has(start)) else panic("it's lost")
    expect Set.of(family.map(i => Int(i))) == reached
  }
}

test "a list's family is at its place among the members" (lists: Lists, threshold: Threshold) {
  families = Families.of(lists.map(list => list_of(list.map(n => Int(n)))), threshold)
  for at in 0..lists.size {
    expect families.members()[families.place_of_family[at]].has(at)
  }
}

fn plain_percent(first: [Server], second: [Server]) -> Int {
  var percent = 100
  while not share_enough(first, second, percent) { percent -= 1 }
  percent
}

test "a list's closest other is the first that shares the most with it" (lists: Lists) {
  families = Families.of(lists.map(list => list_of(list.map(n => Int(n)))), 80)
  for at, list in lists {
    shares =
      List.filled_by(lists.size, i => if i == at { 0 } else { plain_percent(list, lists[i]) })
    best = shares.max() else 0
    expect families.closest_to(at) == if best == 0 { none } else { shares.find(best) }
    for other, share in shares {
      if other != at { expect families.similarity(at, other) == share }
    }
  }
}

test "hidden names change the percentages and the families as the model says, and no block" (
  seed: u64,
) {
  world = World.from_seed(seed)
  lists = world.list_texts().map(text => Blocklist.parse("list", text))
  families = Families.of(lists, world.similarity)
  expect families.members().map(family => family.map(at => Int(at))) == world.families()
  for at, list in families.lists {
    expect list.blocks.size == Set.of(world.lists[at].map(block => block.name)).size
    expect list.skipped.count(row => row.cause is :partly_hidden) == world.hidden[at].size
    for other in 0..at {
      expect families.similarity(at, other) == world.percent_shared(at, other)
    }
  }
}

test "copies are one voice, even for a block that only one of them has" {
  families = Families.of([span(0, 10), span(0, 10), span(0, 11), span(9, 10)], 80)
  expect families.voices_against(named("s0.example")).size == 1
  expect families.voices_against(named("s9.example")).size == 2
  expect families.voices_against(named("s10.example")).size == 1
  expect families.voices_against(named("s11.example")).is_empty()
}

test "a block supports its subdomains, and not its endings or a look-alike" {
  families = Families.of([span(0, 1)], 80)
  expect families.voices_against(named("eu.s0.example")).size == 1
  expect families.voices_against(named(each("example", "nots0.example"))).is_empty()
}
