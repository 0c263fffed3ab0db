// Generated files, and what the program should say about them. It's worked out slowly, by whole
// labels, and with none of the program's code.
import random
import ./samples { Label, Labels, is_under, spelled }

pub type Reason = absent | spam | bots
pub data Block { name: Labels, reason: Reason }
pub data World { lists: List<List<Block>>, follows: List<(Labels, Int)>, similarity: Int }

// A World isn't a test's parameter itself, since lists that are nested so deep are generated too
// short to hold a name with three labels.
pub fn World.from_seed(seed: u64) -> World {
  var rng = random.new(seed), lists = List<List<Block>>(), follows = List<(Labels, Int)>()
  for _ in 0..=rng.below(5) {
    // A list may begin as a copy of an earlier one.
    var blocks: List<Block> = if rng.below(2) == 0 { rng.choice(lists) else [] } else { [] }
    for _ in 0..rng.below(4) + Int(blocks.is_empty()) {
      blocks.push(Block { name: drawn_name(edit rng), reason: Reason.all[rng.below(3)] })
    }

    lists.push(blocks)
  }

  for _ in 0..rng.below(7) {
    follows.push((drawn_name(edit rng), rng.below(2000) * rng.below(2) + rng.below(3)))
  }

  World { lists, follows, similarity: 1 + rng.below(100) }
}

fn drawn_name(edit rng: random.Rng) -> Labels {
  var labels = List<Label>()
  for _ in 0..=rng.below(3) { labels.push(Label.all[rng.below(3)]) }
  labels
}

pub fn list_text(blocks: [Block]) -> Text {
  blocks
    .map(
      block => "*.{spelled(block.name)}"
        + if block.reason is :absent { "" } else { " # {block.reason.name}" }
    )
    .join("\n")
}

pub fn World.follows_text(self) -> Text {
  @follows.map(((server, count)) => "{spelled(server)},{count}\n").join("")
}

fn World.are_copies(self, first: Int, second: Int) -> Bool {
  ours = Set.of(@lists[first].map(block => spelled(block.name)))
  theirs = Set.of(@lists[second].map(block => spelled(block.name)))
  100 * ours.intersection(theirs).size >= @similarity * ours.union(theirs).size
}

// Returns each family's lists, all in the order that they were given.
pub fn World.families(self) -> List<List<Int>> {
  var families = List<List<Int>>()
  for start in 0..@lists.size {
    var reached: List<Int> = [start]
    for _ in @lists {
      for other in 0..@lists.size {
        if reached.any(list => @are_copies(list, other)) { reached.push_unique(other) }
      }
    }

    families.push_unique(reached.sorted())
  }

  families
}

// Returns every name that's listed or followed, and all of their endings, in the shortlist's order.
pub fn World.names(self) -> List<List<Label>> {
  var names = List<List<Label>>()
  for server in @lists.flatten().map(block => block.name) + @follows.map(row => row.0) {
    for length in 1..=server.size { names.push_unique(server.last_items(length)) }
  }

  by_ending(names)
}

fn by_ending(names: [List<Label>]) -> List<List<Label>> {
  names.sorted_by(name => name.reversed().map(label => Text(label.name)))
}

pub fn World.support(self, name: [Label]) -> Int {
  @families()
    .count(family => family.any(list => @lists[list].any(block => is_under(name, block.name))))
}

pub fn World.lost(self, blocks: [List<Label>]) -> Int {
  @follows.sum(((server, count)) => if blocks.any(block => is_under(server, block)) {
    count
  } else {
    0
  })
}

pub fn World.total(self) -> Int { @follows.sum(((_, count)) => count) }

// They come by family and by list, and in a list the narrowest block's come first.
pub fn World.reasons(self, name: [Label]) -> Text {
  var reasons = List<Text>()
  for list in @families().flatten() {
    for block in @lists[list].sorted_by(each => -each.name.size) {
      if is_under(name, block.name) and block.reason is not :absent {
        reasons.push_unique(block.reason.name)
      }
    }
  }

  reasons.join("; ")
}

// The lines that should be printed for these bookmarks, with single spaces between their words.
pub fn World.report(self, bookmarks: [List<Label>]) -> List<Text> {
  if bookmarks.is_empty() { return [] }
  var lines: List<Text> = ["# {@summary(bookmarks)}"]
  families = @families().size.with_noun("family", "families")
  for name in by_ending(bookmarks) {
    var line = if name.size == 1 { "*.{spelled(name)}" } else { spelled(name) }
    line.add(" # {@support(name)} of {families}, {@lost([name]).with_noun("follow")} lost")
    wider = bookmarks.filter(block => block != name and is_under(name, block))
    if wider.min_by(block => block.size) is some(widest) {
      line.add(" (already covered by {spelled(widest)})")
    }

    if not @reasons(name).is_empty() { line.add(": {@reasons(name)}") }
    lines.push(line)
  }

  lines
}

pub fn World.summary(self, bookmarks: [List<Label>]) -> Text {
  count = bookmarks.size.with_noun("domain")
  "Shortlist: {count}, which would cut {@lost(bookmarks).with_commas()} of {@total().with_noun("follow")}."
}
