// Generated files, and what the program should say about them. It's worked out slowly, by whole
// labels, and with none of the program's code.
import random
import ./samples { Label, Labels, is_under, spelled }

// How a list writes a reason, and how the screen shows it.
pub table Reason | written: Str | shown: Str {
  absent         | ""           | ""
  spam           | "spam"       | "spam"
  quote          | `a "b"`      | `a "b"`
  spaced_quote   | `a  "b"`     | `a "b"`
  comma          | "c,  d"      | "c, d"
}

pub data Block { name: Labels, reason: Reason, is_silence: Bool }

// A name with a * for some of its letters, and how its row writes it.
pub data Hidden { name: Text, written: Text }

pub data World {
  lists: List<List<Block>>,
  // Each list's partly hidden rows.
  hidden: List<List<Hidden>>,
  follows: List<(Labels, Int)>,
  similarity: Int,
  // The moderator's own blocks, which may be none.
  ours: List<Block>,
}

// A World isn't a test's parameter itself, since lists that are nested so deep are generated too
// short to hold a name with three labels.
pub fn World.from_seed(seed: u64) -> World {
  var rng = random.new(seed), lists = List<List<Block>>(), follows = List<(Labels, Int)>()
  var hidden = List<List<Hidden>>()
  for _ in 0..=rng.below(5) {
    // A list may begin as a copy of an earlier one.
    var blocks: List<Block> = if rng.below(2) == 0 { rng.choice(lists) else [] } else { [] }
    for _ in 0..rng.below(4) + Int(blocks.is_empty()) {
      name = drawn_name(edit rng)
      blocks.push(Block {
        name,
        reason: Reason.all[rng.below(Reason.all.size)],
        is_silence: rng.below(2) == 0,
      })
    }

    // Lists of one family may disagree about a severity.
    for edit block in blocks {
      if rng.below(4) == 0 { block.is_silence = false }
    }

    // It may hide any name but its first, and may give that name in full as well.
    var hidden_rows = List<Hidden>()
    for at in reverse 1..blocks.size {
      if rng.below(3) > 0 { continue }
      hidden_rows.push(drawn_hiding(edit rng, blocks[at].name))
      if rng.below(4) > 0 { blocks.remove(at) }
    }

    lists.push(blocks)
    hidden.push(hidden_rows)
  }

  for _ in 0..rng.below(7) {
    // A name of one word would be refused.
    var server = drawn_name(edit rng)
    while server.size == 1 { server = drawn_name(edit rng) }
    follows.push((server, rng.below(2000) * rng.below(2) + rng.below(3)))
  }

  similarity = 1 + rng.below(100)
  var ours = List<Block>()
  for _ in 0..rng.below(5) {
    ours.push(Block { name: drawn_name(edit rng), reason: :spam, is_silence: rng.below(3) > 0 })
  }

  World { lists, hidden, follows, similarity, ours }
}

pub fn drawn_name(edit rng: random.Rng) -> Labels {
  var labels = List<Label>()
  for _ in 0..=rng.below(3) { labels.push(Label.all[rng.below(3)]) }
  labels
}

// A * may be written over a dot too, though it can't stand for one.
fn drawn_hiding(edit rng: random.Rng, labels: Labels) -> Hidden {
  var letters = spelled(labels).into_bytes()
  for _ in 0..=rng.below(3) { letters[rng.below(letters.size)] = '*' }
  name = letters.into_text() else panic("it's ASCII")
  marks = if name.starts_with("*.") { ["*.", "."][..] } else { ["*.", ".", ""][..] }
  var written = Text(marks[rng.below(marks.size)])
  written.add(if rng.below(2) == 0 { name } else { name.upper_ascii() })
  if name != "*" and rng.below(2) == 0 { written.add(".") }
  Hidden { name, written }
}

pub fn World.list_texts(self) -> List<Text> {
  List.filled_by(@lists.size, at => list_text(@lists[at], @hidden[at]))
}

pub fn World.ours_text(self) -> Text { list_text(@ours, []) }

// It's plain text, unless it has a silence.
fn list_text(blocks: [Block], hidden: [Hidden]) -> Text {
  is_csv = blocks.any(block => block.is_silence)
  var text = if is_csv { Text("domain,severity,reason\n") } else { "" }
  for block in blocks {
    text.add(row_text("*.{spelled(block.name)}", block.is_silence, block.reason.written, is_csv))
  }

  for each in hidden { text.add(row_text(each.written, false, "secret", is_csv)) }
  text
}

fn row_text(name: Str, is_silence: Bool, reason: Str, is_csv: Bool) -> Text {
  if is_csv {
    return "{name},{if is_silence { "silence" } else { "suspend" }},{csv_cell(reason)}\n"
  }

  if reason.is_empty() { "{name}\n" } else { "{name} # {reason}\n" }
}

fn csv_cell(text: Str) -> Text {
  if not text.has(',') and not text.has('"') { return text }
  `"` + text.replace(`"`, `""`) + `"`
}

// There has to be a header or a row.
pub fn World.follows_text(self, header: Str = "") -> Text {
  if header.is_empty() and @follows.is_empty() { return "domain,count" }
  header + @follows.map(((server, count)) => "{spelled(server)},{count}\n").join("")
}

pub fn could_be(hidden: Str, name: Str) -> Bool {
  if hidden.is_empty() or name.is_empty() { return hidden == name }
  (hidden[0] == name[0] or (hidden[0] == '*' and name[0] != '.'))
    and could_be(hidden[1..], name[1..])
}

fn World.compared_names(self, list: Int) -> Set<Text> {
  blocked = Set.of(@lists.flatten().map(block => spelled(block.name))).keys()
  var names = Set.of(@lists[list].map(block => spelled(block.name)))
  for hidden in @hidden[list] {
    if blocked.filter(name => could_be(hidden.name, name)) is [only] { names.add(only) }
  }

  names
}

pub fn World.percent_shared(self, first: Int, second: Int) -> Int {
  (one, other) = (@compared_names(first), @compared_names(second))
  100 * one.intersection(other).size / one.union(other).size
}

fn World.are_copies(self, first: Int, second: Int) -> Bool {
  @percent_shared(first, second) >= @similarity
}

// Returns each family's lists, all in the order that they were given.
pub fn World.families(self) -> List<List<Int>> {
  var families = List<List<Int>>()
  for start in 0..@lists.size {
    var reached: List<Int> = [start]
    for _ in @lists {
      for other in 0..@lists.size {
        if reached.any(list => @are_copies(list, other)) { reached.push_unique(other) }
      }
    }

    families.push_unique(reached.sorted())
  }

  families
}

// Returns every name that's listed or followed, and all of their endings, in the shortlist's order.
pub fn World.names(self) -> List<List<Label>> {
  var names = List<List<Label>>()
  for server in @lists.flatten().map(block => block.name) + @follows.map(row => row.0) {
    for length in 1..=server.size { names.push_unique(server.last_items(length)) }
  }

  by_ending(names)
}

fn by_ending(names: [List<Label>]) -> List<List<Label>> {
  names.sorted_by(name => name.reversed().map(label => Text(label.name)))
}

pub fn World.support(self, name: [Label]) -> Int {
  @families()
    .count(family => family.any(list => @lists[list].any(block => is_under(name, block.name))))
}

pub fn World.suspend(self, name: [Label]) -> Int { @support(name) - @only_silencing(name) }

fn World.only_silencing(self, name: [Label]) -> Int {
  @families().count(family => {
    rows = family.flat_map(list => @lists[list].filter(block => is_under(name, block.name)))
    not rows.is_empty() and rows.all(row => row.is_silence)
  })
}

pub fn World.support_text(self, name: [Label]) -> Text {
  silencing = @only_silencing(name)
  note: Text = match silencing {
    0 => ""
    1 => " (1 only silences)"
    else => " ({silencing} only silence)"
  }

  "{@support(name)} of {@families().size.with_noun("family", "families")}{note}"
}

// The sentence in the details about her own blocks, if any covers the name.
pub fn World.own_note(self, name: [Label]) -> Text? {
  rows = @ours.filter(row => is_under(name, row.name)).sorted_by(row => row.name.size)
  if rows.first_where(row => not row.is_silence) is some(widest) {
    return "Already suspended here, by {spelled(widest.name)}."
  }

  rows.first().map(widest => "Already silenced here, by {spelled(widest.name)}.")
}

// `order` is the word after "by" in the title.
pub fn World.candidates(self, minimum: Int, order: Str) -> List<List<Label>> {
  var names = @names().filter(name => {
    own_rows = @ours.filter(row => is_under(name, row.name))
    @lists.flatten().any(block => block.name == name)
      and @support(name) >= minimum
      and own_rows.all(row => row.is_silence)
      and (own_rows.is_empty() or @suspend(name) >= minimum)
  })

  // Each sort keeps the ties as the one before left them.
  names.sort_by(name => spelled(name))
  if order == "support" { names.sort_by(name => @lost([name])) }
  if order != "name" { names.sort_by(name => -@support(name)) }
  if order == "follows lost" { names.sort_by(name => -@lost([name])) }
  names
}

// What `a` should bookmark. `removed` has the names whose bookmarks she has removed with Space.
pub fn World.added_in_bulk(
  self,
  minimum: Int,
  bookmarks: [List<Label>],
  removed: [List<Label>],
) -> List<List<Label>> {
  wanted = @candidates(minimum, "name").filter(name => {
    @suspend(name) >= minimum and @lost([name]) == 0 and name.size > 1 and not removed.has(name)
  })

  wanted.filter(name => {
    not bookmarks.any(block => is_under(name, block))
      and not wanted.any(block => block != name and is_under(name, block))
  })
}

pub fn World.lost(self, blocks: [List<Label>]) -> Int {
  @follows.sum(((server, count)) => if blocks.any(block => is_under(server, block)) {
    count
  } else {
    0
  })
}

pub fn World.total(self) -> Int { @follows.sum(((_, count)) => count) }

// They come by family and by list, and in a list the narrowest block's come first.
fn World.first_reasons(self, name: [Label]) -> List<Reason> {
  var reasons = List<Reason>()
  for list in @families().flatten() {
    for block in @lists[list].sorted_by(each => -each.name.size) {
      is_new = not reasons.any(earlier => earlier.shown == block.reason.shown)
      if is_under(name, block.name) and block.reason is not :absent and is_new {
        reasons.push(block.reason)
      }
    }
  }

  reasons
}

pub fn World.reasons(self, name: [Label]) -> Text {
  @first_reasons(name).map(reason => reason.shown).join("; ")
}

// All that should be printed for these bookmarks with --csv.
pub fn World.csv_report(self, bookmarks: [List<Label>]) -> Text {
  if bookmarks.is_empty() { return "" }
  var text = "#domain,#severity,#reject_media,#reject_reports,#public_comment,#obfuscate\n"
  for name in by_ending(bookmarks) {
    comment = @first_reasons(name).map(reason => reason.written).join("; ")
    text.add("{spelled(name)},suspend,false,false,{csv_cell(comment)},false\n")
  }

  text
}

// The lines that should be printed for these bookmarks, with single spaces between their words.
pub fn World.report(self, bookmarks: [List<Label>]) -> List<Text> {
  if bookmarks.is_empty() { return [] }
  var lines: List<Text> = ["# {@summary(bookmarks)}"]
  for name in by_ending(bookmarks) {
    var line = if name.size == 1 { "*.{spelled(name)}" } else { spelled(name) }
    line.add(" # {@support_text(name)}, {@lost([name]).with_noun("follow")} lost")
    wider = bookmarks.filter(block => block != name and is_under(name, block))
    if wider.min_by(block => block.size) is some(widest) {
      line.add(" (already covered by {spelled(widest)})")
    }

    if not @reasons(name).is_empty() { line.add(": {@reasons(name)}") }
    lines.push(line)
  }

  lines
}

pub fn World.summary(self, bookmarks: [List<Label>]) -> Text {
  count = bookmarks.size.with_noun("domain")
  "Shortlist: {count}, which would cut {@lost(bookmarks).with_commas()} of {@total().with_noun("follow")}."
}
