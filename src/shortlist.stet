// The bookmarked domains, and what blocking all of them would cost.
import ./catalog { Catalog }
import ./domain { Domain }
import ./follows { Follows }

pub type Shortlist { pub readonly bookmarks: Set<Domain> = Set(), pub readonly lost: Int = 0 }

pub fn Shortlist.new() -> Shortlist { Shortlist {} }

pub fn Shortlist.toggle(edit self, name: Domain, local: Follows) {
  claim @bookmarks.has(name) != (old @bookmarks).has(name)
  claim every other: Domain {
    other == name or @bookmarks.has(other) == (old @bookmarks).has(other)
  }

  claim @lost == follows.cut_by_any(local.rows, @bookmarks)

  if @bookmarks.has(name) { @bookmarks.swap_remove(name) } else { @bookmarks.add(name) }
  @lost = local.lost_to_all(@bookmarks)
}

// Returns the widest bookmark, other than `name` itself, that covers it.
pub fn Shortlist.wider_bookmark(self, name: Domain) -> Domain? {
  name.covering_blocks().last_where(block => block != name and @bookmarks.has(block))
}

// Sorts by ending, so that a subdomain comes just after the bookmark that covers it.
pub fn Shortlist.sorted(self) -> List<Domain> {
  @bookmarks.keys().sorted_by(each => each.name.split('.').list().reversed())
}

pub fn Shortlist.summary(self, local: Follows) -> Text {
  count = @bookmarks.size.with_noun("domain", "domains")
  total = local.total.with_noun("follow", "follows")
  "Shortlist: {count}, which would cut {@lost.with_commas()} of {total}."
}

// The shortlist is itself a plain-text blocklist, with the evidence in comments.
pub fn Shortlist.report(self, known: Catalog) -> Text {
  if @bookmarks.is_empty() { return "" }
  names = @sorted()
  width = names.map(name => list_spelling(name).size).max() else panic("there's a bookmark")
  var report = "# {@summary(known.follows)}\n"
  for name in names {
    report.add("{list_spelling(name).pad_end(width)}  # {@evidence(known, name)}\n")
  }

  report
}

// A bare word isn't read as a block, so a whole ending is written as *.ending.
fn list_spelling(block: Domain) -> Text {
  if block.name.has('.') { block.name } else { "*.{block.name}" }
}

fn Shortlist.evidence(self, known: Catalog, name: Domain) -> Text {
  support = known.families.voices_against(name).size
  families = known.families.members().size.with_noun("family", "families")
  lost = known.follows.lost_to(name).with_noun("follow", "follows")
  var text = "{support} of {families}, {lost} lost"
  if @wider_bookmark(name) is some(wider) { text.add(" (already covered by {wider.name})") }
  reasons = known.families.reasons_for(name).map(reason => reason.text)
  if not reasons.is_empty() { text.add(": {reasons.join("; ")}") }
  text
}
