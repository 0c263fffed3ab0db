// The bookmarked domains, and what blocking all of them would cost.
import ./catalog { Catalog, Entry, EntryId }
import ./domain { Domain, covers }
import ./follows { Follows }

pub type Shortlist {
  pub readonly bookmarks: Set<Domain> = Set(),
  pub readonly lost: Int = 0,
  // Every domain that she has pressed Space on, whether that left it bookmarked or not.
  pub readonly by_hand: Set<Domain> = Set(),
  // The bookmarks from the latest bulk addition that added any, until it's undone.
  pub readonly latest_bulk: List<Domain> = [],
}
  // The harm that must never happen: a bulk key overrules what she decided with Space.
  claim every method except [toggle] {
    identical(@by_hand, old @by_hand)
      and every name in @by_hand { @bookmarks.has(name) == (old @bookmarks).has(name) }
  }

pub fn Shortlist.new() -> Shortlist { Shortlist {} }

pub fn Shortlist.toggle(edit self, name: Domain, local: Follows) {
  claim @bookmarks.has(name) != (old @bookmarks).has(name)
  claim every other: Domain {
    other == name or @bookmarks.has(other) == (old @bookmarks).has(other)
  }

  claim @lost == follows.cut_by_any(local.rows, @bookmarks)
  claim every other: Domain {
    @by_hand.has(other) == (other == name or (old @by_hand).has(other))
  }

  @by_hand.add(name)
  if @bookmarks.has(name) { @bookmarks.swap_remove(name) } else { @bookmarks.add(name) }
  @lost = local.lost_to_all(@bookmarks)
}

// Bookmarks the candidates that are safe to block unseen, unless a bookmark covers them.
pub fn Shortlist.add_in_bulk(edit self, catalog: Catalog, candidates: [EntryId], minimum: Int) {
  // It cuts no more follows, and removes nothing.
  claim @lost == old @lost
  claim follows.cut_by_any(catalog.follows.rows, @bookmarks)
    == follows.cut_by_any(catalog.follows.rows, old @bookmarks)
  claim every name in old @bookmarks { @bookmarks.has(name) }

  // It adds only the safe candidates, and leaves none of those uncovered.
  claim every name in @bookmarks {
    (old @bookmarks).has(name) or any id in candidates {
      catalog.entries.get(id) is some(entry)
        and entry.domain == name
        and may_be_added(entry, minimum)
    }
  }

  claim every id in candidates {
    if catalog.entries.get(id) is some(entry) and may_be_added(entry, minimum) {
      @by_hand.has(entry.domain) or any block in @bookmarks { covers(block, entry.domain) }
    }
  }

  // An ending's id is below its subdomains', so a new bookmark is in time to cover them.
  var added = List<Domain>()
  ids = candidates.sorted()
  for at, id in ids {
    invariant every done in ids[..at] {
      if catalog.entries.get(done) is some(earlier) and may_be_added(earlier, minimum) {
        @by_hand.has(earlier.domain) or any block in @bookmarks { covers(block, earlier.domain) }
      }
    }

    entry = catalog.entries[id]
    if is_safe_in_bulk(entry, minimum)
        and not @by_hand.has(entry.domain)
        and not @is_covered(entry.domain) {
      @bookmarks.add(entry.domain)
      added.push(entry.domain)
    }
  }

  if not added.is_empty() { @latest_bulk = added }
}

// The rule for `a`: enough families suspend it, it loses no follows, and it isn't one word.
spec fn may_be_added(entry: Entry, minimum: Int) -> Bool {
  minimum <= entry.suspend
    and entry.lost == 0
    and any byte in entry.domain.name.bytes { byte == '.' }
}

fn is_safe_in_bulk(entry: Entry, minimum: Int) -> Bool {
  claim result == may_be_added(entry, minimum)

  entry.suspend >= minimum and entry.lost == 0 and entry.domain.name.has('.')
}

fn Shortlist.is_covered(self, name: Domain) -> Bool {
  claim result == any block in @bookmarks { covers(block, name) }

  name.covering_blocks().any(block => @bookmarks.has(block))
}

pub fn Shortlist.undo_bulk(edit self, local: Follows) {
  claim every name: Domain {
    @bookmarks.has(name)
      == ((old @bookmarks).has(name) and (@by_hand.has(name) or not (old @latest_bulk).has(name)))
  }

  claim @latest_bulk.is_empty()
  claim @lost == follows.cut_by_any(local.rows, @bookmarks)

  for name in replace(edit @latest_bulk, []) {
    if not @by_hand.has(name) { @bookmarks.swap_remove(name) }
  }

  @lost = local.lost_to_all(@bookmarks)
}

// Returns the widest bookmark, other than `name` itself, that covers it.
pub fn Shortlist.wider_bookmark(self, name: Domain) -> Domain? {
  name.covering_blocks().last_where(block => block != name and @bookmarks.has(block))
}

// Sorts by ending, so that a subdomain comes just after the bookmark that covers it.
pub fn Shortlist.sorted(self, catalog: Catalog) -> List<EntryId> {
  // Each bookmark is there once, and nothing else.
  claim result.all_distinct(id => id)
  claim every id in result {
    id < catalog.entries.size and @bookmarks.has(catalog.entries[id].domain)
  }

  claim every name in @bookmarks {
    any id in result { catalog.entries[id].domain == name }
  }

  catalog.sorted_by_ending(@bookmarks.map(name => catalog.id_of(name)))
}

pub fn names_of(ids: [EntryId], catalog: Catalog) -> List<Domain> {
  claim result.size == ids.size
  claim every at, id in ids {
    id < catalog.entries.size and result[at] == catalog.entries[id].domain
  }

  ids.map(id => catalog.entries[id].domain)
}

pub fn Shortlist.summary(self, local: Follows) -> Text {
  count = @bookmarks.size.with_noun("domain", "domains")
  total = local.total.with_noun("follow", "follows")
  "Shortlist: {count}, which would cut {@lost.with_commas()} of {total}."
}
