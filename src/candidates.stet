// The domains that enough families block, and that the moderator's own server doesn't yet.
import ./catalog { Catalog, Entry, EntryId, Order }

// The table on screen 5.
pub type Candidates {
  // The support that a candidate needs.
  pub readonly minimum: Int,
  pub readonly order: Order = :support,
  pub readonly rows: Frozen<List<EntryId>>,
  pub selected: Size = 0,
}

pub fn Candidates.new(catalog: Catalog) -> Candidates {
  claim result.is_complete(catalog)

  minimum = min(2, catalog.family_count)
  Candidates { minimum, rows: Frozen.of(find(catalog, minimum, :support)) }
}

pub fn Candidates.current(self) -> EntryId? { @rows.value.get(@selected) }

// Does nothing if the minimum would go below 1, or above the number of families.
pub fn Candidates.move_minimum(edit self, catalog: Catalog, step: Int) {
  claim @is_complete(catalog) or identical(self, old self)

  minimum = @minimum + step
  if 1 <= minimum <= catalog.family_count { @show(catalog, minimum, @order) }
}

pub fn Candidates.next_order(edit self, catalog: Catalog) {
  claim @is_complete(catalog)

  @show(catalog, @minimum, @order.next())
}

fn Candidates.show(edit self, catalog: Catalog, minimum: Int, order: Order) {
  self = Candidates { minimum, order, rows: Frozen.of(find(catalog, minimum, order)) }
}

spec fn Candidates.is_complete(self, catalog: Catalog) -> Bool {
  are_all_candidates(@rows.value, catalog, @minimum)
}

// Every candidate is there once, and nothing else.
spec fn are_all_candidates(rows: [EntryId], catalog: Catalog, minimum: Int) -> Bool {
  rows.all_distinct(id => id)
    and (every id in rows { id < catalog.entries.size })
    and every id, entry in catalog.entries { rows.has(id) == is_candidate(catalog, entry, minimum) }
}

// The rule for a candidate, in terms of the lists and of her own rows.
spec fn is_candidate(catalog: Catalog, entry: Entry, minimum: Int) -> Bool {
  (any list in catalog.families.lists { list.blocks.has(entry.domain) })
    and entry.support >= minimum
    and not catalog.ours.suspends(entry.domain)
    and (entry.suspend >= minimum or not catalog.ours.blocks(entry.domain))
}

fn find(catalog: Catalog, minimum: Int, order: Order) -> List<EntryId> {
  claim are_all_candidates(result, catalog, minimum)

  var ids = List<EntryId>()
  for id in 0..catalog.entries.size {
    invariant ids.all_distinct(each => each) and every each in ids { each < id }
    invariant every earlier in 0..id {
      ids.has(earlier) == is_candidate(catalog, catalog.entries[earlier], minimum)
    }

    if qualifies(catalog, id, minimum) { ids.push(id) }
  }

  catalog.sorted_by_name(ids).sorted_by(id => rank(catalog.entries[id], order))
}

fn qualifies(catalog: Catalog, id: EntryId, minimum: Int) -> Bool {
  claim result == is_candidate(catalog, catalog.entries[id], minimum)

  entry = catalog.entries[id]
  if not entry.is_listed or entry.support < minimum { return false }
  match catalog.ours.standing(entry.domain) {
    :unblocked => true
    :silenced(_) => entry.suspend >= minimum
    :suspended(_) => false
  }
}

// The lowest comes first, and ties stay in order.
fn rank(entry: Entry, order: Order) -> (Int, Int) {
  match order {
    :support => (-entry.support, entry.lost)
    :lost => (-entry.lost, -entry.support)
    :name => (0, 0)
  }
}
