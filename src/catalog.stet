// Every domain that's listed or followed, in a tree of domain endings.
import ./domain { Domain, covers }
import ./families { Families }
import ./follows { Follows, cut_by }
import ./note { Support }
import ./own_blocks { OwnBlocks }

// A position in `Catalog.entries`.
pub type EntryId = Size

// A domain, and what blocking it would mean.
pub data Entry {
  domain: Domain,
  parent: EntryId?,
  children: List<EntryId> = [],
  support: Size,
  // The support, less the families that only silence it.
  suspend: Int,
  lost: Int,
  // Whether a list has this very name, and not only one of its endings.
  is_listed: Bool,
  // These describe the subdomains at any depth, so that an ending shows whether it's worth opening.
  listed_inside: Size = 0,
  best_support_inside: Size = 0,
}

pub type Catalog {
  pub readonly families: Families,
  pub readonly follows: Follows,
  pub readonly ours: OwnBlocks,
  pub readonly family_count: Size,
  // A parent comes before its children.
  pub readonly entries: List<Entry> = [],
  top_level: List<EntryId> = [],
  ids: Map<Domain, EntryId> = Map(),
  // Each entry's place among them all, in two orders. Comparing names at each key would be too
  // slow.
  place_by_name: List<Int> = [],
  place_by_ending: List<Int> = [],
}
  claim @family_count == @families.members().size
  // The numbers in the table are the proved ones, for that entry's own domain.
  claim every entry in @entries {
    entry.support == @families.voices_against(entry.domain).size
      and entry.suspend == entry.support - @families.voices_only_silencing(entry.domain).size
      and entry.is_listed == @families.is_listed(entry.domain)
      and entry.lost == cut_by(@follows.rows, entry.domain)
  }
  // Each entry is found by its name, so no name has two.
  claim every name, id in @ids { id < @entries.size and @entries[id].domain == name }
  claim every id, entry in @entries { @ids.get(entry.domain) == id }
  // Each entry can be reached from the top, by way of endings that cover it.
  claim every id, entry in @entries {
    if entry.parent is some(outer) {
      outer < id
        and @entries[outer].children.has(id)
        and covers(@entries[outer].domain, entry.domain)
    } else {
      @top_level.has(id)
    }
  }

pub table Order | title: Str {
  support       | "support"
  lost          | "follows lost"
  name          | "name"
}

pub fn Order.next(self) -> Order { Order.all[(Int(self) + 1) % Order.all.size] }

pub fn Catalog.new(
  take families: Families,
  take follows: Follows,
  take ours: OwnBlocks,
) -> Catalog {
  claim identical(result.families, old families) and identical(result.follows, old follows)
  claim identical(result.ours, old ours)

  // No domain that's listed or followed is left out.
  claim every list in result.families.lists {
    every block, _ in list.blocks { result.ids.has(block) }
  }

  claim every row in result.follows.rows { result.ids.has(row.server) }

  var listed = Set<Domain>()
  for list in families.lists {
    for block, _ in list.blocks { listed.add(block) }
  }

  prove every list in families.lists {
    every block, _ in list.blocks { listed.has(block) }
  }

  followed = follows.rows.map(row => row.server)
  family_count = families.members().size
  var catalog = Catalog { families, follows, ours, family_count }
  for block in listed {
    invariant every name in listed { _rest.has(name) or catalog.ids.has(name) }

    _ = catalog.find_or_add(block)
  }

  for server in followed {
    invariant every name in listed { catalog.ids.has(name) }

    _ = catalog.find_or_add(server)
  }

  catalog.sum_up_subdomains()
  catalog.place_by_name = places(catalog.entries.map(entry => entry.domain.name))
  catalog.place_by_ending = places(catalog.entries.map(entry => ending_first(entry.domain)))
  catalog
}

// Adds an entry for each of the domain's endings too.
fn Catalog.find_or_add(edit self, server: Domain) -> EntryId {
  claim @ids.get(server) == result
  claim every name, _ in old @ids { @ids.has(name) }

  var parent: EntryId? = none
  blocks = server.covering_blocks()
  for at, block in reverse blocks {
    invariant if parent is some(outer) {
      at < blocks.size and @ids.get(blocks[at]) == outer
    } else {
      at == blocks.size
    }

    parent = @ids.get(block) else @add(block, parent)
  }

  parent else panic("a domain covers itself")
}

fn Catalog.add(edit self, name: Domain, parent: EntryId?) -> EntryId {
  proved require not @ids.has(name)
  proved require if parent is some(outer) {
    outer < @entries.size and covers(@entries[outer].domain, name)
  }

  id = @entries.size
  support = @families.voices_against(name).size
  suspend = support - @families.voices_only_silencing(name).size
  @entries.push(Entry {
    domain: name,
    parent,
    support,
    suspend,
    lost: @follows.lost_to(name),
    is_listed: @families.is_listed(name),
  })

  @ids[name] = id
  if parent is some(outer) { @entries[outer].children.push(id) } else { @top_level.push(id) }
  id
}

fn Catalog.sum_up_subdomains(edit self) {
  for id in reverse 0..@entries.size {
    invariant every each in @entries {
      each.suspend == each.support - @families.voices_only_silencing(each.domain).size
    }

    entry = @entries[id]
    parent_id = entry.parent else continue
    listed = entry.listed_inside + Int(entry.is_listed)
    best = max(entry.support, entry.best_support_inside)
    edit parent = @entries[parent_id]
    parent.listed_inside += listed
    parent.best_support_inside = max(parent.best_support_inside, best)
  }
}

// Returns the position that each key would have if they were sorted.
fn places(keys: [Text]) -> List<Int> {
  var found = List.filled(keys.size, 0)
  for place, at in List.filled_by(keys.size, at => at).sorted_by(at => keys[at][..]) {
    found[at] = place
  }

  found
}

// A space sorts before anything in a name, so these compare a label at a time.
fn ending_first(server: Domain) -> Text { server.name.split('.').list().reversed().join(" ") }

pub fn Catalog.sorted_by_name(self, ids: [EntryId]) -> List<EntryId> {
  claim is_permutation(result, ids)

  var sorted = copy ids
  sorted.sort_by_int(id => @place_by_name[id])
  sorted
}

// A subdomain comes just after the names that cover it.
pub fn Catalog.sorted_by_ending(self, ids: [EntryId]) -> List<EntryId> {
  claim is_permutation(result, ids)

  var sorted = copy ids
  sorted.sort_by_int(id => @place_by_ending[id])
  sorted
}

pub fn Catalog.id_of(self, name: Domain) -> EntryId {
  claim @entries[result].domain == name

  @ids.get(name) else panic("the domain came from this catalog")
}

pub fn Catalog.support_of(self, entry: Entry) -> Support {
  Support {
    voices: entry.support,
    family_count: @family_count,
    only_silencing: entry.support - entry.suspend,
  }
}

// Returns the entries directly inside `parent`, or the last endings if that's none.
pub fn Catalog.level(self, parent: EntryId?, order: Order) -> List<EntryId> {
  claim every id, entry in @entries {
    if entry.parent == parent { result.has(id) }
  }

  ids = if parent is some(id) { @entries[id].children[..] } else { @top_level[..] }
  @sorted_by_name(ids).sorted_by(id => rank(@entries[id], order))
}

// The lowest comes first, and ties stay in order. An ending ranks with the best-supported block
// inside it.
fn rank(entry: Entry, order: Order) -> (Int, Int, Int) {
  match order {
    :support =>
      (-max(entry.support, entry.best_support_inside), -entry.support, -entry.listed_inside)
    :lost => (-entry.lost, 0, 0)
    :name => (0, 0, 0)
  }
}
