// Every domain that's listed or followed, in a tree of domain endings.
import ./domain { Domain }
import ./families { Families }
import ./follows { Follows }

// A position in `Catalog.entries`.
pub type EntryId = Size

// A domain, and what blocking it would mean.
pub data Entry {
  domain: Domain,
  parent: EntryId?,
  children: List<EntryId> = [],
  support: Size,
  lost: Int,
  // Whether a list has this very name, and not only one of its endings.
  is_listed: Bool = false,
  // These describe the subdomains at any depth, so that an ending shows whether it's worth opening.
  listed_inside: Size = 0,
  best_support_inside: Size = 0,
}

pub type Catalog {
  pub readonly families: Families,
  pub readonly follows: Follows,
  // A parent comes before its children.
  pub readonly entries: List<Entry> = [],
  top_level: List<EntryId> = [],
  ids: Map<Domain, EntryId> = Map(),
}

pub table Order | title: Str {
  support       | "support"
  lost          | "follows lost"
  name          | "name"
}

pub fn Catalog.new(take families: Families, take follows: Follows) -> Catalog {
  var listed = Set<Domain>()
  for list in families.lists {
    for block, _ in list.blocks { listed.add(block) }
  }

  followed = follows.rows.map(row => row.server)
  var catalog = Catalog { families, follows }
  for block in listed {
    id = catalog.find_or_add(block)
    catalog.entries[id].is_listed = true
  }

  for server in followed { _ = catalog.find_or_add(server) }
  catalog.sum_up_subdomains()
  catalog
}

// Adds an entry for each of the domain's endings too.
fn Catalog.find_or_add(edit self, server: Domain) -> EntryId {
  var parent: EntryId? = none
  for block in reverse server.covering_blocks() {
    parent = @ids.get(block) else @add(block, parent)
  }

  parent else panic("a domain covers itself")
}

fn Catalog.add(edit self, name: Domain, parent: EntryId?) -> EntryId {
  id = @entries.size
  support = @families.voices_against(name).size
  @entries.push(Entry { domain: name, parent, support, lost: @follows.lost_to(name) })
  @ids[name] = id
  if parent is some(outer) { @entries[outer].children.push(id) } else { @top_level.push(id) }
  id
}

fn Catalog.sum_up_subdomains(edit self) {
  for id in reverse 0..@entries.size {
    entry = @entries[id]
    parent_id = entry.parent else continue
    listed = entry.listed_inside + Int(entry.is_listed)
    best = max(entry.support, entry.best_support_inside)
    edit parent = @entries[parent_id]
    parent.listed_inside += listed
    parent.best_support_inside = max(parent.best_support_inside, best)
  }
}

pub fn Catalog.id_of(self, name: Domain) -> EntryId {
  @ids.get(name) else panic("the domain came from this catalog")
}

// Returns the entries directly inside `parent`, or the last endings if that's none.
pub fn Catalog.level(self, parent: EntryId?, order: Order) -> List<EntryId> {
  ids = if parent is some(id) { @entries[id].children[..] } else { @top_level[..] }
  ids.sorted_by(id => (rank(@entries[id], order), @entries[id].domain.name[..]))
}

// The lowest comes first. An ending ranks with the best-supported block inside it.
fn rank(entry: Entry, order: Order) -> (Int, Int, Int) {
  match order {
    :support =>
      (-max(entry.support, entry.best_support_inside), -entry.support, -entry.listed_inside)
    :lost => (-entry.lost, 0, 0)
    :name => (0, 0, 0)
  }
}
