// Where the moderator is in the catalog, and what she has bookmarked. This module knows nothing
// about the screen.
import ./candidates { Candidates }
import ./catalog { Catalog, EntryId, Order }
import ./domain { Domain }
import ./shortlist { Shortlist }

pub table Screen | key: Char | title: Str {
  domains        | '1'       | "Domains"
  shortlist      | '2'       | "Shortlist"
  families       | '3'       | "Families"
  skipped        | '4'       | "Skipped rows"
  candidates     | '5'       | "Candidates"
}

// This is copied for each key, so what's large is frozen, and the catalog is passed in.
pub type App {
  pub screen: Screen = :domains,
  // The ending that's open, or none at the top.
  pub readonly inside: EntryId? = none,
  pub readonly order: Order = :support,
  pub readonly rows: Frozen<List<EntryId>>,
  pub selected: Size = 0,
  pub readonly shortlist: Frozen<Shortlist> = Frozen.of(Shortlist.new()),
  // The bookmarks in order, since there can be too many to sort for each frame.
  pub readonly bookmark_rows: Frozen<List<EntryId>> = Frozen.of([]),
  pub selected_bookmark: Size = 0,
  pub selected_list: Size = 0,
  pub selected_skipped: Size = 0,
  pub candidates: Candidates,
}
  // Moving about and sorting never touch a bookmark.
  claim every method except [toggle_bookmark, bookmark_in_bulk, undo_bulk] {
    identical(@shortlist, old @shortlist)
  }

pub fn App.new(catalog: Catalog) -> App {
  App { rows: Frozen.of(catalog.level(none, :support)), candidates: Candidates.new(catalog) }
}

pub fn App.current(self) -> EntryId? { @rows.value.get(@selected) }

pub fn App.toggle_bookmark(edit self, catalog: Catalog, id: EntryId) {
  claim every name: Domain {
    (@shortlist.bookmarks.has(name) != (old @shortlist).bookmarks.has(name))
      == (name == catalog.entries[id].domain)
  }

  @shortlist.edit_value(shortlist => shortlist.toggle(catalog.entries[id].domain, catalog.follows))
  @sort_bookmarks(catalog)
}

pub fn App.bookmark_in_bulk(edit self, catalog: Catalog) {
  @shortlist.edit_value(
    shortlist => shortlist.add_in_bulk(catalog, @candidates.rows.value, @candidates.minimum)
  )
  @sort_bookmarks(catalog)
}

pub fn App.undo_bulk(edit self, catalog: Catalog) {
  @shortlist.edit_value(shortlist => shortlist.undo_bulk(catalog.follows))
  @sort_bookmarks(catalog)
}

fn App.sort_bookmarks(edit self, catalog: Catalog) {
  @bookmark_rows = Frozen.of(@shortlist.sorted(catalog))
}

pub fn App.descend(edit self, catalog: Catalog) {
  id = @current() else return
  if not catalog.entries[id].children.is_empty() { @open(catalog, id, none) }
}

// Goes up a level, and selects the ending that was open.
pub fn App.ascend(edit self, catalog: Catalog) {
  if @inside is some(id) { @go_to(catalog, id) }
}

pub fn App.go_to(edit self, catalog: Catalog, id: EntryId) {
  @screen = :domains
  @open(catalog, catalog.entries[id].parent, id)
}

pub fn App.next_order(edit self, catalog: Catalog) {
  @order = @order.next()
  @open(catalog, @inside, none)
}

// Shows a level, with `wanted` selected, or else its first row.
fn App.open(edit self, catalog: Catalog, inside: EntryId?, wanted: EntryId?) {
  rows = catalog.level(inside, @order)
  @selected = if wanted is some(id) {
    rows.find(id) else panic("an entry is in its parent")
  } else {
    0
  }

  @inside = inside
  @rows = Frozen.of(rows)
}
