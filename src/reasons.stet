// What the lists say about one domain: the rows that block it, and their reasons.
import ./domain { Domain }
import ./families { Families }
import ./listing { Listing, reason_separator }
import ./printable { Printable }

// One row of a list, which blocks a server by naming `block`.
pub data Mention { list: Size, block: Domain, listing: Listing }

// Returns the rows that block `server` in each family, in the same order as `Families.members`.
pub fn mentions_of(families: Families, server: Domain) -> List<List<Mention>> {
  var mentions = families.members().map(_ => List<Mention>())
  for_each_row(families, server, (list, block, listing) => {
    mentions[families.place_of_family[list]].push(Mention { list, block, listing })
  })

  mentions
}

// The reasons for blocking `server`, as the screens and the plain shortlist give them.
pub fn as_shown(families: Families, server: Domain) -> Text {
  joined(families, server, listing => listing.reason.text)
}

// The same reasons, in their lists' own spacing.
pub fn as_written(families: Families, server: Domain) -> Text {
  joined(families, server, listing => listing.wording().text)
}

// Of reasons that show alike, only the first is given.
fn joined(families: Families, server: Domain, wording: fn(Listing) -> Str) -> Text {
  var seen = Set<Printable>(), text = ""
  for_each_row(families, server, (_, _, listing) => {
    if listing.reason.text.is_empty() or not seen.add(listing.reason) { return }
    if not text.is_empty() { text.add(reason_separator) }
    text.add(wording(listing))
  })

  text
}

// Visits the rows that block `server` by family, then by list, and then from the narrowest block.
fn for_each_row(families: Families, server: Domain, visit: fn(Size, Domain, Listing)) {
  covering = server.covering_blocks()

  // Printing comes here for each bookmark, so sorting the few lists that block it is much quicker
  // than going through them all in order.
  var lists = families.lists_naming(covering)
  lists.sort_by(list => (families.place_of_family[list], list))
  lists.dedup()
  for list in lists {
    for block in covering {
      listings = families.lists[list].blocks.get(block) else continue
      for listing in listings { visit(list, block, listing) }
    }
  }
}
