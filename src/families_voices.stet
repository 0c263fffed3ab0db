// Which lists block a domain, and how many families that makes.
part of families

spec fn is_index(index: Map<Domain, List<Size>>, lists: [Blocklist]) -> Bool {
  (every name, found in index {
    every at in found { at < lists.size and lists[at].blocks.has(name) }
  })
    and every at, list in lists {
      every name, _ in list.blocks { index.get(name) is some(found) and found.has(at) }
    }
}

fn index_of(lists: [Blocklist]) -> Map<Domain, List<Size>> {
  claim is_index(result, lists)

  var index = Map<Domain, List<Size>>()
  for at, list in lists {
    for name, _ in list.blocks { index.get_or_insert(name, []).push(at) }
  }

  index
}

// A list is there once for each of the names that it blocks.
pub fn Families.lists_naming(self, names: [Domain], counts_silences: Bool = true) -> List<Size> {
  claim every at: Size {
    result.has(at)
      == (at < @lists.size and any name in names {
        if counts_silences { @lists[at].blocks.has(name) } else { @lists[at].has_suspension(name) }
      })
  }

  var lists = List<Size>()
  for done, name in names {
    invariant every at: Size {
      lists.has(at)
        == (at < @lists.size and any each in names[..done] {
          if counts_silences {
            @lists[at].blocks.has(each)
          } else {
            @lists[at].has_suspension(each)
          }
        })
    }

    found = @lists_by_name.get(name) else continue
    if counts_silences {
      lists.extend(found)
    } else {
      lists.append(found.filter(at => @lists[at].has_suspension(name)))
    }
  }

  lists
}

// Whether a list blocks it by this very name.
pub fn Families.is_listed(self, name: Domain) -> Bool {
  claim result == any list in @lists { list.blocks.has(name) }

  @lists_by_name.get(name) is some(found) and not found.is_empty()
}

spec fn blocks(list: Blocklist, server: Domain) -> Bool {
  any block, _ in list.blocks { covers(block, server) }
}

// Returns the families that block `server`, by its own name or by one of its endings. Its size is
// the block's independent support.
pub fn Families.voices_against(self, server: Domain) -> Set<Size> {
  claim every family: Size {
    result.has(family) == any i, list in @lists { @family_of[i] == family and blocks(list, server) }
  }

  Set.of(@lists_naming(server.covering_blocks()).map(list => @family_of[list]))
}

spec fn suspends(list: Blocklist, server: Domain) -> Bool {
  any block, listings in list.blocks {
    covers(block, server) and any listing in listings { not listing.is_silence }
  }
}

// Returns the families against `server` whose every row that covers it is a silence.
pub fn Families.voices_only_silencing(self, server: Domain) -> Set<Size> {
  claim every family: Size {
    result.has(family)
      == (@voices_against(server).has(family) and every i, list in @lists {
        if @family_of[i] == family { not suspends(list, server) }
      })
  }

  var voices = @voices_against(server)
  spec against = voices
  suspending = @lists_naming(server.covering_blocks(), counts_silences: false)
  prove every i, list in @lists { suspending.has(i) == suspends(list, server) }
  for done, at in suspending {
    invariant every family: Size {
      voices.has(family)
        == (against.has(family) and every i in suspending[..done] { @family_of[i] != family })
    }

    voices.swap_remove(@family_of[at])
  }

  voices
}
