// What can never happen to a family, and the lemmas that families.stet's proofs use.
part of families

// The harm that must never happen: one list, however often it's copied, looks like a consensus.
pub proof fn copies_are_one_voice(families: Families, server: Domain, first: Size, second: Size) {
  require every i, list in families.lists {
    i == 0 or are_near(list, families.lists[0], families.threshold)
  }

  claim if families.voices_against(server).has(first)
      and families.voices_against(server).has(second) {
    first == second
  }
}

// Nor does it matter which of two lists was given first.
pub proof fn order_is_ignored(first: Blocklist, second: Blocklist, threshold: Threshold) {
  claim are_near(first, second, threshold) == are_near(second, first, threshold)

  named_by_both_either_way(first.blocks.keys(), second.blocks.keys())
}

// A list can't get a second voice by shuffling its rows or rewording its reasons.
pub proof fn same_names_are_one_family(families: Families, first: Size, second: Size) {
  require second < first < families.lists.size
  require every name: Domain {
    families.lists[first].blocks.has(name) == families.lists[second].blocks.has(name)
  }

  claim families.family_of[first] == families.family_of[second]

  ours = families.lists[first].blocks.keys()
  theirs = families.lists[second].blocks.keys()
  prove named_by_both(ours, theirs) == ours.size
  prove named_by_either(ours, theirs) == ours.size
  prove are_near(families.lists[first], families.lists[second], families.threshold)
}

// And a list that has nothing in common with the others never loses its own voice.
pub proof fn original_list_stands_alone(families: Families, own: Size, other: Size) {
  require own < families.lists.size, other < families.lists.size, own != other
  require not families.lists[own].blocks.is_empty()
  require every i, list in families.lists {
    i == own or every name, _ in list.blocks { not families.lists[own].blocks.has(name) }
  }

  claim families.family_of[own] != families.family_of[other]

  prove every i, list in families.lists {
    i == own or not are_near(list, families.lists[own], families.threshold)
  } by {
    if i != own {
      prove named_by_either(list.blocks.keys(), families.lists[own].blocks.keys()) > 0
    }
  }

  prove every i, list in families.lists {
    i == own or not are_near(families.lists[own], list, families.threshold)
  } by {
    order_is_ignored(list, families.lists[own], families.threshold)
  }

  apart: List<Size> = List.filled(families.lists.size, Size(0)).with_item_at(own, 1)
  prove keeps_copies_together(apart, families.lists, families.threshold)
  prove never_splits(apart, families.family_of)
}

// In "2 of 3 families", the 2 counts those of the 3 that have a list which blocks the server.
pub proof fn support_counts_members(families: Families, server: Domain) {
  claim families.voices_against(server).size
    == families.members().count(lists => any_blocks(families, lists, server))

  voices = families.voices_against(server).keys()
  members = families.members()
  against = members.filter(lists => any_blocks(families, lists, server))
  prove against.all_distinct(lists => family_in(lists, families.family_of))
  prove every lists in against { voices.has(family_in(lists, families.family_of)) }
  pigeonhole(against, lists => family_in(lists, families.family_of), voices)
  prove every list in 0..families.lists.size {
    if blocks(families.lists[list], server) {
      any lists in against {
        family_in(lists, families.family_of) == families.family_of[list]
      }
    }
  }

  named = against.map(lists => family_in(lists, families.family_of))
  prove every family in voices { named.has(family) }
  pigeonhole(voices, family => family, named)
}

spec fn any_blocks(families: Families, members: [Size], server: Domain) -> Bool {
  any at, list in families.lists { members.has(at) and blocks(list, server) }
}

proof fn named_by_both_either_way(ours: [Domain], theirs: [Domain]) {
  require ours.all_distinct(name => name), theirs.all_distinct(name => name)
  claim named_by_both(ours, theirs) == named_by_both(theirs, ours)

  last = ours.last() else return
  rest = ours[..ours.size - 1]
  named_by_both_either_way(rest, theirs)
  prove every name in theirs { ours.has(name) == (rest.has(name) or name == last) }
}
