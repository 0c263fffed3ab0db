// What can never happen to a family, and the lemmas that families.stet's proofs use.
part of families

// The harm that must never happen: one list, however often it's copied, looks like a consensus.
pub proof fn copies_are_one_voice(families: Families, server: Domain, first: Size, second: Size) {
  require every i, names in families.compared {
    i == 0 or are_near(names, families.compared[0], families.threshold)
  }

  claim if families.voices_against(server).has(first)
      and families.voices_against(server).has(second) {
    first == second
  }
}

// Nor does it matter which of two lists was given first.
pub proof fn order_is_ignored(first: Set<Int>, second: Set<Int>, threshold: Threshold) {
  claim are_near(first, second, threshold) == are_near(second, first, threshold)

  named_by_both_either_way(first.keys(), second.keys())
}

// A list can't get a second voice by shuffling its rows or rewording its reasons.
pub proof fn same_names_are_one_family(families: Families, first: Size, second: Size) {
  require second < first < families.lists.size
  require every name: Domain {
    families.lists[first].blocks.has(name) == families.lists[second].blocks.has(name)
  }

  require families.lists[first].hidden == families.lists[second].hidden
  claim families.family_of[first] == families.family_of[second]

  same_sets_are_near(families.compared[first], families.compared[second], families.threshold)
}

// Nor by hiding any number of its original's names, so long as each fits no other.
pub proof fn hiding_gains_no_voice(families: Families, original: Size, hiding: Size) {
  require original < families.lists.size, hiding < families.lists.size

  spec whole = families.lists[original]
  spec copied = families.lists[hiding]

  require whole.hidden.is_empty()
  require every name, _ in copied.blocks { whole.blocks.has(name) }
  require every each in copied.hidden {
    any name, _ in whole.blocks { hidden.fits(each, name) }
  }

  require every name, _ in whole.blocks {
    copied.blocks.has(name) or any each in copied.hidden { reading(each, families.blocked) == name }
  }

  claim families.family_of[original] == families.family_of[hiding]

  prove every each in copied.hidden {
    if reading(each, families.blocked) is some(name) { whole.blocks.has(name) }
  }

  same_sets_are_near(families.compared[original], families.compared[hiding], families.threshold)
}

proof fn same_sets_are_near(first: Set<Int>, second: Set<Int>, threshold: Threshold) {
  require every name: Int { first.has(name) == second.has(name) }
  claim are_near(first, second, threshold)

  prove named_by_both(first.keys(), second.keys()) == first.size
  prove named_by_either(first.keys(), second.keys()) == first.size
}

// And a list that has nothing in common with the others never loses its own voice.
pub proof fn original_list_stands_alone(families: Families, own: Size, other: Size) {
  require own < families.lists.size, other < families.lists.size, own != other
  require not families.lists[own].blocks.is_empty()
  require every i, list in families.lists {
    i == own or every name: Domain {
      not (is_compared_by(list, name, families.blocked)
        and is_compared_by(families.lists[own], name, families.blocked))
    }
  }

  claim families.family_of[own] != families.family_of[other]

  own_names = families.compared[own]
  first = families.blocked.find(families.lists[own].blocks.keys()[0]) else 0
  prove own_names.has(first)
  prove every i, names in families.compared {
    i == own
      or not (are_near(names, own_names, families.threshold)
        or are_near(own_names, names, families.threshold))
  } by {
    if i != own { strangers_are_not_near(own_names, names, families.threshold) }
  }

  apart: List<Size> = List.filled(families.lists.size, Size(0)).with_item_at(own, 1)
  prove keeps_copies_together(apart, families.compared, families.threshold)
}

proof fn strangers_are_not_near(first: Set<Int>, second: Set<Int>, threshold: Threshold) {
  require not first.is_empty(), every name in first { not second.has(name) }
  claim not are_near(first, second, threshold) and not are_near(second, first, threshold)

  prove named_by_both(first.keys(), second.keys()) == 0
}

// In "2 of 3 families", the 2 counts those of the 3 that have a list which blocks the server.
pub proof fn support_counts_members(families: Families, server: Domain) {
  claim families.voices_against(server).size
    == families.members().count(lists => any_blocks(families, lists, server))

  voices = families.voices_against(server).keys()
  members = families.members()
  against = members.filter(lists => any_blocks(families, lists, server))
  prove against.all_distinct(lists => family_in(lists, families.family_of))
  prove every lists in against { voices.has(family_in(lists, families.family_of)) }
  pigeonhole(against, lists => family_in(lists, families.family_of), voices)
  prove every list in 0..families.lists.size {
    if blocks(families.lists[list], server) {
      any lists in against {
        family_in(lists, families.family_of) == families.family_of[list]
      }
    }
  }

  named = against.map(lists => family_in(lists, families.family_of))
  prove every family in voices { named.has(family) }
  pigeonhole(voices, family => family, named)
}

spec fn any_blocks(families: Families, members: [Size], server: Domain) -> Bool {
  any at, list in families.lists { members.has(at) and blocks(list, server) }
}

proof fn named_by_both_either_way(first: [Int], second: [Int]) {
  require first.all_distinct(name => name), second.all_distinct(name => name)
  claim named_by_both(first, second) == named_by_both(second, first)

  last = first.last() else return
  rest = first[..first.size - 1]
  named_by_both_either_way(rest, second)
  prove every name in second { first.has(name) == (rest.has(name) or name == last) }
}
