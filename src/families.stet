// Groups near-identical lists into families. families_voices.stet counts each as one voice.
part families_lemmas, families_voices

import ./blocklist { Blocklist }
import ./domain { Domain, covers }
import ./hidden { HiddenName, only_fits, reading }

// How alike two lists have to be, in percent, to be near-identical.
pub type Threshold = Int where 1 <= it <= 100

// Lists are known by their positions, and a family by the position of one of its lists.
pub type Families {
  pub readonly lists: List<Blocklist>,
  pub readonly threshold: Threshold,
  pub readonly family_of: List<Size>,
  // For each list, where its family comes in `members`.
  pub readonly place_of_family: List<Size>,
  // Every name that's blocked, and for each list the positions of those that it's compared by.
  blocked: ProofOnly<List<Domain>>,
  compared: ProofOnly<List<Set<Int>>>,
  // Row i compares list i with each list before it.
  similarities: List<List<Int>>,
  // The lists that block each name by that very name, so that a question needn't visit them all.
  lists_by_name: Map<Domain, List<Size>>,
}
  claim is_index(@lists_by_name, @lists)
  claim @family_of.size == @lists.size and is_triangle(@similarities, @lists.size)
  claim are_all_names(@blocked, @lists) and are_compared_names(@compared, @blocked, @lists)
  claim every i in 0..@lists.size {
    every j in 0..i {
      @similarities[i][j] == percent_shared(@compared[i], @compared[j])
    }
  }
  // Near-identical lists are in one family.
  claim keeps_copies_together(@family_of, @compared, @threshold)
  // No family is larger than that requires: any other such grouping joins the same lists, or more.
  claim every other: List<Size> {
    if keeps_copies_together(other, @compared, @threshold) { never_splits(other, @family_of) }
  }

spec fn are_all_names(blocked: [Domain], lists: [Blocklist]) -> Bool {
  blocked.all_distinct(name => name) and every name: Domain {
    blocked.has(name) == any list in lists { list.blocks.has(name) }
  }
}

spec fn are_compared_names(compared: [Set<Int>], blocked: [Domain], lists: [Blocklist]) -> Bool {
  compared.size == lists.size
    and every i, list in lists { are_names_of(compared[i], list, blocked) }
}

spec fn are_names_of(positions: Set<Int>, list: Blocklist, blocked: [Domain]) -> Bool {
  (every at in positions { 0 <= at < blocked.size })
    and every at, name in blocked { positions.has(at) == is_compared_by(list, name, blocked) }
}

// A list is compared by the names that it blocks, and those that its hidden names are read as.
spec fn is_compared_by(list: Blocklist, name: Domain, blocked: [Domain]) -> Bool {
  list.blocks.has(name) or any each in list.hidden { reading(each, blocked) == name }
}

spec fn keeps_copies_together(grouping: [Size], compared: [Set<Int>], threshold: Int) -> Bool {
  grouping.size == compared.size and every i in 0..compared.size {
    every j in 0..i {
      if are_near(compared[i], compared[j], threshold) { grouping[i] == grouping[j] }
    }
  }
}

spec fn is_triangle(rows: [List<Int>], size: Int) -> Bool {
  rows.size == size and every i, row in rows { row.size == i }
}

spec fn joins_all_rows(grouping: [Size], similarities: [List<Int>], threshold: Int) -> Bool {
  joins_first_rows(grouping, similarities, threshold, similarities.size)
}

spec fn joins_first_rows(
  grouping: [Size],
  similarities: [List<Int>],
  threshold: Int,
  count: Int,
) -> Bool {
  grouping.size == similarities.size and every i, row in similarities {
    every j, percent in row {
      if j < i < count and percent >= threshold { grouping[i] == grouping[j] }
    }
  }
}

spec fn never_splits(grouping: [Size], family_of: [Size]) -> Bool {
  grouping.size == family_of.size and every i, first in family_of {
    every j, second in family_of {
      if first == second { grouping[i] == grouping[j] }
    }
  }
}

// The rule for near-identical: both lists name that percentage of the domains that either names.
spec fn are_near(first: Set<Int>, second: Set<Int>, threshold: Int) -> Bool {
  100 * named_by_both(first.keys(), second.keys())
    >= threshold * named_by_either(first.keys(), second.keys())
}

spec fn named_by_either(first: [Int], second: [Int]) -> Int {
  first.size + second.count(name => not first.has(name))
}

spec fn named_by_both(first: [Int], second: [Int]) -> Int { first.count(name => second.has(name)) }

// Of the domains that either list names, the percentage that both name, rounded down.
fn percent_shared(first: Set<Int>, second: Set<Int>) -> Int {
  claim 0 <= result <= 100
  claim every threshold in 1..=100 { (result >= threshold) == are_near(first, second, threshold) }

  both = first.count(name => second.has(name))
  either = first.size + second.size - both
  spec first_names = first.keys()
  spec second_names = second.keys()
  proof named_by_both_either_way(first_names, second_names)
  prove both == named_by_both(first_names, second_names) and both <= second_names.size
  prove either == named_by_either(first_names, second_names)
  if either == 0 { 100 } else { 100 * both / either }
}

pub fn Families.of(take lists: List<Blocklist>, threshold: Threshold) -> Families {
  claim identical(result.lists, old lists) and result.threshold == threshold

  blocked = all_names(lists)
  compared = compared_names(lists, blocked)
  similarities = List.filled_by(
    lists.size,
    i => List.filled_by(i, j => percent_shared(compared[i], compared[j])),
  )
  family_of = group(similarities, threshold)
  place_of_family = places_in_order(family_of)
  lists_by_name = index_of(lists)
  Families {
    lists,
    threshold,
    family_of,
    place_of_family,
    blocked: proof_only(blocked.keys()),
    compared: proof_only(compared),
    similarities,
    lists_by_name,
  }
}

fn all_names(lists: [Blocklist]) -> Set<Domain> {
  claim are_all_names(result.keys(), lists)

  var blocked = Set<Domain>()
  for list in lists {
    for name, _ in list.blocks { blocked.add(name) }
  }

  blocked
}

// Returns positions in `blocked`, which are much quicker to compare than names.
fn compared_names(lists: [Blocklist], blocked: Set<Domain>) -> List<Set<Int>> {
  claim are_compared_names(result, blocked.keys(), lists)

  var hiding = Set<HiddenName>()
  for list in lists { hiding.add_all(list.hidden) }
  found = only_fits(hiding, blocked)
  lists.map(list => positions_of(list, blocked, found))
}

fn positions_of(list: Blocklist, blocked: Set<Domain>, found: Map<HiddenName, Domain>) -> Set<Int> {
  proved require every each in list.hidden { found.get(each) == reading(each, blocked.keys()) }
  claim are_names_of(result, list, blocked.keys())

  names = list.blocks.keys() + list.hidden.filter_map(each => found.get(each))
  prove every name: Domain {
    names.has(name) == is_compared_by(list, name, blocked.keys())
  }

  Set.of(names.map(name => blocked.position(name) else panic("a list blocks it")))
}

fn group(similarities: [List<Int>], threshold: Threshold) -> List<Size> {
  proved require is_triangle(similarities, similarities.size)
  claim joins_all_rows(result, similarities, threshold)
  claim every other: List<Size> {
    if joins_all_rows(other, similarities, threshold) { never_splits(other, result) }
  }

  var family_of: List<Size> = List.filled_by(similarities.size, i => i)
  for i, row in similarities {
    invariant joins_first_rows(family_of, similarities, threshold, i)

    for j, percent in row {
      invariant every k in 0..j {
        if row[k] >= threshold { family_of[i] == family_of[k] }
      }

      if percent >= threshold { family_of = merged(family_of, family_of[i], family_of[j]) }
    }
  }

  family_of
}

fn merged(family_of: [Size], from: Size, into: Size) -> List<Size> {
  claim result.size == family_of.size
  claim every i, family in family_of {
    result[i] == if family == from { into } else { family }
  }

  family_of.map(family => if family == from { into } else { family })
}

// Families come in the order of their first lists.
fn places_in_order(family_of: [Size]) -> List<Size> {
  in_order = Set.of(family_of)
  family_of.map(family => in_order.position(family) else panic("the set has every family"))
}

pub fn Families.similarity(self, first: Size, second: Size) -> Int {
  require first != second, first < @lists.size, second < @lists.size

  @similarities[max(first, second)][min(first, second)]
}

// Returns the list that's most like this one, or none if it shares less than 1% with every other.
pub fn Families.closest_to(self, list: Size) -> Size? {
  var closest: Size? = none, best = 0
  for other in 0..@lists.size {
    if other != list and @similarity(list, other) > best {
      (closest, best) = (other, @similarity(list, other))
    }
  }

  closest
}

// Returns the positions of each family's lists, all in the order that the lists were given.
pub fn Families.members(self) -> List<List<Size>> {
  claim is_roster(result, @family_of)

  var members = Map<Size, List<Size>>()
  for list, family in @family_of {
    invariant every earlier in 0..list { members.has(@family_of[earlier]) }
    invariant every key, lists in members {
      lists.size > 0
        and (every each in lists { each < list and @family_of[each] == key })
        and lists.all_distinct(each => each)
        and every earlier in 0..list {
          if @family_of[earlier] == key { lists.has(earlier) }
        }
    }

    members.get_or_insert(family, []).push(list)
  }

  members.values()
}

// Each family is there once, and no list is left out.
spec fn is_roster(members: [List<Size>], family_of: [Size]) -> Bool {
  members.all(lists => is_whole_family(lists, family_of))
    and members.all_distinct(lists => family_in(lists, family_of))
    and every list in 0..family_of.size { members.any(lists => lists.has(list)) }
}

// These are all of one family's lists, each once, and no others.
spec fn is_whole_family(lists: [Size], family_of: [Size]) -> Bool {
  lists.size > 0
    and lists.all(list => list < family_of.size)
    and lists.all_distinct(list => list)
    and every list, family in family_of {
      lists.has(list) == (family == family_in(lists, family_of))
    }
}

spec fn family_in(lists: [Size], family_of: [Size]) -> Size {
  family_of.get(lists.first() else 0) else 0
}
