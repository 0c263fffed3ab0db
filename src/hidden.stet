// Partly hidden names, such as al**a.example, and the names that they fit.
import ./domain { Domain }

// It's spelled as a Domain is, but each * stands for one character other than a dot.
pub type HiddenName { pattern: Text }

pub fn HiddenName.parse(text: Str) -> HiddenName? {
  HiddenName { pattern: try domain.normalized(text) }
}

pub spec fn fits(hidden: HiddenName, server: Domain) -> Bool {
  hidden.pattern.size == server.name.size and every at, shown in hidden.pattern.bytes {
    if shown == '*' { server.name.bytes[at] != '.' } else { server.name.bytes[at] == shown }
  }
}

// The rule for reading a hidden name: it's the one name that it fits, unless none or several do.
pub spec fn reading(hidden: HiddenName, names: [Domain]) -> Domain? {
  claim every server: Domain { (result == server) == is_only_fit(hidden, server, names) }

  names.first_where(server => is_only_fit(hidden, server, names))
}

spec fn is_only_fit(hidden: HiddenName, server: Domain, names: [Domain]) -> Bool {
  names.has(server) and fits(hidden, server) and every other in names {
    if fits(hidden, other) { other == server }
  }
}

// Returns the one name that each hidden name fits. One that fits none, or several, is left out.
pub fn only_fits(hidden: Set<HiddenName>, names: Set<Domain>) -> Map<HiddenName, Domain> {
  claim every each in hidden { result.get(each) == reading(each, names.keys()) }

  var found = Map<HiddenName, Domain>()
  servers = borrowed(names)
  by_size = servers.group_by(server => server.name.size)
  groups = borrowed(hidden).group_by(each => each.pattern.size)
  for size, alike in groups {
    invariant every each in hidden {
      found.get(each) == if _rest.has(each.pattern.size) { none } else { reading(each, servers) }
    }

    candidates = by_size.get(size) else []
    prove candidates == servers.filter(server => server.name.size == size)
    prove every each in alike { reading(each, servers) == reading(each, candidates) } by {
      narrowing_keeps_reading(each, servers, candidates)
    }

    add_only_fits(edit found, alike, candidates, 0)
  }

  found
}

fn borrowed<T: Key + Copy>(items: Set<T>) -> List<read T> {
  claim result == items.keys()

  var list = List<read T>()
  for item in items { list.push(item) }
  list
}

// With no more than this on either side, trying every pair is quicker than splitting them.
const few = 3

// Trying every name against every hidden name would take minutes. So both are split by their byte
// at `at`, and then by each later one, until there's little left to try. All have the same size.
fn add_only_fits(
  edit found: Map<HiddenName, Domain>,
  hidden: [read HiddenName],
  names: [read Domain],
  at: Size,
) {
  claim every each: HiddenName {
    found.get(each)
      == if hidden.has(each) and reading(each, names) is not none {
        reading(each, names)
      } else {
        (old found).get(each)
      }
  }

  if hidden.size <= few or names.size <= few or at == names[0].name.size {
    for each in hidden {
      if only_fit(each, names) is some(server) { found[each] = server }
    }

    return
  }

  // A split where all the names agree would only repeat the work for those that hide that byte.
  first = names[0].name[at]
  if names.all(server => server.name[at] == first) {
    fitting = hidden.filter(each => stands_for(each.pattern[at], first))
    return add_only_fits(edit found, fitting, names, at + 1)
  }

  by_byte = names.group_by(server => server.name[at])
  groups = hidden.group_by(each => each.pattern[at])
  for shown, alike in groups {
    invariant every each: HiddenName {
      found.get(each)
        == if hidden.has(each)
            and not _rest.has(each.pattern[at])
            and reading(each, names) is not none {
              reading(each, names)
            } else {
              (old found).get(each)
            }
    }

    prove every each: HiddenName {
      alike.has(each) == (hidden.has(each) and each.pattern.bytes.get(at) == shown)
    }

    candidates = if shown == '*' { names } else { by_byte.get(shown) else [] }
    prove every each in alike { reading(each, names) == reading(each, candidates) } by {
      narrowing_keeps_reading(each, names, candidates)
    }

    add_only_fits(edit found, alike, candidates, at + 1)
  }
}

proof fn narrowing_keeps_reading(hidden: HiddenName, names: [Domain], fewer: [Domain]) {
  require every server in fewer { names.has(server) }
  require every server in names {
    if fits(hidden, server) { fewer.has(server) }
  }

  claim reading(hidden, names) == reading(hidden, fewer)
}

fn only_fit(hidden: HiddenName, names: [read Domain]) -> Domain? {
  claim result == reading(hidden, names)

  at = try names.find_where(server => hidden.could_be(server))
  has_rival = names[at + 1..].any(other => hidden.could_be(other) and other != names[at])
  if has_rival { none } else { names[at] }
}

fn HiddenName.could_be(self, server: Domain) -> Bool {
  claim result == fits(self, server)

  @pattern.size == server.name.size
    and every at, byte in server.name.bytes { stands_for(@pattern[at], byte) }
}

fn stands_for(shown: u8, byte: u8) -> Bool { shown == byte or (shown == '*' and byte != '.') }
