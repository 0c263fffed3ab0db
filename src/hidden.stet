// Partly hidden names, such as al**a.example, and the names that they fit.
import ./domain { Domain }

// It's spelled as a Domain is, but each * stands for one character other than a dot.
pub type HiddenName { pattern: Text }

pub fn HiddenName.parse(text: Str) -> HiddenName? {
  HiddenName { pattern: try domain.normalized(text) }
}

fn stands_for(shown: u8, byte: u8) -> Bool { shown == byte or (shown == '*' and byte != '.') }

fn HiddenName.fits(self, server: Domain) -> Bool {
  @pattern.size == server.name.size
    and every at, byte in server.name.bytes { stands_for(@pattern[at], byte) }
}

// Returns the one name that each hidden name fits. One that fits none, or several, is left out.
pub fn only_fits(hidden: Set<HiddenName>, names: Set<Domain>) -> Map<HiddenName, Domain> {
  var found = Map<HiddenName, Domain>()
  by_size = borrowed(names).group_by(server => server.name.size)
  for size, alike in borrowed(hidden).group_by(each => each.pattern.size) {
    if by_size.get(size) is some(candidates) { add_only_fits(edit found, alike, candidates, 0) }
  }

  found
}

fn borrowed<T: Key>(items: Set<T>) -> List<read T> {
  var list = List<read T>()
  for item in items { list.push(item) }
  list
}

// Trying every name against every hidden name would take minutes. So both are split by their byte
// at `at`, and then by each later one, until there's little left to try. All have the same size.
fn add_only_fits(
  edit found: Map<HiddenName, Domain>,
  hidden: [read HiddenName],
  names: [read Domain],
  at: Size,
) {
  if hidden.size <= 1 or names.size <= 1 or at == names[0].name.size {
    for each in hidden {
      if only_fit(each, names) is some(server) { found[each] = server }
    }

    return
  }

  // A split where all the names agree would only repeat the work for those that hide that byte.
  first = names[0].name[at]
  if names.all(server => server.name[at] == first) {
    fitting = hidden.filter(each => stands_for(each.pattern[at], first))
    return add_only_fits(edit found, fitting, names, at + 1)
  }

  for shown, alike in hidden.group_by(each => each.pattern[at]) {
    fitting = names.filter(server => stands_for(shown, server.name[at]))
    add_only_fits(edit found, alike, fitting, at + 1)
  }
}

fn only_fit(hidden: HiddenName, names: [read Domain]) -> Domain? {
  at = try names.find_where(server => hidden.fits(server))
  if names[at + 1..].any(server => hidden.fits(server)) { none } else { names[at] }
}
