// A moderator who presses keys, checks each screen against the model, and remembers what she
// bookmarked. She knows only what the screen shows.
import extra/tui
import ./catalog { Catalog }
import ./display { Display, screen_in, selection_in }
import ./keyboard { Key }
import ./model { World }
import ./samples { Label, catalog_of, is_under, spelled }

const orders = ["support", "follows lost", "name"]

// What she remembers of her own keys.
type Memory {
  minimum: Int,
  order: Size = 0,
  bookmarks: List<List<Label>> = [],
  removed: List<List<Label>> = [],
  to_undo: List<List<Label>> = [],
}

fn Memory.press(edit self, key: Key, frame: tui.Frame, world: World) {
  if key.typed == " " and shown_name(frame) is some(name) {
    if @bookmarks.find(name) is some(at) {
      @removed.push(@bookmarks.remove(at))
    } else {
      @bookmarks.push(name)
    }

    @to_undo.retain(other => other != name)
  }

  if not shows_candidates(frame) { return }
  match key {
    :sort => @order = (@order + 1) % orders.size
    :plus => @minimum = min(@minimum + 1, world.families().size)
    :minus => @minimum = max(@minimum - 1, 1)
    :add_in_bulk => {
      added = world.added_in_bulk(@minimum, @bookmarks, @removed)
      if not added.is_empty() { @to_undo = added }
      @bookmarks += added
    }
    :undo => {
      undone = replace(edit @to_undo, [])
      @bookmarks.retain(name => not undone.has(name))
    }
    else => {}
  }
}

// Returns the names that she has bookmarked when the keys run out.
pub fn bookmarks_after(world: World, keys: [Key]) -> List<List<Label>> {
  var display = Display.new(world_catalog(world), width: 100)
  var memory = Memory { minimum: if world.families().size == 1 { 1 } else { 2 } }
  var frame = display.press("")
  for key in keys {
    memory.press(key, frame, world)
    frame = display.press(key.typed)
    check_screen(frame, world, memory.bookmarks)
    if shows_candidates(frame) { check_candidates(frame, world, memory) }
  }

  memory.bookmarks
}

pub fn world_catalog(world: World) -> Catalog {
  texts = world.list_texts()
  lists = texts.map(text => ("list", text[..]))
  catalog_of(lists, world.follows_text(), world.similarity, world.ours_text())
}

// Returns the keys that bookmark everything inside an ending, when it's open and sorted by name.
pub fn tour(names: [List<Label>], ending: [Label]) -> List<Key> {
  var keys = List<Key>()
  for name in names {
    if name[1..] != ending { continue }
    inside = tour(names, name)
    keys.push(:space)
    if not inside.is_empty() { keys += [Key.right] + inside + [Key.left] }
    keys.push(:down)
  }

  keys
}

// Returns the name in the title of the details, if they're shown.
fn shown_name(frame: tui.Frame) -> List<Label>? {
  text = frame.text()
  (before, some(_)) = text.cut_text(" (Tab to scroll)") else return none
  name = before.words().last() else panic("the title has a name")
  name.split('.').map(label => Label.from_name(label) else panic("{label} isn't a label"))
}

fn check_screen(frame: tui.Frame, world: World, bookmarks: [List<Label>]) {
  screen = screen_in(frame)
  expect screen.contains(world.summary(bookmarks))
  families = world.families().size.with_noun("family", "families")
  if screen.contains("Closest other list") {
    rows = world.families().map(family => family.size)
    expect screen.contains("{rows.sum().with_noun("list")} in {families}")
  }

  name = shown_name(frame) else return
  (support, lost) = (world.support(name), world.lost([name]).with_commas())
  expect screen.contains(
    "Blocked by {world.support_text(name)}. A block would cut {lost} of {world.total().with_noun("follow")}."
  )

  if world.own_note(name) is some(note) {
    expect screen.contains(note)
  } else {
    expect not screen.contains(" here, by ")
  }

  // No row is highlighted while Tab has moved the keys to the reasons.
  row = selection_in(frame).replace(" ›", "")
  if row.is_empty() { return }
  is_covered = bookmarks.any(block => is_under(name, block))
  sign = if bookmarks.has(name) { "★ " } else if is_covered { "☆ " } else { "" }
  expect row.starts_with("{sign}{spelled(name)} {support} ")
  if support > 0 {
    expect row.ends_with(" {lost} {world.reasons(name)}".trim_end())
  } else {
    expect row.ends_with(" {lost} on no list")
      or (row.contains(" {lost} ") and row.ends_with(" listed inside"))
  }
}

fn shows_candidates(frame: tui.Frame) -> Bool { frame.text().contains(" with support of ") }

fn check_candidates(frame: tui.Frame, world: World, memory: Memory) {
  screen = screen_in(frame)
  names = world.candidates(memory.minimum, orders[memory.order])
  expect screen.contains(
    " {names.size.with_noun("candidate")} with support of {memory.minimum} or more, by {orders[memory.order]} "
  )

  name = shown_name(frame) else {
    expect names.is_empty()
    return
  }

  expect names.has(name)
  expect screen.contains(
    " {spelled(name)} {world.support(name)} {world.suspend(name)} {world.lost([name]).with_commas()} "
  )
}
