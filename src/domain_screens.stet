// The screens that have a table of domains: a level of the tree, the shortlist and the candidates.
import unicode
import extra/term_ui as ui
import extra/tui { Style }
import ./app { App }
import ./catalog { Catalog, Entry, EntryId }
import ./details
import ./reasons
import ./shortlist { Shortlist }

const muted = Style { dim: true }

const domain_columns = [
  ui.TableColumn { title: "", width: :fixed(1) },
  ui.TableColumn { title: "Domain", width: :fill },
  ui.TableColumn { title: "Support", width: :fit, align: :right },
  ui.TableColumn { title: "Best inside", width: :fit, align: :right },
  ui.TableColumn { title: "Follows lost", width: :fit, align: :right },
  ui.TableColumn { title: "Reasons", width: :fill },
]

pub fn show_level(edit app: App, catalog: Catalog) {
  place: Text = if app.inside is some(id) {
    "Inside {catalog.entries[id].domain.name}"
  } else {
    "Domain endings"
  }

  ui.panel("{place}, by {app.order.title}", () => {
    app.selected = domain_table("domains", catalog, app.shortlist, app.rows.value, app.selected)
  })

  if app.current() is some(id) { details.show(catalog, app.shortlist, catalog.entries[id]) }
  if ui.is_pressed(:right, help: "open") or ui.is_pressed(:enter) { app.descend(catalog) }
  if ui.is_pressed(:left, help: "back") or ui.is_pressed(:backspace) { app.ascend(catalog) }
  if ui.is_pressed(:char(' '), help: "bookmark") and app.current() is some(id) {
    app.toggle_bookmark(catalog, id)
  }

  if ui.is_pressed(:char('s'), help: "sort") { app.next_order(catalog) }
}

pub fn show_shortlist(edit app: App, catalog: Catalog) {
  rows = app.bookmark_rows
  ui.panel("Shortlist", height: :fill, () => if rows.value.is_empty() {
    ui.text("Nothing is bookmarked. Press 1, and then Space on a domain.")
  } else {
    app.selected_bookmark =
      domain_table("shortlist", catalog, app.shortlist, rows.value, app.selected_bookmark)
  })

  id = rows.value.get(app.selected_bookmark) else return
  details.show(catalog, app.shortlist, catalog.entries[id])
  if ui.is_pressed(:right, help: "go to") or ui.is_pressed(:enter) { app.go_to(catalog, id) }
  if ui.is_pressed(:char(' '), help: "remove") { app.toggle_bookmark(catalog, id) }
}

pub fn show_candidates(edit app: App, catalog: Catalog) {
  count = app.candidates.rows.value.size.with_noun("candidate", "candidates")
  title =
    "{count} with support of {app.candidates.minimum} or more, by {app.candidates.order.title}"
  ui.panel(title, () => ui.with_size((columns, _) => {
    rows = app.candidates.rows
    app.candidates.selected = ui.table_list(
      "candidates",
      candidate_columns(columns),
      rows.value.size,
      app.candidates.selected,
      (row, column) => {
        candidate_cell(catalog, app.shortlist, catalog.entries[rows.value[row]], column)
      },
    )
  }))

  if app.candidates.current() is some(id) {
    details.show(catalog, app.shortlist, catalog.entries[id])
    if ui.is_pressed(:right, help: "go to") or ui.is_pressed(:enter) { app.go_to(catalog, id) }
    if ui.is_pressed(:char(' '), help: "bookmark") { app.toggle_bookmark(catalog, id) }
  }

  if ui.is_pressed(:char('s'), help: "sort") { app.candidates.next_order(catalog) }
  if ui.is_pressed(:char('+'), help: "raise minimum") { app.candidates.move_minimum(catalog, 1) }
  if ui.is_pressed(:char('-'), help: "lower") { app.candidates.move_minimum(catalog, -1) }
  if ui.is_pressed(:char('a'), help: "bookmark in bulk") { app.bookmark_in_bulk(catalog) }
  if ui.is_pressed(:char('u'), help: "undo bulk") { app.undo_bulk(catalog) }
}

// Names and reasons share the room, but at 80 columns that wouldn't show a name of 30 characters.
fn candidate_columns(width: Size) -> List<ui.TableColumn> {
  [
    ui.TableColumn { title: "", width: :fixed(1) },
    ui.TableColumn { title: "Domain", width: if 70 <= width < 100 { :fixed(30) } else { :fill } },
    ui.TableColumn { title: "Support", width: :fit, align: :right },
    ui.TableColumn { title: "Suspend", width: :fit, align: :right },
    ui.TableColumn { title: "Follows lost", width: :fit, align: :right },
    ui.TableColumn { title: "Reasons", width: :fill },
  ]
}

fn candidate_cell(catalog: Catalog, shortlist: Shortlist, entry: Entry, column: Size) {
  match column {
    1 => ui.label(entry.domain.name)
    3 => number_cell(entry.suspend, Style {})
    else => domain_cell(catalog, shortlist, entry, column)
  }
}

// Returns the row that's now selected.
fn domain_table(
  name: Str,
  catalog: Catalog,
  shortlist: Shortlist,
  rows: [EntryId],
  selected: Size,
) -> Size {
  ui.table_list(name, domain_columns, rows.size, selected, (row, column) => {
    domain_cell(catalog, shortlist, catalog.entries[rows[row]], column)
  })
}

fn domain_cell(catalog: Catalog, shortlist: Shortlist, entry: Entry, column: Size) {
  match column {
    0 => ui.label(bookmark_sign(shortlist, entry), style: Style { color: :green })
    1 => name_cell(entry)
    2 => number_cell(entry.support, Style { bold: true })
    3 => if entry.listed_inside > 0 { number_cell(entry.best_support_inside, Style {}) }
    4 => number_cell(entry.lost, Style { color: :yellow })
    _ if entry.support > 0 => ui.label(reasons.as_shown(catalog.families, entry.domain))
    else => ui.label(unblocked_note(entry), style: muted)
  }
}

// A name that's too long is cut before its ›.
fn name_cell(entry: Entry) {
  if entry.children.is_empty() { return ui.label(entry.domain.name) }
  ui.with_size(height: :fixed(1), (columns, _) => {
    ui.label(unicode.truncate(entry.domain.name, columns - 2) + " ›")
  })
}

fn bookmark_sign(shortlist: Shortlist, entry: Entry) -> Str {
  if shortlist.bookmarks.has(entry.domain) { return "★" }
  if shortlist.wider_bookmark(entry.domain) is none { "" } else { "☆" }
}

fn number_cell(number: Int, style: Style) {
  ui.label(number.with_commas(), style: if number == 0 { muted } else { style }, align: :right)
}

fn unblocked_note(entry: Entry) -> Text {
  if entry.listed_inside == 0 { return "on no list" }
  "{entry.listed_inside.with_commas()} listed inside"
}
