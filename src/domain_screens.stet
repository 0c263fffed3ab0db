// The screens that have a table of domains: a level of the tree, the shortlist and the candidates.
import extra/term_ui as ui
import ./app { App }
import ./catalog { Catalog, EntryId }
import ./details
import ./domain_table { Column }

const tree_columns: List<Column> = [
  :sign,
  :name_with_arrow,
  :support,
  :best_inside,
  :lost,
  :reasons,
]

const candidate_columns: List<Column> = [:sign, :plain_name, :support, :suspend, :lost, :reasons]

pub fn show_level(edit app: App, catalog: Catalog) {
  place: Text = if app.inside is some(id) {
    "Inside {catalog.entries[id].domain.name}"
  } else {
    "Domain endings"
  }

  ui.panel("{place}, by {app.order.title}", () => {
    app.selected = domain_table.show(
      "domains",
      tree_columns,
      catalog,
      app.shortlist,
      app.rows.value,
      app.selected,
    )
  })

  if app.current() is some(id) { show_selected(edit app, catalog, id) }
  if ui.is_pressed(:char('s'), help: "sort") { app.next_order(catalog) }
}

pub fn show_shortlist(edit app: App, catalog: Catalog) {
  rows = app.bookmark_rows
  ui.panel("Shortlist", height: :fill, () => if rows.value.is_empty() {
    ui.text("Nothing is bookmarked. Press 1, and then Space on a domain.")
  } else {
    app.selected_bookmark = domain_table.show(
      "shortlist",
      tree_columns,
      catalog,
      app.shortlist,
      rows.value,
      app.selected_bookmark,
    )
  })

  if rows.value.get(app.selected_bookmark) is some(id) { show_selected(edit app, catalog, id) }
}

pub fn show_candidates(edit app: App, catalog: Catalog) {
  count = app.candidates.rows.value.size.with_noun("candidate", "candidates")
  title =
    "{count} with support of {app.candidates.minimum} or more, by {app.candidates.order.title}"
  ui.panel(title, () => ui.with_size((width, _) => {
    // Names and reasons share the room, but at 80 columns that wouldn't show a name of 30
    // characters.
    name_width: ui.Length = if 70 <= width < 100 { :fixed(30) } else { :fill }
    app.candidates.selected = domain_table.show(
      "candidates",
      candidate_columns,
      catalog,
      app.shortlist,
      app.candidates.rows.value,
      app.candidates.selected,
      name_width,
    )
  }))

  if app.candidates.current() is some(id) { show_selected(edit app, catalog, id) }
  if ui.is_pressed(:char('s'), help: "sort") { app.candidates.next_order(catalog) }
  if ui.is_pressed(:char('+'), help: "raise minimum") { app.candidates.move_minimum(catalog, 1) }
  if ui.is_pressed(:char('-'), help: "lower") { app.candidates.move_minimum(catalog, -1) }
  if ui.is_pressed(:char('a'), help: "bookmark in bulk") { app.bookmark_in_bulk(catalog) }
  if ui.is_pressed(:char('u'), help: "undo bulk") { app.undo_bulk(catalog) }
}

// Shows the selected domain's details, and handles the keys that act on it.
fn show_selected(edit app: App, catalog: Catalog, id: EntryId) {
  details.show(catalog, app.shortlist, catalog.entries[id])

  // The help line names the keys in this order.
  if app.screen is :domains {
    if is_right_pressed("open") { app.descend(catalog) }
    if ui.is_pressed(:left, help: "back") or ui.is_pressed(:backspace) { app.ascend(catalog) }
  } else if is_right_pressed("go to") {
    app.go_to(catalog, id)
  }

  help = if app.screen is :shortlist { "remove" } else { "bookmark" }
  if ui.is_pressed(:char(' '), help: help) { app.toggle_bookmark(catalog, id) }
}

fn is_right_pressed(help: Str) -> Bool {
  ui.is_pressed(:right, help: help) or ui.is_pressed(:enter)
}
