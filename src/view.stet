// What the screen shows, and what each key does.
import extra/term_ui as ui
import extra/tui { Style }
import ./app { App }
import ./catalog { Catalog, Entry }
import ./details
import ./shortlist { Shortlist }

const muted = Style { dim: true }

const domain_columns = [
  ui.TableColumn { title: "", width: :fixed(1) },
  ui.TableColumn { title: "Domain", width: :weighted(4) },
  ui.TableColumn { title: "Support", width: :fit, align: :right },
  ui.TableColumn { title: "Follows lost", width: :fit, align: :right },
  ui.TableColumn { title: "Reasons", width: :weighted(5) },
]

// This runs again after every key, so change the state only inside a handler.
pub fn show(edit app: App, catalog: Catalog) {
  domains_screen(edit app, catalog)
  ui.label(app.shortlist.summary(catalog.follows))
  if ui.is_pressed(:char('q'), help: "print shortlist and quit") { ui.quit() }
  ui.key_help()
}

fn domains_screen(edit app: App, catalog: Catalog) {
  place: Text = if app.inside is some(id) {
    "Inside {catalog.entries[id].domain.name}"
  } else {
    "Domain endings"
  }

  rows = app.rows
  ui.panel("{place}, by {app.order.title}", () => {
    app.selected = ui.table_list(
      "domains",
      domain_columns,
      rows.value.size,
      app.selected,
      (row, column) => {
        domain_cell(catalog, app.shortlist, catalog.entries[rows.value[row]], column)
      },
    )
  })

  if app.current() is some(id) { details.show(catalog, app.shortlist, catalog.entries[id]) }
  if ui.is_pressed(:right, help: "open") or ui.is_pressed(:enter) { app.descend(catalog) }
  if ui.is_pressed(:left, help: "back") or ui.is_pressed(:backspace) { app.ascend(catalog) }
  if ui.is_pressed(:char(' '), help: "bookmark") { app.toggle_bookmark(catalog) }
  if ui.is_pressed(:char('s'), help: "sort") { app.next_order(catalog) }
}

fn domain_cell(catalog: Catalog, shortlist: Shortlist, entry: Entry, column: Size) {
  match column {
    0 => ui.label(bookmark_sign(shortlist, entry), style: Style { color: :green })
    1 => ui.label(entry.domain.name + if entry.children.is_empty() { "" } else { " ›" })
    2 => number_cell(entry.support, Style { bold: true })
    3 => number_cell(entry.lost, Style { color: :yellow })
    _ if entry.support > 0 => ui.label(catalog.families.reasons_for(entry.domain).join("; "))
    else => ui.label(unblocked_note(entry), style: muted)
  }
}

fn bookmark_sign(shortlist: Shortlist, entry: Entry) -> Str {
  if shortlist.bookmarks.has(entry.domain) { return "★" }
  if shortlist.wider_bookmark(entry.domain) is none { "" } else { "☆" }
}

fn number_cell(number: Int, style: Style) {
  ui.label(number.with_commas(), style: if number == 0 { muted } else { style }, align: :right)
}

fn unblocked_note(entry: Entry) -> Text {
  if entry.listed_inside == 0 { return "on no list" }
  "{entry.listed_inside.with_commas()} listed inside, support ≤ {entry.best_support_inside}"
}
