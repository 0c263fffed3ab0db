// A table of domains, with whichever columns a screen asks for.
import unicode
import extra/term_ui as ui
import extra/tui { Style }
import ./catalog { Catalog, Entry, EntryId }
import ./reasons
import ./shortlist { Shortlist }

pub table Column  | title: Str {
  sign            | ""
  plain_name      | "Domain"
  name_with_arrow | "Domain"
  support         | "Support"
  best_inside     | "Best inside"
  suspend         | "Suspend"
  lost            | "Follows lost"
  reasons         | "Reasons"
}

const muted = Style { dim: true }

// Returns the row that's now selected.
pub fn show(
  name: Str,
  columns: [Column],
  catalog: Catalog,
  shortlist: Shortlist,
  rows: [EntryId],
  selected: Size,
  name_width: ui.Length = :fill,
) -> Size {
  headings = columns.map(column => heading(column, name_width))
  ui.table_list(name, headings, rows.size, selected, (row, at) => {
    cell(columns[at], catalog, shortlist, catalog.entries[rows[row]])
  })
}

fn heading(column: Column, name_width: ui.Length) -> ui.TableColumn {
  title = column.title
  match column {
    :sign => ui.TableColumn { title, width: :fixed(1) }
    :plain_name | :name_with_arrow => ui.TableColumn { title, width: name_width }
    :support | :best_inside | :suspend | :lost => ui.TableColumn {
      title,
      width: :fit,
      align: :right,
    }
    :reasons => ui.TableColumn { title, width: :fill }
  }
}

fn cell(column: Column, catalog: Catalog, shortlist: Shortlist, entry: Entry) {
  match column {
    :sign => ui.label(bookmark_sign(shortlist, entry), style: Style { color: :green })
    :plain_name => ui.label(entry.domain.name)
    :name_with_arrow => name_cell(entry)
    :support => number_cell(entry.support, Style { bold: true })
    :best_inside => if entry.listed_inside > 0 { number_cell(entry.best_support_inside, Style {}) }
    :suspend => number_cell(entry.suspend, Style {})
    :lost => number_cell(entry.lost, Style { color: :yellow })
    :reasons => reasons_cell(catalog, entry)
  }
}

// A name that's too long is cut before its ›.
fn name_cell(entry: Entry) {
  if entry.children.is_empty() { return ui.label(entry.domain.name) }
  ui.with_size(height: :fixed(1), (columns, _) => {
    ui.label(unicode.truncate(entry.domain.name, columns - 2) + " ›")
  })
}

fn bookmark_sign(shortlist: Shortlist, entry: Entry) -> Str {
  if shortlist.bookmarks.has(entry.domain) { return "★" }
  if shortlist.wider_bookmark(entry.domain) is none { "" } else { "☆" }
}

fn number_cell(number: Int, style: Style) {
  ui.label(number.with_commas(), style: if number == 0 { muted } else { style }, align: :right)
}

fn reasons_cell(catalog: Catalog, entry: Entry) {
  if entry.support > 0 {
    ui.label(reasons.as_shown(catalog.families, entry.domain))
  } else if entry.listed_inside > 0 {
    ui.label("{entry.listed_inside.with_commas()} listed inside", style: muted)
  } else {
    ui.label("on no list", style: muted)
  }
}
