// The screens about the lists themselves: their families, and the rows that were skipped.
import unicode
import extra/term_ui as ui
import extra/tui { Style }
import ./app { App }
import ./blocklist { Blocklist }
import ./catalog { Catalog }
import ./families { Families }

// From 80 columns up, both tables have this much room for a list's name.
const name_width = 20

const family_columns = [
  ui.TableColumn { title: "Family", width: :fit, align: :right },
  ui.TableColumn { title: "List" },
  ui.TableColumn { title: "Domains", width: :fit, align: :right },
  ui.TableColumn { title: "Closest other list" },
  ui.TableColumn { title: "Shared", width: :fit, align: :right },
]

const skipped_columns = [
  ui.TableColumn { title: "List", width: :at_most(name_width) },
  ui.TableColumn { title: "Line", width: :fit, align: :right },
  ui.TableColumn { title: "Text" },
  ui.TableColumn { title: "Why", width: :fit },
]

pub fn show_families(edit app: App, grouped: Families) {
  members = grouped.members()
  var rows = List<(Int, Size)>()
  for family, lists in members {
    for list in lists { rows.push((family, list)) }
  }

  title = "{rows.size.with_noun("list", "lists")} in {members.size.with_noun("family", "families")}"
  ui.panel(title, gap: 1, () => {
    ui.text(
      "Lists that share {grouped.threshold}% of their domains or more are in one family, and a family counts as one voice."
    )
    app.selected_list = ui.table_list(
      "families",
      family_columns,
      rows.size,
      app.selected_list,
      (row, column) => {
        (family, list) = rows[row]
        family_cell(grouped, family, list, column)
      },
    )
  })

  if rows.get(app.selected_list) is some((_, list)) { show_long_name(grouped.lists[list]) }
}

// The table may have cut the selected row's name, and paths can differ anywhere.
fn show_long_name(list: Blocklist) {
  if unicode.display_width(list.name.text) > name_width {
    ui.panel("This row's list", () => ui.text(list.name.text))
  }
}

fn family_cell(grouped: Families, family: Int, list: Size, column: Size) {
  match column {
    0 => ui.label("{family + 1}", style: Style { color: :cyan }, align: :right)
    1 => ui.label(grouped.lists[list].name.text)
    2 => ui.label(grouped.lists[list].blocks.size.with_commas(), align: :right)
    3 => if grouped.closest_to(list) is some(other) { ui.label(grouped.lists[other].name.text) }
    else => if grouped.closest_to(list) is some(other) {
      percent = grouped.similarity(list, other)
      ui.label("{percent}%", style: Style { bold: percent >= grouped.threshold }, align: :right)
    }
  }
}

pub fn skipped_count(catalog: Catalog) -> Int {
  catalog.families.lists.sum(list => list.skipped.size) + catalog.ours.list.skipped.size
}

pub fn show_skipped(edit app: App, catalog: Catalog) {
  count = skipped_count(catalog)
  ui.panel("Rows that count for nothing", height: :fill, () => if count == 0 {
    ui.text("Every row of every list was read as a block.")
  } else {
    app.selected_skipped = ui.table_list(
      "skipped",
      skipped_columns,
      count,
      app.selected_skipped,
      (row, column) => {
        (list, at) = find_skipped(catalog, row)
        skipped_cell(list, at, column)
      },
    )
  })

  if count > 0 {
    show_long_name(find_skipped(catalog, app.selected_skipped).0)
  }
}

// `row` counts through the skipped rows of all the lists, and then those of her own blocks. Returns
// its list, and its place among that list's.
fn find_skipped(catalog: Catalog, row: Size) -> (read Blocklist, Int) {
  var rest: Int = row
  for list in catalog.families.lists {
    if rest < list.skipped.size { return (list, rest) }
    rest -= list.skipped.size
  }

  (catalog.ours.list, rest)
}

fn skipped_cell(list: Blocklist, row: Int, column: Size) {
  skipped = list.skipped[row]
  match column {
    0 => ui.label(list.name.text)
    1 => ui.label("{skipped.line}", align: :right)
    2 => ui.label(skipped.text.text)
    else => ui.label(skipped.cause.message)
  }
}
