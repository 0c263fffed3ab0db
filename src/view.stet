// The frame around every screen, and the keys that work on all of them.
import extra/term_ui as ui
import extra/tui { Style }
import ./app { App, Screen }
import ./catalog { Catalog }
import ./domain_screens
import ./list_screens

const current_tab = Style { color: :cyan, bold: true, underline: true }

// This runs again after every key, so change the state only inside a handler.
pub fn show(edit app: App, catalog: Catalog) {
  screen_tabs(edit app, list_screens.skipped_count(catalog))
  match app.screen {
    :domains => domain_screens.show_level(edit app, catalog)
    :shortlist => domain_screens.show_shortlist(edit app, catalog)
    :families => list_screens.show_families(edit app, catalog.families)
    :skipped => list_screens.show_skipped(edit app, catalog)
    :candidates => domain_screens.show_candidates(edit app, catalog)
  }

  ui.label(app.shortlist.summary(catalog.follows))
  if ui.is_pressed(:char('q'), help: "print shortlist and quit") { ui.quit() }
  ui.key_help()
}

fn screen_tabs(edit app: App, skipped_count: Int) {
  note: Text = if skipped_count > 0 { "{skipped_count.with_commas()} skipped" } else { "" }
  titles = Screen.all.map(screen => "{screen.key} {screen.title}")

  // The tabs move closer together to leave room for the count, and after that they're cut short.
  ui.with_size(height: :fixed(1), (columns, _) => {
    spare = columns - 2 - titles.sum(title => title.size) - note.size
    ui.row(gap: 1, padding: (1, 0), () => {
      ui.row(width: :fill, gap: (spare / titles.size).clamp(1, 3), () => {
        for at, screen in Screen.all {
          ui.label(titles[at], style: if screen == app.screen { current_tab } else { Style {} })
        }
      })

      ui.label(note, style: Style { color: :yellow })
    })
  })

  for screen in Screen.all {
    if ui.is_pressed(:char(screen.key)) { app.screen = screen }
  }
}
