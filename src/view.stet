// The frame around every screen, and the keys that work on all of them.
import extra/term_ui as ui
import extra/tui { Style }
import ./app { App, Screen }
import ./catalog { Catalog }
import ./domain_screens

// This runs again after every key, so change the state only inside a handler.
pub fn show(edit app: App, catalog: Catalog) {
  screen_tabs(edit app)
  match app.screen {
    :domains => domain_screens.show_level(edit app, catalog)
    :shortlist => domain_screens.show_shortlist(edit app, catalog)
  }

  ui.label(app.shortlist.summary(catalog.follows))
  if ui.is_pressed(:char('q'), help: "print shortlist and quit") { ui.quit() }
  ui.key_help()
}

fn screen_tabs(edit app: App) {
  ui.row(
    gap: 1,
    () => for screen in Screen.all {
      style = if screen == app.screen {
        Style { color: :cyan, bold: true, underline: true }
      } else {
        Style {}
      }

      ui.label(" {screen.key} {screen.title}", style: style)
      if ui.is_pressed(:char(screen.key)) { app.screen = screen }
    },
  )
}
