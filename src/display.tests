// The program's screens, with no terminal.
import extra/term_ui as ui
import extra/tui
import ./app { App }
import ./catalog { Catalog }
import ./view

pub type Display { catalog: Catalog, session: ui.Session, pub readonly app: App }

pub fn Display.new(catalog: Catalog, width: Int = 80, height: Int = 24) -> Display {
  Display { catalog, session: ui.Session.new((width, height)), app: App.new(catalog) }
}

// Types the keys, if there are any, and returns what's drawn then.
pub fn Display.press(edit self, keys: Str) -> tui.Frame {
  @session.send_keys(keys)
  @session.render((edit provider) => with ui.View = edit provider {
    view.show(edit @app, @catalog)
  })
}

// Leaves out the borders and the padding between columns.
pub fn squeezed(text: Str) -> Text { text.replace("│", " ").words().list().join(" ") }

pub fn screen_in(frame: tui.Frame) -> Text { squeezed(frame.text()) }

pub fn selection_in(frame: tui.Frame) -> Text { squeezed(ui.highlighted_text(frame)) }

// Each of the rest starts the program afresh, and types the keys.
pub fn frame_after(catalog: Catalog, keys: Str, width: Int = 80) -> tui.Frame {
  var display = Display.new(catalog, width)
  display.press(keys)
}

pub fn screen_after(catalog: Catalog, keys: Str, width: Int = 80) -> Text {
  screen_in(frame_after(catalog, keys, width))
}

pub fn selection_after(catalog: Catalog, keys: Str, width: Int = 80) -> Text {
  selection_in(frame_after(catalog, keys, width))
}

// Returns the rows of the table on screen 5.
pub fn candidates_after(catalog: Catalog, keys: Str, width: Int = 80) -> List<Text> {
  lines = frame_after(catalog, keys, width).text().lines().map(squeezed)
  expect lines[2] == "Domain Support Suspend Follows lost Reasons"
  end = lines.find_where(line => line.starts_with("╰")) else panic("the table has a border")
  lines[3..end].filter(line => not line.is_empty())
}

pub fn app_after(catalog: Catalog, keys: Str) -> App {
  var display = Display.new(catalog)
  _ = display.press(keys)
  display.app
}
