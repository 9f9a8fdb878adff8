// What the screen shows, and what each key does.
import extra/term_ui as ui
import ./app { App }

pub fn show(app: App) {
  ui.label("Courier Address Cleaner: {app.list.entries.size} entries in the place list")
  if ui.is_pressed(:char('q'), mods: :ctrl, help: "quit") { ui.quit() }
  ui.key_help()
}
