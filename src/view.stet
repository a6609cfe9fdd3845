// What the screen shows, and what each key does.
import extra/term_ui as ui
import ./app { App }

pub fn show(edit app: App) {
  ui.panel("Everybody Keep Running", height: :fill, () => ui.label("{app.runner.spot / 100} feet"))
  if ui.every("tick", 50ms) { app.tick() }
  if ui.is_pressed(:char('q'), help: "send") { app.runner.send() }
  if ui.is_pressed(:char('a'), help: "hold") { app.runner.hold() }
  if ui.is_pressed(:char('z'), help: "back") { app.runner.goal = app.runner.last_base() }
  if ui.is_pressed(:escape, help: "quit") { ui.quit() }
  ui.key_help()
}
