// What the screen shows, and what each key does.
import colors { ColorSupport }
import extra/term_ui as ui
import ./app { App, Window }
import ./picture

// The foam gets all of the screen but the last row.
pub fn window_for(screen: (Int, Int)) -> Window {
  picture.window_for(Size(screen.0), Size(max(screen.1 - 1, 0)))
}

// This runs again after every key or timer, so change the state only inside a handler, such as
// `if ui.is_pressed(…)` or `if ui.every(…)`.
pub fn show(edit toy: App, palette: ColorSupport) {
  if ui.every("tick", app.tick_time) { toy.tick() }
  if ui.is_pressed(:char('q'), help: "quit") { ui.quit() }
  ui.canvas((edit frame) => picture.draw(edit frame, toy, palette))
  ui.key_help()
}
