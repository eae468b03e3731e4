// What the screen shows, and what each key does.
import extra/term_ui as ui
import ./app { App }
import ./captions { Caption, muted }
import ./steps_view

// This runs again after every key or timer, so change the state only inside a handler, such as
// `if ui.is_pressed(…)` or `if ui.every(…)`.
pub fn show(edit app: App) {
  ui.styled_text([captions.strong(" Who Took That Keystroke")], wraps: false)
  layer_order(app)
  steps_view.show(edit app)
  if ui.is_pressed(:char('q'), help: "quit") { ui.quit() }
  ui.key_help()
}

fn layer_order(app: App) {
  var line: Caption = [muted(" Layers ")]
  for layer, name in app.editor.layers {
    if layer > 0 { line.push(muted(" > ")) }
    line.push(captions.plugin(name, layer))
  }

  ui.styled_text(line, wraps: false)
}
