// The layers in their declared order, each of which can be switched off.
import extra/term_ui as ui
import ./app { App }
import ./captions { draw, muted, plain }

pub fn show(edit app: App) {
  ui.panel("Plugins, highest layer first", height: :fill, () => {
    selected = ui.list("plugins", app.editor.layers.size, app.selected_layer, layer => {
      count = app.editor.written.count_in(layer)
      is_off = app.layers_off.has(layer)
      line = [
        plain(if is_off { "[ ] " } else { "[x] " }),
        captions.plugin(app.editor.layers[layer], layer),
        muted("  {count.with_noun("binding", "bindings")}"),
      ]

      draw(line, wraps: false)
    })

    app.selected_layer = selected
    if ui.is_pressed(:char(' '), help: "on/off") { app.toggle_layer(selected) }
  })
}
