// What the screen shows, and what each key does.
import extra/term_ui as ui
import extra/tui
import ./app { App, Page }
import ./captions { Caption, draw, muted, strong }
import ./keys_view
import ./plugins_view
import ./report_view
import ./steps_view
import ./typing

// This runs again after every key or timer, so change the state only inside a handler, such as
// `if ui.is_pressed(…)` or `if ui.every(…)`.
pub fn show(edit app: App) {
  title_bar(edit app)
  layer_order(app)
  if not app.layers_off.is_empty() { plugins_off(app) }
  if app.unrecorded > 0 { unrecorded(app) }
  match app.page {
    :steps => steps_view.show(edit app)
    :keys => keys_view.show(edit app)
    :report => report_view.show(edit app)
    :plugins => plugins_view.show(edit app)
  }

  if app.is_typing { typing.show(edit app) } else { shortcuts(edit app) }
}

fn shortcuts(edit app: App) {
  for layer, digit in "123456789".char_list().first_items(app.editor.layers.size) {
    if ui.is_pressed(:char(digit)) { app.toggle_layer(layer) }
  }

  if app.origin is not :loaded and ui.is_pressed(:escape, help: "back") { app.return_to_loaded() }

  if ui.is_pressed(:char('t'), help: "type") { app.start_typing() }
  if ui.is_pressed(:char('q'), help: "quit") { ui.quit() }
  ui.row(gap: 2, () => {
    draw(
      [
        strong("←→"),
        muted(" page  "),
        strong("↑↓"),
        muted(" move  "),
        strong("1-9"),
        muted(" plugin"),
      ],
      wraps: false,
    )
    ui.key_help()
  })
}

fn title_bar(edit app: App) {
  var selected: Size = Int(app.page)
  ui.row(gap: 2, () => {
    draw([strong(" Who Took That Keystroke")], wraps: false)
    ui.tabs("pages", Page.all.map(page => page.title), edit selected, takes_focus: false)
  })

  app.page = Page.all[selected]
}

fn layer_order(app: App) {
  var line: Caption = [muted(" Layers ")]
  for layer, name in app.editor.layers {
    if layer > 0 { line.push(muted(" > ")) }
    line.push(muted("{layer + 1} "))
    line.push(
      if app.layers_off.has(layer) { muted("{name} (off)") } else { captions.plugin(name, layer) }
    )
  }

  draw(line, wraps: false)
}

// The line of layers may be cut before a plugin that's off, so this has a line of its own.
fn plugins_off(app: App) {
  count = app.layers_off.size
  names = app.layers_off.keys().sorted().map(layer => app.editor.layers[layer]).join(", ")
  lead = " {count.with_noun("plugin", "plugins")} off: "
  ui.canvas(height: :fixed(1), (edit frame) => {
    sign = if lead.size < frame.columns { lead + names } else { "{count} off" }
    frame.put(0, 0, tui.truncate(sign, frame.columns), captions.pending_style)
  })
}

fn unrecorded(app: App) {
  times = app.unrecorded.with_noun("time", "times")
  warning = " Something wasn't recorded, since it made no key ({times})."
  ui.label(warning, style: captions.alarm_style)
}
