// Sends the user's own keys to the invented editor, with their real timing.
import extra/term_ui as ui
import extra/tui
import ./app { App }
import ./captions { muted, strong }
import ./keys { Keystroke }

pub fn show(edit app: App) {
  ui.intercept_keys(event => {
    match event {
      :key(:char('c'), :ctrl) => return false  // Ctrl-C still quits.
      :key(:char('t'), :ctrl) => app.stop_typing(ui.elapsed())
      :key(_, mods) if mods.has_super => app.count_unrecorded()
      :key(:char(char), _) if not keys.can_be_key(char) => app.count_unrecorded()
      :key(key, mods) => {
        app.type_key(Keystroke.new(key, mods.has_ctrl, mods.has_alt, mods.has_shift), ui.elapsed())
      }
      else => return false
    }

    true
  })

  // Each key changes the timer's name, which starts it again.
  is_holding = not app.player.history.waiting.is_empty()
  if is_holding and ui.after("timeout {app.player.history.steps.size}", app.editor.timeout) {
    app.record_pause(ui.elapsed())
  }

  prompt = tui.Run { text: "Your keys go to the editor.  ", style: captions.waiting_style }
  ui.styled_text([prompt, strong("ctrl+t"), muted(" stop typing")], wraps: false)
}
