// Sends the user's own keys to the invented editor, with their real timing.
import extra/term_ui as ui
import extra/tui
import ./app { App }
import ./captions { draw, muted, pending, strong }
import ./keys { Keystroke }

// What an event from the terminal is, while keys go to the editor.
type Meaning =
  | press(Keystroke)  // A key for the editor.
  | no_key            // It may have been typed, so leaving it out needs a warning.
  | stop              // It ends the typing.
  | not_typing        // It's left to the rest of the interface.

fn meaning_of(event: tui.Event) -> Meaning {
  match event {
    :key(:char('c'), :ctrl) | :mouse(_) | :paste(_) => :not_typing  // So Ctrl-C still quits.
    :key(:char('t'), :ctrl) => :stop
    :key(_, mods) if mods.has_super => :no_key
    :key(:char(char), _) if not keys.can_be_key(char) => :no_key
    :key(key, mods) => :press(Keystroke.new(key, mods.has_ctrl, mods.has_alt, mods.has_shift))

    // We ask the terminal for none of these, so quick keys may have spelled them.
    :unknown(_) | :focus_gained | :focus_lost | :answer(_, _) => :no_key
  }
}

// Acts on an event that came while keys go to the editor. Returns false if it passes the event on.
pub fn intercept(edit app: App, event: tui.Event, now: Duration) -> Bool {
  match meaning_of(event) {
    :press(key) => app.type_key(key, now)
    :no_key => app.count_unrecorded()
    :stop => app.stop_typing(now)
    :not_typing => return false
  }

  true
}

pub fn show(edit app: App) {
  ui.intercept_keys(event => intercept(edit app, event, ui.elapsed()))

  // Each key changes the timer's name, which starts it again.
  played = app.playback.player.history
  if not played.waiting.is_empty() and ui.after("timeout {played.steps.size}", app.editor.timeout) {
    app.record_pause(ui.elapsed())
  }

  prompt = pending("Your keys go to the editor.  ")
  draw([prompt, strong("ctrl+t"), muted(" stop typing")], wraps: false)
}
