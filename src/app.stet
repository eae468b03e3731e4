// The state of the interface, and what the user can do to it. It knows nothing about the screen.
import ./editor { Editor }
import ./history { History }
import ./player
import ./sequence { Sequence }

// The large parts are frozen, since the whole state is copied before each event.
pub type App {
  pub readonly editor: Frozen<Editor>,
  pub readonly history: Frozen<History>,
  pub readonly steps_done: Size = 0,
}

pub fn App.new(take editor: Editor, sequence: Sequence) -> App {
  played = player.play(editor.keymap, editor.timeout, sequence)
  App { editor: Frozen.of(editor), history: Frozen.of(played) }
}

pub fn App.go_to(edit self, steps_done: Size) {
  require steps_done <= @history.steps.size

  @steps_done = steps_done
}
