// The state of the interface, and what the user can do to it. It knows nothing about the screen.
import ./editor { Editor }
import ./history { Fate, History }
import ./player
import ./sequence { Sequence }

pub table Page | title: Str {
  steps        | "Steps"
  keys         | "Keys"
}

// The large parts are frozen, since the whole state is copied before each event.
pub type App {
  pub readonly editor: Frozen<Editor>,
  pub readonly history: Frozen<History>,
  pub readonly fates: Frozen<List<Fate>>,
  pub readonly steps_done: Size = 0,
  pub page: Page = :steps,
  pub selected_key: Size = 0,
}

pub fn App.new(take editor: Editor, sequence: Sequence) -> App {
  played = player.play(editor.keymap, editor.timeout, sequence)
  App { editor: Frozen.of(editor), fates: Frozen.of(played.fates()), history: Frozen.of(played) }
}

pub fn App.go_to(edit self, steps_done: Size) {
  require steps_done <= @history.steps.size

  @steps_done = steps_done
}

// Shows the step that took this key, or the last step if it's still waiting.
pub fn App.go_to_key(edit self, id: Size) {
  @go_to(if @fates[id].taken_by is some(index) { index + 1 } else { @history.steps.size })
  @page = :steps
}
