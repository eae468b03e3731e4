// The state of the interface, and what the user can do to it. It knows nothing about the screen.
import ./editor { Editor }
import ./history { Fate, History }
import ./player
import ./report { Finding }
import ./sequence { Sequence }

pub table Page | title: Str {
  steps        | "Steps"
  keys         | "Keys"
  report       | "Report"
}

// Where the sequence that's being shown came from.
pub table Origin | title: Str {
  loaded         | "Steps"
  demonstration  | "Steps of the demonstration"
}

// The large parts are frozen, since the whole state is copied before each event.
pub type App {
  pub readonly editor: Frozen<Editor>,
  pub readonly findings: Frozen<List<Finding>>,
  loaded: Frozen<Sequence>,
  pub readonly origin: Origin = :loaded,
  pub readonly history: Frozen<History>,
  pub readonly fates: Frozen<List<Fate>>,
  pub readonly steps_done: Size = 0,
  pub page: Page = :steps,
  pub selected_key: Size = 0,
  pub selected_finding: Size = 0,
}

pub fn App.new(take editor: Editor, take loaded: Sequence) -> App {
  played = player.play(editor.keymap, editor.timeout, loaded)
  App {
    findings: Frozen.of(report.findings(editor.keymap)),
    editor: Frozen.of(editor),
    loaded: Frozen.of(loaded),
    fates: Frozen.of(played.fates()),
    history: Frozen.of(played),
  }
}

fn App.play(edit self, sequence: Sequence) {
  played = player.play(@editor.keymap, @editor.timeout, sequence)
  @fates = Frozen.of(played.fates())
  @history = Frozen.of(played)
  (@steps_done, @selected_key) = (0, 0)
}

pub fn App.go_to(edit self, steps_done: Size) {
  require steps_done <= @history.steps.size

  @steps_done = steps_done
}

// Shows the step that took this key, or the last step if it's still waiting.
pub fn App.go_to_key(edit self, id: Size) {
  @go_to(if @fates[id].taken_by is some(index) { index + 1 } else { @history.steps.size })
  @page = :steps
}

// Plays a finding's sequence, and shows the step that takes its first key.
pub fn App.demonstrate(edit self, finding: Size) {
  @origin = :demonstration
  @play(@findings[finding].demonstration(@editor.timeout))
  @go_to_key(0)
}

pub fn App.return_to_loaded(edit self) {
  @origin = :loaded
  @play(copy @loaded)
}
