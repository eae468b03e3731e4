// The state of the interface, and what the user can do to it. It knows nothing about the screen.
import ./editor { Editor }
import ./history { Fate, are_fates }
import ./keys { Keystroke }
import ./player { Player }
import ./report { Finding }
import ./sequence { Input, Sequence }

pub table Page | title: Str {
  steps        | "Steps"
  keys         | "Keys"
  report       | "Report"
  plugins      | "Plugins"
}

// Where the sequence that's being shown came from.
pub table Origin | title: Str {
  loaded         | "Steps"
  demonstration  | "Steps of the demonstration"
  typed          | "Steps of what you typed"
}

pub type App {
  pub readonly editor: Editor,
  pub readonly layers_off: Set<Size> = Set(),
  pub readonly findings: List<Finding>,

  loaded: Sequence,
  pub readonly origin: Origin = :loaded,
  pub readonly player: Player,  // Its keymap is the editor's, without the layers that are off.
  pub readonly fates: List<Fate>,
  pub readonly steps_done: Size = 0,

  pub readonly is_typing: Bool = false,
  // The time that the typed sequence has reached, once it begins.
  recorded_until: Duration? = none,
  // How often something that made no key was left out of the sequence that's being shown.
  pub readonly unrecorded: Size = 0,

  pub page: Page = :steps,
  pub selected_key: Size = 0,
  pub selected_finding: Size = 0,
  pub selected_layer: Size = 0,
}
  // What's shown is never stale, and comes from the files' bindings and timeout.
  claim identical(@player.keymap, @editor.keymap.without(@layers_off))
  claim @player.timeout == @editor.timeout
  claim @findings == report.findings(@player.keymap, @editor.timeout)
  claim @player.is_repeatable()
  claim are_fates(@fates, @player.history.start_mode, @player.history.steps)
  claim if @origin is :loaded { @player.sequence == @loaded }
  claim @steps_done <= @player.history.steps.size

  claim every method { @editor == old @editor and @loaded == old @loaded }
  claim every method except [toggle_layer] { identical(@layers_off, old @layers_off) }

pub fn App.new(take editor: Editor, take sequence: Sequence) -> App {
  claim result.editor == old editor and result.player.sequence == old sequence
  claim result.origin is :loaded and result.layers_off.is_empty()

  played = player.play(editor.keymap.without(Set()), editor.timeout, sequence)
  App {
    findings: report.findings(played.keymap, editor.timeout),
    editor,
    loaded: sequence,
    fates: played.history.fates(),
    player: played,
  }
}

fn App.play(edit self, origin: Origin, sequence: Sequence) {
  proved require if origin is :loaded { sequence == @loaded }

  @player = player.play(@player.keymap, @editor.timeout, sequence)
  (@origin, @fates) = (origin, @player.history.fates())
  (@steps_done, @selected_key, @unrecorded) = (0, 0, 0)
}

pub fn App.go_to(edit self, steps_done: Size) {
  require steps_done <= @player.history.steps.size

  @steps_done = steps_done
}

// Shows the step that took this key, or the last step if it's still waiting.
pub fn App.go_to_key(edit self, id: Size) {
  @go_to(if @fates[id].taken_by is some(index) { index + 1 } else { @player.history.steps.size })
  @page = :steps
}

// Plays a finding's sequence, and shows the step that went wrong, or else that takes its first key.
pub fn App.demonstrate(edit self, finding: Size) {
  claim @player.sequence == (old @findings)[finding].demonstration(@editor.timeout)

  @play(:demonstration, @findings[finding].demonstration(@editor.timeout))
  match @findings[finding].trouble {
    :runaway(step) | :diverted(step, _) => @go_to(step + 1)
    :hidden(_) | :delayed => @go_to_key(0)
  }

  @page = :steps
}

pub fn App.return_to_loaded(edit self) {
  claim @player.sequence == @loaded

  @play(:loaded, @loaded)
}

// Plays the sequence again with a plugin switched off or on. The steps will differ, so this shows
// the outcome of the press that the user had reached.
pub fn App.toggle_layer(edit self, layer: Size) {
  claim every other: Size {
    @layers_off.has(other) == ((old @layers_off).has(other) != (other == layer))
  }

  claim @player.sequence == old @player.sequence

  if @layers_off.has(layer) {
    _ = @layers_off.swap_remove(layer)
  } else {
    _ = @layers_off.add(layer)
  }

  keymap = @editor.keymap.without(@layers_off)
  @findings = report.findings(keymap, @editor.timeout)
  @selected_finding = 0

  var presses_left = @player.history.steps[..@steps_done].count(step => step.event is :pressed(_))
  @player = player.play(keymap, @editor.timeout, @player.sequence)
  @fates = @player.history.fates()
  (@steps_done, @selected_key) = (0, 0)
  for step in @player.history.steps {
    if step.event is :pressed(_) { presses_left -= 1 }
    if presses_left < 0 { break }
    @steps_done += 1
  }
}

pub fn App.start_typing(edit self) {
  claim @player.sequence.start_mode == @editor.modes[0] and @player.sequence.inputs.is_empty()

  @play(:typed, Sequence { start_mode: @editor.modes[0] })
  (@page, @is_typing, @recorded_until) = (:steps, true, none)
}

// The last pause counts even if nothing is held, since keys may be once a plugin is switched.
pub fn App.stop_typing(edit self, now: Duration) {
  @record_pause(now)
  @is_typing = false
}

pub fn App.type_key(edit self, key: Keystroke, now: Duration) {
  @record_pause(now)
  @record(:press(key))
}

pub fn App.count_unrecorded(edit self) { @unrecorded += 1 }

// Times are kept in whole milliseconds, as they are in a file.
pub fn App.record_pause(edit self, now: Duration) {
  until = now.round_down(1ms)
  if @recorded_until is some(before) { @record(:wait(until - before)) }
  @recorded_until = until
}

// This runs between keys that are being timed, so it plays only what's new.
fn App.record(edit self, input: Input) {
  claim @player.sequence.inputs == old @player.sequence.inputs + [input]

  known_steps = @player.history.steps.size
  @player.add(input)
  @player.history.update_fates(edit @fates, known_steps)
  (@origin, @steps_done, @selected_key) = (:typed, @player.history.steps.size, 0)
}
