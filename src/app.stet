// The state of the interface, and what the user can do to it. It knows nothing about the screen.
import ./editor { Editor }
import ./keys { Keystroke }
import ./playback { Playback }
import ./report { Finding }
import ./sequence { Input, Sequence }

pub table Page | title: Str {
  steps        | "Steps"
  keys         | "Keys"
  report       | "Report"
  plugins      | "Plugins"
}

// Where the sequence that's being shown came from.
pub table Origin | title: Str {
  loaded         | "Steps"
  demonstration  | "Steps of the demonstration"
  typed          | "Steps of what you typed"
}

pub type App {
  pub readonly editor: Editor,
  pub readonly layers_off: Set<Size> = Set(),
  pub readonly findings: List<Finding>,

  loaded: Sequence,
  pub readonly origin: Origin = :loaded,
  pub readonly playback: Playback,  // Its keymap is the editor's, without the layers that are off.

  pub readonly is_typing: Bool = false,
  // The time that the typed sequence has reached, once it begins.
  recorded_until: Duration? = none,
  // How often something that made no key was left out of the sequence that's being shown.
  pub readonly unrecorded: Size = 0,

  pub page: Page = :steps,
  pub selected_key: Size = 0,
  pub selected_finding: Size = 0,
  pub selected_layer: Size = 0,
}
  // What's shown is never stale, and comes from the files' bindings and timeout.
  claim identical(@playback.player.keymap, @editor.keymap.without(@layers_off))
  claim @playback.player.timeout == @editor.timeout
  claim @findings == report.findings(@playback.player.keymap, @editor.timeout)
  claim if @origin is :loaded { @playback.player.sequence == @loaded }

  claim every method { @editor == old @editor and @loaded == old @loaded }
  claim every method except [toggle_layer] { identical(@layers_off, old @layers_off) }

pub fn App.new(take editor: Editor, take sequence: Sequence) -> App {
  claim result.editor == old editor and result.playback.player.sequence == old sequence
  claim result.origin is :loaded and result.layers_off.is_empty()

  playback = Playback.new(editor.keymap.without(Set()), editor.timeout, sequence)
  findings = report.findings(playback.player.keymap, editor.timeout)
  App { editor, findings, loaded: sequence, playback }
}

fn App.play(edit self, origin: Origin, sequence: Sequence) {
  proved require if origin is :loaded { sequence == @loaded }

  @playback = Playback.new(@playback.player.keymap, @editor.timeout, sequence)
  (@origin, @selected_key, @unrecorded) = (origin, 0, 0)
}

pub fn App.go_to(edit self, steps_done: Size) {
  require steps_done <= @playback.player.history.steps.size

  @playback.go_to(steps_done)
}

pub fn App.go_to_key(edit self, id: Size) {
  @playback.go_to_key(id)
  @page = :steps
}

// Plays a finding's sequence, and shows the step that went wrong, or else that takes its first key.
pub fn App.demonstrate(edit self, finding: Size) {
  claim @playback.player.sequence == (old @findings)[finding].demonstration(@editor.timeout)

  @play(:demonstration, @findings[finding].demonstration(@editor.timeout))
  match @findings[finding].trouble {
    :runaway(step) | :diverted(step, _) => @go_to(step + 1)
    :hidden(_) | :delayed => @go_to_key(0)
  }

  @page = :steps
}

pub fn App.return_to_loaded(edit self) {
  claim @playback.player.sequence == @loaded

  @play(:loaded, @loaded)
}

// Plays the sequence again with a plugin switched off or on. The steps will differ, so this shows
// the outcome of the press that the user had reached.
pub fn App.toggle_layer(edit self, layer: Size) {
  claim every other: Size {
    @layers_off.has(other) == ((old @layers_off).has(other) != (other == layer))
  }

  claim @playback.player.sequence == old @playback.player.sequence

  toggle(edit @layers_off, layer)
  keymap = @editor.keymap.without(@layers_off)
  @findings = report.findings(keymap, @editor.timeout)

  place = @playback.presses_done()
  @playback = Playback.new(keymap, @editor.timeout, @playback.player.sequence)
  @playback.go_past_presses(place)
  (@selected_finding, @selected_key) = (0, 0)
}

fn toggle(edit layers: Set<Size>, layer: Size) {
  if layers.has(layer) { _ = layers.swap_remove(layer) } else { _ = layers.add(layer) }
}

pub fn App.start_typing(edit self) {
  claim @playback.player.sequence.start_mode == @editor.modes[0]
    and @playback.player.sequence.inputs.is_empty()

  @play(:typed, Sequence { start_mode: @editor.modes[0] })
  (@page, @is_typing, @recorded_until) = (:steps, true, none)
}

// The last pause counts even if nothing is held, since keys may be once a plugin is switched.
pub fn App.stop_typing(edit self, now: Duration) {
  @record_pause(now)
  @is_typing = false
}

pub fn App.type_key(edit self, key: Keystroke, now: Duration) {
  @record_pause(now)
  @record(:press(key))
}

pub fn App.count_unrecorded(edit self) { @unrecorded += 1 }

// Times are kept in whole milliseconds, as they are in a file.
pub fn App.record_pause(edit self, now: Duration) {
  until = now.round_down(1ms)
  if @recorded_until is some(before) { @record(:wait(until - before)) }
  @recorded_until = until
}

fn App.record(edit self, input: Input) {
  claim @playback.player.sequence.inputs == old @playback.player.sequence.inputs + [input]

  @playback.add(input)
  (@origin, @selected_key) = (:typed, 0)
}
