// A sequence that has been played, with what became of each key, and the user's place in its steps.
import ./editor { Timeout }
import ./history { Fate, are_fates }
import ./keymap { Keymap }
import ./player { Player }
import ./sequence { Input, Sequence }

pub type Playback {
  pub readonly player: Player,
  pub readonly fates: List<Fate>,
  pub readonly steps_done: Size = 0,
}
  claim @player.is_repeatable()
  claim are_fates(@fates, @player.history.start_mode, @player.history.steps)
  claim @steps_done <= @player.history.steps.size

pub fn Playback.new(keymap: Keymap, timeout: Timeout, sequence: Sequence) -> Playback {
  claim identical(result.player.keymap, keymap)
    and result.player.timeout == timeout
    and result.player.sequence == sequence

  played = player.play(keymap, timeout, sequence)
  Playback { fates: played.history.fates(), player: played }
}

// Goes to the last step. This runs between keys that are being timed, so it plays only what's new.
pub fn Playback.add(edit self, input: Input) {
  claim identical(@player.keymap, old @player.keymap) and @player.timeout == old @player.timeout
  claim @player.sequence.inputs == old @player.sequence.inputs + [input]

  known_steps = @player.history.steps.size
  @player.add(input)
  @player.history.update_fates(edit @fates, known_steps)
  @steps_done = @player.history.steps.size
}

pub fn Playback.go_to(edit self, steps_done: Size) {
  require steps_done <= @player.history.steps.size

  @steps_done = steps_done
}

// Goes to the step that took this key, or to the last step if it's still waiting.
pub fn Playback.go_to_key(edit self, id: Size) {
  @go_to(if @fates[id].taken_by is some(index) { index + 1 } else { @player.history.steps.size })
}

// The steps depend on the keymap, but the presses don't, so this is a place that any playback of
// the same sequence has.
pub fn Playback.presses_done(self) -> Size {
  @player.history.steps[..@steps_done].count(step => step.event is :pressed(_))
}

// Goes to the outcome of this many presses, which is the last step before the next one.
pub fn Playback.go_past_presses(edit self, count: Size) {
  var presses_left: Int = count
  @steps_done = 0
  for step in @player.history.steps {
    if step.event is :pressed(_) { presses_left -= 1 }
    if presses_left < 0 { break }
    @steps_done += 1
  }
}
