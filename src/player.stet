// Plays a timed sequence of keys through a keymap.
import ./editor { Timeout }
import ./expansion { Expansion, max_fed_keys }
import ./history { History, typed_keys }
import ./keymap { Keymap }
import ./keys { Keystroke }
import ./rules { are_followed, can_last_until, is_at_rest }
import ./sequence { Input, Sequence, length_of, presses_in }

// How many keys have been fed in since a remapping last took a typed key.
type FedCount = Int where 0 <= it <= max_fed_keys

spec fn presses(inputs: [Input]) -> [Keystroke] {
  inputs.filter_map(input => if input is :press(key) { some(key) } else { none })
}

// A sequence that has been played, and that more can be added to.
pub type Player {
  pub readonly keymap: Keymap,
  pub readonly timeout: Timeout,
  pub readonly sequence: Sequence,
  pub readonly history: History,
  now: Duration = 0ms,
  last_press: Duration = 0ms,
  fed_count: FedCount = 0,
}
  // Every press is in the history, whose own claim then accounts for it.
  claim typed_keys(@history.arrivals) == presses(@sequence.inputs)
  claim @history.now().presses == presses_in(@sequence.inputs)
  claim @history.start_mode == @sequence.start_mode

  // Each step follows the rules, and nothing is left undone at the end.
  claim are_followed(@history.start_mode, @history.steps, @keymap, @timeout)
  claim is_at_rest(@history.now(), @keymap)
  claim can_last_until(@history.now(), length_of(@sequence.inputs), @timeout)

  claim @now == length_of(@sequence.inputs)
  claim @last_press == @history.now().last_press() and 0ms <= @last_press <= @now
  claim @fed_count == @history.now().fed_count

fn Player.new(keymap: Keymap, timeout: Timeout, start_mode: Str) -> Player {
  Player {
    keymap: copy keymap,
    timeout,
    sequence: Sequence { start_mode },
    history: History.new(start_mode),
  }
}

// Keys that are still held when the sequence ends are left waiting.
pub fn play(keymap: Keymap, timeout: Timeout, sequence: Sequence) -> Player {
  claim terminates
  claim never panics
  claim identical(result.keymap, keymap)
    and result.timeout == timeout
    and result.sequence == sequence
  claim result.is_repeatable()

  var player = Player.new(keymap, timeout, sequence.start_mode)
  for done, input in sequence.inputs {
    invariant identical(player.keymap, keymap) and player.timeout == timeout
    invariant player.sequence.start_mode == sequence.start_mode
    invariant player.sequence.inputs == sequence.inputs[..done]
    invariant player.is_repeatable()

    player.add(input)
  }

  player
}

// Plays one more input. The work doesn't depend on how many came before it.
pub fn Player.add(edit self, input: Input) {
  claim terminates
  claim never panics
  claim identical(@keymap, old @keymap) and @timeout == old @timeout
  claim @sequence.start_mode == old @sequence.start_mode
  claim @sequence.inputs == old @sequence.inputs + [input]
  claim (old @history.steps).is_prefix_of(@history.steps)

  @sequence.inputs.push(input)
  match input {
    :press(key) => {
      @last_press = @now
      @history.press(@now, key)
      resolve(edit @history, edit @fed_count, @keymap, @timeout, @last_press, can_hold: true)
    }
    :wait(pause) => {
      @now += pause
      if not @history.waiting.is_empty() and @now - @last_press >= @timeout {
        @history.time_out(@last_press + @timeout)
        resolve(edit @history, edit @fed_count, @keymap, @timeout, @last_press, can_hold: false)
      }
    }
  }
}

// Keys that were added as they were typed give just what playing them all from a file would.
pub proof fn typing_matches_a_file(typed: Player) {
  require typed.is_repeatable()

  claim play(typed.keymap, typed.timeout, typed.sequence).history == typed.history
}

// Whether starting again, and adding the same inputs, would give this very player.
pub spec fn Player.is_repeatable(self) -> Bool {
  in_turn(@keymap, @timeout, @sequence.start_mode, @sequence.inputs) is some(again)
    and identical(again, self)
}

spec fn in_turn(keymap: Keymap, timeout: Timeout, start_mode: Str, inputs: [Input]) -> Player? {
  last = inputs.last() else return Player.new(keymap, timeout, start_mode)
  (try in_turn(keymap, timeout, start_mode, inputs[..inputs.size - 1])).with_input(last)
}

// A claim can't call a method that edits, so this is `add` on a copy.
fn Player.with_input(self, input: Input) -> Player? {
  var next = copy self
  next.add(input)
  next
}

// Takes waiting keys until there are none, or the rest have to be held.
fn resolve(
  edit played: History,
  edit fed_count: FedCount,
  keymap: Keymap,
  timeout: Timeout,
  last_press: Duration,
  can_hold: Bool,
) {
  proved require are_followed(played.start_mode, played.steps, keymap, timeout)
  proved require can_hold == not played.now().is_late and last_press == played.now().last_press()
  proved require fed_count == played.now().fed_count
  claim terminates
  claim are_followed(played.start_mode, played.steps, keymap, timeout)
    and is_at_rest(played.now(), keymap)
  claim fed_count == played.now().fed_count
  claim played.start_mode == old played.start_mode and (old played.steps).is_prefix_of(played.steps)
  claim played.now().presses == (old played).now().presses
  claim can_hold == not played.now().is_late
  claim can_hold or played.waiting.is_empty()
  claim typed_keys(played.arrivals) == typed_keys(old played.arrivals)

  time = if can_hold { last_press } else { last_press + timeout }
  var expansion = Expansion.new()
  while not played.waiting.is_empty() {
    invariant typed_keys(played.arrivals) == typed_keys(old played.arrivals)
    invariant played.start_mode == old played.start_mode
    invariant (old played.steps).is_prefix_of(played.steps)
    invariant are_followed(played.start_mode, played.steps, keymap, timeout)
    invariant can_hold == not played.now().is_late
    invariant played.now().presses == (old played).now().presses
    invariant fed_count == played.now().fed_count
    decreases (played.typed_waiting(), max_fed_keys - fed_count, played.waiting.size)

    waiting = played.keys(played.waiting)
    prove waiting == played.now().keys and played.mode() == played.now().mode
    match keymap.choose(played.mode(), waiting, played.first_sent(played.waiting), can_hold) {
      :hold => {
        prove rules.should_hold(played.now(), keymap)
        return played.hold(time)
      }
      :pass => played.pass(time)
      :fire(binding) if binding.action is :feed(fed, _) => {
        total = fed.size + if played.has_typed_in(binding.keys.size) { 0 } else { fed_count }
        prove total == played.now().fed_before(binding) + fed.size
        behind = waiting[binding.keys.size..]
        first_sent = played.first_sent(played.waiting[binding.keys.size..])
        if expansion.admit(binding, total, behind, first_sent, keymap.longest_shortcut)
            is some(reason) {
          played.stop(time, binding, reason)
        } else {
          played.fire(time, binding)
          fed_count = total
        }
      }
      :fire(binding) => played.fire(time, binding)
    }
  }
}
