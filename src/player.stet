// Plays a timed sequence of keys through a keymap.
import ./editor { Timeout }
import ./expansion { Expansion }
import ./history { History, typed_keys }
import ./keymap { Keymap }
import ./keys { Keystroke }
import ./rules { are_followed, can_last_until, is_at_rest }
import ./sequence { Input, Sequence, length_of, presses_in }

spec fn presses(inputs: [Input]) -> [Keystroke] {
  inputs.filter_map(input => if input is :press(key) { some(key) } else { none })
}

// Keys that are still held when the sequence ends are left waiting.
pub fn play(keymap: Keymap, timeout: Timeout, sequence: Sequence) -> History {
  claim terminates
  claim never panics

  // Every press is in the history, whose own claim then accounts for it.
  claim typed_keys(result.arrivals) == presses(sequence.inputs)
  claim result.now().presses == presses_in(sequence.inputs)
  claim result.start_mode == sequence.start_mode

  // Each step follows the rules, and nothing is left undone at the end.
  claim are_followed(result.start_mode, result.steps, keymap, timeout)
  claim is_at_rest(result.now(), keymap)
  claim can_last_until(result.now(), length_of(sequence.inputs), timeout)

  var played = History.new(sequence.start_mode), now = 0ms, last_press = 0ms
  for done, input in sequence.inputs {
    invariant typed_keys(played.arrivals) == presses(sequence.inputs[..done])
    invariant played.start_mode == sequence.start_mode
    invariant are_followed(played.start_mode, played.steps, keymap, timeout)
    invariant is_at_rest(played.now(), keymap)
    invariant played.now().presses == presses_in(sequence.inputs[..done])
    invariant now == length_of(sequence.inputs[..done])
    invariant last_press == played.now().last_press() and 0ms <= last_press <= now
    invariant can_last_until(played.now(), now, timeout)

    match input {
      :press(key) => {
        last_press = now
        played.press(now, key)
        resolve(edit played, keymap, timeout, last_press, can_hold: true)
      }
      :wait(pause) => {
        now += pause
        if not played.waiting.is_empty() and now - last_press >= timeout {
          played.time_out(last_press + timeout)
          resolve(edit played, keymap, timeout, last_press, can_hold: false)
        }
      }
    }
  }

  played
}

// Takes waiting keys until there are none, or the rest have to be held.
fn resolve(
  edit played: History,
  keymap: Keymap,
  timeout: Timeout,
  last_press: Duration,
  can_hold: Bool,
) {
  proved require are_followed(played.start_mode, played.steps, keymap, timeout)
  proved require can_hold == not played.now().is_late and last_press == played.now().last_press()
  claim terminates
  claim are_followed(played.start_mode, played.steps, keymap, timeout)
    and is_at_rest(played.now(), keymap)
  claim played.start_mode == old played.start_mode
  claim played.now().presses == (old played).now().presses
  claim can_hold == not played.now().is_late
  claim can_hold or played.waiting.is_empty()
  claim typed_keys(played.arrivals) == typed_keys(old played.arrivals)

  time = if can_hold { last_press } else { last_press + timeout }
  var expansion = Expansion.new()
  while played.waiting.first() is some(next) {
    invariant typed_keys(played.arrivals) == typed_keys(old played.arrivals)
    invariant played.start_mode == old played.start_mode
    invariant are_followed(played.start_mode, played.steps, keymap, timeout)
    invariant can_hold == not played.now().is_late
    invariant played.now().presses == (old played).now().presses
    decreases (played.typed_waiting(), expansion.keys_left, played.waiting.size)

    if played.was_typed(next) { expansion = Expansion.new() }
    waiting = played.keys(played.waiting)
    prove waiting == played.now().keys and played.mode() == played.now().mode
    match keymap.choose(played.mode(), waiting, can_hold) {
      :hold => {
        prove rules.should_hold(played.now(), keymap)
        return played.hold(time)
      }
      :pass => played.pass(time)
      :fire(binding) => {
        behind = waiting[binding.keys.size..]
        if binding.action is :feed(fed)
            and expansion.admit(binding, fed.size, behind, keymap.longest_shortcut())
              is some(reason) {
          played.stop(time, binding, reason)
        } else {
          played.fire(time, binding)
        }
      }
    }
  }
}
