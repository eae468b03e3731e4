// Plays a timed sequence of keys through a keymap.
import ./expansion { Expansion }
import ./history { History, typed_keys }
import ./keymap { Keymap }
import ./keys { Keystroke }
import ./rules { are_followed, is_at_rest }
import ./sequence { Input, Sequence }

spec fn presses(inputs: [Input]) -> [Keystroke] {
  inputs.filter_map(input => if input is :press(key) { some(key) } else { none })
}

// Keys that are still held when the sequence ends are left waiting.
pub fn play(keymap: Keymap, timeout: Duration, sequence: Sequence) -> History {
  claim terminates

  // Every press is in the history, whose own claim then accounts for it.
  claim typed_keys(result.arrivals) == presses(sequence.inputs)
  claim are_followed(result.start_mode, result.steps, keymap) and is_at_rest(result.now(), keymap)
  claim result.start_mode == sequence.start_mode

  var played = History.new(sequence.start_mode), now = 0ms, last_press = 0ms
  for done, input in sequence.inputs {
    invariant typed_keys(played.arrivals) == presses(sequence.inputs[..done])
    invariant played.start_mode == sequence.start_mode
    invariant are_followed(played.start_mode, played.steps, keymap)
    invariant is_at_rest(played.now(), keymap)

    match input {
      :press(key) => {
        last_press = now
        played.press(now, key)
        resolve(edit played, keymap, now, can_hold: true)
      }
      :wait(pause) => {
        now += pause
        if not played.waiting.is_empty() and now - last_press >= timeout {
          played.time_out(last_press + timeout)
          resolve(edit played, keymap, last_press + timeout, can_hold: false)
        }
      }
    }
  }

  played
}

// Takes waiting keys until there are none, or the rest have to be held.
fn resolve(edit played: History, keymap: Keymap, time: Duration, can_hold: Bool) {
  proved require are_followed(played.start_mode, played.steps, keymap)
  proved require can_hold == not played.now().is_late
  claim terminates
  claim are_followed(played.start_mode, played.steps, keymap) and is_at_rest(played.now(), keymap)
  claim played.start_mode == old played.start_mode
  claim can_hold or played.waiting.is_empty()
  claim typed_keys(played.arrivals) == typed_keys(old played.arrivals)

  var expansion = Expansion.new()
  while played.waiting.first() is some(next) {
    invariant typed_keys(played.arrivals) == typed_keys(old played.arrivals)
    invariant played.start_mode == old played.start_mode
    invariant are_followed(played.start_mode, played.steps, keymap)
    invariant can_hold == not played.now().is_late
    decreases (played.typed_waiting(), expansion.keys_left, played.waiting.size)

    if played.was_typed(next) { expansion = Expansion.new() }
    waiting = played.keys(played.waiting)
    prove waiting == played.now().keys and played.mode() == played.now().mode
    match keymap.choose(played.mode(), waiting, can_hold) {
      :hold => return played.hold(time)
      :pass => played.pass(time)
      :fire(binding) => {
        behind = waiting[binding.keys.size..]
        if binding.action is :feed(fed)
            and expansion.admit(binding, fed.size, behind, keymap.longest_shortcut())
              is some(reason) {
          played.stop(time, binding, reason)
        } else {
          played.fire(time, binding)
        }
      }
    }
  }
}
