// Plays a timed sequence of keys through a keymap.
import ./expansion { Expansion }
import ./history { History, typed_keys }
import ./keymap { Binding, Keymap }
import ./keys { Keystroke }
import ./sequence { Input, Sequence }

spec fn presses(inputs: [Input]) -> [Keystroke] {
  inputs.filter_map(input => if input is :press(key) { some(key) } else { none })
}

spec fn is_at_rest(played: History, keymap: Keymap) -> Bool {
  played.waiting.is_empty()
    or keymap.choose(played.mode(), played.keys(played.waiting), true) is :hold
}

spec fn next_winner(played: History, keymap: Keymap) -> Binding? {
  keymap.winner(played.mode(), played.keys(played.waiting))
}

// Keys that are still held when the sequence ends are left waiting.
pub fn play(keymap: Keymap, timeout: Duration, sequence: Sequence) -> History {
  claim terminates

  // Every press is in the history, whose own claim then accounts for it.
  claim typed_keys(result.arrivals) == presses(sequence.inputs)
  claim is_at_rest(result, keymap)

  var played = History.new(sequence.start_mode), now = 0ms, last_press = 0ms
  for done, input in sequence.inputs {
    invariant typed_keys(played.arrivals) == presses(sequence.inputs[..done])

    match input {
      :press(key) => {
        last_press = now
        played.press(now, key)
        resolve(edit played, keymap, now, can_hold: true)
      }
      :wait(pause) => {
        now += pause
        if not played.waiting.is_empty() and now - last_press >= timeout {
          played.time_out(last_press + timeout)
          resolve(edit played, keymap, last_press + timeout, can_hold: false)
        }
      }
    }
  }

  played
}

// Takes waiting keys until there are none, or the rest have to be held.
fn resolve(edit played: History, keymap: Keymap, time: Duration, can_hold: Bool) {
  claim terminates
  claim is_at_rest(played, keymap)
  claim can_hold or played.waiting.is_empty()
  claim typed_keys(played.arrivals) == typed_keys(old played.arrivals)

  // Keys go to no binding but their winner, and are text only if they have none.
  claim before History.fire(state, _, binding) { next_winner(state, keymap) == some(binding) }
  claim before History.stop(state, _, binding, _) { next_winner(state, keymap) == some(binding) }
  claim before History.pass(state, _) { next_winner(state, keymap) is none }

  var expansion = Expansion.new()
  while played.waiting.first() is some(next) {
    invariant typed_keys(played.arrivals) == typed_keys(old played.arrivals)
    decreases (played.typed_waiting(), expansion.keys_left, played.waiting.size)

    if played.was_typed(next) { expansion = Expansion.new() }
    waiting = played.keys(played.waiting)
    match keymap.choose(played.mode(), waiting, can_hold) {
      :hold => return played.hold(time)
      :pass => played.pass(time)
      :fire(binding) => {
        behind = waiting[binding.keys.size..]
        if binding.action is :feed(fed)
            and expansion.admit(binding, fed.size, behind, keymap.longest_shortcut())
              is some(reason) {
          played.stop(time, binding, reason)
        } else {
          played.fire(time, binding)
        }
      }
    }
  }
}
