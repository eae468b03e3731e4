// Plays a timed sequence of keys through a keymap.
import ./expansion { Expansion }
import ./history { History }
import ./keymap { Keymap }
import ./sequence { Sequence }

// Keys that are still held when the sequence ends are left waiting.
pub fn play(keymap: Keymap, timeout: Duration, sequence: Sequence) -> History {
  var played = History.new(sequence.start_mode), now = 0ms, last_press = 0ms
  for input in sequence.inputs {
    match input {
      :press(key) => {
        last_press = now
        played.press(now, key)
        resolve(edit played, keymap, now, can_hold: true)
      }
      :wait(pause) => {
        now += pause
        if not played.waiting.is_empty() and now - last_press >= timeout {
          played.time_out(last_press + timeout)
          resolve(edit played, keymap, last_press + timeout, can_hold: false)
        }
      }
    }
  }

  played
}

// Takes waiting keys until there are none, or the rest have to be held.
fn resolve(edit played: History, keymap: Keymap, time: Duration, can_hold: Bool) {
  claim terminates
  claim played.waiting.is_empty()
    or (can_hold and keymap.choose(played.mode(), played.keys(played.waiting), true) is :hold)

  var expansion = Expansion.new()
  while played.waiting.first() is some(next) {
    decreases (played.typed_waiting(), expansion.keys_left, played.waiting.size)

    if played.was_typed(next) { expansion = Expansion.new() }
    waiting = played.keys(played.waiting)
    match keymap.choose(played.mode(), waiting, can_hold) {
      :hold => return played.hold(time)
      :pass => played.pass(time)
      :fire(binding) => {
        behind = waiting[binding.keys.size..]
        if binding.action is :feed(fed)
            and expansion.admit(binding, fed.size, behind, keymap.longest_shortcut())
              is some(reason) {
          played.stop(time, binding, reason)
        } else {
          played.fire(time, binding)
        }
      }
    }
  }
}
