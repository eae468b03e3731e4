// Plays a timed sequence of keys through a keymap.
import ./history { History }
import ./keymap { Keymap }
import ./sequence { Sequence }

// Keys that are still held when the sequence ends are left waiting.
pub fn play(keymap: Keymap, timeout: Duration, sequence: Sequence) -> History {
  var played = History.new(sequence.start_mode), now = 0ms, last_press = 0ms
  for input in sequence.inputs {
    match input {
      :press(key) => {
        last_press = now
        played.press(now, key)
        resolve(edit played, keymap, now, can_hold: true)
      }
      :wait(pause) => {
        now += pause
        if not played.waiting.is_empty() and now - last_press >= timeout {
          played.time_out(last_press + timeout)
          resolve(edit played, keymap, last_press + timeout, can_hold: false)
        }
      }
    }
  }

  played
}

// Takes waiting keys until there are none, or the rest have to be held.
fn resolve(edit played: History, keymap: Keymap, time: Duration, can_hold: Bool) {
  claim terminates
  claim played.waiting.is_empty()
    or (can_hold and keymap.choose(played.mode(), played.keys(played.waiting), true) is :hold)

  while not played.waiting.is_empty() {
    decreases played.waiting.size

    match keymap.choose(played.mode(), played.keys(played.waiting), can_hold) {
      :hold => return played.hold(time)
      :pass => played.pass(time)
      :fire(binding) => played.fire(time, binding)
    }
  }
}
