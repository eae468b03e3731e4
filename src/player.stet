// Plays a timed sequence of keys through a keymap.
import ./editor { Timeout }
import ./expansion { Expansion, max_fed_keys }
import ./history { History, typed_keys }
import ./keymap { Keymap }
import ./keys { Keystroke }
import ./rules { are_followed, can_last_until, is_at_rest }
import ./sequence { Input, Sequence, length_of, presses_in }

// How many keys have been fed in since a remapping last took a typed key.
type FedCount = Int where 0 <= it <= max_fed_keys

spec fn presses(inputs: [Input]) -> [Keystroke] {
  inputs.filter_map(input => if input is :press(key) { some(key) } else { none })
}

// Keys that are still held when the sequence ends are left waiting.
pub fn play(keymap: Keymap, timeout: Timeout, sequence: Sequence) -> History {
  claim terminates
  claim never panics

  // Every press is in the history, whose own claim then accounts for it.
  claim typed_keys(result.arrivals) == presses(sequence.inputs)
  claim result.now().presses == presses_in(sequence.inputs)
  claim result.start_mode == sequence.start_mode

  // Each step follows the rules, and nothing is left undone at the end.
  claim are_followed(result.start_mode, result.steps, keymap, timeout)
  claim is_at_rest(result.now(), keymap)
  claim can_last_until(result.now(), length_of(sequence.inputs), timeout)

  var played = History.new(sequence.start_mode), now = 0ms, last_press = 0ms
  var fed_count: FedCount = 0
  for done, input in sequence.inputs {
    invariant typed_keys(played.arrivals) == presses(sequence.inputs[..done])
    invariant played.start_mode == sequence.start_mode
    invariant are_followed(played.start_mode, played.steps, keymap, timeout)
    invariant is_at_rest(played.now(), keymap)
    invariant played.now().presses == presses_in(sequence.inputs[..done])
    invariant now == length_of(sequence.inputs[..done])
    invariant last_press == played.now().last_press() and 0ms <= last_press <= now
    invariant can_last_until(played.now(), now, timeout)
    invariant fed_count == played.now().fed_count

    match input {
      :press(key) => {
        last_press = now
        played.press(now, key)
        resolve(edit played, edit fed_count, keymap, timeout, last_press, can_hold: true)
      }
      :wait(pause) => {
        now += pause
        if not played.waiting.is_empty() and now - last_press >= timeout {
          played.time_out(last_press + timeout)
          resolve(edit played, edit fed_count, keymap, timeout, last_press, can_hold: false)
        }
      }
    }
  }

  played
}

// Takes waiting keys until there are none, or the rest have to be held.
fn resolve(
  edit played: History,
  edit fed_count: FedCount,
  keymap: Keymap,
  timeout: Timeout,
  last_press: Duration,
  can_hold: Bool,
) {
  proved require are_followed(played.start_mode, played.steps, keymap, timeout)
  proved require can_hold == not played.now().is_late and last_press == played.now().last_press()
  proved require fed_count == played.now().fed_count
  claim terminates
  claim are_followed(played.start_mode, played.steps, keymap, timeout)
    and is_at_rest(played.now(), keymap)
  claim fed_count == played.now().fed_count
  claim played.start_mode == old played.start_mode
  claim played.now().presses == (old played).now().presses
  claim can_hold == not played.now().is_late
  claim can_hold or played.waiting.is_empty()
  claim typed_keys(played.arrivals) == typed_keys(old played.arrivals)

  time = if can_hold { last_press } else { last_press + timeout }
  var expansion = Expansion.new()
  while not played.waiting.is_empty() {
    invariant typed_keys(played.arrivals) == typed_keys(old played.arrivals)
    invariant played.start_mode == old played.start_mode
    invariant are_followed(played.start_mode, played.steps, keymap, timeout)
    invariant can_hold == not played.now().is_late
    invariant played.now().presses == (old played).now().presses
    invariant fed_count == played.now().fed_count
    decreases (played.typed_waiting(), max_fed_keys - fed_count, played.waiting.size)

    waiting = played.keys(played.waiting)
    prove waiting == played.now().keys and played.mode() == played.now().mode
    match keymap.choose(played.mode(), waiting, can_hold) {
      :hold => {
        prove rules.should_hold(played.now(), keymap)
        return played.hold(time)
      }
      :pass => played.pass(time)
      :fire(binding) if binding.action is :feed(fed) => {
        total = fed.size + if played.has_typed_in(binding.keys.size) { 0 } else { fed_count }
        prove total == played.now().fed_before(binding) + fed.size
        behind = waiting[binding.keys.size..]
        if expansion.admit(binding, total, behind, keymap.longest_shortcut()) is some(reason) {
          played.stop(time, binding, reason)
        } else {
          played.fire(time, binding)
          fed_count = total
        }
      }
      :fire(binding) => played.fire(time, binding)
    }
  }
}
