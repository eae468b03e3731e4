// The steps of the proofs about demonstrations.
part of report

// Whether these are the first of the keys, all pressed at the start.
spec fn is_burst(presses: [Press], typed: [Keystroke]) -> Bool {
  presses.size <= typed.size
    and every i, press in presses { press.time == 0ms and press.key == typed[i] }
}

proof fn presses_at_once(inputs: [Input], typed: [Keystroke], count: Int) {
  require 0 <= count <= typed.size and count <= inputs.size
  require every i in 0..count { inputs[i] == :press(typed[i]) }

  claim length_of(inputs[..count]) == 0ms
  claim presses_in(inputs[..count]).size == count and is_burst(presses_in(inputs[..count]), typed)

  if count > 0 { presses_at_once(inputs, typed, count - 1) }
}

spec fn has_none_sent(now: Situation) -> Bool {
  every chain in now.chains { not replay.ends_in_send(chain) }
}

spec fn has_no_send(keymap: Keymap) -> Bool {
  every binding in keymap.bindings { binding.action is not :feed(_, :base) }
}

// Until something takes a key, all that was pressed is waiting. The first taker is the right one,
// unless the timeout came before the last key, which the whole demonstration rules out.
proof fn first_taker_so_far(keymap: Keymap, timeout: Timeout, finding: Finding, steps: [Step]) {
  spec mode = finding.binding.mode
  spec typed = finding.binding.keys
  spec now = replay.after(mode, steps)

  require is_true(finding, keymap, timeout) and finding.kind() is :hidden | :delayed
  require rules.are_followed(mode, steps, keymap, timeout)
  require is_burst(now.presses, typed)

  claim match first_taker(steps) {
    none => now.mode == mode and now.keys == typed[..now.presses.size] and has_none_sent(now)
    some(step) => shows(step, finding, timeout) or (now.is_late and now.presses.size < typed.size)
  }

  if steps.last() is some(last) {
    earlier = steps[..steps.size - 1]
    before = replay.after(mode, earlier)
    first_taker_so_far(keymap, timeout, finding, earlier)
    if first_taker(earlier) is none and takes_keys(last) {
      if not before.is_late or before.presses.size == typed.size {
        taker_is_shown(keymap, timeout, finding, before, last)
      }
    }
  }
}

// Any start of the keys is held if it's shorter than their winner's, and every start of a delayed
// binding's keys is held for the culprit. So whatever takes them is the winner of them all.
proof fn taker_is_shown(
  keymap: Keymap,
  timeout: Timeout,
  finding: Finding,
  before: Situation,
  step: Step,
) {
  spec mode = finding.binding.mode
  spec typed = finding.binding.keys

  require is_true(finding, keymap, timeout)
    and finding.kind() is :hidden | :delayed
    and takes_keys(step)
  require rules.is_allowed(step, before, keymap) and rules.is_on_time(step, before, timeout)
  require before.mode == mode and before.keys.is_prefix_of(typed) and before.last_press() == 0ms
  require not before.is_late or before.keys == typed
  require before.first_sent() is none

  claim shows(step, finding, timeout)
}

// Whatever keys match a hidden binding also match its culprit, which is in a higher layer.
proof fn hidden_is_never_allowed(
  keymap: Keymap,
  timeout: Timeout,
  finding: Finding,
  mode: Str,
  steps: [Step],
) {
  require is_true(finding, keymap, timeout) and finding.kind() is :hidden
  require finding.binding.layer != keymap.base or has_no_send(keymap)
  require rules.are_followed(mode, steps, keymap, timeout)

  claim every step in steps { not is_by(step, finding.binding) }
  claim if has_no_send(keymap) { has_none_sent(replay.after(mode, steps)) }

  if steps.last() is some(last) {
    earlier = steps[..steps.size - 1]
    hidden_is_never_allowed(keymap, timeout, finding, mode, earlier)
  }
}
