// The steps of the proofs about demonstrations.
part of report

// Whether these are the first of the keys, all pressed at the start.
spec fn is_burst(presses: [Press], typed: [Keystroke]) -> Bool {
  presses.size <= typed.size
    and every i, press in presses { press.time == 0ms and press.key == typed[i] }
}

proof fn presses_at_once(inputs: [Input], typed: [Keystroke], count: Int) {
  require 0 <= count <= typed.size and count <= inputs.size
  require every i in 0..count { inputs[i] == :press(typed[i]) }

  claim length_of(inputs[..count]) == 0ms
  claim presses_in(inputs[..count]).size == count and is_burst(presses_in(inputs[..count]), typed)

  if count > 0 { presses_at_once(inputs, typed, count - 1) }
}

// Until something takes a key, all that was pressed is waiting. The first taker is the right one,
// unless the timeout came before the last key, which the whole demonstration rules out.
proof fn first_taker_so_far(keymap: Keymap, timeout: Timeout, finding: Finding, steps: [Step]) {
  spec mode = finding.binding.mode
  spec typed = finding.binding.keys
  spec now = replay.after(mode, steps)

  require is_true(finding, keymap)
  require rules.are_followed(mode, steps, keymap, timeout)
  require is_burst(now.presses, typed)

  claim match first_taker(steps) {
    none => now.mode == mode and now.keys == typed[..now.presses.size]
    some(step) => shows(step, finding, timeout) or (now.is_late and now.presses.size < typed.size)
  }

  if steps.last() is some(last) {
    earlier = steps[..steps.size - 1]
    before = replay.after(mode, earlier)
    prove now == before.then(last)
    prove before.presses.is_prefix_of(now.presses)
    first_taker_so_far(keymap, timeout, finding, earlier)
    prove rules.is_allowed(last, before, keymap) and rules.is_on_time(last, before, timeout)
    prove before.last_press() == 0ms
    prove if before.is_late { now.is_late and now.presses == before.presses }
    if first_taker(earlier) is none and takes_keys(last) {
      prove first_taker(steps) == some(last)
      if not before.is_late or before.presses.size == typed.size {
        taker_is_shown(keymap, timeout, finding, before, last)
      }
    } else {
      prove first_taker(steps) == first_taker(earlier)
    }
  }
}

proof fn taker_is_shown(
  keymap: Keymap,
  timeout: Timeout,
  finding: Finding,
  before: Situation,
  step: Step,
) {
  spec mode = finding.binding.mode
  spec typed = finding.binding.keys

  require is_true(finding, keymap) and takes_keys(step)
  require rules.is_allowed(step, before, keymap) and rules.is_on_time(step, before, timeout)
  require before.mode == mode and before.keys.is_prefix_of(typed) and before.last_press() == 0ms
  require not before.is_late or before.keys == typed

  claim shows(step, finding, timeout)

  taker = if finding.trouble is :hidden { finding.culprit } else { finding.binding }
  prove not before.keys.is_empty()
  prove keymap.is_winner(taker, mode, typed)
  prove every other in keymap.bindings {
    if is_typed(other, mode, before.keys) { is_typed(other, mode, typed) }
  }

  if finding.trouble is :delayed {
    prove before.keys.is_prefix_of(finding.culprit.keys)
    prove keymap.is_open(mode, before.keys)
  }

  if taker.keys.size > before.keys.size {
    prove before.keys.is_prefix_of(taker.keys)
    prove keymap.is_open(mode, before.keys)
  }

  prove is_typed(taker, mode, before.keys)
}

proof fn hidden_is_never_allowed(
  keymap: Keymap,
  timeout: Duration,
  finding: Finding,
  mode: Str,
  steps: [Step],
) {
  require is_true(finding, keymap) and finding.trouble is :hidden
  require rules.are_followed(mode, steps, keymap, timeout)

  claim every step in steps { not is_by(step, finding.binding) }

  if steps.last() is some(last) {
    earlier = steps[..steps.size - 1]
    before = replay.after(mode, earlier)
    hidden_is_never_allowed(keymap, timeout, finding, mode, earlier)
    prove if is_typed(finding.binding, before.mode, before.keys) {
      is_typed(finding.culprit, before.mode, before.keys)
    }

    prove not is_by(last, finding.binding)
  }
}
