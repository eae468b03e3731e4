// Finds the bindings that another plugin gets in the way of, and the remappings that run away.
part proofs/report

import ./binding { Binding }
import ./editor { Timeout }
import ./history { Step }
import ./keymap { Keymap, is_typed }
import ./keys { Keystroke }
import ./player
import ./replay { Press, Situation }
import ./rules
import ./sequence { Input, Sequence, length_of, presses_in }
import ./trial

pub data Finding { trouble: Trouble, binding: Binding, culprit: Binding }

// What's wrong with a binding. Each `step` is the first of its trial that went wrong.
pub type Trouble =
  // It can't be typed, since a higher layer binds its keys or a prefix of them. `runner` is the
  // first remapping whose trial runs it even so.
  | hidden(runner: Binding?)
  // It's a remapping, and something is stopped in its trial.
  | runaway(step: Size)
  // It's a remapping, and in its trial another plugin wins keys from `loser`, a lower binding.
  | diverted(step: Size, loser: Binding)
  // It runs, but only once another plugin's longer shortcut has been ruled out.
  | delayed

// The report lists and counts its findings in this order.
pub type Kind = hidden | runaway | diverted | delayed

pub fn Finding.kind(self) -> Kind {
  match @trouble {
    :hidden(_) => :hidden
    :runaway(_) => :runaway
    :diverted(_, _) => :diverted
    :delayed => :delayed
  }
}

pub fn Finding.demonstration(self, timeout: Timeout) -> Sequence {
  sequence.for_shortcut(@binding, timeout)
}

// Within each kind of trouble, the highest layers come first.
pub fn findings(keymap: Keymap, timeout: Timeout) -> List<Finding> {
  claim every found in result { is_true(found, keymap, timeout) }
  claim every binding in keymap.bindings {
    lists(result, binding, :hidden) == (hider(keymap, binding) is not none)
  }

  claim every binding in keymap.bindings {
    lists(result, binding, :delayed) == is_delayed(keymap, binding)
  }

  claim lists_every_bad_trial(result, keymap, timeout)

  (from_trials, runners) = try_remappings(keymap, timeout)
  clashes = keymap.bindings.filter_map(binding => clash_for(keymap, binding, runners))
  (clashes + from_trials).sorted_by(found => (Int(found.kind()), found.binding.listing_order()))
}

// Returns what the trials find, and the first remapping whose trial runs each hidden binding.
fn try_remappings(keymap: Keymap, timeout: Timeout) -> (List<Finding>, Map<Binding, Binding>) {
  claim every found in result.0 {
    found.kind() is :runaway | :diverted and is_true(found, keymap, timeout)
  }

  claim lists_every_bad_trial(result.0, keymap, timeout)

  tried = keymap.bindings.filter(binding => is_tried(keymap, binding))
  trials = tried.map(remapping => trial.run(keymap, timeout, remapping))
  (trials.filter_map(done => done.finding), trial.first_runners(trials))
}

fn is_tried(keymap: Keymap, binding: Binding) -> Bool {
  binding.action is :feed(_, _) and hider(keymap, binding) is none
}

// Returns the finding that this binding is hidden or delayed, if it is.
fn clash_for(keymap: Keymap, binding: Binding, runners: Map<Binding, Binding>) -> Finding? {
  claim (hider(keymap, binding) is not none) == (result?.trouble is some(:hidden(_)))
  claim is_delayed(keymap, binding) == (result?.trouble is some(:delayed))
  claim if result is some(found) {
    found.binding == binding and every timeout: Timeout {
      if keymap.bindings.has(binding) { is_true(found, keymap, timeout) }
    }
  }

  if hider(keymap, binding) is some(culprit) {
    return Finding { trouble: :hidden(runners.get(binding)), binding, culprit }
  }

  Finding { trouble: :delayed, binding, culprit: try delayer(keymap, binding) }
}

// Returns the binding that takes this one's keys, if one does.
pub fn hider(keymap: Keymap, binding: Binding) -> Binding? {
  won = try keymap.winner(binding.mode, binding.keys, none)
  if won.layer < binding.layer { won } else { none }
}

// Returns a longer shortcut of a higher layer, which this binding's keys are held for.
fn delayer(keymap: Keymap, binding: Binding) -> Binding? {
  claim (result is none) == every other in keymap.bindings { not delays(other, binding) }
  claim if result is some(culprit) {
    keymap.bindings.has(culprit) and delays(culprit, binding) and every other in keymap.bindings {
      if delays(other, binding) { culprit.layer <= other.layer }
    }
  }

  keymap.candidates(binding.mode, binding.keys)
    .filter(other => other.layer < binding.layer and other.extends(binding.mode, binding.keys))
    .min_by(other => other.listing_order())
}

// Whether sent keys might run this binding, even if it's hidden.
pub fn may_get_sent_keys(keymap: Keymap, binding: Binding) -> Bool {
  binding.layer == keymap.base and keymap.bindings.any(other => other.action is :feed(_, :base))
}

// Nobody is wrongly blamed. The culprit is a higher layer's binding that really wins the keys, or
// one that they're held for and that could then run, or the one that a trial shows to be at fault.
pub spec fn is_true(finding: Finding, keymap: Keymap, timeout: Timeout) -> Bool {
  (binding, culprit) = (finding.binding, finding.culprit)
  keymap.bindings.has(binding) and match finding.trouble {
    :hidden(_) =>
      culprit.layer < binding.layer and keymap.is_winner(culprit, binding.mode, binding.keys, none)
    :runaway(_) | :diverted(_, _) => has_trial(keymap, binding)
      and trial.trouble_in(trial.play(keymap, timeout, binding), keymap, binding) == finding.kind()
      and trial.shows(trial.play(keymap, timeout, binding), finding, keymap)
    :delayed => keymap.is_winner(binding, binding.mode, binding.keys, none)
      and delays(culprit, binding)
      and keymap.is_winner(culprit, culprit.mode, culprit.keys, none)
  }
}

// Whether `other` is a higher layer's longer shortcut, which begins with this binding's keys.
spec fn delays(other: Binding, binding: Binding) -> Bool {
  other.layer < binding.layer
    and other.keys.size > binding.keys.size
    and is_typed(binding, other.mode, other.keys)
}

spec fn is_delayed(keymap: Keymap, binding: Binding) -> Bool {
  hider(keymap, binding) is none and any other in keymap.bindings { delays(other, binding) }
}

spec fn has_trial(keymap: Keymap, binding: Binding) -> Bool {
  binding.action is :feed(_, _) and hider(keymap, binding) is none
}

spec fn lists(found: [Finding], binding: Binding, kind: Kind) -> Bool {
  any finding in found { finding.kind() == kind and finding.binding == binding }
}

spec fn lists_every_bad_trial(found: [Finding], keymap: Keymap, timeout: Timeout) -> Bool {
  every binding in keymap.bindings {
    if has_trial(keymap, binding) {
      if trial.trouble_in(trial.play(keymap, timeout, binding), keymap, binding) is some(kind) {
        lists(found, binding, kind)
      }
    }
  }
}

spec fn takes_keys(step: Step) -> Bool { step.event is :passed | :fired(_) | :stopped(_, _) }

spec fn first_taker(steps: [Step]) -> Step? {
  last = steps.last() else return none
  first_taker(steps[..steps.size - 1]) else if takes_keys(last) { some(last) } else { none }
}

spec fn is_by(step: Step, binding: Binding) -> Bool {
  match step.event {
    :fired(taker) | :stopped(taker, _) => taker == binding
    :pressed(_) | :held | :timed_out | :passed => false
  }
}

// A hidden binding's keys go to the culprit. A delayed one gets them, but only at the timeout.
spec fn shows(step: Step, finding: Finding, timeout: Duration) -> Bool {
  match finding.trouble {
    :hidden(_) => is_by(step, finding.culprit)
    :runaway(_) | :diverted(_, _) => false  // For these, see `trial.shows`.
    :delayed => is_by(step, finding.binding) and step.time == timeout
  }
}

// When a demonstration is played, the first step that takes any keys shows what the report says.
pub proof fn demonstration_shows_it(keymap: Keymap, timeout: Timeout, finding: Finding) {
  require findings(keymap, timeout).has(finding) and finding.kind() is :hidden | :delayed

  claim if finding.demonstration(timeout) returns sequence {
    if player.play(keymap, timeout, sequence) returns played {
      first_taker(played.history.steps) is some(step) and shows(step, finding, timeout)
    }
  }

  if finding.demonstration(timeout) returns sequence {
    if player.play(keymap, timeout, sequence) returns played {
      typed = finding.binding.keys
      presses_at_once(sequence.inputs, typed, typed.size)
      first_taker_so_far(keymap, timeout, finding, played.history.steps)
    }
  }
}

// No sequence at all, with any timing or remappings, gives a key to a binding that's listed as
// hidden, if its details say that it can never run.
pub proof fn hidden_never_runs(
  keymap: Keymap,
  timeout: Timeout,
  finding: Finding,
  sequence: Sequence,
) {
  require findings(keymap, timeout).has(finding) and finding.kind() is :hidden
  require not may_get_sent_keys(keymap, finding.binding)

  claim if player.play(keymap, timeout, sequence) returns played {
    every step in played.history.steps { not is_by(step, finding.binding) }
  }

  if player.play(keymap, timeout, sequence) returns played {
    hidden_is_never_allowed(keymap, timeout, finding, sequence.start_mode, played.history.steps)
  }
}

// Nobody is told to fix a binding that works. No keys in any mode would run a hidden one, unless
// it's the base's and one of them was sent.
pub proof fn hidden_never_wins(
  keymap: Keymap,
  binding: Binding,
  mode: Str,
  typed: [Keystroke],
  first_sent: Size?,
) {
  require hider(keymap, binding) is not none

  claim if keymap.winner(mode, typed, first_sent) == some(binding) {
    binding.layer == keymap.base and first_sent is some(position) and position < binding.keys.size
  }
}

// No dead binding goes unreported. One that isn't hidden wins its own keys.
pub proof fn the_rest_can_win(keymap: Keymap, binding: Binding) {
  require keymap.bindings.has(binding) and hider(keymap, binding) is none

  claim keymap.winner(binding.mode, binding.keys, none) == some(binding)
}
