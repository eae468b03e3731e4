// Finds the bindings that another plugin gets in the way of.
import ./keymap { Binding, Keymap }
import ./sequence { Input, Sequence }
import ./keys

pub type Trouble =
  | hidden   // It can never run, since a higher layer binds its keys or a prefix of them.
  | delayed  // It runs, but only once another plugin's longer shortcut has been ruled out.

pub data Finding { trouble: Trouble, binding: Binding, culprit: Binding }

// Returns the binding that takes this one's keys, if one does.
pub fn hider(keymap: Keymap, binding: Binding) -> Binding? {
  won = try keymap.winner(binding.mode, binding.keys)
  if won.layer < binding.layer { won } else { none }
}

// Returns a longer shortcut of a higher layer, which this binding's keys are held for.
fn delayer(keymap: Keymap, binding: Binding) -> Binding? {
  keymap.bindings
    .filter(other => other.layer < binding.layer and other.extends(binding.mode, binding.keys))
    .min_by(other => other.listing_order())
}

// Hidden bindings come first, and then the highest layers.
pub fn findings(keymap: Keymap) -> List<Finding> {
  claim every binding in keymap.bindings {
    (hider(keymap, binding) is not none)
      == any found in result { found.trouble is :hidden and found.binding == binding }
  }

  var found = List<Finding>()
  for binding in keymap.bindings {
    if hider(keymap, binding) is some(culprit) {
      found.push(Finding { trouble: :hidden, binding, culprit })
    } else if delayer(keymap, binding) is some(culprit) {
      found.push(Finding { trouble: :delayed, binding, culprit })
    }
  }

  found.sorted_by(finding => (finding.trouble is :delayed, finding.binding.listing_order()))
}

// Types the binding's keys in its mode, and then waits out the timeout.
pub fn Finding.demonstration(self, timeout: Duration) -> Sequence {
  var inputs = @binding.keys.map(key => Input.press(key))
  inputs.push(:wait(timeout))
  Sequence { start_mode: @binding.mode, inputs }
}

// Nobody is told to fix a binding that works. No keys in any mode would run a hidden one.
pub proof fn hidden_never_wins(
  keymap: Keymap,
  binding: Binding,
  mode: Str,
  typed: [keys.Keystroke],
) {
  require hider(keymap, binding) is not none

  claim keymap.winner(mode, typed) != some(binding)
}

// No dead binding goes unreported. One that isn't hidden wins its own keys.
pub proof fn the_rest_can_win(keymap: Keymap, binding: Binding) {
  require keymap.bindings.has(binding) and hider(keymap, binding) is none

  claim keymap.winner(binding.mode, binding.keys) == some(binding)
}
