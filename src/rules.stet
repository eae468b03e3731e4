// The rules that every step has to follow, for the player's claims. None of this runs.
import ./history { Step }
import ./keymap { Keymap }
import ./replay { Situation }

pub spec fn are_followed(start_mode: Str, steps: [Step], keymap: Keymap) -> Bool {
  last = steps.last() else return true
  earlier = steps[..steps.size - 1]
  are_followed(start_mode, earlier, keymap)
    and is_allowed(last, replay.after(start_mode, earlier), keymap)
}

// Keys go to no binding but their winner, and are text only if they have none. Neither happens
// while they should be held.
pub spec fn is_allowed(step: Step, before: Situation, keymap: Keymap) -> Bool {
  (mode, keys) = (before.mode, before.keys)
  match step.event {
    :pressed(_) => is_at_rest(before, keymap)
    :held | :timed_out => should_hold(before, keymap)
    :passed => not should_hold(before, keymap) and keymap.is_unbound(mode, keys)
    :fired(binding) => not should_hold(before, keymap) and keymap.is_winner(binding, mode, keys)
    :stopped(binding, _) => not should_hold(before, keymap)
      and keymap.is_winner(binding, mode, keys)
      and binding.action is :feed(_)
  }
}

pub spec fn should_hold(situation: Situation, keymap: Keymap) -> Bool {
  not situation.keys.is_empty()
    and not situation.is_late
    and keymap.is_open(situation.mode, situation.keys)
}

pub spec fn is_at_rest(situation: Situation, keymap: Keymap) -> Bool {
  situation.keys.is_empty() or should_hold(situation, keymap)
}
