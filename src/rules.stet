// The rules that every step has to follow, for the player's claims. None of this runs.
import ./binding { Binding }
import ./history { Step }
import ./keymap { Keymap }
import ./replay { Situation }

pub spec fn are_followed(
  start_mode: Str,
  steps: [Step],
  keymap: Keymap,
  timeout: Duration,
) -> Bool {
  last = steps.last() else return true
  earlier = steps[..steps.size - 1]
  before = replay.after(start_mode, earlier)
  are_followed(start_mode, earlier, keymap, timeout)
    and is_allowed(last, before, keymap)
    and is_on_time(last, before, timeout)
    and keeps_to_limit(last, before)
}

// Keys go to no binding but their winner, and are text only if they have none. Neither happens
// while they should be held.
pub spec fn is_allowed(step: Step, before: Situation, keymap: Keymap) -> Bool {
  (mode, keys, first_sent) = (before.mode, before.keys, before.first_sent())
  match step.event {
    :pressed(_) => is_at_rest(before, keymap)
    :held | :timed_out => should_hold(before, keymap)
    :passed => not is_at_rest(before, keymap) and keymap.is_unbound(mode, keys, first_sent)
    :fired(binding) =>
      not should_hold(before, keymap) and keymap.is_winner(binding, mode, keys, first_sent)
    :stopped(binding, _) => not should_hold(before, keymap)
      and keymap.is_winner(binding, mode, keys, first_sent)
      and binding.action is :feed(_, _)
  }
}

// No sent key is part of a shortcut of any plugin but the base, or is held for one.
pub proof fn sent_keys_are_for_the_base(
  step: Step,
  before: Situation,
  keymap: Keymap,
  position: Size,
) {
  require is_allowed(step, before, keymap)
  require position < before.ids.size and before.ids.size == before.keys.size
  require before.is_sent(before.ids[position])

  claim match step.event {
    :fired(taker) | :stopped(taker, _) => taker.layer == keymap.base or taker.keys.size <= position
    :pressed(_) | :held | :timed_out => any longer in keymap.bindings {
      longer.layer == keymap.base
        and longer.mode == before.mode
        and before.keys.size < longer.keys.size
        and before.keys.is_prefix_of(longer.keys)
    }
    :passed => true
  }
}

// No typed key leads to more than 1,000 fed keys, and no remapping is said to unless it would.
pub spec fn keeps_to_limit(step: Step, before: Situation) -> Bool {
  match step.event {
    :fired(binding) => not exceeds_limit(binding, before)
    :stopped(binding, :too_many_keys) => exceeds_limit(binding, before)
    :stopped(_, :loops) | :pressed(_) | :held | :timed_out | :passed => true
  }
}

pub spec fn exceeds_limit(binding: Binding, before: Situation) -> Bool {
  binding.action is :feed(fed, _) and before.fed_before(binding) + fed.size > 1000
}

// What a key sets off happens as it's pressed, or else just as the timeout ends.
pub spec fn is_on_time(step: Step, before: Situation, timeout: Duration) -> Bool {
  match step.event {
    :pressed(_) => can_last_until(before, step.time, timeout)
    :timed_out => step.time == before.last_press() + timeout
    :held | :passed | :fired(_) | :stopped(_, _) => step.time == time_of(before, timeout)
  }
}

pub spec fn time_of(situation: Situation, timeout: Duration) -> Duration {
  if situation.is_late { situation.last_press() + timeout } else { situation.last_press() }
}

// No key is still waiting once the timeout has passed, and none was given up on before it had.
pub spec fn can_last_until(situation: Situation, time: Duration, timeout: Duration) -> Bool {
  idle = time - situation.last_press()
  (situation.keys.is_empty() or idle < timeout) and (not situation.is_late or idle >= timeout)
}

pub spec fn should_hold(situation: Situation, keymap: Keymap) -> Bool {
  not situation.keys.is_empty()
    and not situation.is_late
    and keymap.is_open(situation.mode, situation.keys, situation.first_sent())
}

pub spec fn is_at_rest(situation: Situation, keymap: Keymap) -> Bool {
  situation.keys.is_empty() or should_hold(situation, keymap)
}
