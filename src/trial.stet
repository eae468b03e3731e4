// Tries a remapping by itself, to see what becomes of the keys that it feeds.
import ./editor { Timeout }
import ./history { History }
import ./keymap { Binding, Keymap }
import ./player
import ./report { Finding }
import ./sequence { Input, Sequence }

// Types the binding's keys in its mode, and then waits out the timeout.
pub fn sequence_for(binding: Binding, timeout: Timeout) -> Sequence {
  var inputs = binding.keys.map(key => Input.press(key))
  inputs.push(:wait(timeout))
  Sequence { start_mode: binding.mode, inputs }
}

pub fn run(keymap: Keymap, timeout: Timeout, remapping: Binding) -> Finding? {
  played = player.play(keymap, timeout, sequence_for(remapping, timeout)).history
  runaway(played, remapping) else diversion(keymap, played, remapping)
}

fn runaway(played: History, remapping: Binding) -> Finding? {
  step = try played.steps.find_where(step => step.event is :stopped(_, _))
  chain = played.stopped_chain(step)
  culprit = chain.last_where(link => link.layer != remapping.layer) else remapping
  Finding { trouble: :runaway, binding: remapping, culprit, step }
}

fn diversion(keymap: Keymap, played: History, remapping: Binding) -> Finding? {
  for index, step in played.steps {
    :fired(culprit) = step.event else continue
    if culprit.layer == remapping.layer { continue }

    waiting = played.waiting_after(index)
    loser = keymap.loser(culprit, played.keys(waiting), played.first_sent(waiting)) else continue
    return Finding { trouble: :diverted, binding: remapping, culprit, step: index, loser }
  }

  none
}
