// Tries a remapping by itself, to see what becomes of the keys that it feeds.
import ./editor { Timeout }
import ./history { History }
import ./keymap { Binding, Keymap }
import ./player
import ./report { Finding }
import ./sequence { Input, Sequence }

pub data Trial {
  remapping: Binding,
  finding: Finding?,
  run_by_sent_keys: Set<Binding>,  // Of the bindings that ran, only these can be hidden ones.
}

// Types the binding's keys in its mode, and then waits out the timeout.
pub fn sequence_for(binding: Binding, timeout: Timeout) -> Sequence {
  var inputs = binding.keys.map(key => Input.press(key))
  inputs.push(:wait(timeout))
  Sequence { start_mode: binding.mode, inputs }
}

pub fn run(keymap: Keymap, timeout: Timeout, remapping: Binding) -> Trial {
  played = player.play(keymap, timeout, sequence_for(remapping, timeout)).history
  finding = runaway(played, remapping) else diversion(keymap, played, remapping)
  Trial { remapping, finding, run_by_sent_keys: run_by_sent_keys(played) }
}

// For each binding that sent keys run, returns the first remapping in whose trial they do.
pub fn first_runners(trials: [Trial]) -> Map<Binding, Binding> {
  var runners = Map<Binding, Binding>()
  for trial in trials {
    for binding in trial.run_by_sent_keys {
      edit first = runners.get_or_insert(binding, trial.remapping)
      if trial.remapping.listing_order() < first.listing_order() { first = trial.remapping }
    }
  }

  runners
}

fn run_by_sent_keys(played: History) -> Set<Binding> {
  var bindings = Set<Binding>()
  for step in played.steps {
    if step.event is :fired(binding) and played.first_sent(step.taken) is not none {
      _ = bindings.add(binding)
    }
  }

  bindings
}

fn runaway(played: History, remapping: Binding) -> Finding? {
  step = try played.steps.find_where(step => step.event is :stopped(_, _))
  chain = played.stopped_chain(step)
  culprit = chain.last_where(link => link.layer != remapping.layer) else remapping
  Finding { trouble: :runaway, binding: remapping, culprit, step }
}

fn diversion(keymap: Keymap, played: History, remapping: Binding) -> Finding? {
  for index, step in played.steps {
    :fired(culprit) = step.event else continue
    if culprit.layer == remapping.layer { continue }

    waiting = played.waiting_after(index)
    loser = keymap.loser(culprit, played.keys(waiting), played.first_sent(waiting)) else continue
    return Finding { trouble: :diverted, binding: remapping, culprit, step: index, loser }
  }

  none
}
