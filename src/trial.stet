// Tries a remapping by itself, to see what becomes of the keys that it feeds.
import ./editor { Timeout }
import ./history { History }
import ./keymap { Binding, Keymap }
import ./player
import ./report { Finding, Trouble }
import ./sequence { Input, Sequence }

pub data Trial {
  remapping: Binding,
  finding: Finding?,
  run_by_sent_keys: Set<Binding>,  // Of the bindings that ran, only these can be hidden ones.
}

// Types the binding's keys in its mode, and then waits out the timeout.
pub fn sequence_for(binding: Binding, timeout: Timeout) -> Sequence {
  var inputs = binding.keys.map(key => Input.press(key))
  inputs.push(:wait(timeout))
  Sequence { start_mode: binding.mode, inputs }
}

pub fn play(keymap: Keymap, timeout: Timeout, remapping: Binding) -> History {
  player.play(keymap, timeout, sequence_for(remapping, timeout)).history
}

// Says, for the claims, what's wrong with a remapping whose trial went this way.
pub spec fn trouble_in(played: History, keymap: Keymap, remapping: Binding) -> Trouble? {
  opaque
  if any step in played.steps { step.event is :stopped(_, _) } { return :runaway }
  if any index in 0..played.steps.size { diverts(played, index, keymap, remapping) } {
    return :diverted
  }

  none
}

spec fn diverts(played: History, index: Int, keymap: Keymap, remapping: Binding) -> Bool {
  step = played.steps.get(index) else return false
  before = played.situation(index)
  step.event is :fired(taker) and taker.layer != remapping.layer and any other in keymap.bindings {
    keymap.contests(other, taker, before.keys, before.first_sent())
  }
}

// The finding has the first step that went wrong, and blames the binding that's at fault there.
pub spec fn is_fair(finding: Finding, played: History, keymap: Keymap) -> Bool {
  index = finding.step else return false
  step = played.steps.get(index) else return false
  (tried, before) = (finding.binding, played.situation(index))
  match step.event {
    :stopped(last, _) => finding.trouble is :runaway
      and (every earlier in played.steps[..index] { earlier.event is not :stopped(_, _) })
      and is_last_outsider(finding.culprit, before.next_chain() + [last], tried)
    :fired(taker) => finding.trouble is :diverted
      and (every earlier in 0..index { not diverts(played, earlier, keymap, tried) })
      and diverts(played, index, keymap, tried)
      and finding.culprit == taker
    :pressed(_) | :held | :timed_out | :passed => false
  }
}

// Whether the culprit is the chain's last remapping of another plugin, or else the one that's
// tried.
spec fn is_last_outsider(culprit: Binding, chain: [Binding], tried: Binding) -> Bool {
  if every link in chain { link.layer == tried.layer } { return culprit == tried }
  culprit.layer != tried.layer and any i in 0..chain.size {
    chain[i] == culprit and every later in i + 1..chain.size { chain[later].layer == tried.layer }
  }
}

pub fn run(keymap: Keymap, timeout: Timeout, remapping: Binding) -> Trial {
  claim result.finding?.trouble == trouble_in(play(keymap, timeout, remapping), keymap, remapping)
  claim if result.finding is some(found) {
    found.binding == remapping
      and found.trouble is :runaway | :diverted
      and is_fair(found, play(keymap, timeout, remapping), keymap)
  }

  played = play(keymap, timeout, remapping)
  finding = runaway(played, remapping) else diversion(keymap, played, remapping)
  Trial { remapping, finding, run_by_sent_keys: run_by_sent_keys(played) }
}

// For each binding that sent keys run, returns the first remapping in whose trial they do.
pub fn first_runners(trials: [Trial]) -> Map<Binding, Binding> {
  var runners = Map<Binding, Binding>()
  for trial in trials {
    for binding in trial.run_by_sent_keys {
      edit first = runners.get_or_insert(binding, trial.remapping)
      if trial.remapping.listing_order() < first.listing_order() { first = trial.remapping }
    }
  }

  runners
}

fn run_by_sent_keys(played: History) -> Set<Binding> {
  var bindings = Set<Binding>()
  for step in played.steps {
    if step.event is :fired(binding) and played.first_sent(step.taken) is not none {
      _ = bindings.add(binding)
    }
  }

  bindings
}

fn runaway(played: History, remapping: Binding) -> Finding? {
  claim (result is not none) == any step in played.steps { step.event is :stopped(_, _) }
  claim if result is some(found) {
    found.trouble is :runaway
      and found.binding == remapping
      and every keymap: Keymap { is_fair(found, played, keymap) }
  }

  step = try played.steps.find_where(step => step.event is :stopped(_, _))
  chain = played.stopped_chain(step)
  culprit = chain.last_where(link => link.layer != remapping.layer) else remapping
  Finding { trouble: :runaway, binding: remapping, culprit, step }
}

fn diversion(keymap: Keymap, played: History, remapping: Binding) -> Finding? {
  claim (result is not none)
    == any index in 0..played.steps.size { diverts(played, index, keymap, remapping) }
  claim if result is some(found) {
    found.trouble is :diverted and found.binding == remapping and is_fair(found, played, keymap)
  }

  for index, step in played.steps {
    :fired(culprit) = step.event else continue
    if culprit.layer == remapping.layer { continue }

    waiting = played.waiting_after(index)
    proof history.sent_keys_stay_sent(played, index)
    prove played.keys(waiting) == played.situation(index).keys
    loser = keymap.loser(culprit, played.keys(waiting), played.first_sent(waiting)) else continue
    return Finding { trouble: :diverted, binding: remapping, culprit, step: index, loser }
  }

  none
}
