// Tries a remapping by itself, to see what becomes of the keys that it feeds.
import ./binding { Binding }
import ./editor { Timeout }
import ./history { History }
import ./keymap { Keymap }
import ./player
import ./report { Finding, Kind }
import ./sequence

pub data Trial {
  remapping: Binding,
  finding: Finding?,
  // Of the bindings that ran, only these can be hidden ones.
  run_by_sent_keys: Set<Binding>,
}

pub fn play(keymap: Keymap, timeout: Timeout, remapping: Binding) -> History {
  player.play(keymap, timeout, sequence.for_shortcut(remapping, timeout)).history
}

// Says, for the claims, what's wrong with a remapping whose trial went this way.
pub spec fn trouble_in(played: History, keymap: Keymap, remapping: Binding) -> Kind? {
  opaque
  if any step in played.steps { step.event is :stopped(_, _) } { return :runaway }
  if any index in 0..played.steps.size { diverts(played, index, keymap, remapping) } {
    return :diverted
  }

  none
}

spec fn diverts(played: History, index: Int, keymap: Keymap, remapping: Binding) -> Bool {
  step = played.steps.get(index) else return false
  before = played.situation(index)
  step.event is :fired(taker) and taker.layer != remapping.layer and any other in keymap.bindings {
    keymap.contests(other, taker, before.keys, before.first_sent())
  }
}

// The finding has the first step that went wrong, and blames the binding that's at fault there.
pub spec fn shows(played: History, finding: Finding, keymap: Keymap) -> Bool {
  opaque
  (tried, culprit) = (finding.binding, finding.culprit)
  match finding.trouble {
    :runaway(index) => is_first_stop(played, index, culprit, tried)
    :diverted(index, _) => diverts(played, index, keymap, tried)
      and (every earlier in 0..index { not diverts(played, earlier, keymap, tried) })
      and played.steps[index].event == :fired(culprit)
    :hidden(_) | :delayed => false  // No trial finds these.
  }
}

// Whether nothing was stopped before this step, and the chain that it stopped has this culprit.
spec fn is_first_stop(played: History, index: Size, culprit: Binding, tried: Binding) -> Bool {
  step = played.steps.get(index) else return false
  step.event is :stopped(last, _)
    and (every earlier in played.steps[..index] { earlier.event is not :stopped(_, _) })
    and is_last_outsider(culprit, played.situation(index).next_chain() + [last], tried)
}

// Whether the culprit is the chain's last remapping of another plugin, or else the one that's
// tried.
spec fn is_last_outsider(culprit: Binding, chain: [Binding], tried: Binding) -> Bool {
  if every link in chain { link.layer == tried.layer } { return culprit == tried }
  culprit.layer != tried.layer and any i in 0..chain.size {
    chain[i] == culprit and every later in i + 1..chain.size { chain[later].layer == tried.layer }
  }
}

pub fn run(keymap: Keymap, timeout: Timeout, remapping: Binding) -> Trial {
  claim result.finding?.kind() == trouble_in(play(keymap, timeout, remapping), keymap, remapping)
  claim if result.finding is some(found) {
    found.binding == remapping and shows(play(keymap, timeout, remapping), found, keymap)
  }

  played = play(keymap, timeout, remapping)
  finding = runaway(played, remapping) else diversion(keymap, played, remapping)
  Trial { remapping, finding, run_by_sent_keys: run_by_sent_keys(played) }
}

// For each binding that sent keys run, returns the first remapping in whose trial they do.
pub fn first_runners(trials: [Trial]) -> Map<Binding, Binding> {
  var runners = Map<Binding, Binding>()
  for trial in trials {
    for binding in trial.run_by_sent_keys {
      edit first = runners.get_or_insert(binding, trial.remapping)
      if trial.remapping.listing_order() < first.listing_order() { first = trial.remapping }
    }
  }

  runners
}

fn run_by_sent_keys(played: History) -> Set<Binding> {
  var bindings = Set<Binding>()
  for step in played.steps {
    if step.event is :fired(binding) and played.first_sent(step.taken) is not none {
      _ = bindings.add(binding)
    }
  }

  bindings
}

fn runaway(played: History, remapping: Binding) -> Finding? {
  claim (result is not none) == any step in played.steps { step.event is :stopped(_, _) }
  claim if result is some(found) {
    found.trouble is :runaway(index)
      and found.binding == remapping
      and is_first_stop(played, index, found.culprit, remapping)
  }

  step = try played.steps.find_where(step => step.event is :stopped(_, _))
  chain = played.stopped_chain(step)
  culprit = chain.last_where(link => link.layer != remapping.layer) else remapping
  Finding { trouble: :runaway(step), binding: remapping, culprit }
}

fn diversion(keymap: Keymap, played: History, remapping: Binding) -> Finding? {
  claim (result is not none)
    == any index in 0..played.steps.size { diverts(played, index, keymap, remapping) }
  claim if result is some(found) {
    found.trouble is :diverted(_, _) and found.binding == remapping and shows(played, found, keymap)
  }

  for index, step in played.steps {
    :fired(culprit) = step.event else continue
    if culprit.layer == remapping.layer { continue }

    waiting = played.waiting_after(index)
    proof history.sent_keys_stay_sent(played, index)
    prove played.keys(waiting) == played.situation(index).keys
    loser = keymap.loser(culprit, played.keys(waiting), played.first_sent(waiting)) else continue
    return Finding { trouble: :diverted(index, loser), binding: remapping, culprit }
  }

  none
}
