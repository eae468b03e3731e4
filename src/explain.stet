// Says why a step went as it did, and which other bindings wanted its keys.
import extra/tui { Run }
import ./captions { Caption, alarm_style, muted, owner, plain, strong, summary }
import ./expansion { Runaway, max_fed_keys }
import ./history { History, Step }
import ./keymap { Binding, Keymap }
import ./keys
import ./report { Finding }
import ./rows { whole }

// `findings` is the report on this keymap.
pub fn step(
  played: History,
  index: Size,
  keymap: Keymap,
  findings: [Finding],
  timeout: Duration,
) -> List<Caption> {
  current = played.steps[index]
  mode = played.mode_after(index)
  waiting = played.keys(played.waiting_after(index))
  taken = captions.keys_of(played, current.taken)
  longer = keymap.bindings.filter(binding => binding.extends(mode, waiting))

  match current.event {
    :pressed(_) => [[strong(captions.keys_of(played, current.added)), plain(" is pressed.")]]
    :held => {
      deadline = captions.time(current.time + timeout)
      [[strong(keys.written(waiting)), plain(" is held for a longer shortcut, until {deadline}.")]]
        + contenders("Still possible", longer, findings)
    }
    :timed_out => {
      [[plain("No key came for {captions.time(timeout)}, so nothing is held any longer.")]]
        + contenders("Given up on", longer, findings)
    }
    :passed => {
      [[strong(taken), plain(" passes through as text, since no {mode} binding matches.")]]
        + origin(played, current)
    }
    :fired(won) => {
      beaten = keymap.bindings.filter(other => other != won and other.matches(mode, waiting))
      action = whole(captions.action(won))
      [[owner(won), plain(" takes "), strong(taken), plain(" and ")] + action + [plain(".")]]
        + [[muted(won.source)]]
        + contenders("Lost out", beaten + longer, findings)
        + origin(played, current)
    }
    :stopped(binding, reason) => {
      [[Run { text: "Stopped: {why_stopped(reason)}.", style: alarm_style }]]
        + [[owner(binding), plain(" takes "), strong(taken), plain(" and feeds nothing.")]]
        + section("Chain", numbered(played.stopped_chain(index)))
    }
  }
}

fn why_stopped(reason: Runaway) -> Text {
  match reason {
    :loops => "this would go on for ever"
    :too_many_keys => "one key led to more than {max_fed_keys.with_commas()}"
  }
}

fn section(title: Str, lines: [Caption]) -> List<Caption> {
  if lines.is_empty() { [] } else { [[], [muted(title)]] + lines }
}

// A hidden binding is set apart, since it never had a chance. This runs between keys that are being
// timed, so it takes those from the report, and doesn't search the keymap for each one.
fn contenders(title: Str, bindings: [Binding], findings: [Finding]) -> List<Caption> {
  if bindings.is_empty() { return [] }

  var hiders = Map<Binding, Binding>()
  for found in findings {
    if found.trouble is :hidden { hiders[found.binding] = found.culprit }
  }

  var live = List<Caption>(), hidden = List<Caption>()
  for binding in bindings.sorted_by(binding => binding.listing_order()) {
    if hiders.get(binding) is some(culprit) {
      hidden.push(whole(captions.name(binding)) + [plain(" by ")] + whole(captions.name(culprit)))
    } else {
      live.push(whole(summary(binding)))
    }
  }

  section(title, live) + section("Hidden", hidden)
}

fn origin(played: History, taker: Step) -> List<Caption> {
  section("Fed in by", numbered(played.chain_to(taker.taken[0])))
}

fn numbered(chain: [Binding]) -> List<Caption> {
  List.filled_by(chain.size, i => [muted("{i + 1}. ")] + whole(summary(chain[i])))
}
