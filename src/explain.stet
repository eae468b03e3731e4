// Says why a step went as it did, and which other bindings wanted its keys.
import ./binding { Binding }
import ./captions { Caption, alarm, muted, owner, plain, strong, summary }
import ./editor { Editor }
import ./expansion { Runaway, max_fed_keys }
import ./history { History, Step }
import ./keymap { Keymap }
import ./keys
import ./report { Finding }

// `findings` is the report on this keymap, which has the editor's plugins that are on.
pub fn step(
  played: History,
  index: Size,
  keymap: Keymap,
  findings: [Finding],
  editor: Editor,
) -> List<Caption> {
  current = played.steps[index]
  mode = played.mode_after(index)
  ids = played.waiting_after(index)
  (waiting, first_sent) = (played.keys(ids), played.first_sent(ids))
  taken = captions.keys_of(played, current.taken)
  longer = keymap.bindings.filter(
    binding => binding.extends(mode, waiting) and keymap.may_take(binding, first_sent)
  )

  match current.event {
    :pressed(_) => [[strong(captions.keys_of(played, current.added)), plain(" is pressed.")]]
    :held => {
      deadline = captions.time(current.time + editor.timeout)
      [[strong(keys.written(waiting)), plain(" is held for a longer shortcut, until {deadline}.")]]
        + base_only(played, ids, editor)
        + contenders("Still possible", longer, findings, first_sent)
    }
    :timed_out => {
      pause = captions.time(editor.timeout)
      [[plain("No key came for {pause}, so nothing is held any longer.")]]
        + base_only(played, ids, editor)
        + contenders("Given up on", longer, findings, first_sent)
    }
    :passed => {
      // If a binding matches, a sent key has kept it out.
      is_kept_out = keymap.winner(mode, waiting, none) is not none
      why = if is_kept_out { "that matches may take it" } else { "matches" }
      [[strong(taken), plain(" passes through as text, since no {mode} binding {why}.")]]
        + base_only(played, if is_kept_out { ids } else { current.taken }, editor)
        + origin(played, current)
    }
    :fired(won) => {
      beaten = keymap.bindings.filter(
        other => other != won
          and other.matches(mode, waiting)
          and keymap.may_take(other, first_sent)
      )
      action = captions.action(won)
      [[owner(won), plain(" takes "), strong(taken), plain(" and ")] + action + [plain(".")]]
        + [[muted(won.source)]]
        + base_only(played, current.taken, editor)
        + contenders("Lost out", beaten + longer, findings, first_sent)
        + origin(played, current)
    }
    :stopped(binding, reason) => {
      :feed(_, takers) = binding.action else panic("only a remapping is stopped")
      [[alarm("Stopped: {why_stopped(reason)}.")]]
        + [
          [
            owner(binding),
            plain(" takes "),
            strong(taken),
            plain(" and {captions.verb(takers)} nothing."),
          ],
        ]
        + base_only(played, current.taken[..binding.keys.size], editor)
        + section("Chain", numbered(played.stopped_chain(index)))
    }
  }
}

// Names the sent keys among these, if there are any.
fn base_only(played: History, ids: [Size], editor: Editor) -> List<Caption> {
  sent = ids.filter(id => played.arrivals[id].takers is :base)
  if sent.is_empty() { return [] }

  base = captions.plugin(editor.layers[editor.keymap.base], editor.keymap.base)
  written = strong(captions.keys_of(played, sent))
  [[plain("Only the base, "), base, plain(", could take the sent "), written, plain(".")]]
}

fn why_stopped(reason: Runaway) -> Text {
  match reason {
    :loops => "this would go on for ever"
    :too_many_keys => "one key led to more than {max_fed_keys.with_commas()}"
  }
}

fn section(title: Str, lines: [Caption]) -> List<Caption> {
  if lines.is_empty() { [] } else { [[], [muted(title)]] + lines }
}

// A hidden binding is set apart, since it never had a chance. This runs between keys that are being
// timed, so it takes those from the report, and doesn't search the keymap for each one. A
// culprit hides nothing here if its shortcut would include a sent key.
fn contenders(
  title: Str,
  bindings: [Binding],
  findings: [Finding],
  first_sent: Size?,
) -> List<Caption> {
  if bindings.is_empty() { return [] }

  var hiders = Map<Binding, Binding>()
  for found in findings {
    if first_sent is some(position) and position < found.culprit.keys.size { continue }
    if found.trouble is :hidden(_) { hiders[found.binding] = found.culprit }
  }

  var live = List<Caption>(), hidden = List<Caption>()
  for binding in bindings.sorted_by(binding => binding.listing_order()) {
    if hiders.get(binding) is some(culprit) {
      hidden.push(captions.name(binding) + [plain(" by ")] + captions.name(culprit))
    } else {
      live.push(summary(binding))
    }
  }

  section(title, live) + section("Hidden", hidden)
}

fn origin(played: History, taker: Step) -> List<Caption> {
  section("Fed in by", numbered(played.chain_to(taker.taken[0])))
}

fn numbered(chain: [Binding]) -> List<Caption> {
  List.filled_by(chain.size, i => [muted("{i + 1}. ")] + summary(chain[i]))
}
