// Says why a step went as it did, and which other bindings wanted its keys.
import ./binding { Binding }
import ./captions { Caption, Piece, alarm, muted, owner, plain, strong, summary }
import ./expansion { Runaway, max_fed_keys }
import ./history { History, Step }
import ./keymap { Keymap }
import ./keys { Keystroke }
import ./player { Player }
import ./report { Finding }

// `findings` is the report on the player's keymap, and `layers` has the plugins' names.
pub fn step(player: Player, index: Size, findings: [Finding], layers: [Text]) -> List<Caption> {
  ids = player.history.waiting_after(index)
  scene = Scene {
    played: player.history,
    keymap: player.keymap,
    findings,
    layers,
    step: player.history.steps[index],
    mode: player.history.mode_after(index),
    waiting: player.history.keys(ids),
    first_sent: player.history.first_sent(ids),
    ids,
  }

  match scene.step.event {
    :pressed(key) => [[strong(key.written()), plain(" is pressed.")]]
    :held => scene.held(player.timeout)
    :timed_out => scene.timed_out(player.timeout)
    :passed => scene.passed()
    :fired(won) => scene.fired(won)
    :stopped(remapping, reason) => {
      scene.stopped(remapping, reason, player.history.stopped_chain(index))
    }
  }
}

// A step, and how things stood just before it.
data Scene {
  played: read History,
  keymap: read Keymap,  // The one that was played, which has just the plugins that are on.
  findings: [Finding],
  layers: [Text],
  step: read Step,
  mode: Str,
  ids: List<Size>,  // Those of the waiting keys.
  waiting: List<Keystroke>,
  first_sent: Size?,
}

fn Scene.held(self, timeout: Duration) -> List<Caption> {
  deadline = captions.time(@step.time + timeout)
  [[strong(keys.written(@waiting)), plain(" is held for a longer shortcut, until {deadline}.")]]
    + @base_only(@ids)
    + @contenders("Still possible", @longer_shortcuts())
}

fn Scene.timed_out(self, timeout: Duration) -> List<Caption> {
  [[plain("No key came for {captions.time(timeout)}, so nothing is held any longer.")]]
    + @base_only(@ids)
    + @contenders("Given up on", @longer_shortcuts())
}

fn Scene.passed(self) -> List<Caption> {
  // If a binding matches, a sent key has kept it out.
  is_kept_out = @keymap.winner(@mode, @waiting, none) is not none
  why = if is_kept_out { "that matches may take it" } else { "matches" }
  [[@taken(), plain(" passes through as text, since no {@mode} binding {why}.")]]
    + @base_only(if is_kept_out { @ids } else { @step.taken })
    + @origin()
}

fn Scene.fired(self, won: Binding) -> List<Caption> {
  beaten = @keymap.bindings.filter(
    other => other != won
      and other.matches(@mode, @waiting)
      and @keymap.may_take(other, @first_sent)
  )

  [@takes_and(won, captions.action(won)), [muted(won.source)]]
    + @base_only(@step.taken)
    + @contenders("Lost out", beaten + @longer_shortcuts())
    + @origin()
}

fn Scene.stopped(self, remapping: Binding, reason: Runaway, chain: [Binding]) -> List<Caption> {
  :feed(_, takers) = remapping.action else panic("only a remapping is stopped")
  [[alarm("Stopped: {why_stopped(reason)}.")]]
    + [@takes_and(remapping, [plain("{captions.verb(takers)} nothing")])]
    + @base_only(@step.taken[..remapping.keys.size])
    + section("Chain", numbered(chain))
}

fn why_stopped(reason: Runaway) -> Text {
  match reason {
    :loops => "this would go on for ever"
    :too_many_keys => "one key led to more than {max_fed_keys.with_commas()}"
  }
}

fn Scene.taken(self) -> Piece { strong(captions.keys_of(@played, @step.taken)) }

// Such as "editor takes jk and feeds <Esc>."
fn Scene.takes_and(self, taker: Binding, outcome: [Piece]) -> Caption {
  [owner(taker), plain(" takes "), @taken(), plain(" and ")] + outcome + [plain(".")]
}

fn Scene.longer_shortcuts(self) -> List<Binding> {
  @keymap.bindings.filter(
    binding => binding.extends(@mode, @waiting) and @keymap.may_take(binding, @first_sent)
  )
}

// Names the sent keys among these, if there are any.
fn Scene.base_only(self, ids: [Size]) -> List<Caption> {
  sent = ids.filter(id => @played.arrivals[id].takers is :base)
  if sent.is_empty() { return [] }

  base = captions.plugin(@layers[@keymap.base], @keymap.base)
  written = strong(captions.keys_of(@played, sent))
  [[plain("Only the base, "), base, plain(", could take the sent "), written, plain(".")]]
}

// A hidden binding is set apart, since it never had a chance. This runs between keys that are being
// timed, so it takes those from the report, and doesn't search the keymap for each one. A
// culprit hides nothing here if its shortcut would include a sent key.
fn Scene.contenders(self, title: Str, bindings: [Binding]) -> List<Caption> {
  if bindings.is_empty() { return [] }

  var hiders = Map<Binding, Binding>()
  for found in @findings {
    if @first_sent is some(position) and position < found.culprit.keys.size { continue }
    if found.trouble is :hidden(_) { hiders[found.binding] = found.culprit }
  }

  var live = List<Caption>(), hidden = List<Caption>()
  for binding in bindings.sorted_by(binding => binding.listing_order()) {
    if hiders.get(binding) is some(culprit) {
      hidden.push(captions.name(binding) + [plain(" by ")] + captions.name(culprit))
    } else {
      live.push(summary(binding))
    }
  }

  section(title, live) + section("Hidden", hidden)
}

fn Scene.origin(self) -> List<Caption> {
  section("Fed in by", numbered(@played.chain_to(@step.taken[0])))
}

fn section(title: Str, lines: [Caption]) -> List<Caption> {
  if lines.is_empty() { [] } else { [[], [muted(title)]] + lines }
}

fn numbered(chain: [Binding]) -> List<Caption> {
  List.filled_by(chain.size, i => [muted("{i + 1}. ")] + summary(chain[i]))
}
