// Styled words for keys, plugins and steps. A plugin has the same color wherever it appears.
import extra/term_ui as ui
import extra/tui { Color, Run, Style }
import ./binding { Binding, Takers }
import ./history { History, Step }
import ./keys

pub type Caption = List<Piece>

// Some words in one style. `cut` matters only where src/rows.stet fits them to a row.
pub data Piece { run: Run, cut: Cut = :not_at_all }

// When a piece is cut, if its row is too long. Earlier cases are made whole first.
pub type Cut = not_at_all | last | second | first

const layer_colors: [Color; 4] = [:magenta, :green, :blue, :cyan]

pub const pending_style = Style { color: :yellow, bold: true }
pub const alarm_style = Style { color: :red, bold: true }

fn styled(text: Str, style: Style) -> Piece { Piece { run: Run { text, style } } }

pub fn plain(text: Str) -> Piece { styled(text, Style {}) }

pub fn muted(text: Str) -> Piece { styled(text, Style { dim: true }) }

pub fn strong(text: Str) -> Piece { styled(text, Style { bold: true }) }

// For what's waiting, or has had to.
pub fn pending(text: Str) -> Piece { styled(text, pending_style) }

pub fn alarm(text: Str) -> Piece { styled(text, alarm_style) }

pub fn plugin(name: Str, layer: Size) -> Piece {
  styled(name, Style { color: layer_colors[layer % layer_colors.size], bold: true }).may_cut(:first)
}

pub fn owner(binding: Binding) -> Piece { plugin(binding.plugin, binding.layer) }

pub fn Piece.may_cut(take self, cut: Cut) -> Piece { Piece { run: take @run, cut } }

pub fn Piece.width(self) -> Int { tui.display_width(@run.text) }

pub fn runs(take caption: Caption) -> List<Run> {
  var all = List<Run>()
  all.reserve(caption.size)
  for piece in take caption { all.push(take piece.run) }
  all
}

pub fn draw(take caption: Caption, wraps: Bool = true) { ui.styled_text(runs(caption), wraps) }

// The sign of a remapping's keys.
pub table mark(takers: Takers) -> Str {
  :anyone => "↻"
  :base   => "⇒"
}

pub table verb(takers: Takers) -> Str {
  :anyone => "feeds"
  :base   => "sends"
}

pub fn keys_of(played: History, ids: [Size]) -> Text { keys.written(played.keys(ids)) }

pub fn time(elapsed: Duration) -> Text { "{elapsed.ms()}ms" }

pub fn headline(played: History, step: Step) -> Caption {
  (taken, added) = (keys_of(played, step.taken), keys_of(played, step.added))
  handover = [plain("  "), plain(taken).may_cut(:last), plain(" → ")]
  match step.event {
    :pressed(_) => [plain("press "), strong(added).may_cut(:last)]
    :held => [pending("  hold")]
    :timed_out => [pending("timeout")]
    :passed => handover + [plain("text")]
    :fired(binding) if binding.action is :feed(_, takers) => {
      handover + [owner(binding), plain(" {mark(takers)} "), plain(added).may_cut(:second)]
    }
    :fired(binding) => handover + [owner(binding)]
    :stopped(binding, _) => {
      shortcut = plain(keys.written(binding.keys)).may_cut(:last)
      [alarm("  stop "), shortcut, plain(" → "), owner(binding)]
    }
  }
}

// Such as "editor jk".
pub fn name(binding: Binding, plugin_cut: Cut = :first) -> Caption {
  shortcut = strong(keys.written(binding.keys)).may_cut(:last)
  [owner(binding).may_cut(plugin_cut), plain(" "), shortcut]
}

// Such as "editor jk feeds <Esc>".
pub fn summary(binding: Binding, plugin_cut: Cut = :first) -> Caption {
  name(binding, plugin_cut) + [plain(" ")] + action(binding)
}

pub fn action(binding: Binding) -> Caption {
  match binding.action {
    :run(command, none) => [plain("runs "), plain(command).may_cut(:second)]
    :run(command, some(mode)) => [
      plain("runs "),
      plain(command).may_cut(:second),
      plain(", then "),
      plain(mode).may_cut(:last),
      plain(" mode"),
    ]
    :feed(fed, takers) => [plain("{verb(takers)} "), plain(keys.written(fed)).may_cut(:second)]
  }
}
