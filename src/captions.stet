// Styled words for keys, plugins and steps. A plugin has the same color wherever it appears.
import extra/tui { Color, Run, Style }
import ./history { History, Step }
import ./keymap { Binding, Takers }
import ./keys
import ./rows { Cell, Piece, wording }

pub type Caption = List<Run>

const layer_colors: [Color; 4] = [:magenta, :green, :blue, :cyan]

pub const waiting_style = Style { color: :yellow, bold: true }
pub const alarm_style = Style { color: :red, bold: true }

pub fn plain(text: Str) -> Run { Run { text } }

pub fn muted(text: Str) -> Run { Run { text, style: Style { dim: true } } }

pub fn strong(text: Str) -> Run { Run { text, style: Style { bold: true } } }

pub fn plugin(text: Str, layer: Size) -> Run {
  Run { text, style: Style { color: layer_colors[layer % layer_colors.size], bold: true } }
}

pub fn owner(binding: Binding) -> Run { plugin(binding.plugin, binding.layer) }

// The sign of a remapping's keys.
pub table mark(takers: Takers) -> Str {
  :anyone => "↻"
  :base   => "⇒"
}

pub table verb(takers: Takers) -> Str {
  :anyone => "feeds"
  :base   => "sends"
}

pub fn keys_of(played: History, ids: [Size]) -> Text { keys.written(played.keys(ids)) }

pub fn time(elapsed: Duration) -> Text { "{elapsed.ms()}ms" }

pub fn keys_piece(run: Run) -> Piece { Piece { run, kind: :keys } }

pub fn owner_piece(binding: Binding) -> Piece { Piece { run: owner(binding), kind: :plugin } }

fn action_piece(text: Str) -> Piece { Piece { run: plain(text), kind: :action } }

pub fn headline(played: History, step: Step) -> Cell {
  (taken, added) = (keys_of(played, step.taken), keys_of(played, step.added))
  handover = [wording("  "), keys_piece(plain(taken)), wording(" → ")]
  match step.event {
    :pressed(_) => [wording("press "), keys_piece(strong(added))]
    :held => [Piece { run: Run { text: "  hold", style: waiting_style } }]
    :timed_out => [Piece { run: Run { text: "timeout", style: waiting_style } }]
    :passed => handover + [wording("text")]
    :fired(binding) if binding.action is :feed(_, takers) => {
      handover + [owner_piece(binding), wording(" {mark(takers)} "), action_piece(added)]
    }
    :fired(binding) => handover + [owner_piece(binding)]
    :stopped(binding, _) => {
      [
        Piece { run: Run { text: "  stop ", style: alarm_style } },
        keys_piece(plain(keys.written(binding.keys))),
        wording(" → "),
        owner_piece(binding),
      ]
    }
  }
}

pub fn name(binding: Binding) -> Cell {
  [owner_piece(binding), wording(" "), keys_piece(strong(keys.written(binding.keys)))]
}

// Such as "editor jk feeds <Esc>".
pub fn summary(binding: Binding) -> Cell { name(binding) + [wording(" ")] + action(binding) }

pub fn action(binding: Binding) -> Cell {
  match binding.action {
    :run(command, none) => [wording("runs "), action_piece(command)]
    :run(command, some(mode)) => {
      [
        wording("runs "),
        action_piece(command),
        wording(", then "),
        keys_piece(plain(mode)),
        wording(" mode"),
      ]
    }
    :feed(fed, takers) => [wording("{verb(takers)} "), action_piece(keys.written(fed))]
  }
}
