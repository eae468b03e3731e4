// Styled words for keys, plugins and steps. A plugin has the same color wherever it appears.
import extra/tui { Color, Run, Style }
import ./history { History, Step }
import ./keymap { Binding }
import ./keys

pub type Caption = List<Run>

const layer_colors: [Color; 4] = [:magenta, :green, :blue, :cyan]

pub const waiting_style = Style { color: :yellow, bold: true }
pub const alarm_style = Style { color: :red, bold: true }

pub fn plain(text: Str) -> Run { Run { text } }

pub fn muted(text: Str) -> Run { Run { text, style: Style { dim: true } } }

pub fn strong(text: Str) -> Run { Run { text, style: Style { bold: true } } }

pub fn plugin(text: Str, layer: Size) -> Run {
  Run { text, style: Style { color: layer_colors[layer % layer_colors.size], bold: true } }
}

pub fn owner(binding: Binding) -> Run { plugin(binding.plugin, binding.layer) }

pub fn keys_of(played: History, ids: [Size]) -> Text { keys.written(played.keys(ids)) }

pub fn time(elapsed: Duration) -> Text { "{elapsed.ms()}ms" }

pub fn headline(played: History, step: Step) -> Caption {
  taken = keys_of(played, step.taken)
  match step.event {
    :pressed(_) => [plain("press "), strong(keys_of(played, step.added))]
    :held => [Run { text: "  hold", style: waiting_style }]
    :timed_out => [Run { text: "timeout", style: waiting_style }]
    :passed => [plain("  {taken} → text")]
    :fired(binding) if binding.action is :feed(_) => {
      [plain("  {taken} → "), owner(binding), plain(" ↻ {keys_of(played, step.added)}")]
    }
    :fired(binding) => [plain("  {taken} → "), owner(binding)]
    :stopped(binding, _) => {
      [
        Run { text: "  stop ", style: alarm_style },
        plain("{keys.written(binding.keys)} → "),
        owner(binding),
      ]
    }
  }
}

pub fn name(binding: Binding) -> Caption {
  [owner(binding), strong(" {keys.written(binding.keys)}")]
}

// Such as "editor jk feeds <Esc>".
pub fn summary(binding: Binding) -> Caption { name(binding) + [plain(" {action(binding)}")] }

pub fn action(binding: Binding) -> Text {
  match binding.action {
    :run(command, none) => "runs {command}"
    :run(command, some(mode)) => "runs {command}, then {mode} mode"
    :feed(fed) => "feeds {keys.written(fed)}"
  }
}
