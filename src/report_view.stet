// The bindings that are hidden or delayed, each with a sequence that demonstrates it.
import extra/term_ui as ui
import extra/tui { Run }
import ./app { App }
import ./captions { Caption, muted, plain, strong }
import ./editor { Timeout }
import ./keys
import ./report { Finding }
import ./rows { Cell, Column, Piece, whole }

pub fn show(edit app: App) {
  hidden = app.findings.count(finding => finding.trouble is :hidden)
  ui.panel("{hidden} hidden, {app.findings.size - hidden} delayed", height: :fill, () => {
    if app.findings.is_empty() {
      who = if app.layers_off.is_empty() {
        "No plugin"
      } else {
        "Among the plugins that are on, none"
      }

      return ui.text("{who} gets in the way of another's bindings.")
    }

    ui.with_size((width, _) => {
      room = width - rows.scroll_bar_width
      app.selected_finding = rows.table_list(
        "findings",
        columns(app.editor.modes, room),
        room,
        app.findings.size,
        app.selected_finding,
        row => cells(app.findings[row]),
      )

      ui.separator()
      for line in details(app.findings[app.selected_finding], app.editor.timeout) {
        ui.styled_text(line)
      }
    })

    if ui.is_pressed(:enter, help: "step through it") { app.demonstrate(app.selected_finding) }
  })
}

// The two bindings share the room that the other columns and the gaps leave.
fn columns(modes: [Text], room: Int) -> List<Column> {
  mode_width = max(8, modes.map(mode => tui.display_width(mode)).max() else 0)
  [
    Column { title: "Mode", width: mode_width },
    Column { title: "Binding", width: (room - mode_width - 13) / 2 },
    Column { title: "Is", width: 10 },
    Column {},
  ]
}

fn cells(finding: Finding) -> List<Cell> {
  style = match finding.trouble {
    :hidden => captions.alarm_style
    :delayed => captions.waiting_style
  }

  [
    [captions.keys_piece(plain(finding.binding.mode))],
    captions.name(finding.binding),
    [Piece { run: Run { text: "{finding.trouble.name} by", style } }],
    captions.name(finding.culprit),
  ]
}

fn details(finding: Finding, timeout: Timeout) -> List<Caption> {
  (binding, culprit) = (finding.binding, finding.culprit)
  reason = match finding.trouble {
    :hidden if culprit.keys == binding.keys =>
      "It can never run, since a higher layer binds the same keys."
    :hidden => "It can never run, since a higher layer takes {keys.written(culprit.keys)} first."
    :delayed =>
      "It waits up to {captions.time(timeout)}, in case a higher layer's longer shortcut follows."
  }

  [
    [plain(reason)],
    [plain("  ")] + whole(captions.summary(binding)) + [muted("  {binding.source}")],
    [plain("  ")] + whole(captions.summary(culprit)) + [muted("  {culprit.source}")],
    [muted("To see it: "), strong(finding.demonstration(timeout).lines().join(", "))],
  ]
}
