// The bindings that are hidden or delayed, each with a sequence that demonstrates it.
import extra/term_ui as ui
import extra/tui { Run }
import ./app { App }
import ./captions { Caption, muted, plain, strong }
import ./editor { Timeout }
import ./keys
import ./report { Finding }

const columns = [
  ui.TableColumn { title: "Mode", width: :fixed(8) },
  ui.TableColumn { title: "Binding" },
  ui.TableColumn { title: "Is", width: :fixed(10) },
  ui.TableColumn { title: "" },
]

pub fn show(edit app: App) {
  hidden = app.findings.count(finding => finding.trouble is :hidden)
  ui.panel("{hidden} hidden, {app.findings.size - hidden} delayed", height: :fill, () => {
    if app.findings.is_empty() {
      who = if app.layers_off.is_empty() {
        "No plugin"
      } else {
        "Among the plugins that are on, none"
      }

      return ui.text("{who} gets in the way of another's bindings.")
    }

    selected = ui.table_list(
      "findings",
      columns,
      app.findings.size,
      app.selected_finding,
      (row, column) => {
        ui.styled_text(cell(app.findings[row], column), wraps: false)
      },
    )

    app.selected_finding = selected
    ui.separator()
    for line in details(app.findings[selected], app.editor.timeout) { ui.styled_text(line) }
    if ui.is_pressed(:enter, help: "step through it") { app.demonstrate(selected) }
  })
}

fn cell(finding: Finding, column: Size) -> Caption {
  style = match finding.trouble {
    :hidden => captions.alarm_style
    :delayed => captions.waiting_style
  }

  match column {
    0 => [plain(finding.binding.mode)]
    1 => captions.name(finding.binding)
    2 => [Run { text: "{finding.trouble.name} by", style }]
    else => captions.name(finding.culprit)
  }
}

fn details(finding: Finding, timeout: Timeout) -> List<Caption> {
  (binding, culprit) = (finding.binding, finding.culprit)
  reason = match finding.trouble {
    :hidden if culprit.keys == binding.keys =>
      "It can never run, since a higher layer binds the same keys."
    :hidden => "It can never run, since a higher layer takes {keys.written(culprit.keys)} first."
    :delayed =>
      "It waits up to {captions.time(timeout)}, in case a higher layer's longer shortcut follows."
  }

  [
    [plain(reason)],
    [plain("  ")] + captions.summary(binding) + [muted("  {binding.source}")],
    [plain("  ")] + captions.summary(culprit) + [muted("  {culprit.source}")],
    [muted("To see it: "), strong(finding.demonstration(timeout).lines().join(", "))],
  ]
}
