// The bindings that are in trouble, each with a sequence that demonstrates it.
import extra/term_ui as ui
import extra/tui
import ./app { App }
import ./binding { Binding }
import ./captions { Caption, alarm, draw, muted, pending, plain, strong }
import ./editor { Timeout }
import ./keymap { Keymap }
import ./keys
import ./report { Finding, Kind }
import ./rows { Column }

const least_rows = 5

pub fn show(edit app: App) {
  counts = Kind.all.map(kind => {
    "{app.findings.count(finding => finding.kind() == kind)} {kind.name}"
  })

  ui.panel(counts.join(", "), height: :fill, () => {
    if app.findings.is_empty() {
      who = if app.layers_off.is_empty() {
        "No plugin"
      } else {
        "Among the plugins that are on, none"
      }

      return ui.text("{who} gets in the way of another's bindings.")
    }

    ui.with_size((width, height) => {
      room = width - rows.scroll_bar_width
      app.selected_finding = rows.table_list(
        "findings",
        columns(app.editor.modes, room),
        room,
        app.findings.size,
        app.selected_finding,
        row => cells(app.findings[row]),
      )

      ui.separator()

      // The table's header and the separator take a line each.
      lines_left = height - min(app.findings.size, least_rows) - 2
      finding = app.findings[app.selected_finding]
      details = details_of(finding, app.playback.player.keymap, app.editor.timeout)
      for line in details.fitted_to(width, lines_left) { draw(line) }
    })

    if ui.is_pressed(:enter, help: "step through it") { app.demonstrate(app.selected_finding) }
  })
}

// The two bindings share the room that the other columns and the gaps leave.
fn columns(modes: [Text], room: Int) -> List<Column> {
  mode_width = max(8, modes.map(mode => tui.display_width(mode)).max() else 0)
  var all: List<Column> = [
    Column { title: "Mode", width: mode_width },
    Column { title: "Binding" },
    Column { title: "Is", width: "diverted by".size },
    Column {},
  ]

  all[1].width = rows.room_left(all, room) / 2
  all
}

fn cells(finding: Finding) -> List<Caption> {
  verdict = "{finding.kind().name} by"
  [
    [plain(finding.binding.mode).may_cut(:last)],
    captions.name(finding.binding),
    match finding.kind() {
      :hidden | :runaway | :diverted => [alarm(verdict)]
      :delayed => [pending(verdict)]
    },
    captions.name(finding.culprit),
  ]
}

// What's said below the rows about the one that's selected.
data Details { reason: Caption, involved: List<(Text, Binding)>, demonstration: Caption }

fn details_of(finding: Finding, keymap: Keymap, timeout: Timeout) -> Details {
  Details {
    reason: reason(finding, keymap, timeout),
    involved: involved(finding),
    demonstration: demonstration(finding, timeout),
  }
}

// They're whole if that takes no more than `height` lines, or if cutting them would save none.
fn Details.fitted_to(self, width: Size, height: Int) -> List<Caption> {
  (whole, cut) = (@whole(), @cut_to(width))
  if line_count(whole, width) <= max(height, line_count(cut, width)) { whole } else { cut }
}

fn Details.whole(self) -> List<Caption> {
  bindings = @involved.map(((label, binding)) => {
    [muted("  {label}")] + captions.summary(binding) + [muted("  {binding.source}")]
  })

  [@reason] + bindings + [@demonstration]
}

// Each part gets one line, and so does each binding's place.
fn Details.cut_to(self, width: Size) -> List<Caption> {
  var lines: List<Caption> = [rows.shorten(@reason, width)]
  for (label, binding) in @involved {
    // The row above may have shortened the plugin's name, so here it counts as much as the keys.
    summary = captions.summary(binding, plugin_cut: :last)
    lines.push(rows.shorten([muted("  {label}")] + summary, width))
    lines.push([muted("    {end_of(binding.source, width - 4)}")])
  }

  lines.push(rows.shorten(@demonstration, width))
  lines
}

// Returns the bindings that the details name, each with its label.
fn involved(finding: Finding) -> List<(Text, Binding)> {
  var bindings: List<(Text, Binding)> = [("", finding.binding)]
  if finding.culprit != finding.binding { bindings.push(("", finding.culprit)) }
  if finding.trouble is :diverted(_, loser) { bindings.push(("Lost out: ", loser)) }
  if finding.trouble is :hidden(some(runner)) { bindings.push(("Run by: ", runner)) }
  bindings
}

fn reason(finding: Finding, keymap: Keymap, timeout: Timeout) -> Caption {
  match finding.kind() {
    :hidden => why_hidden(finding, keymap)
    :runaway if finding.culprit == finding.binding => [
      plain("It runs away and is stopped, with no other plugin in the chain."),
    ]
    :runaway => [
      plain("It runs away and is stopped, with another plugin's remapping in the chain."),
    ]
    :diverted => [
      plain("It's diverted, since another plugin takes keys that a lower binding matches."),
    ]
    :delayed => {
      limit = captions.time(timeout)
      [plain("It waits up to {limit}, in case a higher layer's longer shortcut follows.")]
    }
  }
}

// This names the mode, since a `*` line may work in all the others. The cause is cut before that.
fn why_hidden(finding: Finding, keymap: Keymap) -> Caption {
  may_run = report.may_get_sent_keys(keymap, finding.binding)
  cause: Text = if finding.culprit.keys == finding.binding.keys {
    "binds the same keys"
  } else {
    "takes {keys.written(finding.culprit.keys)} first"
  }

  [
    plain(if may_run { "It can't be typed in " } else { "It can never run in " }),
    plain(finding.binding.mode).may_cut(:last),
    plain(" mode, "),
    plain("since a higher layer {cause}.").may_cut(:second),
  ]
}

fn demonstration(finding: Finding, timeout: Timeout) -> Caption {
  var pieces: Caption = [muted("To see it: ")]
  for index, line in finding.demonstration(timeout).lines() {
    if index > 0 { pieces.push(strong(", ")) }
    pieces.push(strong(line).may_cut(:last))
  }

  pieces
}

fn line_count(lines: [Caption], width: Size) -> Int {
  lines.sum(line => tui.wrap(captions.runs(line), width).size)
}

// A long path loses its start, which keeps the file's name and the line's number.
fn end_of(place: Str, room: Int) -> Text {
  if tui.display_width(place) <= room { return place }

  var kept = ""
  for char in reverse place.char_list() {
    if tui.display_width("…{char}{kept}") > room { break }
    kept = "{char}{kept}"
  }

  "…{kept}"
}
