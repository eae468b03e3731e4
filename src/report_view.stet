// The bindings that are in trouble, each with a sequence that demonstrates it.
import extra/term_ui as ui
import extra/tui { Run }
import ./app { App }
import ./captions { Caption, muted, plain, strong }
import ./editor { Timeout }
import ./keymap { Binding, Keymap }
import ./keys
import ./report { Finding, Kind }
import ./rows { Cell, Column, Piece, whole, wording }

const least_rows = 5

pub fn show(edit app: App) {
  counts = Kind.all.map(kind => {
    "{app.findings.count(finding => finding.kind() == kind)} {kind.name}"
  })

  ui.panel(counts.join(", "), height: :fill, () => {
    if app.findings.is_empty() {
      who = if app.layers_off.is_empty() {
        "No plugin"
      } else {
        "Among the plugins that are on, none"
      }

      return ui.text("{who} gets in the way of another's bindings.")
    }

    ui.with_size((width, height) => {
      room = width - rows.scroll_bar_width
      app.selected_finding = rows.table_list(
        "findings",
        columns(app.editor.modes, room),
        room,
        app.findings.size,
        app.selected_finding,
        row => cells(app.findings[row]),
      )

      ui.separator()

      // The table's header and the separator take a line each.
      lines_left = height - min(app.findings.size, least_rows) - 2
      finding = app.findings[app.selected_finding]
      lines = details(finding, app.player.keymap, app.editor.timeout, width, lines_left)
      for line in lines { ui.styled_text(line) }
    })

    if ui.is_pressed(:enter, help: "step through it") { app.demonstrate(app.selected_finding) }
  })
}

// The two bindings share the room that the other columns and the gaps leave.
fn columns(modes: [Text], room: Int) -> List<Column> {
  mode_width = max(8, modes.map(mode => tui.display_width(mode)).max() else 0)
  [
    Column { title: "Mode", width: mode_width },
    Column { title: "Binding", width: (room - mode_width - 14) / 2 },
    Column { title: "Is", width: 11 },
    Column {},
  ]
}

fn cells(finding: Finding) -> List<Cell> {
  style = match finding.kind() {
    :hidden | :runaway | :diverted => captions.alarm_style
    :delayed => captions.waiting_style
  }

  [
    [captions.keys_piece(plain(finding.binding.mode))],
    captions.name(finding.binding),
    [Piece { run: Run { text: "{finding.kind().name} by", style } }],
    captions.name(finding.culprit),
  ]
}

// They're whole if that takes no more than `height` lines, and otherwise each part gets one line.
fn details(
  finding: Finding,
  keymap: Keymap,
  timeout: Timeout,
  width: Size,
  height: Int,
) -> List<Caption> {
  (why, how) = (reason(finding, keymap, timeout), demonstration(finding, timeout))
  var full: List<Caption> = [whole(why)], cut: List<Caption> = [rows.shorten(why, width)]
  for (label, binding) in involved(finding) {
    summary = [Piece { run: muted("  {label}") }] + captions.summary(binding)
    full.push(whole(summary) + [muted("  {binding.source}")])

    // The row above may have shortened the plugin's name, so here it counts as much as the keys.
    with_name = summary.map(piece => if piece.kind is :plugin {
      captions.keys_piece(piece.run)
    } else {
      piece
    })

    cut.push(rows.shorten(with_name, width))
    cut.push([muted("    {end_of(binding.source, width - 4)}")])
  }

  full.push(whole(how))
  cut.push(rows.shorten(how, width))
  if line_count(full, width) <= max(height, line_count(cut, width)) { full } else { cut }
}

// Returns the bindings that the details name, each with its label.
fn involved(finding: Finding) -> List<(Text, Binding)> {
  var bindings: List<(Text, Binding)> = [("", finding.binding)]
  if finding.culprit != finding.binding { bindings.push(("", finding.culprit)) }
  if finding.trouble is :diverted(_, loser) { bindings.push(("Lost out: ", loser)) }
  if finding.trouble is :hidden(some(runner)) { bindings.push(("Run by: ", runner)) }
  bindings
}

fn reason(finding: Finding, keymap: Keymap, timeout: Timeout) -> Cell {
  match finding.kind() {
    :hidden => why_hidden(finding, keymap)
    :runaway if finding.culprit == finding.binding => [
      wording("It runs away and is stopped, with no other plugin in the chain."),
    ]
    :runaway => [
      wording("It runs away and is stopped, with another plugin's remapping in the chain."),
    ]
    :diverted => [
      wording("It's diverted, since another plugin takes keys that a lower binding matches."),
    ]
    :delayed => {
      limit = captions.time(timeout)
      [wording("It waits up to {limit}, in case a higher layer's longer shortcut follows.")]
    }
  }
}

// This names the mode, since a `*` line may work in all the others. The cause is cut before that.
fn why_hidden(finding: Finding, keymap: Keymap) -> Cell {
  may_run = report.may_get_sent_keys(keymap, finding.binding)
  cause: Text = if finding.culprit.keys == finding.binding.keys {
    "binds the same keys"
  } else {
    "takes {keys.written(finding.culprit.keys)} first"
  }

  [
    wording(if may_run { "It can't be typed in " } else { "It can never run in " }),
    captions.keys_piece(plain(finding.binding.mode)),
    wording(" mode, "),
    Piece { run: plain("since a higher layer {cause}."), kind: :action },
  ]
}

fn demonstration(finding: Finding, timeout: Timeout) -> Cell {
  var pieces: Cell = [Piece { run: muted("To see it: ") }]
  for index, line in finding.demonstration(timeout).lines() {
    if index > 0 { pieces.push(Piece { run: strong(", ") }) }
    pieces.push(captions.keys_piece(strong(line)))
  }

  pieces
}

fn line_count(lines: [Caption], width: Size) -> Int {
  lines.sum(line => tui.wrap(line, width).size)
}

// A long path loses its start, which keeps the file's name and the line's number.
fn end_of(place: Str, room: Int) -> Text {
  if tui.display_width(place) <= room { return place }

  var kept = ""
  for char in reverse place.char_list() {
    if tui.display_width("…{char}{kept}") > room { break }
    kept = "{char}{kept}"
  }

  "…{kept}"
}
