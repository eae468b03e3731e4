// The list of steps, beside the editor's state after the one that's selected.
import extra/term_ui as ui
import extra/tui { Run }
import ./app { App }
import ./captions { Caption, muted, strong }
import ./explain

pub fn show(edit app: App) {
  ui.row(height: :fill, () => {
    ui.panel("Steps", width: :fill, () => step_list(edit app))
    ui.panel("Step {app.steps_done} of {app.history.steps.size}", width: :fill, () => details(app))
  })
}

// The first row stands for the start, before any step.
fn step_list(edit app: App) {
  played = app.history
  time_width = captions.time(played.steps.last()?.time else 0ms).size
  selected = ui.list("steps", played.steps.size + 1, app.steps_done, row => {
    time = if row == 0 { 0ms } else { played.steps[row - 1].time }
    headline: Caption = if row == 0 {
      [muted("start")]
    } else {
      captions.headline(played, played.steps[row - 1])
    }

    ui.styled_text(
      [muted(captions.time(time).pad_start(time_width) + " ")] + headline,
      wraps: false,
    )
  })

  app.go_to(selected)
}

fn details(app: App) {
  waiting = captions.keys_of(app.history, app.history.waiting_after(app.steps_done))
  var lines: List<Caption> = [
    [muted("Mode    "), strong(app.history.mode_after(app.steps_done))],
    [
      muted("Waiting "),
      if waiting.is_empty() {
        muted("nothing")
      } else {
        Run { text: waiting, style: captions.waiting_style }
      },
    ],
  ]

  if app.steps_done > 0 {
    lines.push([])
    lines.append(
      explain.step(app.history, app.steps_done - 1, app.editor.keymap, app.editor.timeout)
    )
  }

  // Each step's details begin at the top.
  ui.component("{app.steps_done}", () => {
    ui.scroll_list("details", lines.size, i => ui.styled_text(lines[i]))
  })
}
