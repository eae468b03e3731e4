// The list of steps, beside the editor's state after the one that's selected.
import extra/term_ui as ui
import ./app { App }
import ./captions { Caption, Piece, alarm, draw, muted, pending, strong }
import ./explain
import ./history { History, Step }
import ./playback { Playback }
import ./rows { Column }

const group_gap = 2

pub fn show(edit app: App) {
  ui.panel("Who took the keys so far", () => tape(app.playback))
  ui.row(height: :fill, () => {
    ui.panel(
      app.origin.title,
      width: :fill,
      () => ui.with_size((width, _) => step_list(edit app, width - rows.scroll_bar_width)),
    )
    ui.panel(
      "Step {app.playback.steps_done} of {app.playback.player.history.steps.size}",
      width: :fill,
      () => details(app),
    )
  })
}

fn waiting_keys(playback: Playback) -> Text {
  played = playback.player.history
  captions.keys_of(played, played.waiting_after(playback.steps_done))
}

// Some keys that went together, to be drawn above the name of who has them.
data Group { keys: Piece, taker: Piece }

// Shows the waiting keys, and as many of the latest taken ones as there's room for.
fn tape(playback: Playback) {
  played = playback.player.history
  ui.canvas(height: :fixed(2), (edit frame) => {
    var groups = List<Group>(), room = frame.columns + group_gap
    waiting = waiting_keys(playback)
    if not waiting.is_empty() {
      groups.push(Group { keys: pending(waiting), taker: pending("waiting") })
      room -= groups[0].width()
    }

    for step in reverse played.steps[..playback.steps_done] {
      group = group_for(played, step) else continue
      room -= group.width()
      if room < 0 and not groups.is_empty() { break }
      groups.push(group)
    }

    var column = 0
    for group in reverse groups {
      frame.put_row(column, 0, [group.keys.run])
      frame.put_row(column, 1, [group.taker.run])
      column += group.width()
    }
  })
}

fn Group.width(self) -> Int { max(@keys.width(), @taker.width()) + group_gap }

fn group_for(played: History, step: Step) -> Group? {
  taker = match step.event {
    :pressed(_) | :held | :timed_out => return none
    :passed => muted("text")
    :fired(binding) => captions.owner(binding)
    :stopped(binding, _) => alarm("{binding.plugin} (stopped)")
  }

  first = step.taken[0]
  mark: Text = if played.was_typed(first) {
    ""
  } else {
    "{captions.mark(played.arrivals[first].takers)} "
  }

  Group { keys: strong(mark + captions.keys_of(played, step.taken)), taker }
}

// The first row stands for the start, before any step.
fn step_list(edit app: App, room: Int) {
  played = app.playback.player.history
  time_width = captions.time(played.steps.last()?.time else 0ms).size
  columns = [Column { width: time_width, is_right_aligned: true }, Column {}]
  selected = ui.list("steps", played.steps.size + 1, app.playback.steps_done, row => {
    time = if row == 0 { 0ms } else { played.steps[row - 1].time }
    headline: Caption = if row == 0 {
      [muted("start")]
    } else {
      captions.headline(played, played.steps[row - 1])
    }

    cells: List<Caption> = [[muted(captions.time(time))], headline]
    draw(rows.fit(cells, columns, room), wraps: false)
  })

  app.go_to(selected)
}

fn details(app: App) {
  player = app.playback.player
  done = app.playback.steps_done
  waiting = waiting_keys(app.playback)
  var lines: List<Caption> = [
    [muted("Mode    "), strong(player.history.mode_after(done))],
    [muted("Waiting "), if waiting.is_empty() { muted("nothing") } else { pending(waiting) }],
  ]

  lines.push([])
  if done == 0 {
    lines.push([muted(hint(app))])
  } else {
    lines.append(explain.step(player, done - 1, app.findings, app.editor.layers))
  }

  // Each step's details begin at the top.
  ui.component("{done}", () => ui.scroll_list("details", lines.size, i => draw(lines[i])))
}

fn hint(app: App) -> Str {
  if app.is_typing { return "Type some keys." }
  if app.playback.player.history.steps.is_empty() {
    return "There are no keys yet. Press t to type some."
  }

  "Press ↓ to take a step. If a step's details don't fit here, press Tab to scroll them."
}
