// Every key of the sequence, with where it came from and who ended up with it.
import extra/term_ui as ui
import extra/tui { Run }
import ./app { App }
import ./captions { Caption, muted, plain, strong }
import ./history { History }

const columns = [
  ui.TableColumn { title: "Time", width: :fixed(10), align: :right },
  ui.TableColumn { title: "Key", width: :fixed(11) },
  ui.TableColumn { title: "Came from" },
  ui.TableColumn { title: "Ended up with", width: :weighted(2) },
]

pub fn show(edit app: App) {
  ui.panel("Who ended up with each key", height: :fill, () => {
    if app.fates.is_empty() { return ui.text("There are no keys yet.") }

    selected = ui.table_list("keys", columns, app.fates.size, app.selected_key, (id, column) => {
      ui.styled_text(cell(app, id, column), wraps: false, align: columns[column].align)
    })

    app.selected_key = selected
    if ui.is_pressed(:enter, help: "go to its step") { app.go_to_key(selected) }
  })
}

fn cell(app: App, id: Size, column: Size) -> Caption {
  played = app.player.history
  fate = app.fates[id]
  adder = played.steps[fate.added_by]
  match column {
    0 => [muted(captions.time(adder.time))]
    1 => [strong(played.arrivals[id].key.written())]
    2 => if adder.event is :fired(feeder) {
      [plain("↻ "), captions.owner(feeder)]
    } else {
      [muted("typed")]
    }
    else => ending(played, fate.taken_by)
  }
}

fn ending(played: History, taken_by: Size?) -> Caption {
  index = taken_by else return [Run { text: "still waiting", style: captions.waiting_style }]
  match played.steps[index].event {
    :passed => [plain("text")]
    :fired(binding) => captions.summary(binding)
    :stopped(binding, _) =>
      captions.name(binding) + [Run { text: " stopped", style: captions.alarm_style }]
    :pressed(_) | :held | :timed_out => panic("only a binding or the text takes a key")
  }
}
