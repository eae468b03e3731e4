// Every key of the sequence, with where it came from and who ended up with it.
import extra/term_ui as ui
import extra/tui { Run }
import ./app { App }
import ./captions { keys_piece, muted, strong }
import ./history { History }
import ./rows { Cell, Column, Piece, wording }

pub fn show(edit app: App) {
  ui.panel("Who ended up with each key", height: :fill, () => {
    if app.fates.is_empty() { return ui.text("There are no keys yet.") }

    ui.with_size((width, _) => {
      room = width - rows.scroll_bar_width
      app.selected_key = rows.table_list(
        "keys",
        columns(room),
        room,
        app.fates.size,
        app.selected_key,
        id => cells(app, id),
      )
    })

    if ui.is_pressed(:enter, help: "go to its step") { app.go_to_key(app.selected_key) }
  })
}

fn columns(room: Int) -> List<Column> {
  [
    Column { title: "Time", width: 10, is_right_aligned: true },
    Column { title: "Key", width: 11 },
    Column { title: "Came from", width: (room - 24) / 3 },
    Column { title: "Ended up with" },
  ]
}

fn cells(app: App, id: Size) -> List<Cell> {
  played = app.player.history
  fate = app.fates[id]
  adder = played.steps[fate.added_by]
  [
    [Piece { run: muted(captions.time(adder.time)) }],
    [keys_piece(strong(played.arrivals[id].key.written()))],
    if adder.event is :fired(feeder) and feeder.action is :feed(_, takers) {
      [wording("{captions.mark(takers)} "), captions.owner_piece(feeder)]
    } else {
      [Piece { run: muted("typed") }]
    },
    ending(played, fate.taken_by),
  ]
}

fn ending(played: History, taken_by: Size?) -> Cell {
  index = taken_by
    else return [Piece { run: Run { text: "still waiting", style: captions.waiting_style } }]
  match played.steps[index].event {
    :passed => [wording("text")]
    :fired(binding) => captions.summary(binding)
    :stopped(binding, _) => captions.name(binding)
      + [Piece { run: Run { text: " stopped", style: captions.alarm_style } }]
    :pressed(_) | :held | :timed_out => panic("only a binding or the text takes a key")
  }
}
