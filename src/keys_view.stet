// Every key of the sequence, with where it came from and who ended up with it.
import extra/term_ui as ui
import ./app { App }
import ./captions { Caption, alarm, muted, pending, plain, strong }
import ./history { History }
import ./rows { Column }

pub fn show(edit app: App) {
  ui.panel("Who ended up with each key", height: :fill, () => {
    if app.playback.fates.is_empty() { return ui.text("There are no keys yet.") }

    ui.with_size((width, _) => {
      room = width - rows.scroll_bar_width
      app.selected_key = rows.table_list(
        "keys",
        columns(room),
        room,
        app.playback.fates.size,
        app.selected_key,
        id => cells(app, id),
      )
    })

    if ui.is_pressed(:enter, help: "go to its step") { app.go_to_key(app.selected_key) }
  })
}

// Where a key came from gets a third of the room that the time and the key leave.
fn columns(room: Int) -> List<Column> {
  var all: List<Column> = [
    Column { title: "Time", width: 10, is_right_aligned: true },
    Column { title: "Key", width: 11 },
    Column { title: "Came from" },
    Column { title: "Ended up with" },
  ]

  all[2].width = rows.room_left(all, room) / 3
  all
}

fn cells(app: App, id: Size) -> List<Caption> {
  played = app.playback.player.history
  fate = app.playback.fates[id]
  adder = played.steps[fate.added_by]
  [
    [muted(captions.time(adder.time))],
    [strong(played.arrivals[id].key.written()).may_cut(:last)],
    if adder.event is :fired(feeder) and feeder.action is :feed(_, takers) {
      [plain("{captions.mark(takers)} "), captions.owner(feeder)]
    } else {
      [muted("typed")]
    },
    ending(played, fate.taken_by),
  ]
}

fn ending(played: History, taken_by: Size?) -> Caption {
  index = taken_by else return [pending("still waiting")]
  match played.steps[index].event {
    :passed => [plain("text")]
    :fired(binding) => captions.summary(binding)
    :stopped(binding, _) => captions.name(binding) + [alarm(" stopped")]
    :pressed(_) | :held | :timed_out => panic("only a binding or the text takes a key")
  }
}
