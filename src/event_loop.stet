// Runs the view on the terminal. `ui.run` would do that, but it gives no say in which bytes are
// read together or in how keys are timed.
import screen_io { ScreenIo }
import tasks
import terminal
import extra/term_ui as ui
import extra/tui
import ./app { App }
import ./keyboard { Keyboard }
import ./typing
import ./view

const max_read = 1 << 16

// How long the program has to finish after a signal such as SIGTERM.
const time_to_stop = 5s

// The keys that `ui.run` answers by itself.
type Request = interrupt | suspend | repaint

// The widgets, and the time that they have reached. The view gets each key at the time when it was
// pressed, so this can be behind the real time.
type Interface {
  session: ui.Session,
  time: Duration = 0ms,
  has_unseen_events: Bool = false,
  requests: List<Request> = [],
}

// Takes over the terminal, runs the view until it ends, and then puts the terminal back.
pub fn run(edit app: App) -> ui.Ending {
  (ending, received) = terminal.full_screen(time_to_stop, screen => with ScreenIo = screen.io() {
    run_on_screen(edit app)
  })

  // If a signal stopped the program, it exits by that signal once main has returned.
  if received is some(signal) { Signals.exit_with_signal(signal) }
  ending
}

fn run_on_screen(edit app: App) -> ui.Ending {
  var display = tui.Display.new(tui.Modes { mouse: true, palette: ScreenIo.palette() })
  ending = run_on(edit display, edit app)
  ScreenIo.write(display.restore())
  ending
}

fn run_on(edit display: tui.Display, edit app: App) -> ui.Ending {
  var interface = Interface { session: ui.Session.new(ScreenIo.size()) }, keys = Keyboard.new()
  start = Clock.monotonic()
  loop {
    frame = interface.render(edit app)
    requests = replace(edit interface.requests, [])
    if requests.has(:interrupt) { return :interrupted }
    if interface.session.has_quit() { return :quit }
    if requests.has(:suspend) {
      ScreenIo.write(display.restore())
      _ = ScreenIo.suspend()
    }

    if not requests.is_empty() {
      interface.start_afresh(edit display)
      continue
    }

    _ = ScreenIo.draw(display.draw(frame))

    deadline = keys.deadline(app.is_typing) else interface.deadline()
    time_left = deadline.map(time => time - time_since(start)) else forever
    (input, resize) = tasks.limit_waits(time_left, () => {
      tasks.race(() => ScreenIo.read(max_read), () => ScreenIo.wait_for_resize())
    })

    // A signal such as SIGTERM cancels the task.
    if tasks.is_canceled() or input is :closed | :malformed { return :interrupted }
    if resize is :resized { interface.start_afresh(edit display) }

    keys.expire(time_since(start), app.is_typing)
    if input is :bytes(bytes) {
      keys.add(bytes, time_since(start))
      read_the_rest(edit keys, start)
    }

    now = time_since(start)
    for timed in keys.take_events() {
      interface.advance_to(timed.time, edit app)
      interface.send(timed.event, edit app)
    }

    // No timer may get ahead of a key that has been pressed, but isn't known yet.
    interface.advance_to(keys.unfinished_since() else now, edit app)
  }
}

fn time_since(start: MonotonicTime) -> Duration { Clock.monotonic() - start }

// A read can end inside a key. Its other bytes would seem late if they were read only once the keys
// before it had been played.
fn read_the_rest(edit keys: Keyboard, start: MonotonicTime) {
  tasks.limit_waits(keyboard.max_typing_gap, () => {
    while keys.unfinished_since() is not none and ScreenIo.read(max_read) is :bytes(bytes) {
      keys.add(bytes, time_since(start))
    }
  })
}

fn Interface.send(edit self, event: tui.Event, edit app: App) {
  match event {
    :key(_, _) | :mouse(_) | :paste(_) => {
      @session.send_event(event)
      @has_unseen_events = true
    }

    // A session wouldn't tell the view of these, so they go round it.
    :unknown(_) | :focus_gained | :focus_lost | :answer(_, _) => {
      _ = @render(edit app)  // An earlier key may start or stop the typing.
      if app.is_typing { _ = typing.intercept(edit app, event, @time) }
    }
  }
}

fn Interface.render(edit self, edit app: App) -> tui.Frame {
  @has_unseen_events = false
  @session.render((edit provider) => with ui.View = edit provider {
    view.show(edit app)
    if ui.is_pressed(:char('c'), mods: :ctrl) { @requests.push(:interrupt) }
    if ui.is_pressed(:char('z'), mods: :ctrl) { @requests.push(:suspend) }
    if ui.is_pressed(:char('l'), mods: :ctrl) { @requests.push(:repaint) }
  })
}

// For when the terminal may have a new size, or no longer show the last frame.
fn Interface.start_afresh(edit self, edit display: tui.Display) {
  @session.resize(ScreenIo.size())
  display.invalidate()
}

// Returns when the view's next timer is due.
fn Interface.deadline(self) -> Duration? { @time + try @session.next_timeout() }

fn Interface.advance_to(edit self, time: Duration, edit app: App) {
  require time >= @time

  if time > @time and @has_unseen_events { _ = @render(edit app) }
  @session.advance(time - @time)
  @time = time
}
