// Runs the view on the terminal. `ui.run` would do that, but it gives no say in which bytes are
// read together or in how keys are timed.
import screen_io { ScreenIo }
import tasks
import terminal
import extra/term_ui as ui
import extra/tui
import ./app { App }
import ./keyboard { Keyboard, Timed }
import ./typing
import ./view

const max_read = 1 << 16

// How long the program has to finish after a signal such as SIGTERM.
const time_to_stop = 5s

// Takes over the terminal, runs the view until it ends, and then puts the terminal back.
pub fn run(edit app: App) -> ui.Ending {
  (ending, received) = terminal.full_screen(time_to_stop, screen => with ScreenIo = screen.io() {
    run_on_screen(edit app)
  })

  // If a signal stopped the program, it exits by that signal once main has returned.
  if received is some(signal) { Signals.exit_with_signal(signal) }
  ending
}

fn run_on_screen(edit app: App) -> ui.Ending {
  var interface = Interface.new()
  ending = run_until_ended(edit interface, edit app)
  interface.restore_screen()
  ending
}

fn run_until_ended(edit interface: Interface, edit app: App) -> ui.Ending {
  var listener = Listener.new()
  loop {
    if interface.draw(edit app) is some(ending) { return ending }

    match listener.wait(app.is_typing, interface.next_timer()) {
      :interrupted => return :interrupted
      :resized => interface.start_afresh()
      :nothing_else => {}
    }

    interface.catch_up(listener.take_heard(), edit app)
  }
}

// Reads the terminal, and times what it sends from `start`.
type Listener { keyboard: Keyboard, start: MonotonicTime }

// What happened during a wait, apart from any bytes that came.
type News = interrupted | resized | nothing_else

// Every event that began before `until` is either among these, or was taken earlier.
data Heard { events: List<Timed>, until: Duration }

fn Listener.new() -> Listener {
  Listener { keyboard: Keyboard.new(), start: Clock.monotonic() }
}

fn Listener.now(self) -> Duration { Clock.monotonic() - @start }

// Waits for bytes or a new size, but only until an unfinished key, or else the timer, is due.
fn Listener.wait(edit self, is_typing: Bool, next_timer: Duration?) -> News {
  deadline = @keyboard.deadline(is_typing) else next_timer
  time_left = deadline.map(time => time - @now()) else forever
  (input, resize) = tasks.limit_waits(time_left, () => {
    tasks.race(() => ScreenIo.read(max_read), () => ScreenIo.wait_for_resize())
  })

  // A signal such as SIGTERM cancels the task.
  if tasks.is_canceled() or input is :closed | :malformed { return :interrupted }

  @keyboard.expire(@now(), is_typing)
  if input is :bytes(bytes) {
    @keyboard.add(bytes, @now())
    @read_the_rest()
  }

  if resize is :resized { :resized } else { :nothing_else }
}

// A read can end inside a key. Its other bytes would seem late if they were read only once the keys
// before it had been played.
fn Listener.read_the_rest(edit self) {
  tasks.limit_waits(keyboard.max_typing_gap, () => {
    while @keyboard.unfinished_since() is not none and ScreenIo.read(max_read) is :bytes(bytes) {
      @keyboard.add(bytes, @now())
    }
  })
}

// The time stops at a key that has been pressed but isn't known yet, so no timer gets ahead of it.
fn Listener.take_heard(edit self) -> Heard {
  Heard { events: @keyboard.take_events(), until: @keyboard.unfinished_since() else @now() }
}

// The widgets, and the time that they have reached. The view gets each key at the time when it was
// pressed, so this can be behind the real time.
type Interface {
  display: tui.Display,
  session: ui.Session,
  time: Duration = 0ms,
  has_unseen_events: Bool = false,  // The session keeps them from the view until the next render.
  requests: List<Request> = [],
}

// The keys that `ui.run` answers by itself.
type Request = interrupt | suspend | repaint

fn Interface.new() -> Interface {
  Interface {
    display: tui.Display.new(tui.Modes { mouse: true, palette: ScreenIo.palette() }),
    session: ui.Session.new(ScreenIo.size()),
  }
}

// Answers any requests, and then draws the view. If the user has ended the program, it returns how.
fn Interface.draw(edit self, edit app: App) -> ui.Ending? {
  loop {
    frame = @render(edit app)
    requests = replace(edit @requests, [])
    if requests.has(:interrupt) { return :interrupted }
    if @session.has_quit() { return :quit }
    if requests.is_empty() {
      _ = ScreenIo.draw(@display.draw(frame))
      return none
    }

    if requests.has(:suspend) { @suspend() }
    @start_afresh()
  }
}

fn Interface.render(edit self, edit app: App) -> tui.Frame {
  @has_unseen_events = false
  @session.render((edit provider) => with ui.View = edit provider {
    view.show(edit app)
    if ui.is_pressed(:char('c'), mods: :ctrl) { @requests.push(:interrupt) }
    if ui.is_pressed(:char('z'), mods: :ctrl) { @requests.push(:suspend) }
    if ui.is_pressed(:char('l'), mods: :ctrl) { @requests.push(:repaint) }
  })
}

fn Interface.restore_screen(edit self) { ScreenIo.write(@display.restore()) }

fn Interface.suspend(edit self) {
  @restore_screen()
  _ = ScreenIo.suspend()
}

// For when the terminal may have a new size, or no longer show the last frame.
fn Interface.start_afresh(edit self) {
  @session.resize(ScreenIo.size())
  @display.invalidate()
}

// Returns when the view's next timer is due.
fn Interface.next_timer(self) -> Duration? { @time + try @session.next_timeout() }

// Sends each event at its own time.
fn Interface.catch_up(edit self, heard: Heard, edit app: App) {
  for timed in heard.events {
    @advance_to(timed.time, edit app)
    @send(timed.event, edit app)
  }

  @advance_to(heard.until, edit app)
}

fn Interface.advance_to(edit self, time: Duration, edit app: App) {
  require time >= @time

  // The view times an event by the session's clock, as that stands in the render that delivers it.
  // So an event that was still unseen when the clock moved would be recorded late.
  if time > @time and @has_unseen_events { _ = @render(edit app) }
  @session.advance(time - @time)
  @time = time
}

fn Interface.send(edit self, event: tui.Event, edit app: App) {
  match event {
    :key(_, _) | :mouse(_) | :paste(_) => {
      @session.send_event(event)
      @has_unseen_events = true
    }

    // A session wouldn't tell the view of these, so they go round it.
    :unknown(_) | :focus_gained | :focus_lost | :answer(_, _) => {
      _ = @render(edit app)  // An earlier key may start or stop the typing.
      if app.is_typing { _ = typing.intercept(edit app, event, @time) }
    }
  }
}
