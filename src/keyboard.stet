// Turns the bytes that the terminal sends into events. Times are counted from any fixed start.
import extra/term_ui as ui
import extra/tui

pub type Keyboard {
  parser: tui.InputParser = new_parser(),
  last_read: Duration = 0ms,
  events: List<tui.Event> = [],
}

fn new_parser() -> tui.InputParser { tui.InputParser.new(ui.Options {}.max_paste_bytes) }

pub fn Keyboard.new() -> Keyboard { Keyboard {} }

pub fn Keyboard.add(edit self, bytes: [u8], now: Duration) {
  @last_read = now
  @parser.push(bytes)
  @parse()
}

// Returns when to stop waiting for more, if the last bytes could be the start of something longer.
pub fn Keyboard.deadline(self) -> Duration? { @last_read + try @parser.next_timeout() }

// Takes the waiting bytes as they are, if their deadline has passed.
pub fn Keyboard.expire(edit self, now: Duration) {
  if @deadline() is some(deadline) and now >= deadline {
    @parser.flush()
    @parse()
  }
}

pub fn Keyboard.take_events(edit self) -> List<tui.Event> { replace(edit @events, []) }

fn Keyboard.parse(edit self) {
  while @parser.next() is some(event) { @events.push(event) }
}
