// Turns the bytes that the terminal sends into events. Times are counted from any fixed start.
import extra/term_ui as ui
import extra/tui

// While the user types, bytes that are further apart than this are never read together.
const max_typing_gap = 50ms

pub type Keyboard {
  parser: tui.InputParser = new_parser(),
  last_read: Duration = 0ms,
  events: List<tui.Event> = [],
}

fn new_parser() -> tui.InputParser { tui.InputParser.new(ui.Options {}.max_paste_bytes) }

pub fn Keyboard.new() -> Keyboard { Keyboard {} }

pub fn Keyboard.add(edit self, bytes: [u8], now: Duration) {
  @last_read = now
  @parser.push(bytes)
  @parse()
}

// Whether the last bytes could be the start of a longer key or message. A paste doesn't count.
pub fn Keyboard.is_unfinished(self) -> Bool { @parser.is_waiting() }

// Returns when to stop waiting for the rest of what's unfinished. The parser would wait up to a
// second, which suits a slow connection, but would take in the keys that are typed meanwhile.
pub fn Keyboard.deadline(self, is_typing: Bool) -> Duration? {
  usual_gap = try @parser.next_timeout()
  @last_read + if is_typing { max_typing_gap } else { usual_gap }
}

// Takes the waiting bytes as they are, if their deadline has passed.
pub fn Keyboard.expire(edit self, now: Duration, is_typing: Bool) {
  if @deadline(is_typing) is some(deadline) and now >= deadline {
    @parser.flush()
    @parse()

    // Even after a flush, a parser lets later bytes complete the start of a paste.
    if is_typing { @parser = new_parser() }
  }
}

pub fn Keyboard.take_events(edit self) -> List<tui.Event> { replace(edit @events, []) }

fn Keyboard.parse(edit self) {
  while @parser.next() is some(event) { @events.push(event) }
}
