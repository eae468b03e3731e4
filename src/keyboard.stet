// Turns the bytes that the terminal sends into timed events. Times count from any fixed start.
import extra/term_ui as ui
import extra/tui

// While the user types, bytes that are further apart than this are never read together.
pub const max_typing_gap = 50ms

// `time` is when the event's first byte was read, however long it then took to tell what it was.
pub data Timed { event: tui.Event, time: Duration }

pub type Keyboard {
  parser: tui.InputParser = new_parser(),
  arrivals: List<Duration> = [],  // When each byte of what's unfinished was read.
  events: List<Timed> = [],
}

fn new_parser() -> tui.InputParser { tui.InputParser.new(ui.Options {}.max_paste_bytes) }

pub fn Keyboard.new() -> Keyboard { Keyboard {} }

pub fn Keyboard.add(edit self, bytes: [u8], now: Duration) {
  // The parser doesn't say how many bytes a paste took, so they're followed one at a time.
  for byte in bytes {
    @arrivals.push(now)
    @parser.push([byte])
    @parse()
  }
}

// Returns when the last bytes began, if they could be the start of a longer key or message. A paste
// doesn't count.
pub fn Keyboard.unfinished_since(self) -> Duration? { @arrivals.first() }

// Returns when to stop waiting for the rest of what's unfinished. The parser would wait up to a
// second, which suits a slow connection, but would take in the keys that are typed meanwhile.
pub fn Keyboard.deadline(self, is_typing: Bool) -> Duration? {
  usual_gap = try @parser.next_timeout()
  (try @arrivals.last()) + if is_typing { max_typing_gap } else { usual_gap }
}

// Takes the waiting bytes as they are, if their deadline has passed.
pub fn Keyboard.expire(edit self, now: Duration, is_typing: Bool) {
  if @deadline(is_typing) is some(deadline) and now >= deadline {
    @parser.flush()
    @parse()

    // Even after a flush, a parser lets later bytes complete the start of a paste.
    if is_typing { @parser = new_parser() }
  }
}

pub fn Keyboard.take_events(edit self) -> List<Timed> { replace(edit @events, []) }

fn Keyboard.parse(edit self) {
  while @parser.next() is some(event) {
    @events.push(Timed { event, time: @arrivals[0] })
    @arrivals.remove_range(0, @parser.last_bytes().size)
  }

  if not @parser.is_waiting() { @arrivals.clear() }
}
