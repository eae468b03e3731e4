// Gets a screen with no real terminal, and reads what's on it.
import extra/term_ui as ui
import extra/tui
import ./app { App }
import ./view

pub const up = "\x1b[A"
pub const down = "\x1b[B"
pub const right = "\x1b[C"
pub const left = "\x1b[D"
pub const home = "\x1b[H"
pub const end = "\x1b[F"
pub const page_up = "\x1b[5~"
pub const page_down = "\x1b[6~"
pub const escape = "\x1b[27u"  // A bare Esc would be read as Alt, if another key followed it.

// These go from the Steps page to each of the others.
pub const to_keys = right
pub const to_report = right + right
pub const to_plugins = right + right + right

// A size of screen on which a step's details seldom wrap.
pub const wide = (140, 30)

// `text` is just what's drawn, with its borders and padding.
pub data Screen { text: Text }

// For a test that keeps its own session.
pub fn render(edit session: ui.Session, edit app: App) -> Screen {
  frame = session.render((edit provider) => with ui.View = edit provider { view.show(edit app) })
  Screen { text: frame.text() }
}

// Presses these keys, all at once, in a copy of the app.
pub fn screen_after(start: App, pressed: Str, size: (Int, Int) = (80, 24)) -> Screen {
  var app = copy start, session = ui.Session.new(size)
  session.send_keys(pressed)
  render(edit session, edit app)
}

// Returns the last screen that the program drew, from all that it wrote to an 80x24 terminal.
pub fn last_screen_in(output: [u8]) -> Screen {
  (drawn, _) = output.cut_bytes("\x1b[?1049l")  // This leaves the full screen.
  var pane = tui.Pane.new(80, 24, 0)
  _ = pane.push(drawn)
  Screen { text: pane.frame(0).text() }
}

// Whether the screen has these words, if each gap or line break on it is read as one space.
pub fn Screen.shows(self, words: Str) -> Bool { @text.words().list().join(" ").contains(words) }

// Returns the text with no gaps or side borders, so that a word that was wrapped is whole again.
pub fn Screen.unwrapped(self) -> Text { @text.replace("│", "").words().list().join("") }

// Returns each row of the leftmost panel that has this text, with one space between its words.
pub fn Screen.rows_with(self, text: Str) -> List<Text> {
  @text.lines()
    .filter_map(line => line.replace("┃", "").split_text("│").get(1).map(row => "{row}"))
    .filter(row => row.contains(text))
    .map(row => row.words().list().join(" "))
}
