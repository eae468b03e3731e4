// Draws an app with no terminal, and reads what's on the screen.
import extra/term_ui as ui
import ./app { App }
import ./view

pub const up = "\x1b[A"
pub const down = "\x1b[B"
pub const right = "\x1b[C"
pub const left = "\x1b[D"
pub const end = "\x1b[F"
pub const escape = "\x1b[27u"  // A bare Esc would be read as Alt, if another key followed it.

// These go from the Steps page to each of the others.
pub const to_keys = right
pub const to_report = right + right
pub const to_plugins = right + right + right

// A size of screen on which a step's details seldom wrap.
pub const wide = (140, 30)

// `text` is just what's drawn, with its borders and padding.
pub data Screen { text: Text }

// For a test that keeps its own session.
pub fn render(edit session: ui.Session, edit app: App) -> Screen {
  frame = session.render((edit provider) => with ui.View = edit provider { view.show(edit app) })
  Screen { text: frame.text() }
}

// Presses these keys, all at once, in a copy of the app.
pub fn screen_after(start: App, pressed: Str, size: (Int, Int) = (80, 24)) -> Screen {
  var app = copy start, session = ui.Session.new(size)
  session.send_keys(pressed)
  render(edit session, edit app)
}

// Whether the screen has these words, if each gap or line break on it is read as one space.
pub fn Screen.shows(self, words: Str) -> Bool { @text.words().list().join(" ").contains(words) }

// Returns the text with no gaps or side borders, so that a word that was wrapped is whole again.
pub fn Screen.unwrapped(self) -> Text { @text.replace("│", "").words().list().join("") }

// Returns each row of the leftmost panel that has this text, with one space between its words.
pub fn Screen.rows_with(self, text: Str) -> List<Text> {
  @text.lines()
    .filter_map(line => line.replace("┃", "").split_text("│").get(1).map(row => "{row}"))
    .filter(row => row.contains(text))
    .map(row => row.words().list().join(" "))
}
