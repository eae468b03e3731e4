// What the two kinds of file have in common: lines of words, comments, keys and times.
import ./keys { Keystroke }

pub data File { name: Text, text: Text }

// `place` is the file's name and the line's number.
pub data Line { place: Text, words: List<Text> }

pub data Problem { message: Text }

// Leaves out blank lines and comments. A comment takes a whole line, since # is also a key.
pub fn File.lines(self) -> List<Line> {
  // `Str.lines` wouldn't end a line at a lone carriage return.
  whole = @text.trim_prefix("\u{feff}").replace("\r\n", "\n").replace("\r", "\n")
  var lines = List<Line>()
  for index, text in whole.lines() {
    if text.is_blank() or text.trim().starts_with("#") { continue }
    line = Line { place: "{@name}:{index + 1}", words: text.words().map(word => "{word}") }
    if line.words.any(word => word.char_list().any(char => not keys.can_be_key(char))) {
      fail line.problem("there's a control character here. Write a key by its name, as in <Esc>")
    }

    lines.push(line)
  }

  lines
}

pub fn Line.problem(self, message: Str) -> Problem { Problem { message: "{@place}: {message}" } }

pub fn Line.keys(self, word: Str) -> List<Keystroke> {
  keys.parse(word) catch e { fail @problem(e.message()) }
}

pub fn Line.mode(self, word: Str, modes: [Text]) -> Text {
  if not modes.has(word) {
    fail @problem("{word} isn't one of the modes: {modes.join(" ")}")
  }

  word
}

pub fn Line.duration(self, word: Str) -> Duration {
  milliseconds(word) else fail @problem("expected a time such as 500ms, but found {word}")
}

fn milliseconds(word: Str) -> Duration? {
  count = try (try word.strip_suffix("ms")).parse_digits(10)
  Duration.checked_from_micros(try (try Int.of(count)).checked_mul(1000))
}
