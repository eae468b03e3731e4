table Ending | text: Str {
  lf         | "\n"
  crlf       | "\r\n"
  cr         | "\r"
}

table Content | text: Str      | words: List<Text> {
  empty       | ""             | []
  blank       | " \t"          | []
  comment     | "# a note"     | []
  one_word    | "plugin"       | ["plugin"]
  indented    | " press\t#gc " | ["press", "#gc"]
}

test "every line keeps its words and its number, however each one ends" (
  written: List<(Content, Ending)>,
  last: Content,
) {
  var text = "", expected = List<Line>(), number = 0
  for (content, ending) in written.map(((content, ending)) => (content, some(ending)))
      + [(last, none)] {
    // An LF straight after a CR completes the line before.
    if not (text.ends_with("\r") and content is :empty and ending == :lf) { number += 1 }
    text.add("{content.text}{ending?.text else ""}")
    if not content.words.is_empty() {
      expected.push(Line { place: "file:{number}", words: content.words })
    }
  }

  expect File { name: "file", text }.lines() == expected
}
