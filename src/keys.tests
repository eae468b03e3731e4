import ./source { File }

fn respelled(word: Str) -> Text { written(parse(word)) }

test "a word is a key for each character or bracketed name" {
  expect parse("gé<Esc>>").map(key => key.written()) == ["g", "é", "<Esc>", ">"]
  expect respelled("<Space><lt><C-gt><C--><F12><A-S-Left>")
    == "<Space><lt><C-gt><C--><F12><A-S-Left>"
}

test "two spellings of a key are the same key" {
  expect parse("<esc><c-W><S-a><a-c-x><gt><x><f1>") == parse("<Esc><C-w>A<C-A-x>>x<F1>")
}

test "letters of any alphabet follow the rules for Shift and Ctrl" {
  (small, capital) = each(("a", "A"), ("é", "É"), ("ж", "Ж"), ("ω", "Ω"))
  expect respelled("<S-{small}><S-{capital}><A-S-{small}>") == "{capital}{capital}<A-{capital}>"
  expect respelled("<C-{capital}><C-S-{capital}>") == "<C-{small}><C-S-{small}>"
}

test "a key with no capital keeps its Shift" {
  expect respelled("<S-ß><S-あ><S-1>") == "<S-ß><S-あ><S-1>"
}

test "case and modifiers otherwise make a different key" {
  words = ["a", "A", "<C-a>", "<C-S-a>", "<A-a>", "<A-A>", "<Tab>", "<S-Tab>"]
  expect words.map(word => respelled(word)) == words.map(word => "{word}")
}

test "a misspelled name is refused, and not read as its letters" {
  name = each("Ecs", "", "C-", "X-a", "F0", "F36", "F99999999999999999999")
  expect parse("a<{name}>") fails BadKey.unknown(_)
  expect parse("a<Esc") fails BadKey.unclosed("Esc")
}

test "what's written reads back the same" (presses: List<(tui.Key, Bool, Bool, Bool)>) {
  keys = presses
    .filter(press => if press.0 is :function(number) { 1 <= number <= 35 } else { true })
    .filter(press => if press.0 is :char(char) { not char.is_unsafe_to_print() } else { true })
    .map(((key, ctrl, alt, shift)) => Keystroke.new(key, ctrl, alt, shift))
  expect parse(written(keys)) == keys
}

test "every letter that has a case reads back the same with Ctrl or Shift" {
  (ctrl, shift) = each((true, false), (false, true), (true, true))
  for code in 0..0x20000 {
    char = Char.of(u32(code)) else continue
    if unicode.lower_char(char) == unicode.upper_char(char) { continue }
    key = Keystroke.new(:char(char), ctrl, shift: shift)
    expect parse(key.written()) == [key]
  }
}

fn from_file(word: Str) -> List<Keystroke>? {
  lines = File { name: "keys", text: "press {word}" }.lines() catch _ { return none }
  [_, read] = lines[0].words else return none
  lines[0].keys(read) catch _ { return none }
}

// Whether a screen shows all of this, with ink for each character.
fn can_be_seen(text: Str) -> Bool {
  text.char_list().all(char => {
    var frame = tui.Frame.new((2, 1))
    frame.put(0, 0, "{char}", tui.Style {})
    frame.text() == "{char}"
      and not (char.is_space() or unicode.is_default_ignorable(char) or char == '\u{2800}')
  })
}

test "every key in a file can be seen and read back, and only those have a code" {
  // The other planes have only ideographs, and codes that are private or unused.
  first = each(0x0, 0x4000, 0x8000, 0xc000, 0x10000, 0x14000, 0x18000, 0x1c000, 0xe0000, 0x10c000)
  for code in first..first + 0x4000 {
    char = Char.of(u32(code))
    spelled = char.map(known => match known {
      ' ' => "<Space>"
      '<' => "<lt>"
      else => "{known}"
    })

    keys = from_file(spelled else "")
    if keys is some(accepted) {
      expect can_be_seen(written(accepted)) and from_file(written(accepted)) == keys
    }

    expect from_file("<U+{code.hex(4)}>") == keys
  }
}

test "a code takes modifiers and any case, and is shown only for a key that can't be seen" {
  expect respelled("<U+0061><u+e48><a-u+0e48><S-U+0061><C-U+003E><U+0020>\u{a0}\u{e0100}")
    == "a<U+0E48><A-U+0E48>A<C-gt><Space><U+00A0><U+E0100>"
  expect respelled("é漢\u{93e}<A-\u{e48}><U><A-+>") == "é漢\u{93e}<A-U+0E48>U<A-+>"
}

test "any other code is refused" {
  code = each("001B", "0009", "200E", "D800", "110000", "100000061", "", "+61", "0x61", "G")
  expect parse("<{each("", "A-")}U+{code}>") fails BadKey.unknown(_)
}
