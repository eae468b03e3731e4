fn respelled(word: Str) -> Text { written(parse(word)) }

test "a word is a key for each character or bracketed name" {
  expect parse("gé<Esc>>").map(key => key.written()) == ["g", "é", "<Esc>", ">"]
  expect respelled("<Space><lt><C-gt><C--><F12><A-S-Left>")
    == "<Space><lt><C-gt><C--><F12><A-S-Left>"
}

test "two spellings of a key are the same key" {
  expect parse("<esc><c-W><S-a><a-c-x><gt><x><f1>") == parse("<Esc><C-w>A<C-A-x>>x<F1>")
}

test "letters of any alphabet follow the rules for Shift and Ctrl" {
  (small, capital) = each(("a", "A"), ("é", "É"), ("ж", "Ж"), ("ω", "Ω"))
  expect respelled("<S-{small}><S-{capital}><A-S-{small}>") == "{capital}{capital}<A-{capital}>"
  expect respelled("<C-{capital}><C-S-{capital}>") == "<C-{small}><C-S-{small}>"
}

test "a key with no capital keeps its Shift" {
  expect respelled("<S-ß><S-あ><S-1>") == "<S-ß><S-あ><S-1>"
}

test "case and modifiers otherwise make a different key" {
  words = ["a", "A", "<C-a>", "<C-S-a>", "<A-a>", "<A-A>", "<Tab>", "<S-Tab>"]
  expect words.map(word => respelled(word)) == words.map(word => "{word}")
}

test "a misspelled name is refused, and not read as its letters" {
  name = each("Ecs", "", "C-", "X-a", "F0", "F36", "F99999999999999999999")
  expect parse("a<{name}>") fails BadKey.unknown(_)
  expect parse("a<Esc") fails BadKey.unclosed("Esc")
}

test "what's written reads back the same" (presses: List<(tui.Key, Bool, Bool, Bool)>) {
  keys = presses
    .filter(press => if press.0 is :function(number) { 1 <= number <= 35 } else { true })
    .map(((key, ctrl, alt, shift)) => Keystroke.new(key, ctrl, alt, shift))
  expect parse(written(keys)) == keys
}
