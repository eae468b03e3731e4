// Keys, and how they're written: `g`, `<Esc>`, `<C-w>`, `<A-S-Left>` or `<U+0E48>`.
import unicode
import extra/tui

// One press of a key. Each has a single form, so two spellings of it compare as equal.
pub type Keystroke { key: tui.Key, ctrl: Bool, alt: Bool, shift: Bool }

pub type BadKey = unknown(Text) | unclosed(Text)

pub fn BadKey.message(self) -> Text {
  match self {
    :unknown(name) => "there's no key <{name}>"
    :unclosed(name) => "<{name} has no closing >. For the < key, write <lt>"
  }
}

const max_function_key = 35  // The highest that a terminal can send.

const named_keys: List<(Text, tui.Key)> = [
  ("Space", :char(' ')),
  ("lt", :char('<')),
  ("gt", :char('>')),
  ("Enter", :enter),
  ("Tab", :tab),
  ("BS", :backspace),
  ("Esc", :escape),
  ("Up", :up),
  ("Down", :down),
  ("Left", :left),
  ("Right", :right),
  ("Home", :home),
  ("End", :end),
  ("PageUp", :page_up),
  ("PageDown", :page_down),
  ("Insert", :insert),
  ("Del", :delete),
]

// Shift and a letter make its capital. With Ctrl, a letter's case is ignored, since people write
// <C-W> when they mean <C-w>.
pub fn Keystroke.new(
  key: tui.Key,
  ctrl: Bool = false,
  alt: Bool = false,
  shift: Bool = false,
) -> Keystroke {
  if key is :char(letter) and unicode.lower_char(letter) != unicode.upper_char(letter) {
    if ctrl {
      return Keystroke { key: :char(unicode.lower_char(letter)), ctrl, alt, shift }
    }

    if shift {
      return Keystroke { key: :char(unicode.upper_char(letter)), ctrl, alt, shift: false }
    }
  }

  Keystroke { key, ctrl, alt, shift }
}

// Control characters, marks that set the direction of text, and the line and paragraph separators
// aren't keys. Files, codes and typing all go by this, so that whatever is typed reads back.
pub fn can_be_key(char: Char) -> Bool { not char.is_unsafe_to_print() }

const empty_braille_cell = '\u{2800}'

// Whether it has no width, or has one and is drawn as a gap.
fn is_invisible(char: Char) -> Bool {
  unicode.char_width(char) == 0
    or char.is_space()
    or unicode.is_default_ignorable(char)
    or char == empty_braille_cell
}

pub fn Keystroke.written(self) -> Text {
  var modifiers = ""
  if @ctrl { modifiers.add("C-") }
  if @alt { modifiers.add("A-") }
  if @shift { modifiers.add("S-") }
  if modifiers.is_empty() and @key is :char(char) and char != '<' and not is_invisible(char) {
    return "{char}"
  }

  "<{modifiers}{name_of(@key)}>"
}

fn name_of(key: tui.Key) -> Text {
  if named_keys.first_where(named => named.1 == key) is some(named) { return named.0 }
  match key {
    :char(char) if is_invisible(char) => "U+{Int(char).hex(4).upper_ascii()}"
    :char(char) => "{char}"
    :function(number) => "F{number}"
    else => panic("every other key is in named_keys")
  }
}

pub fn written(keys: [Keystroke]) -> Text { keys.map(key => key.written()).join("") }

// Reads a word such as `<Space>gc`.
pub fn parse(word: Str) -> List<Keystroke> {
  var keys = List<Keystroke>(), rest = word
  loop {
    (plain, bracketed) = rest.cut('<')
    for char in plain.chars { keys.push(Keystroke.new(:char(char))) }

    (name, after) = (bracketed else return keys).cut('>')
    rest = after else fail BadKey.unclosed(name)
    keys.push(parse_bracketed(name) else fail BadKey.unknown(name))
  }
}

fn parse_bracketed(text: Str) -> Keystroke? {
  var ctrl = false, alt = false, shift = false, rest = text
  while rest.cut('-') is (modifier, some(after)) and not after.is_empty() {
    match modifier {
      "C" | "c" => ctrl = true
      "A" | "a" => alt = true
      "S" | "s" => shift = true
      else => return none
    }

    rest = after
  }

  Keystroke.new(try key_named(rest), ctrl, alt, shift)
}

fn key_named(name: Str) -> tui.Key? {
  if name.char_list() is [char] { return :char(char) }
  for (known, key) in named_keys {
    if known.equals_no_case_ascii(name) { return key }
  }

  lower = name.lower_ascii()
  if lower.strip_prefix("u+") is some(digits) {
    char = try Char.of(try u32.of(try digits.parse_digits(16)))
    return if can_be_key(char) { :char(char) } else { none }
  }

  number = try (try lower.strip_prefix("f")).parse_digits(10)
  if 1 <= number <= max_function_key { :function(Int(number)) } else { none }
}
