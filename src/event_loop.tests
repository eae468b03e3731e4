// These tests send timed bytes to the event loop on a fake terminal, mostly while keys go to the
// editor. Time is simulated, so waiting takes no time.
import sim
import sockets { FakeSignals }
import system { FakeEnv, FakeLog, FakeStdin, FakeStdout }
import unix { FakeTerminal }
import ./helpers { app_of, editor_of }
import ./history { Step }
import ./keys
import ./screens { last_screen_in }

with Env = FakeEnv { vars: Map(), arguments: [] },
  Log = FakeLog.new(),
  Signals = FakeSignals.new(),
  Stdin = FakeStdin { input: [], stays_open: true },
  Stdout, Console = FakeStdout.new(),
  Terminal = FakeTerminal.new()

// What's left when the program quits. `screen` is the last one that was drawn.
data Outcome { app: App, screen: Text }

// Sends each piece that long after the one before, and quits two seconds after the last.
fn after_sending(bindings: Str, pieces: [(Duration, Text)]) -> Outcome {
  run_as_written()        // If a key were lost or delayed, the program would rightly record that.
  sim.set_max_delay(0ms)  // A key that comes while the screen is being drawn is timed late.
  var app = app_of(editor_of("plugin core;{bindings}")), time = 0ms
  for (pause, bytes) in pieces + [(2s, "\x03")] {
    time += pause
    Stdin.after(time, bytes)
  }

  Stdin.stays_open = false  // So a test fails, and doesn't hang, if even the Ctrl-C is lost.
  expect run(edit app) is :interrupted
  Outcome { app, screen: last_screen_in(Stdout.out).text }
}

fn after_typing(bindings: Str, pieces: [(Duration, Text)]) -> Outcome {
  after_sending(bindings, [(1s, "t")] + pieces)
}

fn Outcome.steps(self) -> [Step] { @app.playback.player.history.steps }

fn Outcome.keys(self) -> List<Text> {
  @app.playback.player.sequence.inputs.filter_map(input => if input is :press(key) {
    some(key.written())
  } else {
    none
  })
}

fn Outcome.warns(self) -> Bool { @screen.contains("Something wasn't recorded") }

fn Outcome.runs_of(self, word: Str) -> Size {
  pressed = keys.parse(word)
  @steps().count(step => step.event is :fired(binding) and binding.keys == pressed)
}

// Whether the steps are those that a file with these lines gives.
fn Outcome.plays_as(self, lines: Str) -> Bool {
  @steps() == app_of(@app.editor, lines).playback.player.history.steps
}

test "Ctrl-L draws the screen again, but it and Ctrl-Z are keys while typing" {
  typed = after_sending("", [(1s, "\x0c"), (1s, "t\x0c\x1a")])
  expect Stdout.out.utf8_lossy().count("Who Took That Keystroke") == 2
  expect typed.keys() == ["<C-l>", "<C-z>"]
}

test "the screen follows the terminal's size" {
  Terminal.after(1s, 60, 20)
  Signals.after(1s, :winch)
  lines = after_sending("", []).screen.trim_end().lines()
  expect lines.size == 20 and lines.map(line => tui.display_width(line)).max() == 60
}

test "unless keys go to the editor, the rest of an arrow may come late" {
  expect after_sending("", [(1s, "\x1b[1"), (300ms, "C")]).app.page is :keys
}

test "an Alt key and a quick digit don't take the keys that are typed after them" {
  var pieces: List<(Duration, Text)> = [(1s, "\x1b{each("]", "P", "[", "O")}"), (30ms, "1")]
  for _ in 0..10 { pieces.append([(200ms, "g"), (200ms, "c")]) }

  typed = after_typing("bind normal <A-]> run next;bind normal gc run commit", pieces)
  expect typed.runs_of("gc") == 10 and typed.keys().size == 20 and typed.warns()
}

test "Alt-] and a slower digit are both recorded" {
  typed = after_typing("bind normal <A-]> run next", [(1s, "\x1b]"), (200ms, "1")])
  expect typed.keys() == ["<A-]>", "1"] and typed.runs_of("<A-]>") == 1 and not typed.warns()
}

test "a key of several bytes is one key, and a paste is none" {
  sent: List<Text> = ["\x1b[A", "\x1b[1;5C", "\x1bOP", "\x1bk", "é", "\x1b[200~abc\x1b[201~", "z"]
  typed = after_typing("", sent.map(bytes => (200ms, bytes)))
  expect typed.keys() == ["<Up>", "<C-Right>", "<F1>", "<A-k>", "é", "z"] and not typed.warns()
}

// Most of these can begin or continue one of a terminal's longer messages.
table Stroke | bytes: Str | name: Str {
  letter     | "z"        | "z"
  accented   | "é"        | "é"
  two        | "2"        | "2"
  zero       | "0"        | "0"
  tilde      | "~"        | "~"
  bracket    | "["        | "["
  capital_i  | "I"        | "I"
  up         | "\x1b[A"   | "<Up>"
  escape     | "\x1b"     | "<Esc>"
  alt_open   | "\x1b["    | "<A-[>"
  alt_close  | "\x1b]"    | "<A-]>"
  alt_o      | "\x1bO"    | "<A-O>"
  alt_p      | "\x1bP"    | "<A-P>"
  alt_low    | "\x1b_"    | "<A-_>"
}

type Quick = Int where 0 <= it < 50
type Unhurried = Int where 100 <= it <= 700

test "unhurried keys are all recorded, and quick ones before them are recorded or warned of" (
  quick: List<(Quick, Stroke)>,
  unhurried: List<(Unhurried, Stroke)>,
) {
  // Five quick strokes could spell the start of a paste, and nothing could tell them from one.
  (early, late) = (quick.first_items(4), unhurried.first_items(6))
  typed = after_typing(
    "",
    early.map(((ms, stroke)) => (ms * 1ms, "{stroke.bytes}"))
      + late.map(((ms, stroke)) => (ms * 1ms, "{stroke.bytes}")),
  )

  recorded = typed.keys()
  expect recorded.last_items(late.size) == late.map(((_, stroke)) => "{stroke.name}")
  if early.is_empty() {
    expect recorded.size == late.size and not typed.warns()
  } else {
    expect recorded.size > late.size or typed.warns()
  }
}

test "two quick keys are never lost without a warning, and never take the next" {
  first = each(Stroke.all.filter(stroke => stroke.bytes.starts_with("\x1b")))
  second = each("1", "I", "M", "z", "[", "\x1b")
  typed = after_typing("", [(1s, first.bytes), (45ms, second), (100ms, "g")])
  expect typed.keys().last() == "g" and (typed.keys().size > 1 or typed.warns())
}

test "unhurried keys that spell the start of a paste are still keys" {
  typed = after_typing("", "\x1b[200~gc".char_list().map(char => (100ms, "{char}")))
  expect typed.keys().join("") == "<Esc>[200~gc" and not typed.warns()
}

test "a paste is ignored however slowly its text comes" {
  typed = after_typing("", [(1s, "\x1b[200~a\x1b"), (2s, "b\x1b[20"), (2s, "1~"), (100ms, "z")])
  expect typed.keys() == ["z"] and not typed.warns()
}

test "whatever else makes no key is warned of" {
  // These are a with Super, the keypad's centre key, a change of focus and a C1 control.
  typed = after_typing("", [(1s, each("\x1b[97;9u", "\x1b[E", "\x1b[I", "\u{85}")), (100ms, "z")])
  expect typed.keys() == ["z"] and typed.warns()
}

test "the warning counts what was left out, for as long as that sequence is shown" {
  (pressed, is_shown) = each(("", true), ("1\x1b[C", true), ("\x1b", false), ("t", false))
  typed = after_typing("", [(1s, "\x1b]1"), (1s, "\x1b[E\x14"), (1s, "\x1b[E{pressed}")])
  expect typed.warns() == is_shown and typed.screen.contains("(2 times)") == is_shown
}

test "the limit on quick bytes holds from the t itself" {
  typed = after_sending("", [(1s, "t\x1b]1"), (100ms, "g")])
  expect typed.keys() == ["g"] and typed.warns()
}

test "Ctrl-T and Ctrl-C work straight after bytes that make no key" {
  typed = after_typing("", [(1s, "\x1b]1"), (10ms, each("\x14z", "\x03")), (1s, "z")])
  expect typed.keys().is_empty()
}

const escapes = "bind normal j<Esc> run a;bind normal <Esc>k run b"

test "an Esc that's typed just before the timeout is in time" {
  typed = after_typing(escapes, [(1s, "j"), (470ms, "\x1b")])
  expect typed.runs_of("j<Esc>") == 1 and typed.screen.contains("470ms   j<Esc> → core")
  expect typed.plays_as("press j;wait 470ms;press <Esc>;wait 2000ms")
}

test "the timeout counts from when an Esc was pressed" {
  before = after_typing(escapes, [(1s, "\x1b"), (530ms, "k")])
  expect before.runs_of("<Esc>k") == 0 and before.screen.contains("530ms   k → text")
  expect before.plays_as("press <Esc>;wait 530ms;press k;wait 2000ms")
}

test "an Esc that's typed just after the timeout is held in its turn" {
  typed = after_typing(escapes, [(1s, "j"), (530ms, "\x1b")])
  for step in ["500ms   j → text", "530ms press <Esc>", "530ms   hold", "1030ms   <Esc> → text"] {
    expect typed.screen.contains(step)
  }
}

type NearTimeout = Int where 440 <= it <= 560

test "unhurried keys play as a file with the same timing does, whichever keys they are" (
  moves: List<(Unhurried, NearTimeout?, Stroke)>,
) {
  // Every key is held, and runs a command with the next one if that's in time.
  strokes = moves.first_items(5).map(((ms, near, stroke)) => (near else ms, stroke))
  names = Set.of(strokes.map(((_, stroke)) => stroke.name)).keys()
  bindings = names.flat_map(first => names.map(second => "bind normal {first}{second} run both"))
  typed =
    after_typing(bindings.join(";"), strokes.map(((ms, stroke)) => (ms * 1ms, "{stroke.bytes}")))

  var lines = List<Text>()
  for index, (ms, stroke) in strokes {
    if index > 0 { lines.push("wait {ms}ms") }
    lines.push("press {stroke.name}")
  }

  expect typed.plays_as((lines + ["wait 2000ms"]).join(";"))
}

test "each of a run of quick Escs has its own time, and so does the key that ends it" {
  (bytes, name) = each(("\x1b", "<Esc>"), ("\x1b]", "<A-]>"))
  typed = after_typing("", [(1s, "z"), (1s, "\x1b"), (30ms, "\x1b"), (30ms, "\x1b"), (30ms, bytes)])
  expect typed.plays_as("press z;wait 1000ms;{"press <Esc>;wait 30ms;".repeat(3)}press {name}")
}

test "a key whose bytes come apart has the time of the first" {
  typed = after_typing("", [(1s, "z"), (1s, "\x1b[200~a"), (1s, "\x1b[201~\x1b["), (40ms, "Az")])
  expect typed.plays_as("press z;wait 2000ms;press <Up>;wait 40ms;press z")
}

test "a held Esc is shown to time out as soon as it does" {
  Signals.after(2510ms, :term)
  expect after_typing(escapes, [(1s, "\x1b")]).screen.contains("500ms   <Esc> → text")
}
