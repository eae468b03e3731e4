import ./editor { Editor }
import ./helpers {
  Rule, Word, app_of, editor_from_file, editor_of, editor_with, file_of, modal_editor,
  sample_editor, vim_with,
}
import ./keys
import ./screens {
  Screen, down, end, escape, left, render, right, screen_after, to_keys, to_plugins, to_report, up,
  wide,
}
import ./sequence
import ./source

test "the screen lists the layers in order, and the steps with their times" {
  app = app_of(sample_editor(), "press g;wait 20ms;press c")
  screen = screen_after(app, "", wide)
  expect screen.shows("1 mine > 2 theirs > 3 core")
  expect screen.shows("0ms hold") and screen.shows("20ms gc → mine")
}

test "each step shows the mode and the keys that are waiting" {
  app = app_of(sample_editor(), "press gi")
  expect screen_after(app, down.repeat(2), wide).shows("Waiting g ")
  expect screen_after(app, down.repeat(3), wide).shows("Waiting gi ")
  expect screen_after(app, down.repeat(4), wide).shows("Mode normal")
  expect screen_after(app, end, wide).shows("Mode insert")
  expect screen_after(app, end, wide).shows("Waiting nothing")
}

test "a remapping shows the keys that it feeds back in" {
  app = app_of(sample_editor(), "press x")
  screen = screen_after(app, down.repeat(2), wide)
  expect screen.shows("x → theirs ↻ gcc") and screen.shows("Waiting gcc")
}

test "a timeout and a stop are explained beside the list" {
  timed_out = app_of(sample_editor(), "press g;wait 900ms")
  expect screen_after(timed_out, down.repeat(3), wide).shows("No key came for 500ms")

  stopped = app_of(sample_editor(), "press a")
  expect screen_after(stopped, end, wide).shows("2. mine b feeds a")
}

test "the keys so far are drawn above who took them" {
  app = app_of(sample_editor(), "press xg")
  expect screen_after(app, end, wide).shows("│x ↻ gc ↻ c g │ │theirs mine text waiting │")
  expect screen_after(app, down.repeat(2), wide).shows("│x gcc │ │theirs waiting │")
}

test "when they don't all fit, the latest keys are drawn" {
  app = app_of(sample_editor(), "press {"z".repeat(200)}yg")
  expect screen_after(app, end, wide).shows("z z y g")
}

test "the Keys page says where each key came from and who has it" {
  app = app_of(sample_editor(), "press xa;wait 7ms;press g")
  screen = screen_after(app, to_keys, wide)
  expect screen.shows("0ms x typed theirs x feeds gcc")
  expect screen.shows("0ms c ↻ theirs mine gc runs commit │ │ 0ms c ↻ theirs text")
  expect screen.shows("0ms a ↻ mine theirs a stopped")
  expect screen.shows("7ms g typed still waiting")
}

test "sent keys have their own mark in the steps, above who took them and on the Keys page" {
  app = app_of(vim_with("n send nzz, x send qb", base: "q feed a"), "press nx")
  expect screen_after(app, "").rows_with("→") == [
    "0ms n → vimrc ⇒ nzz",
    "0ms n → editor",
    "0ms zz → editor",
    "0ms x → vimrc ⇒ qb",
    "0ms q → editor ↻ a",
    "0ms a → text",
    "0ms b → text",
  ]

  expect screen_after(app, end, wide).shows("│n ⇒ n ⇒ zz x ⇒ q ↻ a ⇒ b │")
  keys_page = screen_after(app, to_keys, wide)
  expect keys_page.shows("n typed vimrc n sends nzz │ │ 0ms n ⇒ vimrc editor n runs")
  expect keys_page.shows("a ↻ editor text")
}

test "Enter on a key goes to the step that took it" {
  app = app_of(sample_editor(), "press xg")
  expect screen_after(app, to_keys + down + "\r", wide).shows("mine takes gc and runs commit")
  expect screen_after(app, to_keys + end + "\r", wide).shows("g is held")
}

test "the report lists a hidden binding, with a sequence that shows it" {
  app = app_of(sample_editor())
  screen = screen_after(app, to_report, wide)
  expect screen.shows("1 hidden, 2 runaway, 1 diverted, 0 delayed")
  expect screen.shows("normal theirs gcc hidden by mine gc")
  expect screen.shows("To see it: start normal, press gcc, wait 500ms")
}

test "Enter steps through the demonstration, and Esc goes back to the file" {
  app = app_of(sample_editor(), "press z")
  screen = screen_after(app, to_report + "\r", wide)
  expect screen.shows("mine takes gc and runs commit") and not screen.shows("press z")
  expect screen.shows("theirs gcc by mine gc")
  expect screen_after(app, to_report + "\r\x1b", wide).shows("press z")
}

// Two bindings are hidden, for different reasons, one runs away and one is delayed.
fn clashing_editor() -> Editor {
  lines = "plugin core;bind insert j run down;bind normal dd run cut;"
    + "plugin theirs;bind normal dd run drop;bind normal xy run swap;"
    + "plugin mine;bind insert jk run leave;bind normal x feed {"z".repeat(1001)}"
  editor_of(lines, timeout_ms: 70)
}

test "each row of the report has its own reason and demonstration" {
  app = app_of(clashing_editor())
  (row, reason, shown) = each(
    (0, "since a higher layer takes x first.", "mine takes x and feeds nothing."),
    (1, "since a higher layer binds the same keys.", "theirs takes dd and runs drop."),
    (2, "with no other plugin in the chain.", "Stopped: one key led to more than 1,000."),
    (3, "It waits up to 70ms,", "core takes j and runs down."),
  )

  expect screen_after(app, to_report, wide).shows("2 hidden, 1 runaway, 0 diverted, 1 delayed")
  expect screen_after(app, to_report, wide).shows("insert core j delayed by mine jk")
  expect screen_after(app, to_report + down.repeat(row), wide).shows(reason)
  expect screen_after(app, to_report + down.repeat(row) + "\r", wide).shows(shown)
}

test "a demonstration is played with just the plugins that are on" {
  app = app_of(clashing_editor())
  expect screen_after(app, to_report + "1", wide)
    .shows("1 hidden, 0 runaway, 0 diverted, 0 delayed")
  expect screen_after(app, to_report + end + "1\r", wide).shows("theirs takes dd and runs drop.")
}

test "switching a plugin goes back to the report's first row" {
  both = "bind normal a run one;bind normal b run two"
  app = app_of(editor_of("plugin mine;{both};plugin core;{both}"))
  expect screen_after(app, to_report + down, wide).shows("press b,")
  expect screen_after(app, to_report + down + "2", wide).shows("press a,")
}

test "with the other plugin off, the shortcut works and leaves the report" {
  app = app_of(sample_editor(), "press gcc")
  switch_off = each("1", "{to_plugins} {left.repeat(3)}")
  screen = screen_after(app, end + switch_off, wide)
  expect screen.shows("1 mine (off)") and screen.shows("theirs takes gcc and runs comment")
  expect screen_after(app, switch_off + to_report, wide).shows("0 hidden")
}

test "switching a plugin off and on again changes nothing" {
  app = app_of(sample_editor(), "press gcc")
  expect screen_after(app, end + "11", wide) == screen_after(app, end, wide)
}

test "several plugins can be off at once, and each comes back alone" {
  app = app_of(sample_editor(), "press gcc")
  expect screen_after(app, end + "12", wide).shows("│g c c │ │text text text │")
  expect screen_after(app, end + "121", wide).shows("│gc c │ │mine text │")
  expect screen_after(app, end + "122", wide).shows("│gcc │ │theirs │")

  for_core = app_of(sample_editor(), "press gg")
  expect screen_after(for_core, end + "12", wide).shows("│gg │ │core │")
  expect screen_after(for_core, end + "123", wide).shows("│g g │ │text text │")
}

test "a plugin that's off isn't blamed or named as a contender" {
  app = app_of(sample_editor(), "press gc")
  screen = screen_after(app, "1" + end, wide)
  expect screen.shows("Still possible") and screen.shows("theirs gcc runs comment")
  expect not screen.shows("Hidden")
}

test "each digit, and each row of the Plugins page, switches its own plugin" {
  layer = each(0..9)
  loaded = editor_from_file("layers p0 p1 p2 p3 p4 p5 p6 p7 p8;modes normal;timeout 9ms")
  typed = each("{layer + 1}{to_plugins}", "{to_plugins}{down.repeat(layer)} ")
  screen = screen_after(app_of(loaded), typed, wide)
  expect screen.shows("p{layer} (off)") and screen.text.count("(off)") == 1
  expect screen.shows("[ ] p{layer}") and screen.text.count("[x]") == 8
}

test "the end of a long report, list of keys or chain can be reached" {
  var lines = "plugin mine;bind normal g run steal;plugin core"
  for number in 100..200 {
    lines.add(";bind normal g{number} run a;bind normal z{number} feed z{100 + (number + 1) % 100}")
  }

  app = app_of(editor_of(lines), "press z100<Esc>")
  expect screen_after(app, to_report + end, wide).shows("core z199 runaway by core z199")
  expect screen_after(app, to_keys + end, wide).shows("<Esc> typed text")
  expect screen_after(app, end + up + up + "\t" + end, wide).shows("101. core z100 feeds z101")
}

test "switching a plugin keeps the place in the sequence" {
  app = app_of(sample_editor(), "press gcz")
  expect screen_after(app, down.repeat(4) + "1", wide).shows("gc is held")
}

// Types each group of keys, and then lets that much time pass. Returns the last screen.
fn type_timed(edit app: App, groups: [(Str, Duration)], size: (Int, Int)) -> Screen {
  var session = ui.Session.new(size)
  for (typed, pause) in groups {
    session.send_keys(typed)
    _ = render(edit session, edit app)
    session.advance(pause)
    _ = render(edit session, edit app)
  }

  render(edit session, edit app)
}

// Does that in the sample editor, whose loaded sequence is one z.
fn typed_in_sample(groups: [(Str, Duration)], timeout_ms: Int = 500) -> Screen {
  var app = app_of(sample_editor(timeout_ms), "press z")
  type_timed(edit app, groups, wide)
}

test "typed keys go to the editor with their timing, and not to the shortcuts" {
  screen = typed_in_sample([("t", 5s), ("g", 120ms), ("cq1\x1b[1;5D", 0ms)])
  expect screen.shows("│gc q 1 <C-Left> │ │mine text text text │")
  expect screen.shows("│ 0ms press g") and screen.shows("120ms gc → mine")
}

test "a typed key that's held times out by itself" {
  expect typed_in_sample([("tg", 499ms)]).shows("Waiting g ")
  expect typed_in_sample([("tg", 500ms)]).shows("500ms g → text")
}

test "every page goes by the timeout in the files" {
  (timeout, replayed) = (each(70, 2300), each("", "11", "t\x14" + escape))
  app = app_of(sample_editor(timeout), "press g;wait 9000ms")
  expect screen_after(app, replayed + down.repeat(2), wide).shows("until {timeout}ms.")
  screen = screen_after(app, replayed + down.repeat(3), wide)
  expect screen.shows("No key came for {timeout}ms") and screen.shows("{timeout}ms g → text")
  expect screen_after(app_of(sample_editor(timeout)), replayed + to_report, wide)
    .shows("gcc, wait {timeout}ms")
}

test "typing goes by the timeout in the files" {
  timeout = each(70, 2300)
  expect typed_in_sample([("tg", (timeout - 1) * 1ms)], timeout).shows("Waiting g ")
  expect typed_in_sample([("tg", timeout * 1ms)], timeout).shows("{timeout}ms g → text")
}

test "each typed key starts the timeout again" {
  expect typed_in_sample([("1tg", 499ms), ("c", 499ms)]).shows("Waiting gc ")
  expect typed_in_sample([("1tg", 499ms), ("c", 500ms)]).shows("999ms c → text")
}

test "typing again starts a new sequence, at 0ms and in the first mode" {
  screen = typed_in_sample([("ti\x14", 5s), ("tgc", 0ms)])
  expect screen.shows("│gc │ │mine │") and screen.shows("│0ms press g")
}

test "typed keys keep their modifiers, and a paste is ignored" {
  app = app_of(sample_editor())
  screen = screen_after(app, "t\x1b[1;3D\x1b[1;2D\x17\x1b[200~gc\x1b[201~z", wide)
  expect screen.shows("│<A-Left> <S-Left> <C-w> z │")
}

test "typing is timed in whole milliseconds, so the times that are shown agree with the timeout" {
  screen = typed_in_sample([("tz", 900us), ("g", 499_200us), ("c", 0ms)])
  expect screen.shows("│z g c │ │text text text │") and screen.shows("500ms press c")
}

test "Ctrl-T stops the typing, and keeps what was typed to step through" {
  app = app_of(sample_editor(), "press z")
  expect screen_after(app, "tgcc\x14" + "1", wide).shows("theirs takes gcc")
  expect screen_after(app, "tgcc\x14\x1b", wide).shows("press z")
}

test "the pause before Ctrl-T counts when a plugin is switched afterwards" {
  screen = typed_in_sample([("tgc", 2s), ("\x14" + "1", 0ms)])
  expect screen.shows("500ms timeout") and screen.shows("Waiting nothing")
}

type Tenths = Int where 0 <= it <= 7

test "what's typed plays as a file with the same timing would, whichever plugins are then on" (
  moves: List<(helpers.Letter, Tenths)>,
  switched_before: helpers.Plugin,
  switched_after: helpers.Plugin,
) {
  // Which keys are held depends on each of these plugins.
  loaded = editor_of(
    "plugin mine;bind normal a run one;bind normal bb run two;"
      + "plugin theirs;bind normal ab run three;bind normal c feed a;"
      + "plugin core;bind normal abc run four;bind normal ca run five"
  )

  typed = moves.first_items(4)
  (before, after) = ("{Int(switched_before) + 1}", "{Int(switched_after) + 1}")

  var groups: List<(Str, Duration)> = [(before, 0ms), ("t", 1s)]
  for (letter, pause) in typed { groups.push((letter.name, pause * 100ms)) }
  groups.append([("\x14", 1s), (after, 0ms)])
  var from_keyboard = app_of(loaded)
  _ = type_timed(edit from_keyboard, groups, (10, 4))  // A small screen is quick to draw.

  lines = typed.map(((letter, pause)) => "press {letter.name};wait {pause * 100}ms")
  var from_file = app_of(loaded, lines.join(";"))
  for plugin in [switched_before, switched_after] { from_file.toggle_layer(Int(plugin)) }

  expect from_keyboard.player.history.steps == from_file.player.history.steps
  expect from_keyboard.fates == from_file.fates
}

test "the start says what to do next" {
  expect screen_after(app_of(sample_editor()), "", wide).shows("Press t to type some")
  expect screen_after(app_of(sample_editor(), "press z"), "", wide).shows("Press ↓ to take a step")
}

test "no keys or clicks at any size make the screen panic" (
  columns: u8,
  rows: u8,
  choices: List<u8>,
) {
  var app = app_of(sample_editor(), "press xag;wait 900ms;press ig")
  var session = ui.Session.new((Int(columns), Int(rows)))
  _ = render(edit session, edit app)
  for choice in choices.first_items(30) {
    events = session.active_events()
    session.send_event(events[choice % events.size])
    _ = render(edit session, edit app)
  }
}

test "every page says that the sixth of eight plugins is off" {
  loaded = editor_from_file(
    "layers vim-surround vim-commentary vim-fugitive telescope which-key git-hunks quick-comment"
      + " editor;modes normal;timeout 500ms;plugin git-hunks;bind normal gc run git.commit;"
      + "plugin quick-comment;bind normal gcc run comment.line"
  )

  app = app_of(loaded)
  page = right.repeat(each(0..4))
  expect screen_after(app, "6" + page).text.contains("1 plugin off: git-hunks")
  expect screen_after(app, "66" + page) == screen_after(app, page)
    and not screen_after(app, page).text.contains(" off")

  report = screen_after(app, "6" + to_report)
  expect report.text.contains("Among the plugins that are on, none")
    and not report.text.contains("gcc")
  expect screen_after(app, "66" + to_report).text.contains("quick-comment gcc")
}

test "every page counts five long-named plugins that are off, and so does typing" {
  names = "abcdefghijkl".char_list().map(letter => "{letter}".repeat(25))
  app = app_of(editor_from_file("layers {names.join(" ")};modes normal;timeout 500ms"))
  switch_off = to_plugins + end + " {up}".repeat(5)
  screen = screen_after(app, switch_off + each("", left, left + left, left.repeat(3), "t", "tz"))
  expect screen.text.contains("5 plugins off: {names[7]}, {names[8]}, jjj")
    and screen.text.contains("j…")
}

test "with every plugin on, an empty report speaks for them all" {
  app = app_of(editor_from_file("layers a b;modes normal;timeout 500ms"))
  expect screen_after(app, to_report).text
    .contains("No plugin gets in the way of another's bindings.")
}

type NameSize = Int where 1 <= it <= 40
type ScreenWidth = Int where 6 <= it <= 100
type ScreenHeight = Int where 1 <= it <= 24

test "whatever is pressed, at any size, no page is shown without the count of plugins that are off" (
  name_size: NameSize,
  size: (ScreenWidth, ScreenHeight),
  switched: List<u8>,
  choices: List<u8>,
) {
  names = "abcdefghijkl".char_list().map(letter => "{letter}".repeat(name_size))
  binds = names.map(name => "plugin {name};bind normal x run cut").join(";")
  loaded = editor_from_file("layers {names.join(" ")};modes normal;timeout 500ms;{binds}")
  var app = app_of(loaded, "press x")
  for layer in switched.first_items(12) { app.toggle_layer(layer % names.size) }

  var session = ui.Session.new((size.0, size.1))
  for choice in choices.first_items(8) + [0] {
    screen = render(edit session, edit app)
    count = app.layers_off.size
    signs = ["{count} off", "{count.with_noun("plugin", "plugins")} off"]
    has_sign = screen.text.lines().any(line => signs.any(sign => line.trim().starts_with(sign)))
    if count == 0 { expect not screen.text.contains(" off") }
    if count > 0 and screen.text.contains("╭") { expect has_sign }

    events = session.active_events()
    session.send_event(events[choice % events.size])
  }
}

const treesitter = "layers nvim-treesitter-textobjects nvim-treesitter-refactor;"
  + "modes normal operator-pending operator-visual;timeout 500ms;"
  + "plugin nvim-treesitter-textobjects;"
  + "bind operator-pending <Space><C-w> run select;bind operator-visual <Space><C-w> run select;"
  + "plugin nvim-treesitter-refactor;"
  + "bind operator-pending <Space><C-w>h run left;bind operator-visual <Space><C-w>h run left;"
  + "bind operator-pending <Space><C-w>l run right;bind normal <C-S-PageDown> run refactor.next"

test "the report keeps modes and keys whole, and shortens long plugins' names" {
  screen = screen_after(app_of(editor_from_file(treesitter)), to_report)
  rows = screen.rows_with("hidden by").map(row => row.words().map(word => "{word}"))
  expect rows.map(row => "{row[0]} {row[2]} {row[6]}") == [
    "operator-pending <Space><C-w>h <Space><C-w>",
    "operator-pending <Space><C-w>l <Space><C-w>",
    "operator-visual <Space><C-w>h <Space><C-w>",
  ]

  expect rows.all(row => [row[1], row[5]].all(name => {
    name.starts_with("nvim-tr") and name.ends_with("…")
  }))
}

test "the Keys page and the steps show a long key whole" {
  app = app_of(editor_from_file(treesitter), "press <C-S-PageDown>")
  expect screen_after(app, to_keys).rows_with("typed")
    == ["0ms <C-S-PageDown> typed nvim-treesitter-r… <C-S-PageDown> runs refactor.next"]

  feeding = app_of(editor_from_file("{treesitter};bind normal x feed <C-S-PageDown>"), "press x")
  expect screen_after(feeding, "").rows_with("→")
    == ["0ms x → nvim-tree… ↻ <C-S-PageDown>", "0ms <C-S-PageDown> → nvim-treesitt…"]
}

// `whole` is the row with nothing cut or padded. A word that begins with P or Q is a plugin's name,
// and a last word that begins with F is what a binding feeds or runs.
fn check_row(row: Str, whole: Str, room: Int) {
  (shown, words) = (row.words().list(), whole.words().list())
  expect shown.size == words.size

  (excess, last) = (whole.char_count() - room, words[words.size - 1])
  spare_in_names = words.sum(word => if word[0] is 'P' | 'Q' { max(word.size - 8, 0) } else { 0 })
  spare_in_action = if last[0] == 'F' { last.size - 1 } else { 0 }

  for i, word in words {
    is_whole = shown[i] == word
    expect is_whole or (shown[i].strip_suffix("…") is some(start) and word.starts_with(start))
    match word[0] {
      'P' | 'Q' => {
        expect is_whole or (excess > 0 and shown[i].char_count() >= 8)
        if excess >= spare_in_names { expect shown[i].char_count() <= 8 }
      }
      'F' if i == words.size - 1 => expect is_whole or excess > spare_in_names
      else => expect is_whole or excess > spare_in_names + spare_in_action
    }
  }
}

type WordSize = Int where 1 <= it <= 30
type WideScreen = Int where 80 <= it <= 130

test "a row is cut only if it's too long, first in plugins' names, and last in keys and modes" (
  names: (WordSize, WordSize),
  sizes: (WordSize, WordSize, WordSize, WordSize),
  columns: WideScreen,
) {
  (upper, lower) = ("P".repeat(names.0), "Q".repeat(names.1))
  (mode, short, fed) = ("m".repeat(sizes.0), "k".repeat(sizes.1), "F".repeat(sizes.2))
  long = short + "j".repeat(sizes.3)
  loaded = editor_from_file(
    "layers {upper} {lower};modes normal {mode};timeout 500ms;"
      + "plugin {upper};bind {mode} {short} run a;bind normal {short} feed {fed};"
      + "plugin {lower};bind {mode} {long} run b;bind normal {fed} run FFFFFFFFFF"
  )

  app = app_of(loaded, "press {short}")

  // A panel's border and a list's scroll bar take three columns.
  report = screen_after(app, to_report, (columns, 24))
  whole = "{mode} {lower} {long} hidden by {upper} {short}"
  check_row(report.rows_with("hidden by")[0], whole, columns - 3)

  feeding = screen_after(app, to_keys, (columns, 8)).rows_with("typed")[0]
  check_row(feeding, "0ms k typed {upper} {short} feeds {fed}", columns - 3)
  running = screen_after(app, to_keys + end, (columns, 8)).rows_with("↻")[0]
  check_row(running, "0ms F ↻ {upper} {lower} {fed} runs FFFFFFFFFF", columns - 3)

  steps = screen_after(app, end, (columns / 2 * 2, 12))
  check_row(steps.rows_with("→")[0], "0ms   {short} → {upper} ↻ {fed}", columns / 2 - 3)
}

test "the details of two long remappings leave the report's rows in view" {
  loaded = editor_from_file(
    "layers a b;modes normal;timeout 500ms;plugin a;bind normal x feed {"p".repeat(900)};"
      + "plugin b;bind normal x feed {"q".repeat(900)};bind normal xy run command"
  )

  app = app_of(loaded)
  screen = screen_after(app, to_report)
  expect screen.rows_with("hidden by") == ["normal b x hidden by a x", "normal b xy hidden by a x"]
  expect screen.text.contains("q…") and screen.text.contains("test.keys:7")
  expect screen.text.contains("p…") and screen.text.contains("test.keys:5")
  expect screen.text.contains("To see it: start normal, press x, wait 500ms")
}

type Length = tiny | modest | long | huge

table size_of(length: Length) -> Size {
  :tiny   => 1
  :modest => 25
  :long   => 140
  :huge   => 1000
}

type FindingCount = Int where 1 <= it <= 7

test "at 80x24 the report shows five rows, both places and the demonstration, whatever is long" (
  count: FindingCount,
  lengths: (Length, Length, Length, Length),
  is_hidden: Bool,
  switched: Bool,
) {
  (name, folder, own, fed) = lengths
  (upper, lower) = ("P".repeat(size_of(name)), "Q".repeat(size_of(name)))
  (word, feed) = ("k".repeat(size_of(own)), "feed {"z".repeat(size_of(fed))}")
  (upper_end, lower_end) = if is_hidden { ("", "j") } else { ("j", "") }
  var text = "layers {upper} {lower} spare;modes normal;timeout 500ms"
  for number in 0..count {
    text.add(";plugin {upper};bind normal {number}{word}{upper_end} {feed}")
    text.add(";plugin {lower};bind normal {number}{word}{lower_end} {feed}")
  }

  loaded = editor_from_file(text, name: "{"d".repeat(size_of(folder))}/a.keys")
  typed = if switched { "3" } else { "" }
  screen = screen_after(app_of(loaded), typed + to_report)
  expect screen.rows_with(" by ").size >= min(count, 5)

  unwrapped = screen.unwrapped()
  expect unwrapped.contains("/a.keys:5") and unwrapped.contains("/a.keys:7")
  expect unwrapped.contains("Toseeit:startnormal,press0k") and unwrapped.contains(",wait500ms")
}

test "the report's details are whole if there's room for them" {
  fed = "p".repeat(900)
  loaded = editor_from_file(
    "layers a b;modes normal;timeout 500ms;plugin a;bind normal x feed {fed};"
      + "plugin b;bind normal x run command"
  )

  app = app_of(loaded)
  screen = screen_after(app, to_report, (80, 40))
  expect screen.unwrapped().contains("feeds{fed}test.keys:5")
}

test "the report keeps five rows as the details grow a line at a time" {
  fed = "p".repeat(78 * each(1..14))
  hidden = List.filled_by(6, i => "bind normal x{i} run command").join(";")
  loaded = editor_from_file(
    "layers a b c;modes normal;timeout 500ms;plugin a;bind normal x feed {fed};plugin b;{hidden}"
  )

  app = app_of(loaded)
  screen = screen_after(app, each("", "3") + to_report)
  expect screen.rows_with("hidden by").size >= 5 and screen.text.contains("press x0, wait 500ms")
}

test "a runaway row gives both places and the trial, and Enter goes to the stop" {
  app = app_of(vim_with("x send qb", surround: "a feed a", base: "q feed a"))
  screen = screen_after(app, to_report)
  expect screen.shows("normal vimrc x runaway by surround a")
  expect screen.shows(
    "│It runs away and is stopped, with another plugin's remapping in the chain. │"
      + " │ vimrc x sends qb vimrc.keys:2 │ │ surround a feeds a surround.keys:2 │"
      + " │To see it: start normal, press x, wait 500ms │"
  )
  expect screen_after(app, to_report + down).text.count("surround.keys:2") == 1

  stop = screen_after(app, to_report + "\r")
  expect stop.shows("Step 5 of 5") and stop.shows("Stopped: this would go on for ever.")
}

test "a diverted row names the binding that lost, and Enter goes to the step that diverted it" {
  app = app_of(vim_with("Qq, n, m feed n, S feed ys", surround: "ys, Q feed n", base: "y"))
  screen = screen_after(app, to_report + down)
  expect screen.shows("1 hidden, 0 runaway, 1 diverted, 2 delayed")
  expect screen.shows("normal surround Q diverted by vimrc n")
  expect screen.shows(
    "│ surround Q feeds n surround.keys:3 │ │ vimrc n runs command vimrc.keys:3 │"
      + " │ Lost out: editor n runs command editor.keys:2 │"
      + " │To see it: start normal, press Q, wait 500ms │"
  )

  step = screen_after(app, to_report + down + "\r")
  expect step.shows("500ms n → vimrc") and step.shows("vimrc takes n and runs command.")
}

const demo_files: [(Str, Str)] = embed "../demo/"

test "the demo's report has every kind of row, and none with git-hunks off" {
  files = demo_files
    .filter(((name, _)) => name.ends_with(".keys"))
    .map(((name, text)) => source.File { name, text })
  app = app_of(editor.load(files))
  expect screen_after(app, to_report).shows("3 hidden, 2 runaway, 1 diverted, 1 delayed")
  expect screen_after(app, to_report).rows_with(" by ")[3..6] == [
    "normal git-hunks <C-n> runaway by quick-comment ]c",
    "normal quick-comment ]c runaway by git-hunks <C-n>",
    "normal quick-comment <Space>/ diverted by git-hunks gc",
  ]

  expect screen_after(app, to_report + down.repeat(5))
    .shows("Lost out: quick-comment gcc runs comment.line")
  step = screen_after(app, to_report + down.repeat(5) + "\r")
  expect step.shows("gc → git-hunks") and step.shows("git-hunks takes gc")
  expect screen_after(app, to_report + "1").shows("0 hidden, 0 runaway, 0 diverted, 0 delayed")
}

test "a hidden binding of the base names the remapping whose trial runs it" {
  screen = screen_after(app_of(vim_with("n send nzz, ; send :, : send ;")), to_report + down)
  expect screen.shows("3 hidden, 0 runaway, 0 diverted, 0 delayed")
  expect screen.shows(
    "│It can't be typed in normal mode, since a higher layer binds the same keys. │"
      + " │ editor ; runs command editor.keys:4 │ │ vimrc ; sends : vimrc.keys:3 │"
      + " │ Run by: vimrc : sends ; vimrc.keys:4 │"
  )

  cured = screen_after(app_of(vim_with("Y send y$", surround: "y")), to_report)
  expect cured.shows("It can't be typed in normal mode, since a higher layer takes y first.")
  expect cured.shows("Run by: vimrc Y sends y$") and not cured.shows("never")
}

test "a hidden binding can never run, unless it's the base's and a send is on" {
  (typed, verdict, shown) = each(
    ("", "It can never run in normal mode, since", "press a,"),
    (down, "It can't be typed in normal mode, since", "press n,"),
    ("2", "It can never run in normal mode, since", "press n,"),
  )

  app = app_of(vim_with("n, a", surround: "a{each(", x", "")} send zz"))
  screen = screen_after(app, to_report + typed)
  expect screen.shows(verdict) and screen.shows(shown) and not screen.shows("Run by")
}

test "at 80x24 a trial's details leave five rows, and keep every place, whatever is long" (
  lengths: (Length, Length, Length),
  switched: Bool,
) {
  (name, folder, command) = lengths
  (upper, lower) = ("P".repeat(size_of(name)), "Q".repeat(size_of(name)))
  (word, run) = ("k".repeat(90), "run {"F".repeat(size_of(command))}")
  text = "layers {upper} spare {lower};modes normal;timeout 500ms;"
    + "plugin {upper};bind normal n {run};bind normal l feed l;"
    + "plugin {lower};bind normal n {run};bind normal 1{word} send n{word};"
    + "bind normal 2{word} feed l{word};bind normal 3{word} feed n{word};bind normal 4 feed n"
  app = app_of(editor_from_file(text, name: "{"d".repeat(size_of(folder))}/a.keys"))

  typed = if switched { "2" } else { "" }
  places: List<(Size, List<Int>)> = [(0, [8, 5, 9]), (2, [10, 6]), (3, [11, 5, 8])]
  for (row, lines) in places {
    screen = screen_after(app, typed + to_report + down.repeat(row))
    expect screen.rows_with(" by ").size == 5

    unwrapped = screen.unwrapped()
    expect lines.all(line => unwrapped.contains("/a.keys:{line}"))
    expect unwrapped.contains("Toseeit:startnormal,press") and unwrapped.contains(",wait500ms")
  }
}

test "the Plugins page counts a * line once, in however many modes it applies" {
  lines = "plugin mine;bind * x run a;plugin theirs;bind * y run a;bind insert y run b;"
    + "plugin core;bind * z run a;bind insert z run b;bind normal z run c"
  expect screen_after(app_of(editor_of(lines)), to_plugins, wide)
    .shows("mine 1 binding │ │[x] theirs 2 bindings │ │[x] core 3 bindings │")
}

test "a * binding runs in every mode, and gives the same line in each" {
  app = app_of(modal_editor([]), "press i<Esc>v<Esc><Esc>")
  expect screen_after(app, "").rows_with("→")
    == ["i", "<Esc>", "v", "<Esc>", "<Esc>"].map(key => "0ms {key} → editor")
  for index, (mode, line) in [
    ("insert", 5),
    ("normal", 7),
    ("visual", 6),
    ("normal", 7),
    ("normal", 7),
  ] {
    screen = screen_after(app, down.repeat(2 * index + 2))
    expect screen.text.contains("Mode    {mode}") and screen.text.contains("editor.keys:{line}")
  }

  expect screen_after(app, to_plugins).rows_with("[x] editor") == ["[x] editor 3 bindings"]
  expect screen_after(app, to_report).shows("No plugin gets in the way")
}

test "a * binding runs in a mode that's added later" {
  app = app_of(modal_editor([], modes: "normal insert visual replace"), "start replace;press <Esc>")
  expect screen_after(app, "").text.contains("Mode    replace")
  expect screen_after(app, end, wide).shows("editor takes <Esc> and runs edit.leave")
}

test "an exception runs in its mode, and isn't a row of the report" {
  general = "plugin vimrc;bind * <C-s> run file.save"
  exception = "plugin vimrc;bind insert <C-s> run file.finish then normal"
  files: List<Str> = each([general, exception], [exception, general])
  joined = files.join(";")
  loaded = modal_editor(if each(true, false) { files } else { [joined] })
  app = app_of(loaded, "press i<C-s><C-s>v<C-s>")

  commands =
    screen_after(app, to_keys, (120, 24)).rows_with("vimrc").map(row => "{row.words().list()[6]}")
  expect commands == ["file.finish,", "file.save", "file.save"]
  expect screen_after(app, to_report).shows("No plugin gets in the way")
  expect screen_after(app, to_plugins).rows_with("[x] vimrc") == ["[x] vimrc 2 bindings"]
}

test "a * remapping holds and feeds in each mode, and delays a binding in just one" {
  files: List<Str> = ["plugin vimrc;bind * jk feed <Esc>;plugin git;bind normal j run hunk.next"]
  app = app_of(modal_editor(files), "start insert;press j;wait 100ms;press k")
  expect screen_after(app, "").rows_with("→")
    == ["100ms jk → vimrc ↻ <Esc>", "100ms <Esc> → editor"]
  expect screen_after(app, end).text.contains("Mode    normal")
  expect screen_after(app, to_report).rows_with(" by ") == ["normal git j delayed by vimrc jk"]

  held = app_of(modal_editor(files), "start visual;press j;wait 900ms")
  expect screen_after(held, "").rows_with("0ms")
    == ["0ms start", "0ms press j", "0ms hold", "500ms timeout", "500ms j → text"]
}

test "a * binding can be hidden in just one mode, where its demonstration starts" {
  files: List<Str> = ["plugin git;bind * gs run git.status;plugin vimrc;bind visual g run go.to"]
  app = app_of(modal_editor(files), "start {each("normal", "insert")};press gs")
  expect screen_after(app, end, wide).shows("git takes gs and runs git.status.")
  expect screen_after(app, to_report).rows_with(" by ") == ["visual git gs hidden by vimrc g"]
  expect screen_after(app, to_report).shows("git gs runs git.status more.keys:2")
  expect screen_after(app, to_report).shows("To see it: start visual, press gs")

  step = screen_after(app, to_report + "\r")
  expect step.shows("Mode visual") and step.shows("vimrc takes g and runs go.to.")
  expect screen_after(app, to_report + "1").shows("Among the plugins that are on, none")
}

test "a * binding that hides another has a row for each mode" {
  app = app_of(modal_editor(["plugin git;bind * <Esc> run git.close"]), "press <Esc>")
  expect screen_after(app, to_report).rows_with(" by ")
    == ["insert", "normal", "visual"].map(mode => "{mode} editor <Esc> hidden by git <Esc>")
  expect screen_after(app, to_report + "2").shows("Among the plugins that are on, none")
  expect screen_after(app, "2" + end, wide).shows("editor takes <Esc> and runs edit.leave")
}

test "a * remapping is tried in each mode" {
  git = "plugin git;bind insert q feed Q"
  app = app_of(modal_editor(["plugin vimrc;bind * Q feed q", git]), "press Q")
  expect screen_after(app, "").rows_with("→") == ["0ms Q → vimrc ↻ q", "0ms q → text"]
  expect screen_after(app, to_report).rows_with(" by ")
    == ["insert vimrc Q runaway by git q", "insert git q runaway by vimrc Q"]
  expect screen_after(app_of(modal_editor(["plugin vimrc;bind * Q send q", git])), to_report)
    .shows("No plugin gets in the way")
}

test "the key * can be bound in every mode" {
  mode = each("normal", "insert", "visual")
  app = app_of(modal_editor(["plugin editor;bind * * run search.word"]), "start {mode};press *")
  expect screen_after(app, end, wide).shows("editor takes * and runs search.word.")
}

test "between plugins the layers decide, whichever of them wrote *" {
  lower = app_of(modal_editor(["plugin vimrc;bind * i run mine"]), "press i")
  expect screen_after(lower, "").rows_with("→") == ["0ms i → vimrc"]
  expect screen_after(lower, to_report).rows_with(" by ") == ["normal editor i hidden by vimrc i"]

  higher =
    app_of(modal_editor(["plugin git;bind insert <Esc> send <Esc>"]), "start insert;press <Esc>")
  expect screen_after(higher, "").rows_with("→")
    == ["0ms <Esc> → git ⇒ <Esc>", "0ms <Esc> → editor"]
  expect screen_after(higher, to_report).rows_with(" by ")
    == ["insert editor <Esc> hidden by git <Esc>"]
  expect screen_after(higher, "2").rows_with("→") == ["0ms <Esc> → editor"]
}

test "the steps, the keys and the report are drawn as if each * line were written out" (
  rules: List<Rule>,
  words: List<Word>,
  moves: u8,
) {
  // Half of the rules also get a * line, so that exceptions are common.
  general =
    rules.first_items(rules.size / 2).map(rule => Rule { ..rule, mode: none, effect: :stay })
  distinct = helpers.without_repeats(rules + general)
  played = words.first_items(5).map(word => "press {word.letters()}").join(";")
  short = app_of(editor_with(distinct), played)
  long = app_of(editor_with(helpers.written_out(distinct)), played)

  switch = each("", "1")
  for page in ["", to_keys, to_report] {
    typed = switch + page + down.repeat(moves % 16)
    expect without_places(screen_after(short, typed, (140, 40)))
      == without_places(screen_after(long, typed, (140, 40)))
  }
}

fn without_places(screen: Screen) -> List<Text> {
  screen.text.words().filter(word => not word.contains("test.keys:")).map(word => "{word}")
}

test "a key of no width is shown by its code on every page" {
  (first, second) = each(("\u{e48}", "\u{e49}"), ("<U+0E48>", "<U+0E49>"))
  file = "layers thai editor;modes insert;timeout 500ms;"
    + "plugin thai;bind insert {first}า run tone.fix;bind insert {second} run tone.two;"
    + "plugin editor;bind insert {second} run other"
  app = app_of(editor_from_file(file), "press {second}{first}")
  expect screen_after(app, "").rows_with("press") == ["0ms press <U+0E49>", "0ms press <U+0E48>"]

  last = screen_after(app, end, wide)
  expect last.shows("Waiting <U+0E48> ") and last.shows("thai <U+0E48>า runs tone.fix")
  expect last.shows("│<U+0E49> <U+0E48> │ │thai waiting │")
  expect screen_after(app, to_keys).rows_with("typed")
    == ["0ms <U+0E49> typed thai <U+0E49> runs tone.two", "0ms <U+0E48> typed still waiting"]
  expect screen_after(app, to_report).rows_with(" by ")
    == ["insert editor <U+0E49> hidden by thai <U+0E49>"]
  expect screen_after(app, to_report).shows("To see it: start insert, press <U+0E49>, wait 500ms")
  expect screen_after(app, "t\u{e49}").rows_with("press") == ["0ms press <U+0E49>"]
}

test "a letter and an accent are two keys, and are shown so" {
  file = "layers editor;modes normal;timeout 500ms;plugin editor;bind normal e\u{301} run accent"
  app = app_of(editor_from_file(file), "press é漢\u{93e};press e<u+0301>")
  expect screen_after(app, "").rows_with("→")
    == ["0ms é → text", "0ms 漢 → text", "0ms \u{93e} → text", "0ms e<U+0301> → editor"]
}

test "whatever is typed is shown as a file would have it, or else is warned of" (
  any_char: Char,
  mods: tui.Mods,
) {
  // The others are a mark, a space, a letter whose capital has a width, and two that files refuse.
  char = each(any_char, '\u{e48}', '\u{a0}', '\u{345}', '\u{200e}', '\u{2028}')
  if char is 'c' | 't' and mods is :ctrl { return }

  var app = app_of(editor_from_file("layers editor;modes normal;timeout 500ms"))
  var session = ui.Session.new((80, 12))
  session.send_keys("t")
  session.send_event(:key(:char(char), mods))
  screen = render(edit session, edit app)

  if mods.has_super or char.is_unsafe_to_print() {
    expect screen.text.contains("Something wasn't recorded") and app.fates.is_empty()
  } else {
    expect screen.rows_with("0ms press") is [row]
      and row.words().list() is [_, _, shown]
      and sequence.load(source.File { name: "copy.seq", text: "press {shown}" }, ["normal"])
        == app.player.sequence
  }
}

test "a hidden row's details name the mode, since the line may work in the others" {
  (line, vimrc) = ("bind {each("*", "visual")} gs run git.status", "bind visual g run go.to")
  app = app_of(modal_editor(["plugin git;{line};plugin vimrc;{vimrc}"]))
  expect screen_after(app, to_report).rows_with(" by ") == ["visual git gs hidden by vimrc g"]
  expect screen_after(app, to_report)
    .shows("│It can never run in visual mode, since a higher layer takes g")

  base = app_of(modal_editor(["plugin editor;{line};plugin vimrc;{vimrc};bind normal Q send x"]))
  expect screen_after(base, to_report)
    .shows("│It can't be typed in visual mode, since a higher layer takes g")
}

test "each hidden row names its mode, and its line doesn't run if its keys are typed there" (
  rules: List<Rule>,
) {
  app = app_of(editor_with(helpers.without_repeats(rules.first_items(12))))
  for row, finding in app.findings {
    if finding.trouble is not :hidden { continue }

    screen = screen_after(app, to_report + down.repeat(row))
    named = helpers.Mode.all.filter(mode => ["can never run", "can't be typed"].any(verdict => {
      screen.shows("│It {verdict} in {mode.name} mode, since")
    }))

    expect named.map(mode => "{mode.name}") == [finding.binding.mode]

    typed = "start {named[0].name};press {keys.written(finding.binding.keys)};wait 500ms"
    played = app_of(app.editor, typed)
    taker = played.player.history.steps[played.fates[0].taken_by else panic("it has timed out")]
    expect not (taker.event is :fired(binding) and binding.source == finding.binding.source)
  }
}

test "details that are cut to fit keep the whole of the mode" {
  (own, fed) = (each("x", "x".repeat(12), "x".repeat(90)), "p".repeat(1000))
  loaded = editor_from_file(
    "layers a b;modes normal operator-pending;timeout 500ms;plugin a;bind normal Q send q;"
      + "bind operator-pending {own} feed {fed};plugin b;bind * {own}{each("", "y")} feed {fed}"
  )

  app = app_of(loaded)
  screen = screen_after(app, to_report)
  expect screen.shows("│It can't be typed in operator-pending mode, since") and screen.shows("p…")
}

test "a file whose lines end in carriage returns isn't taken for one comment" {
  ending = each("\r", "\r\n")
  settings = "layers git editor;modes normal;timeout 500ms;plugin editor;bind normal gcc run a"
  git = "# git;plugin git;bind normal gc run git.commit;".replace(";", ending)
  loaded = editor.load([file_of("editor.keys", settings), file_of("git.keys", git)])
  app = app_of(loaded, "# try;press gc;".replace(";", ending))
  expect screen_after(app, to_plugins).rows_with("[x] git") == ["[x] git 1 binding"]
  expect screen_after(app, to_report).rows_with(" by ") == ["normal editor gcc hidden by git gc"]
  expect screen_after(app, to_report).shows("git gc runs git.commit git.keys:3")
  expect screen_after(app, end, wide).shows("git takes gc and runs git.commit.")
}
