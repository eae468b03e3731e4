// The Report page: its rows, then their details, and then what fits on a small screen.
import ./editor { Editor }
import ./helpers {
  Rule, app_of, demo_editor, editor_from_file, editor_of, editor_with, modal_editor, sample_editor,
  vim_with,
}
import ./screens { down, end, screen_after, to_report, wide }

// Two bindings are hidden, for different reasons, one runs away and one is delayed.
fn clashing_editor() -> Editor {
  lines = "plugin core;bind insert j run down;bind normal dd run cut;"
    + "plugin theirs;bind normal dd run drop;bind normal xy run swap;"
    + "plugin mine;bind insert jk run leave;bind normal x feed {"z".repeat(1001)}"
  editor_of(lines, timeout_ms: 70)
}

test "the report lists a hidden binding, with a sequence that shows it" {
  app = app_of(sample_editor())
  screen = screen_after(app, to_report, wide)
  expect screen.shows("1 hidden, 2 runaway, 1 diverted, 0 delayed")
  expect screen.shows("normal theirs gcc hidden by mine gc")
  expect screen.shows("To see it: start normal, press gcc, wait 500ms")
}

test "with every plugin on, an empty report speaks for them all" {
  app = app_of(editor_from_file("layers a b;modes normal;timeout 500ms"))
  expect screen_after(app, to_report).text
    .contains("No plugin gets in the way of another's bindings.")
}

test "each row of the report has its own reason and demonstration" {
  app = app_of(clashing_editor())
  (row, reason, shown) = each(
    (0, "since a higher layer takes x first.", "mine takes x and feeds nothing."),
    (1, "since a higher layer binds the same keys.", "theirs takes dd and runs drop."),
    (2, "with no other plugin in the chain.", "Stopped: one key led to more than 1,000."),
    (3, "It waits up to 70ms,", "core takes j and runs down."),
  )

  expect screen_after(app, to_report, wide).shows("2 hidden, 1 runaway, 0 diverted, 1 delayed")
  expect screen_after(app, to_report, wide).shows("insert core j delayed by mine jk")
  expect screen_after(app, to_report + down.repeat(row), wide).shows(reason)
  expect screen_after(app, to_report + down.repeat(row) + "\r", wide).shows(shown)
}

test "Enter steps through the demonstration, and Esc goes back to the file" {
  app = app_of(sample_editor(), "press z")
  screen = screen_after(app, to_report + "\r", wide)
  expect screen.shows("mine takes gc and runs commit") and not screen.shows("press z")
  expect screen.shows("theirs gcc by mine gc")
  expect screen_after(app, to_report + "\r\x1b", wide).shows("press z")
}

test "a demonstration is played with just the plugins that are on" {
  app = app_of(clashing_editor())
  expect screen_after(app, to_report + "1", wide)
    .shows("1 hidden, 0 runaway, 0 diverted, 0 delayed")
  expect screen_after(app, to_report + end + "1\r", wide).shows("theirs takes dd and runs drop.")
}

test "switching a plugin goes back to the report's first row" {
  both = "bind normal a run one;bind normal b run two"
  app = app_of(editor_of("plugin mine;{both};plugin core;{both}"))
  expect screen_after(app, to_report + down, wide).shows("press b,")
  expect screen_after(app, to_report + down + "2", wide).shows("press a,")
}

test "the demo's report has every kind of row, and none with git-hunks off" {
  app = app_of(demo_editor())
  expect screen_after(app, to_report).shows("3 hidden, 2 runaway, 1 diverted, 1 delayed")
  expect screen_after(app, to_report).rows_with(" by ")[3..6] == [
    "normal git-hunks <C-n> runaway by quick-comment ]c",
    "normal quick-comment ]c runaway by git-hunks <C-n>",
    "normal quick-comment <Space>/ diverted by git-hunks gc",
  ]

  expect screen_after(app, to_report + down.repeat(5))
    .shows("Lost out: quick-comment gcc runs comment.line")
  step = screen_after(app, to_report + down.repeat(5) + "\r")
  expect step.shows("gc → git-hunks") and step.shows("git-hunks takes gc")
  expect screen_after(app, to_report + "1").shows("0 hidden, 0 runaway, 0 diverted, 0 delayed")
}

test "a runaway row gives both places and the trial, and Enter goes to the stop" {
  app = app_of(vim_with("x send qb", surround: "a feed a", base: "q feed a"))
  screen = screen_after(app, to_report)
  expect screen.shows("normal vimrc x runaway by surround a")
  expect screen.shows(
    "│It runs away and is stopped, with another plugin's remapping in the chain. │"
      + " │ vimrc x sends qb vimrc.keys:2 │ │ surround a feeds a surround.keys:2 │"
      + " │To see it: start normal, press x, wait 500ms │"
  )
  expect screen_after(app, to_report + down).text.count("surround.keys:2") == 1

  stop = screen_after(app, to_report + "\r")
  expect stop.shows("Step 5 of 5") and stop.shows("Stopped: this would go on for ever.")
}

test "a diverted row names the binding that lost, and Enter goes to the step that diverted it" {
  app = app_of(vim_with("Qq, n, m feed n, S feed ys", surround: "ys, Q feed n", base: "y"))
  screen = screen_after(app, to_report + down)
  expect screen.shows("1 hidden, 0 runaway, 1 diverted, 2 delayed")
  expect screen.shows("normal surround Q diverted by vimrc n")
  expect screen.shows(
    "│ surround Q feeds n surround.keys:3 │ │ vimrc n runs command vimrc.keys:3 │"
      + " │ Lost out: editor n runs command editor.keys:2 │"
      + " │To see it: start normal, press Q, wait 500ms │"
  )

  step = screen_after(app, to_report + down + "\r")
  expect step.shows("500ms n → vimrc") and step.shows("vimrc takes n and runs command.")
}

test "a hidden binding of the base names the remapping whose trial runs it" {
  screen = screen_after(app_of(vim_with("n send nzz, ; send :, : send ;")), to_report + down)
  expect screen.shows("3 hidden, 0 runaway, 0 diverted, 0 delayed")
  expect screen.shows(
    "│It can't be typed in normal mode, since a higher layer binds the same keys. │"
      + " │ editor ; runs command editor.keys:4 │ │ vimrc ; sends : vimrc.keys:3 │"
      + " │ Run by: vimrc : sends ; vimrc.keys:4 │"
  )

  cured = screen_after(app_of(vim_with("Y send y$", surround: "y")), to_report)
  expect cured.shows("It can't be typed in normal mode, since a higher layer takes y first.")
  expect cured.shows("Run by: vimrc Y sends y$") and not cured.shows("never")
}

test "a hidden binding can never run, unless it's the base's and a send is on" {
  (typed, verdict, shown) = each(
    ("", "It can never run in normal mode, since", "press a,"),
    (down, "It can't be typed in normal mode, since", "press n,"),
    ("2", "It can never run in normal mode, since", "press n,"),
  )

  app = app_of(vim_with("n, a", surround: "a{each(", x", "")} send zz"))
  screen = screen_after(app, to_report + typed)
  expect screen.shows(verdict) and screen.shows(shown) and not screen.shows("Run by")
}

test "a hidden row's details name the mode, since the line may work in the others" {
  (line, vimrc) = ("bind {each("*", "visual")} gs run git.status", "bind visual g run go.to")
  app = app_of(modal_editor(["plugin git;{line};plugin vimrc;{vimrc}"]))
  expect screen_after(app, to_report).rows_with(" by ") == ["visual git gs hidden by vimrc g"]
  expect screen_after(app, to_report)
    .shows("│It can never run in visual mode, since a higher layer takes g")

  base = app_of(modal_editor(["plugin editor;{line};plugin vimrc;{vimrc};bind normal Q send x"]))
  expect screen_after(base, to_report)
    .shows("│It can't be typed in visual mode, since a higher layer takes g")
}

test "each hidden row names its mode, and its line doesn't run if its keys are typed there" (
  rules: List<Rule>,
) {
  app = app_of(editor_with(helpers.without_repeats(rules.first_items(12))))
  for row, finding in app.findings {
    if finding.kind() is not :hidden { continue }

    screen = screen_after(app, to_report + down.repeat(row))
    named = helpers.Mode.all.filter(mode => ["can never run", "can't be typed"].any(verdict => {
      screen.shows("│It {verdict} in {mode.name} mode, since")
    }))

    expect named.map(mode => "{mode.name}") == [finding.binding.mode]

    typed = "start {named[0].name};press {keys.written(finding.binding.keys)};wait 500ms"
    played = app_of(app.editor, typed).playback
    taker = played.player.history.steps[played.fates[0].taken_by else panic("it has timed out")]
    expect not (taker.event is :fired(binding) and binding.source == finding.binding.source)
  }
}

test "the report's details are whole if there's room for them" {
  fed = "p".repeat(900)
  loaded = editor_from_file(
    "layers a b;modes normal;timeout 500ms;plugin a;bind normal x feed {fed};"
      + "plugin b;bind normal x run command"
  )

  app = app_of(loaded)
  screen = screen_after(app, to_report, (80, 40))
  expect screen.unwrapped().contains("feeds{fed}test.keys:5")
}

test "the details of two long remappings leave the report's rows in view" {
  loaded = editor_from_file(
    "layers a b;modes normal;timeout 500ms;plugin a;bind normal x feed {"p".repeat(900)};"
      + "plugin b;bind normal x feed {"q".repeat(900)};bind normal xy run command"
  )

  app = app_of(loaded)
  screen = screen_after(app, to_report)
  expect screen.rows_with("hidden by") == ["normal b x hidden by a x", "normal b xy hidden by a x"]
  expect screen.text.contains("q…") and screen.text.contains("test.keys:7")
  expect screen.text.contains("p…") and screen.text.contains("test.keys:5")
  expect screen.text.contains("To see it: start normal, press x, wait 500ms")
}

test "the report keeps five rows as the details grow a line at a time" {
  fed = "p".repeat(78 * each(1..14))
  hidden = List.filled_by(6, i => "bind normal x{i} run command").join(";")
  loaded = editor_from_file(
    "layers a b c;modes normal;timeout 500ms;plugin a;bind normal x feed {fed};plugin b;{hidden}"
  )

  app = app_of(loaded)
  screen = screen_after(app, each("", "3") + to_report)
  expect screen.rows_with("hidden by").size >= 5 and screen.text.contains("press x0, wait 500ms")
}

test "details that are cut to fit keep the whole of the mode" {
  (own, fed) = (each("x", "x".repeat(12), "x".repeat(90)), "p".repeat(1000))
  loaded = editor_from_file(
    "layers a b;modes normal operator-pending;timeout 500ms;plugin a;bind normal Q send q;"
      + "bind operator-pending {own} feed {fed};plugin b;bind * {own}{each("", "y")} feed {fed}"
  )

  app = app_of(loaded)
  screen = screen_after(app, to_report)
  expect screen.shows("│It can't be typed in operator-pending mode, since") and screen.shows("p…")
}

type Length = tiny | modest | long | huge

table size_of(length: Length) -> Size {
  :tiny   => 1
  :modest => 25
  :long   => 140
  :huge   => 1000
}

type FindingCount = Int where 1 <= it <= 7

test "at 80x24 the report shows five rows, both places and the demonstration, whatever is long" (
  count: FindingCount,
  lengths: (Length, Length, Length, Length),
  is_hidden: Bool,
  switched: Bool,
) {
  (name, folder, own, fed) = lengths
  (upper, lower) = ("P".repeat(size_of(name)), "Q".repeat(size_of(name)))
  (word, feed) = ("k".repeat(size_of(own)), "feed {"z".repeat(size_of(fed))}")
  (upper_end, lower_end) = if is_hidden { ("", "j") } else { ("j", "") }
  var text = "layers {upper} {lower} spare;modes normal;timeout 500ms"
  for number in 0..count {
    text.add(";plugin {upper};bind normal {number}{word}{upper_end} {feed}")
    text.add(";plugin {lower};bind normal {number}{word}{lower_end} {feed}")
  }

  loaded = editor_from_file(text, name: "{"d".repeat(size_of(folder))}/a.keys")
  typed = if switched { "3" } else { "" }
  screen = screen_after(app_of(loaded), typed + to_report)
  expect screen.rows_with(" by ").size >= min(count, 5)

  unwrapped = screen.unwrapped()
  expect unwrapped.contains("/a.keys:5") and unwrapped.contains("/a.keys:7")
  expect unwrapped.contains("Toseeit:startnormal,press0k") and unwrapped.contains(",wait500ms")
}

test "at 80x24 a trial's details leave five rows, and keep every place, whatever is long" (
  lengths: (Length, Length, Length),
  switched: Bool,
) {
  (name, folder, command) = lengths
  (upper, lower) = ("P".repeat(size_of(name)), "Q".repeat(size_of(name)))
  (word, run) = ("k".repeat(90), "run {"F".repeat(size_of(command))}")
  text = "layers {upper} spare {lower};modes normal;timeout 500ms;"
    + "plugin {upper};bind normal n {run};bind normal l feed l;"
    + "plugin {lower};bind normal n {run};bind normal 1{word} send n{word};"
    + "bind normal 2{word} feed l{word};bind normal 3{word} feed n{word};bind normal 4 feed n"
  app = app_of(editor_from_file(text, name: "{"d".repeat(size_of(folder))}/a.keys"))

  typed = if switched { "2" } else { "" }
  places: List<(Size, List<Int>)> = [(0, [8, 5, 9]), (2, [10, 6]), (3, [11, 5, 8])]
  for (row, lines) in places {
    screen = screen_after(app, typed + to_report + down.repeat(row))
    expect screen.rows_with(" by ").size == 5

    unwrapped = screen.unwrapped()
    expect lines.all(line => unwrapped.contains("/a.keys:{line}"))
    expect unwrapped.contains("Toseeit:startnormal,press") and unwrapped.contains(",wait500ms")
  }
}
