// How `bind *` lines are played and reported, as the pages show it.
import ./helpers { Rule, Word, app_of, editor_from_file, editor_with, modal_editor }
import ./screens { Screen, down, end, screen_after, to_keys, to_plugins, to_report, wide }

test "a * binding runs in every mode, and gives the same line in each" {
  app = app_of(modal_editor([]), "press i<Esc>v<Esc><Esc>")
  expect screen_after(app, "").rows_with("→")
    == ["i", "<Esc>", "v", "<Esc>", "<Esc>"].map(key => "0ms {key} → editor")
  for index, (mode, line) in [
    ("insert", 5),
    ("normal", 7),
    ("visual", 6),
    ("normal", 7),
    ("normal", 7),
  ] {
    screen = screen_after(app, down.repeat(2 * index + 2))
    expect screen.text.contains("Mode    {mode}") and screen.text.contains("editor.keys:{line}")
  }

  expect screen_after(app, to_plugins).rows_with("[x] editor") == ["[x] editor 3 bindings"]
  expect screen_after(app, to_report).shows("No plugin gets in the way")
}

test "a * binding runs in a mode that's added later" {
  app = app_of(modal_editor([], modes: "normal insert visual replace"), "start replace;press <Esc>")
  expect screen_after(app, "").text.contains("Mode    replace")
  expect screen_after(app, end, wide).shows("editor takes <Esc> and runs edit.leave")
}

test "the key * can be bound in every mode" {
  mode = each("normal", "insert", "visual")
  app = app_of(modal_editor(["plugin editor;bind * * run search.word"]), "start {mode};press *")
  expect screen_after(app, end, wide).shows("editor takes * and runs search.word.")
}

test "an exception runs in its mode, and isn't a row of the report" {
  general = "plugin vimrc;bind * <C-s> run file.save"
  exception = "plugin vimrc;bind insert <C-s> run file.finish then normal"
  files: List<Str> = each([general, exception], [exception, general])
  joined = files.join(";")
  loaded = modal_editor(if each(true, false) { files } else { [joined] })
  app = app_of(loaded, "press i<C-s><C-s>v<C-s>")

  commands =
    screen_after(app, to_keys, (120, 24)).rows_with("vimrc").map(row => "{row.words().list()[6]}")
  expect commands == ["file.finish,", "file.save", "file.save"]
  expect screen_after(app, to_report).shows("No plugin gets in the way")
  expect screen_after(app, to_plugins).rows_with("[x] vimrc") == ["[x] vimrc 2 bindings"]
}

test "a * line with an exception in every mode isn't played or reported, but is counted" {
  file = "layers vimrc editor;modes normal insert;timeout 500ms;"
    + "plugin vimrc;bind * x feed x;bind normal x run one;bind insert x run two"
  app = app_of(editor_from_file(file), "press x")
  expect screen_after(app, end).shows("vimrc takes x and runs one.")
  expect screen_after(app, to_report).shows("No plugin gets in the way")
  expect screen_after(app, to_plugins).rows_with("[x] vimrc") == ["[x] vimrc 3 bindings"]
}

test "between plugins the layers decide, whichever of them wrote *" {
  lower = app_of(modal_editor(["plugin vimrc;bind * i run mine"]), "press i")
  expect screen_after(lower, "").rows_with("→") == ["0ms i → vimrc"]
  expect screen_after(lower, to_report).rows_with(" by ") == ["normal editor i hidden by vimrc i"]

  higher =
    app_of(modal_editor(["plugin git;bind insert <Esc> send <Esc>"]), "start insert;press <Esc>")
  expect screen_after(higher, "").rows_with("→")
    == ["0ms <Esc> → git ⇒ <Esc>", "0ms <Esc> → editor"]
  expect screen_after(higher, to_report).rows_with(" by ")
    == ["insert editor <Esc> hidden by git <Esc>"]
  expect screen_after(higher, "2").rows_with("→") == ["0ms <Esc> → editor"]
}

test "a * remapping holds and feeds in each mode, and delays a binding in just one" {
  files: List<Str> = ["plugin vimrc;bind * jk feed <Esc>;plugin git;bind normal j run hunk.next"]
  app = app_of(modal_editor(files), "start insert;press j;wait 100ms;press k")
  expect screen_after(app, "").rows_with("→")
    == ["100ms jk → vimrc ↻ <Esc>", "100ms <Esc> → editor"]
  expect screen_after(app, end).text.contains("Mode    normal")
  expect screen_after(app, to_report).rows_with(" by ") == ["normal git j delayed by vimrc jk"]

  held = app_of(modal_editor(files), "start visual;press j;wait 900ms")
  expect screen_after(held, "").rows_with("0ms")
    == ["0ms start", "0ms press j", "0ms hold", "500ms timeout", "500ms j → text"]
}

test "a * remapping is tried in each mode" {
  git = "plugin git;bind insert q feed Q"
  app = app_of(modal_editor(["plugin vimrc;bind * Q feed q", git]), "press Q")
  expect screen_after(app, "").rows_with("→") == ["0ms Q → vimrc ↻ q", "0ms q → text"]
  expect screen_after(app, to_report).rows_with(" by ")
    == ["insert vimrc Q runaway by git q", "insert git q runaway by vimrc Q"]
  expect screen_after(app_of(modal_editor(["plugin vimrc;bind * Q send q", git])), to_report)
    .shows("No plugin gets in the way")
}

test "a * binding can be hidden in just one mode, where its demonstration starts" {
  files: List<Str> = ["plugin git;bind * gs run git.status;plugin vimrc;bind visual g run go.to"]
  app = app_of(modal_editor(files), "start {each("normal", "insert")};press gs")
  expect screen_after(app, end, wide).shows("git takes gs and runs git.status.")
  expect screen_after(app, to_report).rows_with(" by ") == ["visual git gs hidden by vimrc g"]
  expect screen_after(app, to_report).shows("git gs runs git.status more.keys:2")
  expect screen_after(app, to_report).shows("To see it: start visual, press gs")

  step = screen_after(app, to_report + "\r")
  expect step.shows("Mode visual") and step.shows("vimrc takes g and runs go.to.")
  expect screen_after(app, to_report + "1").shows("Among the plugins that are on, none")
}

test "a * binding that hides another has a row for each mode" {
  app = app_of(modal_editor(["plugin git;bind * <Esc> run git.close"]), "press <Esc>")
  expect screen_after(app, to_report).rows_with(" by ")
    == ["insert", "normal", "visual"].map(mode => "{mode} editor <Esc> hidden by git <Esc>")
  expect screen_after(app, to_report + "2").shows("Among the plugins that are on, none")
  expect screen_after(app, "2" + end, wide).shows("editor takes <Esc> and runs edit.leave")
}

fn without_places(screen: Screen) -> List<Text> {
  screen.text.words().filter(word => not word.contains("test.keys:")).map(word => "{word}")
}

test "the steps, the keys and the report are drawn as if each * line were written out" (
  rules: List<Rule>,
  words: List<Word>,
  moves: u8,
) {
  // Half of the rules also get a * line, so that exceptions are common.
  general =
    rules.first_items(rules.size / 2).map(rule => Rule { ..rule, mode: none, effect: :stay })
  distinct = helpers.without_repeats(rules + general)
  played = words.first_items(5).map(word => "press {word.letters()}").join(";")
  short = app_of(editor_with(distinct), played)
  long = app_of(editor_with(helpers.written_out(distinct)), played)

  switch = each("", "1")
  for page in ["", to_keys, to_report] {
    typed = switch + page + down.repeat(moves % 16)
    expect without_places(screen_after(short, typed, (140, 40)))
      == without_places(screen_after(long, typed, (140, 40)))
  }
}
