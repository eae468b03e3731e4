// What holds on every page. Each page's own tests are beside its module.
import ./editor
import ./helpers { app_of, editor_from_file, editor_of, file_of, sample_editor, vim_with }
import ./screens {
  down, end, escape, left, render, right, screen_after, to_keys, to_plugins, to_report, up, wide,
}

test "every page says that the sixth of eight plugins is off" {
  loaded = editor_from_file(
    "layers vim-surround vim-commentary vim-fugitive telescope which-key git-hunks quick-comment"
      + " editor;modes normal;timeout 500ms;plugin git-hunks;bind normal gc run git.commit;"
      + "plugin quick-comment;bind normal gcc run comment.line"
  )

  app = app_of(loaded)
  page = right.repeat(each(0..4))
  expect screen_after(app, "6" + page).text.contains("1 plugin off: git-hunks")
  expect screen_after(app, "66" + page) == screen_after(app, page)
    and not screen_after(app, page).text.contains(" off")

  report = screen_after(app, "6" + to_report)
  expect report.text.contains("Among the plugins that are on, none")
    and not report.text.contains("gcc")
  expect screen_after(app, "66" + to_report).text.contains("quick-comment gcc")
}

test "every page counts five long-named plugins that are off, and so does typing" {
  names = "abcdefghijkl".char_list().map(letter => "{letter}".repeat(25))
  app = app_of(editor_from_file("layers {names.join(" ")};modes normal;timeout 500ms"))
  switch_off = to_plugins + end + " {up}".repeat(5)
  screen = screen_after(app, switch_off + each("", left, left + left, left.repeat(3), "t", "tz"))
  expect screen.text.contains("5 plugins off: {names[7]}, {names[8]}, jjj")
    and screen.text.contains("j…")
}

type NameSize = Int where 1 <= it <= 40
type ScreenWidth = Int where 6 <= it <= 100
type ScreenHeight = Int where 1 <= it <= 24

test "whatever is pressed, at any size, no page is shown without the count of plugins that are off" (
  name_size: NameSize,
  size: (ScreenWidth, ScreenHeight),
  switched: List<u8>,
  choices: List<u8>,
) {
  names = "abcdefghijkl".char_list().map(letter => "{letter}".repeat(name_size))
  binds = names.map(name => "plugin {name};bind normal x run cut").join(";")
  loaded = editor_from_file("layers {names.join(" ")};modes normal;timeout 500ms;{binds}")
  var app = app_of(loaded, "press x")
  for layer in switched.first_items(12) { app.toggle_layer(layer % names.size) }

  var session = ui.Session.new((size.0, size.1))
  for choice in choices.first_items(8) + [0] {
    screen = render(edit session, edit app)
    count = app.layers_off.size
    signs = ["{count} off", "{count.with_noun("plugin", "plugins")} off"]
    has_sign = screen.text.lines().any(line => signs.any(sign => line.trim().starts_with(sign)))
    if count == 0 { expect not screen.text.contains(" off") }
    if count > 0 and screen.text.contains("╭") { expect has_sign }

    events = session.active_events()
    session.send_event(events[choice % events.size])
  }
}

test "every page goes by the timeout in the files" {
  (timeout, replayed) = (each(70, 2300), each("", "11", "t\x14" + escape))
  app = app_of(sample_editor(timeout), "press g;wait 9000ms")
  expect screen_after(app, replayed + down.repeat(2), wide).shows("until {timeout}ms.")
  screen = screen_after(app, replayed + down.repeat(3), wide)
  expect screen.shows("No key came for {timeout}ms") and screen.shows("{timeout}ms g → text")
  expect screen_after(app_of(sample_editor(timeout)), replayed + to_report, wide)
    .shows("gcc, wait {timeout}ms")
}

test "sent keys have their own mark in the steps, above who took them and on the Keys page" {
  app = app_of(vim_with("n send nzz, x send qb", base: "q feed a"), "press nx")
  expect screen_after(app, "").rows_with("→") == [
    "0ms n → vimrc ⇒ nzz",
    "0ms n → editor",
    "0ms zz → editor",
    "0ms x → vimrc ⇒ qb",
    "0ms q → editor ↻ a",
    "0ms a → text",
    "0ms b → text",
  ]

  expect screen_after(app, end, wide).shows("│n ⇒ n ⇒ zz x ⇒ q ↻ a ⇒ b │")
  keys_page = screen_after(app, to_keys, wide)
  expect keys_page.shows("n typed vimrc n sends nzz │ │ 0ms n ⇒ vimrc editor n runs")
  expect keys_page.shows("a ↻ editor text")
}

test "a key of no width is shown by its code on every page" {
  (first, second) = each(("\u{e48}", "\u{e49}"), ("<U+0E48>", "<U+0E49>"))
  file = "layers thai editor;modes insert;timeout 500ms;"
    + "plugin thai;bind insert {first}า run tone.fix;bind insert {second} run tone.two;"
    + "plugin editor;bind insert {second} run other"
  app = app_of(editor_from_file(file), "press {second}{first}")
  expect screen_after(app, "").rows_with("press") == ["0ms press <U+0E49>", "0ms press <U+0E48>"]

  last = screen_after(app, end, wide)
  expect last.shows("Waiting <U+0E48> ") and last.shows("thai <U+0E48>า runs tone.fix")
  expect last.shows("│<U+0E49> <U+0E48> │ │thai waiting │")
  expect screen_after(app, to_keys).rows_with("typed")
    == ["0ms <U+0E49> typed thai <U+0E49> runs tone.two", "0ms <U+0E48> typed still waiting"]
  expect screen_after(app, to_report).rows_with(" by ")
    == ["insert editor <U+0E49> hidden by thai <U+0E49>"]
  expect screen_after(app, to_report).shows("To see it: start insert, press <U+0E49>, wait 500ms")
  expect screen_after(app, "t\u{e49}").rows_with("press") == ["0ms press <U+0E49>"]
}

test "a file whose lines end in carriage returns isn't taken for one comment" {
  ending = each("\r", "\r\n")
  settings = "layers git editor;modes normal;timeout 500ms;plugin editor;bind normal gcc run a"
  git = "# git;plugin git;bind normal gc run git.commit;".replace(";", ending)
  loaded = editor.load([file_of("editor.keys", settings), file_of("git.keys", git)])
  app = app_of(loaded, "# try;press gc;".replace(";", ending))
  expect screen_after(app, to_plugins).rows_with("[x] git") == ["[x] git 1 binding"]
  expect screen_after(app, to_report).rows_with(" by ") == ["normal editor gcc hidden by git gc"]
  expect screen_after(app, to_report).shows("git gc runs git.commit git.keys:3")
  expect screen_after(app, end, wide).shows("git takes gc and runs git.commit.")
}

test "the end of a long report, list of keys or chain can be reached" {
  var lines = "plugin mine;bind normal g run steal;plugin core"
  for number in 100..200 {
    lines.add(";bind normal g{number} run a;bind normal z{number} feed z{100 + (number + 1) % 100}")
  }

  app = app_of(editor_of(lines), "press z100<Esc>")
  expect screen_after(app, to_report + end, wide).shows("core z199 runaway by core z199")
  expect screen_after(app, to_keys + end, wide).shows("<Esc> typed text")
  expect screen_after(app, end + up + up + "\t" + end, wide).shows("101. core z100 feeds z101")
}

test "no keys or clicks at any size make the screen panic" (
  columns: u8,
  rows: u8,
  choices: List<u8>,
) {
  var app = app_of(sample_editor(), "press xag;wait 900ms;press ig")
  var session = ui.Session.new((Int(columns), Int(rows)))
  _ = render(edit session, edit app)
  for choice in choices.first_items(30) {
    events = session.active_events()
    session.send_event(events[choice % events.size])
    _ = render(edit session, edit app)
  }
}
