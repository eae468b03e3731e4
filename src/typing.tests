// Typing with t, once the keys have been read. event_loop.tests begins with their bytes.
import ./helpers { app_of, complaint, demo_editor, editor_from_file, editor_of, sample_editor }
import ./screens { Screen, escape, render, screen_after, to_report, wide }
import ./sequence
import ./source

// Types each group of keys, and then lets that much time pass. Returns the last screen.
fn type_timed(edit app: App, groups: [(Str, Duration)], size: (Int, Int)) -> Screen {
  var session = ui.Session.new(size)
  for (typed, pause) in groups {
    session.send_keys(typed)
    _ = render(edit session, edit app)
    session.advance(pause)
    _ = render(edit session, edit app)
  }

  render(edit session, edit app)
}

// Does that in the sample editor, whose loaded sequence is one z.
fn typed_in_sample(groups: [(Str, Duration)], timeout_ms: Int = 500) -> Screen {
  var app = app_of(sample_editor(timeout_ms), "press z")
  type_timed(edit app, groups, wide)
}

test "typed keys go to the editor with their timing, and not to the shortcuts" {
  screen = typed_in_sample([("t", 5s), ("g", 120ms), ("cq1\x1b[1;5D", 0ms)])
  expect screen.shows("│gc q 1 <C-Left> │ │mine text text text │")
  expect screen.shows("│ 0ms press g") and screen.shows("120ms gc → mine")
}

test "typed keys keep their modifiers, and a paste is ignored" {
  app = app_of(sample_editor())
  screen = screen_after(app, "t\x1b[1;3D\x1b[1;2D\x17\x1b[200~gc\x1b[201~z", wide)
  expect screen.shows("│<A-Left> <S-Left> <C-w> z │")
}

test "whatever is typed is shown as a file would have it, or else is warned of" (
  any_char: Char,
  mods: tui.Mods,
) {
  // The others are a mark, a space, a letter whose capital has a width, and two that files refuse.
  char = each(any_char, '\u{e48}', '\u{a0}', '\u{345}', '\u{200e}', '\u{2028}')
  if char is 'c' | 't' and mods is :ctrl { return }

  var app = app_of(editor_from_file("layers editor;modes normal;timeout 500ms"))
  var session = ui.Session.new((80, 12))
  session.send_keys("t")
  session.send_event(:key(:char(char), mods))
  screen = render(edit session, edit app)

  if mods.has_super or char.is_unsafe_to_print() {
    expect screen.text.contains("Something wasn't recorded") and app.playback.fates.is_empty()
  } else {
    expect screen.rows_with("0ms press") is [row]
      and row.words().list() is [_, _, shown]
      and sequence.load(source.File { name: "copy.seq", text: "press {shown}" }, ["normal"])
        == app.playback.player.sequence
  }
}

test "a typed key that's held times out by itself" {
  expect typed_in_sample([("tg", 499ms)]).shows("Waiting g ")
  expect typed_in_sample([("tg", 500ms)]).shows("500ms g → text")
}

test "typing goes by the timeout in the files" {
  timeout = each(70, 2300)
  expect typed_in_sample([("tg", (timeout - 1) * 1ms)], timeout).shows("Waiting g ")
  expect typed_in_sample([("tg", timeout * 1ms)], timeout).shows("{timeout}ms g → text")
}

test "each typed key starts the timeout again" {
  expect typed_in_sample([("1tg", 499ms), ("c", 499ms)]).shows("Waiting gc ")
  expect typed_in_sample([("1tg", 499ms), ("c", 500ms)]).shows("999ms c → text")
}

test "typing is timed in whole milliseconds, so the times that are shown agree with the timeout" {
  screen = typed_in_sample([("tz", 900us), ("g", 499_200us), ("c", 0ms)])
  expect screen.shows("│z g c │ │text text text │") and screen.shows("500ms press c")
}

test "typing again starts a new sequence, at 0ms and in the first mode" {
  screen = typed_in_sample([("ti\x14", 5s), ("tgc", 0ms)])
  expect screen.shows("│gc │ │mine │") and screen.shows("│0ms press g")
}

test "Ctrl-T stops the typing, and keeps what was typed to step through" {
  app = app_of(sample_editor(), "press z")
  expect screen_after(app, "tgcc\x14" + "1", wide).shows("theirs takes gcc")
  expect screen_after(app, "tgcc\x14\x1b", wide).shows("press z")
}

test "the pause before Ctrl-T counts when a plugin is switched afterwards" {
  screen = typed_in_sample([("tgc", 2s), ("\x14" + "1", 0ms)])
  expect screen.shows("500ms timeout") and screen.shows("Waiting nothing")
}

test "a demonstration ends the warning and the typed sequence, but a plugin stays off" {
  app = app_of(demo_editor(), complaint())
  pressed = "tz\u{200e}\x14" + "2" + to_report
  expect screen_after(app, pressed).shows(
    "1 plugin off: quick-comment Something wasn't recorded, since it made no key (1 time)."
      + " ╭ 1 hidden"
  )

  demonstration = screen_after(app, pressed + "\r")
  expect demonstration.shows("Steps of the demonstration") and not demonstration.shows("recorded")
  expect demonstration.shows("1 plugin off: quick-comment")

  loaded = screen_after(app, pressed + "\r" + escape)
  expect loaded.shows("Step 0 of 27") and loaded.shows("120ms press c")
  expect not loaded.shows("press z")
}

type Tenths = Int where 0 <= it <= 7

test "what's typed plays as a file with the same timing would, whichever plugins are then on" (
  moves: List<(helpers.Letter, Tenths)>,
  switched_before: helpers.Plugin,
  switched_after: helpers.Plugin,
) {
  // Which keys are held depends on each of these plugins.
  loaded = editor_of(
    "plugin mine;bind normal a run one;bind normal bb run two;"
      + "plugin theirs;bind normal ab run three;bind normal c feed a;"
      + "plugin core;bind normal abc run four;bind normal ca run five"
  )

  typed = moves.first_items(4)
  (before, after) = ("{Int(switched_before) + 1}", "{Int(switched_after) + 1}")

  var groups: List<(Str, Duration)> = [(before, 0ms), ("t", 1s)]
  for (letter, pause) in typed { groups.push((letter.name, pause * 100ms)) }
  groups.append([("\x14", 1s), (after, 0ms)])
  var from_keyboard = app_of(loaded)
  _ = type_timed(edit from_keyboard, groups, (10, 4))  // A small screen is quick to draw.

  lines = typed.map(((letter, pause)) => "press {letter.name};wait {pause * 100}ms")
  var from_file = app_of(loaded, lines.join(";"))
  for plugin in [switched_before, switched_after] { from_file.toggle_layer(Int(plugin)) }

  expect from_keyboard.playback.player.history.steps == from_file.playback.player.history.steps
  expect from_keyboard.playback.fates == from_file.playback.fates
}
