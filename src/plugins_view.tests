// The Plugins page, and switching a plugin there or by its digit.
import ./helpers { app_of, editor_from_file, editor_of, sample_editor }
import ./screens { down, end, left, screen_after, to_plugins, to_report, wide }

test "the Plugins page counts a * line once, in however many modes it applies" {
  lines = "plugin mine;bind * x run a;plugin theirs;bind * y run a;bind insert y run b;"
    + "plugin core;bind * z run a;bind insert z run b;bind normal z run c"
  expect screen_after(app_of(editor_of(lines)), to_plugins, wide)
    .shows("mine 1 binding │ │[x] theirs 2 bindings │ │[x] core 3 bindings │")
}

test "each digit, and each row of the Plugins page, switches its own plugin" {
  layer = each(0..9)
  loaded = editor_from_file("layers p0 p1 p2 p3 p4 p5 p6 p7 p8;modes normal;timeout 9ms")
  typed = each("{layer + 1}{to_plugins}", "{to_plugins}{down.repeat(layer)} ")
  screen = screen_after(app_of(loaded), typed, wide)
  expect screen.shows("p{layer} (off)") and screen.text.count("(off)") == 1
  expect screen.shows("[ ] p{layer}") and screen.text.count("[x]") == 8
}

test "with the other plugin off, the shortcut works and leaves the report" {
  app = app_of(sample_editor(), "press gcc")
  switch_off = each("1", "{to_plugins} {left.repeat(3)}")
  screen = screen_after(app, end + switch_off, wide)
  expect screen.shows("1 mine (off)") and screen.shows("theirs takes gcc and runs comment")
  expect screen_after(app, switch_off + to_report, wide).shows("0 hidden")
}

test "switching a plugin off and on again changes nothing" {
  app = app_of(sample_editor(), "press gcc")
  expect screen_after(app, end + "11", wide) == screen_after(app, end, wide)
}

test "several plugins can be off at once, and each comes back alone" {
  app = app_of(sample_editor(), "press gcc")
  expect screen_after(app, end + "12", wide).shows("│g c c │ │text text text │")
  expect screen_after(app, end + "121", wide).shows("│gc c │ │mine text │")
  expect screen_after(app, end + "122", wide).shows("│gcc │ │theirs │")

  for_core = app_of(sample_editor(), "press gg")
  expect screen_after(for_core, end + "12", wide).shows("│gg │ │core │")
  expect screen_after(for_core, end + "123", wide).shows("│g g │ │text text │")
}

test "a plugin that's off isn't blamed or named as a contender" {
  app = app_of(sample_editor(), "press gc")
  screen = screen_after(app, "1" + end, wide)
  expect screen.shows("Still possible") and screen.shows("theirs gcc runs comment")
  expect not screen.shows("Hidden")
}

test "switching a plugin keeps the place in the sequence" {
  app = app_of(sample_editor(), "press gcz")
  expect screen_after(app, down.repeat(4) + "1", wide).shows("gc is held")
}
