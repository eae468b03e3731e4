// The Steps page. explain.tests has the wording of each step's details.
import ./helpers { app_of, complaint, demo_editor, editor_from_file, sample_editor }
import ./screens { down, end, escape, home, page_down, page_up, screen_after, to_report, wide }

test "the start says what to do next" {
  expect screen_after(app_of(sample_editor()), "", wide).shows("Press t to type some")
  expect screen_after(app_of(sample_editor(), "press z"), "", wide).shows("Press ↓ to take a step")
}

test "the screen lists the layers in order, and the steps with their times" {
  app = app_of(sample_editor(), "press g;wait 20ms;press c")
  screen = screen_after(app, "", wide)
  expect screen.shows("1 mine > 2 theirs > 3 core")
  expect screen.shows("0ms hold") and screen.shows("20ms gc → mine")
}

test "each step shows the mode and the keys that are waiting" {
  app = app_of(sample_editor(), "press gi")
  expect screen_after(app, down.repeat(2), wide).shows("Waiting g ")
  expect screen_after(app, down.repeat(3), wide).shows("Waiting gi ")
  expect screen_after(app, down.repeat(4), wide).shows("Mode normal")
  expect screen_after(app, end, wide).shows("Mode insert")
  expect screen_after(app, end, wide).shows("Waiting nothing")
}

test "Page Down and Page Up move by a screenful of steps, and Home goes to the start" {
  app = app_of(demo_editor(), complaint())
  expect screen_after(app, page_down).shows("Step 14 of 29")
  expect screen_after(app, page_down + page_down).shows("Step 28 of 29")
  expect screen_after(app, page_down + page_down + page_up).shows("Step 14 of 29")
  expect screen_after(app, page_down + page_down + page_up + home).shows("Step 0 of 29")
}

test "a digit that's no plugin's does nothing, and nor does Esc in the file's sequence" {
  app = app_of(demo_editor(), complaint())
  before = screen_after(app, down.repeat(4))
  expect before.shows("Step 4 of 29")
  expect screen_after(app, down.repeat(4) + each("4", "9", "0", escape)) == before
}

test "a remapping shows the keys that it feeds back in" {
  app = app_of(sample_editor(), "press x")
  screen = screen_after(app, down.repeat(2), wide)
  expect screen.shows("x → theirs ↻ gcc") and screen.shows("Waiting gcc")
}

test "a remapping that comes round again isn't stopped if the key behind it was sent only once" {
  file = "layers vimrc surround editor;modes normal;timeout 500ms;"
    + "plugin vimrc;bind normal x send qb;plugin editor;bind normal q feed a;"
    + "plugin surround;bind normal a feed c;bind normal c feed ab;bind normal cb run done"
  app = app_of(editor_from_file(file), "press x")
  expect screen_after(app, "").rows_with("0ms") == [
    "0ms start",
    "0ms press x",
    "0ms x → vimrc ⇒ qb",
    "0ms q → editor ↻ a",
    "0ms a → surround ↻ c",
    "0ms c → surround ↻ ab",
    "0ms a → surround ↻ c",
    "0ms cb → surround",
    "0ms b → text",
  ]

  expect screen_after(app, to_report).shows("No plugin gets in the way")
}

test "a timeout and a stop are explained beside the list" {
  timed_out = app_of(sample_editor(), "press g;wait 900ms")
  expect screen_after(timed_out, down.repeat(3), wide).shows("No key came for 500ms")

  stopped = app_of(sample_editor(), "press a")
  expect screen_after(stopped, end, wide).shows("2. mine b feeds a")
}

test "the keys so far are drawn above who took them" {
  app = app_of(sample_editor(), "press xg")
  expect screen_after(app, end, wide).shows("│x ↻ gc ↻ c g │ │theirs mine text waiting │")
  expect screen_after(app, down.repeat(2), wide).shows("│x gcc │ │theirs waiting │")
}

test "when they don't all fit, the latest keys are drawn" {
  app = app_of(sample_editor(), "press {"z".repeat(200)}yg")
  expect screen_after(app, end, wide).shows("z z y g")
}

test "a letter and an accent are two keys, and are shown so" {
  file = "layers editor;modes normal;timeout 500ms;plugin editor;bind normal e\u{301} run accent"
  app = app_of(editor_from_file(file), "press é漢\u{93e};press e<u+0301>")
  expect screen_after(app, "").rows_with("→")
    == ["0ms é → text", "0ms 漢 → text", "0ms \u{93e} → text", "0ms e<U+0301> → editor"]
}
