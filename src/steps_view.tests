// The Steps page. explain.tests has the wording of each step's details.
import ./helpers { app_of, editor_from_file, sample_editor }
import ./screens { down, end, screen_after, wide }

test "the start says what to do next" {
  expect screen_after(app_of(sample_editor()), "", wide).shows("Press t to type some")
  expect screen_after(app_of(sample_editor(), "press z"), "", wide).shows("Press ↓ to take a step")
}

test "the screen lists the layers in order, and the steps with their times" {
  app = app_of(sample_editor(), "press g;wait 20ms;press c")
  screen = screen_after(app, "", wide)
  expect screen.shows("1 mine > 2 theirs > 3 core")
  expect screen.shows("0ms hold") and screen.shows("20ms gc → mine")
}

test "each step shows the mode and the keys that are waiting" {
  app = app_of(sample_editor(), "press gi")
  expect screen_after(app, down.repeat(2), wide).shows("Waiting g ")
  expect screen_after(app, down.repeat(3), wide).shows("Waiting gi ")
  expect screen_after(app, down.repeat(4), wide).shows("Mode normal")
  expect screen_after(app, end, wide).shows("Mode insert")
  expect screen_after(app, end, wide).shows("Waiting nothing")
}

test "a remapping shows the keys that it feeds back in" {
  app = app_of(sample_editor(), "press x")
  screen = screen_after(app, down.repeat(2), wide)
  expect screen.shows("x → theirs ↻ gcc") and screen.shows("Waiting gcc")
}

test "a timeout and a stop are explained beside the list" {
  timed_out = app_of(sample_editor(), "press g;wait 900ms")
  expect screen_after(timed_out, down.repeat(3), wide).shows("No key came for 500ms")

  stopped = app_of(sample_editor(), "press a")
  expect screen_after(stopped, end, wide).shows("2. mine b feeds a")
}

test "the keys so far are drawn above who took them" {
  app = app_of(sample_editor(), "press xg")
  expect screen_after(app, end, wide).shows("│x ↻ gc ↻ c g │ │theirs mine text waiting │")
  expect screen_after(app, down.repeat(2), wide).shows("│x gcc │ │theirs waiting │")
}

test "when they don't all fit, the latest keys are drawn" {
  app = app_of(sample_editor(), "press {"z".repeat(200)}yg")
  expect screen_after(app, end, wide).shows("z z y g")
}

test "a letter and an accent are two keys, and are shown so" {
  file = "layers editor;modes normal;timeout 500ms;plugin editor;bind normal e\u{301} run accent"
  app = app_of(editor_from_file(file), "press é漢\u{93e};press e<u+0301>")
  expect screen_after(app, "").rows_with("→")
    == ["0ms é → text", "0ms 漢 → text", "0ms \u{93e} → text", "0ms e<U+0301> → editor"]
}
