// The Keys page.
import ./helpers { app_of, sample_editor }
import ./screens { down, end, screen_after, to_keys, wide }

test "the Keys page says where each key came from and who has it" {
  app = app_of(sample_editor(), "press xa;wait 7ms;press g")
  screen = screen_after(app, to_keys, wide)
  expect screen.shows("0ms x typed theirs x feeds gcc")
  expect screen.shows("0ms c ↻ theirs mine gc runs commit │ │ 0ms c ↻ theirs text")
  expect screen.shows("0ms a ↻ mine theirs a stopped")
  expect screen.shows("7ms g typed still waiting")
}

test "Enter on a key goes to the step that took it" {
  app = app_of(sample_editor(), "press xg")
  expect screen_after(app, to_keys + down + "\r", wide).shows("mine takes gc and runs commit")
  expect screen_after(app, to_keys + end + "\r", wide).shows("g is held")
}
