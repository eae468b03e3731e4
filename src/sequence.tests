fn read(text: Str) -> Sequence { load(File { name: "seq", text }, ["normal", "insert"]) }

fn problem_in(text: Str) -> Text {
  _ = read(text) catch e { return e.message }
  "no problem"
}

test "a sequence is keys and pauses, from the first mode unless it names one" {
  expect read("press g<Esc>\nwait 20ms") == Sequence {
    start_mode: "normal",
    inputs: [:press(Keystroke.new(:char('g'))), :press(Keystroke.new(:escape)), :wait(20ms)],
  }

  expect read("# Nothing yet\nstart insert") == Sequence { start_mode: "insert" }
}

test "a sequence is written as it's read" {
  lines: List<Text> = ["start insert", "press j<Space>", "wait 1500ms", "wait 0ms", "press k"]
  expect read(lines.join("\n")).lines() == lines
}

test "a mistake is refused, with its place" {
  expect problem_in("start visual") == "seq:1: visual isn't one of the modes: normal insert"
  expect problem_in("press a\nstart insert") == "seq:2: `start` has to come first"
  expect problem_in("press a b") == "seq:1: expected `start MODE`, `press KEYS` or `wait TIME`"
  expect problem_in("wait -5ms") == "seq:1: expected a time such as 500ms, but found -5ms"
  expect problem_in("wait 1000000000000000ms\n".repeat(2))
    == "seq:2: the sequence is too long for the clock"
}
