import ./helpers { editor_of, sequence_of }
import ./keys

fn played_with(bindings: Str, lines: Str) -> History {
  loaded = editor_of(bindings)
  play(loaded.keymap, loaded.timeout, sequence_of(lines))
}

// Says who took which keys and when, and which are left.
fn outcome(bindings: Str, lines: Str) -> Text {
  played = played_with(bindings, lines)
  var parts = List<Text>()
  for step in played.steps {
    taken = "{keys.written(played.keys(step.taken))}@{step.time.ms()}"
    match step.event {
      :pressed | :held | :timed_out => {}
      :passed => parts.push("text:{taken}")
      :fired(binding) => parts.push("{binding.plugin}:{taken}")
    }
  }

  if not played.waiting.is_empty() {
    parts.push("waiting:{keys.written(played.keys(played.waiting))}")
  }

  parts.join(" ")
}

const prefixes = "plugin mine;bind normal abc run long;plugin core;bind normal a run short"

test "a key that nothing binds is text" { expect outcome("", "press xy") == "text:x@0 text:y@0" }

test "keys are held until the longer shortcut is finished or ruled out" {
  expect outcome(prefixes, "press ab;wait 10ms;press c") == "mine:abc@10"
  expect outcome(prefixes, "press ab;wait 10ms;press a") == "core:a@10 text:b@10 waiting:a"
}

test "held keys are let go at the timeout, and not a millisecond before" {
  expect outcome(prefixes, "press ab;wait 499ms") == "waiting:ab"
  expect outcome(prefixes, "press ab;wait 500ms;press c") == "core:a@500 text:b@500 text:c@500"
  expect outcome(prefixes, "press a;wait 300ms;wait 900ms") == "core:a@500"
}

test "the timeout counts from the latest key" {
  expect outcome(prefixes, "press a;wait 499ms;press b;wait 499ms;press c") == "mine:abc@998"
}

test "keys that are left after a timeout don't wait again" {
  bindings = "plugin mine;bind normal abc run one;bind normal bd run two"
  expect outcome(bindings, "press ab;wait 500ms") == "text:a@500 text:b@500"
}

test "keys that were held are looked up in the mode that a binding switches to" {
  bindings = "plugin core;bind normal i run in then insert;bind normal ijx run other;"
    + "plugin mine;bind insert jk run out then normal"
  expect outcome(bindings, "press ijkj") == "core:i@0 mine:jk@0 text:j@0"
  expect played_with(bindings, "press ijk").steps.map(step => step.mode)
    == ["normal", "normal", "normal", "normal", "normal", "insert", "normal"]
}
