import ./helpers { editor_of, sequence_of, vim_with }
import ./keys

fn played_with(bindings: Str, lines: Str, timeout_ms: Int = 500) -> History {
  loaded = editor_of(bindings, timeout_ms)
  play(loaded.keymap, loaded.timeout, sequence_of(lines)).history
}

fn outcome(bindings: Str, lines: Str, timeout_ms: Int = 500) -> Text {
  described(played_with(bindings, lines, timeout_ms))
}

fn outcome_in(loaded: editor.Editor, lines: Str, layers_off: [Size] = []) -> Text {
  keymap = loaded.keymap.without(Set.of(layers_off))
  described(play(keymap, loaded.timeout, sequence_of(lines)).history)
}

// Says who took which keys and when, and which are left.
fn described(played: History) -> Text {
  var parts = List<Text>()
  for step in played.steps {
    taken = "{keys.written(played.keys(step.taken))}@{step.time.ms()}"
    match step.event {
      :pressed(_) | :held | :timed_out => {}
      :passed => parts.push("text:{taken}")
      :fired(binding) => parts.push("{binding.plugin}:{taken}")
      :stopped(_, reason) => parts.push("{reason.name}:{taken}")
    }
  }

  if not played.waiting.is_empty() {
    parts.push("waiting:{keys.written(played.keys(played.waiting))}")
  }

  parts.join(" ")
}

const prefixes = "plugin mine;bind normal abc run long;plugin core;bind normal a run short"

test "a key that nothing binds is text" { expect outcome("", "press xy") == "text:x@0 text:y@0" }

test "keys are held until the longer shortcut is finished or ruled out" {
  expect outcome(prefixes, "press ab;wait 10ms;press c") == "mine:abc@10"
  expect outcome(prefixes, "press ab;wait 10ms;press a") == "core:a@10 text:b@10 waiting:a"
}

test "a shortcut of any length is held to its last key" {
  word = "a".repeat(each(1..=40))
  bindings = "plugin mine;bind normal {word}z run long;plugin core;bind normal a run short"
  expect outcome(bindings, "press {word}") == "waiting:{word}"
  expect outcome(bindings, "press {word};wait 499ms;press z") == "mine:{word}z@499"
}

test "held keys are let go at the timeout, and not a millisecond before" {
  expect outcome(prefixes, "press ab;wait 499ms") == "waiting:ab"
  expect outcome(prefixes, "press ab;wait 500ms;press c") == "core:a@500 text:b@500 text:c@500"
  expect outcome(prefixes, "press a;wait 300ms;wait 900ms") == "core:a@500"
}

test "the shortest and the longest timeouts are kept exactly" {
  (start, timeout) = each((0, 1), (1_152_921_504_606_845, 1), (0, 1_152_921_504_606_846))
  lines = "wait {start}ms;press a;wait {timeout - 1}ms"
  expect outcome(prefixes, lines, timeout) == "waiting:a"
  expect outcome(prefixes, "{lines};wait 1ms", timeout) == "core:a@{start + timeout}"
}

test "the timeout counts from the latest key" {
  expect outcome(prefixes, "press a;wait 499ms;press b;wait 499ms;press c") == "mine:abc@998"
}

test "keys that are left after a timeout don't wait again" {
  bindings = "plugin mine;bind normal abc run one;bind normal bd run two"
  expect outcome(bindings, "press ab;wait 500ms") == "text:a@500 text:b@500"
}

test "keys that were held are looked up in the mode that a binding switches to" {
  bindings = "plugin core;bind normal i run in then insert;bind normal ijx run other;"
    + "plugin mine;bind insert jk run out then normal"
  expect outcome(bindings, "press ijkj") == "core:i@0 mine:jk@0 text:j@0"
  expect played_with(bindings, "press ijk").steps.map(step => step.mode)
    == ["normal", "normal", "normal", "normal", "normal", "insert", "normal"]
}

test "fed keys go ahead of waiting ones, and any plugin may take them" {
  bindings = "plugin mine;bind normal a feed xy;bind normal abc run long;"
    + "plugin theirs;bind normal x run steal"
  expect outcome(bindings, "press abd") == "mine:a@0 theirs:x@0 text:y@0 text:b@0 text:d@0"
}

test "a fed key can wait for a typed one" {
  bindings = "plugin mine;bind normal x feed d;plugin core;bind normal dw run word"
  expect outcome(bindings, "press x;wait 9ms;press w") == "mine:x@0 core:dw@9"
  expect outcome(bindings, "press x;wait 900ms") == "mine:x@0 text:d@500"
}

// Returns the keys of each remapping that led to the last one that was stopped.
fn chain(bindings: Str, lines: Str) -> List<Text> {
  played = played_with(bindings, lines)
  stop = played.steps.last_where(step => step.event is :stopped(_, _)) else panic("none stopped")
  played.chain_to(stop.taken[0]).map(binding => keys.written(binding.keys))
}

test "two plugins that feed each other are stopped, and later keys still count" {
  bindings =
    "plugin mine;bind normal s feed a;bind normal a feed b;plugin theirs;bind normal b feed a"
  expect outcome(bindings, "press sz") == "mine:s@0 mine:a@0 theirs:b@0 loops:a@0 text:z@0"
  expect chain(bindings, "press s") == ["s", "a", "b"]
}

test "a remapping that's stopped takes the keys that it piled up, but not typed ones" {
  bindings = "plugin mine;bind normal a feed axx;bind normal az1 run long"
  expect outcome(bindings, "press az2") == "mine:a@0 mine:a@0 loops:axxxx@0 text:z@0 text:2@0"
}

test "a chain goes back past a timeout" {
  bindings = "plugin mine;bind normal s feed a;bind normal a feed a;bind normal ab run long"
  expect chain(bindings, "press s;wait 500ms") == ["s", "a"]
}

test "a remapping that leads back to itself isn't stopped if it would end" {
  expect outcome("plugin mine;bind normal a feed ab;bind normal abb run done", "press a;wait 500ms")
    == "mine:a@500 mine:a@500 mine:abb@500"
  expect outcome("plugin mine;bind normal ab feed a;bind normal c feed abbb", "press c")
    == "mine:c@0 mine:ab@0 mine:ab@0 mine:ab@0 waiting:a"
  expect outcome("plugin mine;bind normal a feed bb;bind normal b feed x", "press a")
    == "mine:a@0 mine:b@0 text:x@0 mine:b@0 text:x@0"
}

test "the same keys in another mode aren't taken for a loop" {
  bindings =
    "plugin mine;bind normal a feed ia;bind normal i run in then insert;bind insert a feed "
  expect outcome(bindings + "x", "press a") == "mine:a@0 mine:i@0 mine:a@0 text:x@0"
}

test "a loop through two modes is stopped" {
  bindings = "plugin mine;bind normal a feed ia;bind normal i run in then insert;"
    + "bind insert a feed oa;bind insert o run out then normal"
  expect outcome(bindings, "press az") == "mine:a@0 mine:i@0 mine:a@0 mine:o@0 loops:a@0 text:z@0"
}

test "a remapping that's stopped takes a pile of any size" {
  pile = "x".repeat(each(1, 30, 999))
  expect outcome("plugin mine;bind normal a feed a{pile}", "press az")
    == "mine:a@0 loops:a{pile}@0 text:z@0"
}

test "the count of fed keys goes on through a hold" {
  bindings = "plugin mine;bind normal a feed {"x".repeat(999)}b;bind normal bc run long;"
    + "bind normal b feed y"
  expect outcome(bindings, "press a;wait 500ms").ends_with("text:x@0 too_many_keys:b@500")
  expect outcome(bindings, "press az").ends_with("text:x@0 too_many_keys:b@0 text:z@0")
}

test "typed keys don't share one count because another plugin held them" {
  other = each("", "plugin mine;bind normal abbz run long;")
  bindings = "{other}plugin core;bind normal ab feed {"x".repeat(600)}a"
  played = played_with(bindings, "press abb;wait 500ms")
  expect played.steps.count(step => step.event is :passed) == 1201
}

test "each typed key may lead to 1,000 fed keys, and no more" {
  feeding = "plugin mine;bind normal aab run long;bind normal a feed b;bind normal b feed "
  expect played_with(feeding + "x".repeat(999), "press aax").steps
      .count(step => step.event is :passed)
    == 2 * 999 + 1
  expect outcome(feeding + "x".repeat(1000), "press ax") == "mine:a@0 too_many_keys:b@0 text:x@0"
}

test "keys that keep doubling are stopped" {
  var bindings = "plugin mine"
  for level in 1..35 {
    bindings.add(";bind normal <F{level}> feed <F{level + 1}><F{level + 1}>")
  }

  played = played_with(bindings, "press <F1>")
  expect played.steps.last()?.event is some(:stopped(_, :too_many_keys))
  expect played.arrivals.size == 1001 and played.waiting.is_empty()
}

test "keys may pile up for as long as a shortcut could still match them" {
  pile = "b".repeat(each(1..40))
  bindings = "plugin mine;bind normal a feed ab;bind normal a{pile} run done"
  expect outcome(bindings, "press a;wait 500ms").ends_with("mine:a{pile}@500")
}

test "looking back at any step, each key so far is taken or waiting, once" (
  rules: List<helpers.Rule>,
  words: List<(helpers.Word, Bool)>,
) {
  loaded = helpers.editor_with(helpers.without_repeats(rules))
  lines = words.first_items(10).map(((word, pauses)) => {
    "press {word.letters()};wait {if pauses { 500 } else { 0 }}ms"
  })

  played = play(loaded.keymap, loaded.timeout, sequence_of(lines.join(";"))).history
  var added = List<Size>(), taken = List<Size>()
  for index, step in played.steps {
    expect played.waiting_after(index).first_items(step.taken.size) == step.taken
    added.extend(step.added)
    taken.extend(step.taken)
    expect (taken + played.waiting_after(index + 1)).sorted() == added
  }

  expect played.waiting_after(played.steps.size) == played.waiting
}

test "sent keys go to the base, so a remapping can use its own keys or swap two" {
  loaded = vim_with("n send nzz, ; send :, : send ;", surround: each("", "zz"))
  expect outcome_in(loaded, "press n") == "vimrc:n@0 editor:n@0 editor:zz@0"
  expect outcome_in(loaded, "press :") == "vimrc::@0 editor:;@0"
}

test "sent keys are text if the base is off or isn't loaded" {
  expect outcome_in(vim_with("n send nzz", surround: "zz"), "press n", layers_off: [2])
    == "vimrc:n@0 text:n@0 text:z@0 text:z@0"
  expect outcome("plugin mine;bind normal a send b;plugin theirs;bind normal b run c", "press a")
    == "mine:a@0 text:b@0"
}

test "a sent key is held for the base's shortcuts alone" {
  loaded = vim_with("D send d, S send s", surround: "ds, dw, s, ss")
  expect outcome_in(loaded, "press D;wait 499ms") == "vimrc:D@0 waiting:d"
  expect outcome_in(loaded, "press D;wait 100ms;press w") == "vimrc:D@0 editor:dw@100"
  expect outcome_in(loaded, "press D;wait 500ms") == "vimrc:D@0 text:d@500"
  expect outcome_in(loaded, "press S") == "vimrc:S@0 text:s@0"
  expect outcome_in(vim_with("D send d", surround: "ds, dw, s"), "press D;wait 100ms;press s")
    == "vimrc:D@0 text:d@100 surround:s@100"
}

test "any plugin may take what the base feeds, but not with a sent key behind it" {
  loaded = vim_with("x send qb", surround: "a, ab, b{each("", ", abc")}", base: "q feed a")
  expect outcome_in(loaded, "press x") == "vimrc:x@0 editor:q@0 surround:a@0 text:b@0"
  expect outcome_in(loaded, "press qb!") == "editor:q@0 surround:ab@0 text:!@0"
}

test "a shortcut of the base may mix fed, sent and typed keys" {
  loaded = vim_with("x send qb", surround: "abc", base: "q feed a, abc")
  expect outcome_in(loaded, "press x;wait 9ms;press c") == "vimrc:x@0 editor:q@0 editor:abc@9"
}

test "a remapping that's stopped takes the sent keys behind it" {
  loaded = vim_with("x send qb", surround: "a feed a", base: "q feed a, k send k")
  expect outcome_in(loaded, "press xn") == "vimrc:x@0 editor:q@0 surround:a@0 loops:ab@0 editor:n@0"
  expect outcome_in(loaded, "press k") == "editor:k@0 loops:k@0"
}

test "sent keys count towards the 1,000" {
  expect outcome_in(vim_with("x feed y", "y send {"p".repeat(999)}"), "press x").count("text:p")
    == 999
  expect outcome_in(vim_with("x feed y", "y send {"p".repeat(1000)}"), "press x")
    == "vimrc:x@0 too_many_keys:y@0"
}

test "keys that come round again aren't a loop if they were sent only one of the times" {
  sent_first = vim_with("x send qb", surround: "ab", base: "q feed a, ab feed qb")
  expect outcome_in(sent_first, "press x")
    == "vimrc:x@0 editor:q@0 editor:ab@0 editor:q@0 surround:ab@0"

  fed_first = vim_with("x feed qb", surround: "ab send qb", base: "q feed a, ab")
  expect outcome_in(fed_first, "press x")
    == "vimrc:x@0 editor:q@0 surround:ab@0 editor:q@0 editor:ab@0"
}
