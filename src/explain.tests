import ./editor { Editor }
import ./helpers { editor_of, sequence_of, vim_with }

fn last_step(bindings: Str, lines: Str, before_end: Size = 0) -> Text {
  last_step_in(editor_of(bindings), lines, before_end)
}

// Explains the last step of a sequence, with a slash between the lines.
fn last_step_in(loaded: Editor, lines: Str, before_end: Size = 0) -> Text {
  played = player.play(loaded.keymap, loaded.timeout, sequence_of(lines))
  findings = report.findings(loaded.keymap, loaded.timeout)
  step(played, played.history.steps.size - 1 - before_end, findings, loaded.layers)
    .filter(line => not line.is_empty())
    .map(line => line.map(piece => piece.run.text).join(""))
    .join(" / ")
}

const clash = "plugin theirs;bind normal gcc run comment;bind normal gg run top;"
  + "plugin mine;bind normal gc run commit"

test "held keys list what's still possible, apart from what's hidden" {
  expect last_step(clash, "wait 30ms;press g")
    == "g is held for a longer shortcut, until 530ms. / Still possible / mine gc runs commit"
      + " / theirs gg runs top / Hidden / theirs gcc by mine gc"
}

test "a winner is shown with its line, and what it beat" {
  expect last_step(clash, "press gc")
    == "mine takes gc and runs commit. / test.keys:8 / Hidden / theirs gcc by mine gc"
  expect last_step("plugin core;bind normal g run a;bind normal gg run b then insert", "press gg")
    == "core takes gg and runs b, then insert mode. / test.keys:6 / Lost out / core g runs a"
}

test "a timeout lists the shortcuts that it gave up on" {
  expect last_step(clash, "press g;wait 500ms", before_end: 1)
    == "No key came for 500ms, so nothing is held any longer. / Given up on / mine gc runs commit"
      + " / theirs gg runs top / Hidden / theirs gcc by mine gc"
}

test "a binding that takes a fed key says where it came from" {
  expect last_step(
    "plugin core;bind normal a feed b;plugin mine;bind normal b run steal",
    "press a",
  ) == "mine takes b and runs steal. / test.keys:7 / Fed in by / 1. core a feeds b"
}

test "a fed key says where it came from" {
  expect last_step("plugin core;bind normal a feed b;bind normal b feed c", "press a")
    == "c passes through as text, since no normal binding matches."
      + " / Fed in by / 1. core a feeds b / 2. core b feeds c"
}

test "a long chain is shown in full and in order, without the remappings beside it" {
  count = each(1..=30)
  var bindings = "plugin core;bind normal x feed y;plugin mine", expected = List<Text>()
  for link in 1..=count {
    fed = "x<F{link % count + 1}>"
    bindings.add(";bind normal <F{link}> feed {fed}")
    expected.push("{link}. mine <F{link}> feeds {fed}")
  }

  expected.push("{count + 1}. mine <F1> feeds x<F{1 % count + 1}>")
  expect last_step(bindings, "press x<F1>").ends_with("/ Chain / {expected.join(" / ")}")
}

test "a chain follows the first key, when a shortcut's keys came from different places" {
  bindings = "plugin mine;bind normal s feed pq;bind normal p feed a;bind normal aqz feed l;"
    + "bind normal l feed l"
  expect last_step(bindings, "press sz").ends_with(
    "/ Chain / 1. mine s feeds pq / 2. mine p feeds a / 3. mine aqz feeds l"
      + " / 4. mine l feeds l / 5. mine l feeds l"
  )
}

test "a remapping that's stopped shows its chain" {
  bindings =
    "plugin mine;bind normal s feed a;bind normal a feed bx;plugin core;bind normal b feed a"
  expect last_step(bindings, "press s")
    == "Stopped: this would go on for ever. / mine takes ax and feeds nothing. / Chain"
      + " / 1. mine s feeds a / 2. mine a feeds bx / 3. core b feeds a / 4. mine a feeds bx"
  expect last_step("plugin mine;bind normal s feed {"x".repeat(1001)}", "press s").starts_with(
    "Stopped: one key led to more than 1,000. / mine takes s and feeds nothing. / Chain"
  )
}

test "only the base's shortcuts are still possible for a sent key, even if they're hidden" {
  loaded = vim_with("D send d", surround: "ds, dw, s")
  only_base = "Only the base, editor, could take the sent d."
  expect last_step_in(loaded, "press D")
    .ends_with("500ms. / {only_base} / Still possible / editor dw runs command")
  expect last_step_in(loaded, "press D;wait 500ms", before_end: 1)
    .ends_with("any longer. / {only_base} / Given up on / editor dw runs command")
  expect last_step_in(loaded, "press Dw")
    == "editor takes dw and runs command. / editor.keys:6 / {only_base}"
      + " / Fed in by / 1. vimrc D sends d"
  expect last_step_in(loaded, "press Ds") == "surround takes s and runs command. / surround.keys:4"
}

test "text says so if it was sent, or if a sent key kept a binding from taking it" {
  loaded = vim_with("x send qb, X send qc", surround: "ab", base: "q feed a")
  expect last_step_in(loaded, "press x").starts_with(
    "b passes through as text, since no normal binding matches."
      + " / Only the base, editor, could take the sent b. / Fed in by"
  )
  expect last_step_in(loaded, "press x", before_end: 1).starts_with(
    "a passes through as text, since no normal binding that matches may take it."
      + " / Only the base, editor, could take the sent b. / Fed in by"
  )
  expect not last_step_in(loaded, "press X", before_end: 1).contains("Only the base")
}

test "a step says that a binding is hidden only if the report's culprit may take the keys" {
  barred = vim_with("x send qb", surround: "a, ab", base: "q feed a, ab")
  expect last_step_in(barred, "press x", before_end: 1)
    .contains("/ Lost out / editor ab runs command / Fed")

  loaded = vim_with("x send qb", surround: "a", base: "q feed a, ab")
  expect last_step_in(loaded, "press x", before_end: 1)
    == "surround takes a and runs command. / surround.keys:2 / Hidden / editor ab by surround a"
      + " / Fed in by / 1. vimrc x sends qb / 2. editor q feeds a"
}

test "sends are shown in the chain of a remapping that's stopped" {
  loaded = vim_with("x send qb", surround: "a feed a", base: "q feed a, k send k")
  expect last_step_in(loaded, "press x").contains(
    "surround takes ab and feeds nothing. / Chain / 1. vimrc x sends qb / 2. editor q feeds a / 3."
  )
  expect last_step_in(loaded, "press k").contains(
    "editor takes k and sends nothing. / Only the base, editor, could take the sent k. / Chain"
  )
}
