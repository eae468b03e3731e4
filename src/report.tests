import ./helpers { Rule, editor_of, editor_with, without_repeats }
import ./player
import ./keys

fn described(found: [Finding]) -> List<Text> {
  found.map(finding => {
    victim = "{finding.binding.plugin}:{keys.written(finding.binding.keys)}"
    culprit = "{finding.culprit.plugin}:{keys.written(finding.culprit.keys)}"
    "{victim} {finding.trouble.name} by {culprit}"
  })
}

fn report_on(lines: Str) -> List<Text> { described(findings(editor_of(lines).keymap)) }

test "a binding is hidden by its keys or a prefix in a higher layer" {
  lines =
    "plugin core;bind normal gc run a;bind normal gcc run b;plugin theirs;bind normal gc run c"
  expect report_on(lines) == ["core:gc hidden by theirs:gc", "core:gcc hidden by theirs:gc"]
}

test "the culprit is the binding that really gets the keys" {
  lines = "plugin core;bind normal gc run a;plugin theirs;bind normal gc run b;plugin mine;bind normal g run c"
  expect report_on(lines) == ["theirs:gc hidden by mine:g", "core:gc hidden by mine:g"]
}

test "a higher layer's longer shortcut only delays a binding" {
  expect report_on("plugin core;bind normal g run a;plugin mine;bind normal gc run b")
    == ["core:g delayed by mine:gc"]
}

test "a binding of any length is delayed, by the highest layer that could still run" {
  word = "g".repeat(each(1..=12))
  lines = "plugin core;bind normal {word} run a;plugin theirs;bind normal {word}ab run b;"
    + "plugin mine;bind normal {word}a run c"
  expect report_on(lines)
    == ["theirs:{word}ab hidden by mine:{word}a", "core:{word} delayed by mine:{word}a"]
}

test "the report lists each binding that's hidden or delayed, once" (rules: List<Rule>) {
  distinct = without_repeats(rules)
  var expected = List<Text>()
  for rule in distinct {
    word = rule.word.letters()
    above = distinct
      .filter(other => Int(other.plugin) < Int(rule.plugin) and other.mode == rule.mode)
      .map(other => other.word.letters())
    if above.any(other => word.starts_with(other)) {
      expected.push("{rule.plugin.name} {rule.mode.name} {word} hidden")
    } else if above.any(other => other.starts_with(word)) {
      expected.push("{rule.plugin.name} {rule.mode.name} {word} delayed")
    }
  }

  listed = findings(editor_with(distinct).keymap).map(finding => {
    binding = finding.binding
    "{binding.plugin} {binding.mode} {keys.written(binding.keys)} {finding.trouble.name}"
  })

  expect listed.sorted() == expected.sorted()
}

test "a plugin's own prefixes, and other modes, aren't reported" {
  expect report_on(
    "plugin mine;bind normal g run a;bind normal gc run b;plugin core;bind insert g run c"
  ).is_empty()
}

test "a demonstration is the binding's keys and then a pause" {
  loaded = editor_of("plugin core;bind insert jk run a;plugin mine;bind insert j run b")
  expect findings(loaded.keymap)[0].demonstration(loaded.timeout).lines()
    == ["start insert", "press jk", "wait 500ms"]
}

test "each demonstration shows what the report says" (rules: List<Rule>) {
  loaded = editor_with(without_repeats(rules))
  for finding in findings(loaded.keymap) {
    played =
      player.play(loaded.keymap, loaded.timeout, finding.demonstration(loaded.timeout)).history
    first = played.steps.first_where(step => not step.taken.is_empty()) else panic("nothing ran")
    match finding.trouble {
      :hidden => {
        expect first.event == :fired(finding.culprit)
        for step in played.steps.filter(step => step.event == :fired(finding.binding)) {
          expect finding.binding.plugin == "core" and played.first_sent(step.taken) is not none
        }
      }
      :delayed => expect first.event == :fired(finding.binding) and first.time == loaded.timeout
    }
  }
}

test "the report is the same whichever way round the bindings are loaded" (rules: List<Rule>) {
  distinct = without_repeats(rules)
  expect described(findings(editor_with(distinct).keymap))
    == described(findings(editor_with(distinct.reversed()).keymap))
}
