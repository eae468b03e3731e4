import ./helpers {
  Rule, editor_of, editor_with, loser_in, runner_in, vim_with, without_repeats, written_out,
}
import ./player
import ./keys

fn described(found: [Finding]) -> List<Text> {
  found.map(finding => {
    victim = "{finding.binding.plugin}:{keys.written(finding.binding.keys)}"
    culprit = "{finding.culprit.plugin}:{keys.written(finding.culprit.keys)}"
    "{victim} {finding.kind().name} by {culprit}"
  })
}

fn findings_in(loaded: editor.Editor) -> List<Finding> { findings(loaded.keymap, loaded.timeout) }

fn report_on(lines: Str) -> List<Text> { described(findings_in(editor_of(lines))) }

fn vim_report(vimrc: Str, surround: Str = "", base: Str = "") -> List<Text> {
  described(findings_in(vim_with(vimrc, surround, base)))
}

test "a binding is hidden by its keys or a prefix in a higher layer" {
  lines =
    "plugin core;bind normal gc run a;bind normal gcc run b;plugin theirs;bind normal gc run c"
  expect report_on(lines) == ["core:gc hidden by theirs:gc", "core:gcc hidden by theirs:gc"]
}

test "the culprit is the binding that really gets the keys" {
  lines = "plugin core;bind normal gc run a;plugin theirs;bind normal gc run b;plugin mine;bind normal g run c"
  expect report_on(lines) == ["theirs:gc hidden by mine:g", "core:gc hidden by mine:g"]
}

test "a higher layer's longer shortcut only delays a binding" {
  expect report_on("plugin core;bind normal g run a;plugin mine;bind normal gc run b")
    == ["core:g delayed by mine:gc"]
}

test "a binding of any length is delayed, by the highest layer that could still run" {
  word = "g".repeat(each(1..=12))
  lines = "plugin core;bind normal {word} run a;plugin theirs;bind normal {word}ab run b;"
    + "plugin mine;bind normal {word}a run c"
  expect report_on(lines)
    == ["theirs:{word}ab hidden by mine:{word}a", "core:{word} delayed by mine:{word}a"]
}

test "the report lists each binding that's hidden or delayed, once" (rules: List<Rule>) {
  distinct = without_repeats(rules)
  acting = written_out(distinct)
  var expected = List<Text>()
  for rule in acting {
    word = rule.word.letters()
    above = acting
      .filter(other => Int(other.plugin) < Int(rule.plugin) and other.mode == rule.mode)
      .map(other => other.word.letters())
    if above.any(other => word.starts_with(other)) {
      expected.push("{rule.plugin.name} {rule.mode_word()} {word} hidden")
    } else if above.any(other => other.starts_with(word)) {
      expected.push("{rule.plugin.name} {rule.mode_word()} {word} delayed")
    }
  }

  clashes = findings_in(editor_with(distinct)).filter(found => found.kind() is :hidden | :delayed)
  listed = clashes.map(finding => {
    binding = finding.binding
    "{binding.plugin} {binding.mode} {keys.written(binding.keys)} {finding.kind().name}"
  })

  expect listed.sorted() == expected.sorted()
}

test "a plugin's own prefixes, and other modes, aren't reported" {
  expect report_on(
    "plugin mine;bind normal g run a;bind normal gc run b;plugin core;bind insert g run c"
  ).is_empty()
}

test "a demonstration is the binding's keys and then a pause" {
  loaded = editor_of("plugin core;bind insert jk run a;plugin mine;bind insert j run b")
  expect findings_in(loaded)[0].demonstration(loaded.timeout).lines()
    == ["start insert", "press jk", "wait 500ms"]
}

test "each demonstration shows what the report says" (rules: List<Rule>) {
  loaded = editor_with(without_repeats(rules))
  for finding in findings_in(loaded) {
    played =
      player.play(loaded.keymap, loaded.timeout, finding.demonstration(loaded.timeout)).history
    first = played.steps.first_where(step => not step.taken.is_empty()) else panic("nothing ran")
    match finding.trouble {
      :hidden(_) => {
        expect first.event == :fired(finding.culprit)
        for step in played.steps.filter(step => step.event == :fired(finding.binding)) {
          expect finding.binding.plugin == "core" and played.first_sent(step.taken) is not none
        }
      }
      :runaway(index) => expect played.steps[index].event is :stopped(_, _)
      :diverted(index, _) => expect played.steps[index].event == :fired(finding.culprit)
      :delayed => expect first.event == :fired(finding.binding) and first.time == loaded.timeout
    }
  }
}

test "the report is the same whichever way round the bindings are loaded" (rules: List<Rule>) {
  distinct = without_repeats(rules)
  expect described(findings_in(editor_with(distinct)))
    == described(findings_in(editor_with(distinct.reversed())))
}

test "a remapping is runaway if anything is stopped in its trial" {
  expect vim_report("x send qb", surround: "a feed a", base: "q feed a, k send k") == [
    "vimrc:x runaway by surround:a",
    "surround:a runaway by surround:a",
    "editor:k runaway by editor:k",
    "editor:q runaway by surround:a",
  ]
}

test "a runaway blames the last remapping of another plugin in the chain, or else itself" {
  expect vim_report("x feed a, l feed l", surround: "a feed b, b feed l")
    .has("vimrc:x runaway by surround:b")
  expect vim_report("x feed al, l feed l", surround: "a feed b").has("vimrc:x runaway by vimrc:x")
  expect vim_report("x feed a", surround: "a feed {"p".repeat(1000)}")
    == ["vimrc:x runaway by surround:a"]
}

test "a trial starts in its remapping's mode, and waits out the timeout" {
  expect report_on("plugin mine;bind insert a feed a;bind insert ab run long")
    == ["mine:a runaway by mine:a"]
}

test "a hidden remapping isn't tried, and a delayed one is" {
  expect vim_report("a feed a, bc", surround: "a feed a, b feed b") == [
    "surround:a hidden by vimrc:a",
    "vimrc:a runaway by vimrc:a",
    "surround:b runaway by surround:b",
    "surround:b delayed by vimrc:bc",
  ]
}

test "sending cures a remapping that feeds its own keys, or swaps two" {
  expect vim_report("n send nzz, ; send :, : send ;")
    == ["editor:: hidden by vimrc::", "editor:; hidden by vimrc:;", "editor:n hidden by vimrc:n"]
}

test "a remapping is diverted if another plugin wins its keys, unless it sends them" {
  hidden = "editor:y$ hidden by surround:y"
  expect vim_report("Y feed y$", surround: "y") == [hidden, "vimrc:Y diverted by surround:y"]
  expect loser_in(findings_in(vim_with("Y feed y$", surround: "y"))[1])?.source == "editor.keys:7"
  expect vim_report("Y send y$", surround: "y") == [hidden]
}

test "a remapping isn't diverted by its own plugin, or from a shorter binding" {
  expect vim_report("Qq, n, m feed n, S feed ys", surround: "ys, Q feed n", base: "y") == [
    "editor:n hidden by vimrc:n",
    "surround:Q diverted by vimrc:n",
    "surround:Q delayed by vimrc:Qq",
    "editor:y delayed by surround:ys",
  ]
}

test "a remapping isn't diverted if nobody else matches the keys and may take them" {
  expect vim_report("x send qb", surround: "a, ab, b", base: "q feed a").is_empty()
  expect vim_report("a", surround: "ab, x send qb", base: "q feed a")
    == ["surround:ab hidden by vimrc:a"]
}

test "the binding that lost is the highest, and then the longest" {
  found = findings_in(vim_with("a", surround: "a, ab", base: "abc, x feed abc"))
  expect found.filter_map(finding => loser_in(finding)?.source) == ["surround.keys:3"]
}

test "a shorter binding between them doesn't keep a lower one from losing" {
  found = findings_in(vim_with("acc", surround: "ac", base: "acc, x feed acc"))
  expect found.filter_map(finding => loser_in(finding)?.plugin) == ["editor"]
}

test "the first diverter is blamed, and a runaway isn't also listed as diverted" {
  expect vim_report("x feed zzn", surround: "n, zz")[2..] == ["vimrc:x diverted by surround:zz"]
  expect vim_report("x feed nx", surround: "n")[1..] == ["vimrc:x runaway by vimrc:x"]
}

test "of the trials that run a hidden binding, the first by layer and keys is named" {
  found = findings_in(vim_with("n, Y send n, X feed a", surround: "a send n"))
  expect found.size == 1 and runner_in(found[0])?.source == "vimrc.keys:4"
}

test "a trial that runs away can still run a hidden binding" {
  expect runner_in(findings_in(vim_with("k send k", base: "k send k"))[0])?.source == "vimrc.keys:2"
}
