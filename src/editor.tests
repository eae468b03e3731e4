import ./helpers { Plugin, Rule, without_repeats, written_out }
import ./keys

const settings = "layers mine theirs core\nmodes normal insert\ntimeout 500ms\n"

fn problem_in(texts: [Str]) -> Text {
  var files = List<File>()
  for index, text in texts { files.push(File { name: "f{index + 1}", text }) }
  _ = load(files) catch e { return e.message }
  "no problem"
}

test "a binding gets its plugin's declared layer, whichever file is first" {
  core = File { name: "core", text: "{settings}plugin core\nbind normal i run insert then insert" }
  mine = File {
    name: "mine",
    text: "\u{feff}# Mine\r\n\r\nplugin mine\r\n  bind\tinsert #k feed <Esc>",
  }

  editor = load(each([core, mine], [mine, core]))

  expect editor.layers == ["mine", "theirs", "core"] and editor.modes == ["normal", "insert"]
  expect editor.timeout == 500ms
  expect editor.keymap.bindings.sorted_by(binding => binding.layer) == [
    Binding {
      plugin: "mine",
      layer: 0,
      mode: "insert",
      keys: keys.parse("#k"),
      action: :feed(keys.parse("<Esc>"), :anyone),
      source: "mine:4",
    },
    Binding {
      plugin: "core",
      layer: 2,
      mode: "normal",
      keys: keys.parse("i"),
      action: :run("insert", "insert"),
      source: "core:5",
    },
  ]
}

test "every binding is loaded into its declared layer, however the files are split and ordered" (
  rules: List<(Rule, u8)>,
  ranks: (u8, u8, u8),
  shift: u8,
) {
  declared = Plugin.all.sorted_by(plugin => [ranks.0, ranks.1, ranks.2][Int(plugin)])
  var texts: List<Text> = [
    "layers {declared.map(plugin => plugin.name).join(" ")}",
    "modes normal insert",
    "timeout 70ms",
    "",
  ]

  distinct = without_repeats(rules.map(pair => pair.0))
  for rule in distinct {
    (plugin, mode, word) = (rule.plugin, rule.mode_word(), rule.word.letters())
    file = (rules.first_where(pair => pair.0 == rule)?.1 else 0) % texts.size
    texts[file].add("\nplugin {plugin.name}\nbind {mode} {word} run command")
  }

  expected = written_out(distinct).map(rule => {
    layer = declared.find(rule.plugin) else panic("it's declared")
    "{layer} {rule.plugin.name} {rule.mode_word()} {rule.word.letters()}"
  })

  files = List.filled_by(texts.size, i => File { name: "f", text: texts[(i + shift) % texts.size] })
  for order in [files, files.reversed()] {
    editor = load(order)
    loaded = editor.keymap.bindings.map(binding => {
      "{binding.layer} {binding.plugin} {binding.mode} {keys.written(binding.keys)}"
    })

    expect loaded.sorted() == expected.sorted() and editor.timeout == 70ms
  }
}

test "whatever the order of the files would have to settle is refused" {
  expect problem_in([settings, "layers core mine"])
    == "f2:1: there's already a `layers` line, at f1:1"
  expect problem_in([
    settings,
    "plugin mine\nbind normal <C-x> run a",
    "plugin mine\nbind normal <c-X> run b",
  ]) == "f3:2: mine already binds these keys, at f2:2"
  expect problem_in([settings, "modes insert normal"])
    == "f2:1: there's already a `modes` line, at f1:2"
  expect problem_in([settings, "timeout 9ms"]) == "f2:1: there's already a `timeout` line, at f1:3"
  expect problem_in([settings, "plugin other"]) == "f2:1: other isn't in the `layers` line"
  expect problem_in(["{settings}plugin mine", "bind normal x run a"])
    == "f2:1: a `plugin` line has to come before this"
}

test "a setting that's missing or wrong is refused" {
  expect problem_in([""]) == "none of the files has a `layers` line"
  expect problem_in(["layers"]) == "f1:1: expected at least one name"
  expect problem_in([settings.replace("500ms", "500 ms")]) == "f1:3: expected `timeout TIME`"
  expect problem_in(["layers a b a"]) == "f1:1: a is listed twice"
  expect problem_in([settings.replace("500", "0")]) == "f1:3: the timeout has to be at least 1ms"

  time = each("500", "-1ms", "1.5ms", "ms", "9223372036854775807ms")
  expect problem_in([settings.replace("500ms", time)])
    == "f1:3: expected a time such as 500ms, but found {time}"
}

test "a mistake in a binding is refused, with its place" {
  (line, message) = each(
    ("bind visual x run a", "visual isn't one of the modes: normal insert"),
    ("bind normal x run a then visual", "visual isn't one of the modes: normal insert"),
    ("bind normal x feed <Ecs>", "there's no key <Ecs>"),
    ("bind normal <x run a", "<x has no closing >. For the < key, write <lt>"),
    ("bind normal d d run a", "expected `bind MODE KEYS run COMMAND"),
    ("bind normal Y send", "expected `bind MODE KEYS run COMMAND"),
    ("bind normal Y send y$ then normal", "expected `bind MODE KEYS run COMMAND"),
    ("bind normal \x1b run a", "there's a control character here"),
    ("map normal x run a", "expected layers, modes, timeout, plugin or bind"),
  )

  expect problem_in([settings, "plugin mine\n{line}"]).starts_with("f2:2: {message}")
}

test "no text makes loading panic" (text: Text) {
  _ = problem_in([settings, "plugin mine\n{each("", "bind normal ", "bind normal x feed ")}{text}"])
}

test "a # can still be inside a name, or be a key" {
  text = "layers c# editor\nmodes normal\ntimeout 500ms\nplugin c#\nbind normal # run search.back"
  editor = load([File { name: "f", text }])
  expect editor.layers == ["c#", "editor"]
  expect editor.keymap.bindings.map(binding => keys.written(binding.keys)) == ["#"]
}

// Returns each binding that acts, with the line that it came from. Each text is a file.
fn bindings_in(texts: [Str]) -> List<Text> {
  files = texts.map(text => File { name: "f", text }) + [File { name: "settings", text: settings }]
  load(files).keymap.bindings
    .sorted_by(binding => binding.listing_order())
    .map(binding => "{binding.plugin} {binding.mode} {keys.written(binding.keys)} {binding.source}")
}

test "a * line binds its keys in every mode" {
  action = each("run a", "run a then insert", "feed b", "send b")
  expect bindings_in(["plugin mine\nbind * * {action}"])
    == ["mine insert * f:2", "mine normal * f:2"]
}

test "an exception takes the place of a * line, in either order and from any file" {
  (general, exception) =
    ("plugin mine\nbind * <C-s> run a", "plugin mine\n\nbind insert <c-S> run b")
  expect bindings_in(each([general, exception], [exception, general]))
    == ["mine insert <C-s> f:3", "mine normal <C-s> f:2"]
}

test "a longer or a shorter shortcut isn't an exception" {
  expect bindings_in(["plugin mine\nbind * gc run a\nbind insert g run b\nbind normal gcc run c"])
    == ["mine insert g f:3", "mine insert gc f:2", "mine normal gc f:2", "mine normal gcc f:4"]
}

test "another plugin's binding isn't an exception, whether it's higher or lower" {
  expect bindings_in([
    "plugin theirs\nbind * x run a",
    "plugin mine\nbind insert x run b\nplugin core\nbind normal x run c",
  ]) == ["mine insert x f:2", "theirs insert x f:2", "theirs normal x f:2", "core normal x f:4"]
}

test "a second * line with the same keys is refused, even if neither would apply anywhere" {
  exceptions = each("", "plugin mine\nbind normal <C-x> run c\nbind insert <C-x> run d")
  expect problem_in([
    "{settings}{exceptions}",
    "plugin mine\nbind * <C-x> run a",
    "plugin mine\nbind * <c-X> feed b",
  ]) == "f3:2: mine already binds these keys, at f2:2"
}

test "a second exception is refused, and the first is named" {
  expect problem_in([
    settings,
    "plugin mine\nbind * x run a\nbind insert x run b\nbind insert x run c",
  ]) == "f2:4: mine already binds these keys, at f2:3"
}

test "a * can still be a plugin or a command, or be inside a mode's name" {
  text = "layers *\nmodes normal *help*\ntimeout 500ms\nplugin *\nbind *help* q run *"
  expect load([File { name: "f", text }]).keymap.bindings.map(binding => binding.mode) == ["*help*"]
}
