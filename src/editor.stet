// An invented editor, and how it's loaded from files of bindings. README.md describes the format.
import ./bind_lines { AlreadyBound, BindLines, every_mode }
import ./binding { Action, Binding }
import ./keymap { Keymap }
import ./source { File, Line, Problem }

pub type Names = List<Text> where not it.is_empty()
pub type Timeout = Duration where it > 0ms

pub type Editor {
  pub readonly layers: Names,  // The plugins, highest first. One needn't be loaded to be listed.
  pub readonly modes: Names,   // The editor starts in the first.
  pub readonly timeout: Timeout,
  pub readonly written: BindLines,
  pub readonly keymap: Keymap,  // The bindings that act in each mode.
}
  // A binding's layer is the one place where its plugin is listed, whichever file it came from.
  claim are_distinct(@layers)
  claim are_placed(@keymap.bindings, @layers)

  // The base is the last name, whether or not it's loaded.
  claim @keymap.base == @layers.size - 1

  // A comment is never taken for more plugins or modes.
  claim has_no_comment(@layers) and has_no_comment(@modes)

  // `*` isn't a mode. A binding that's written for it acts as if it had been written for each one.
  claim not @modes.has(every_mode)
  claim every binding: Binding {
    @keymap.bindings.has(binding) == @written.puts_in_force(binding, @modes)
  }

spec fn are_placed(bindings: [Binding], layers: [Text]) -> Bool {
  every binding in bindings {
    binding.layer < layers.size and layers[binding.layer] == binding.plugin
  }
}

spec fn has_no_comment(names: [Text]) -> Bool {
  every name in names { not name.starts_with("#") }
}

spec fn are_distinct(names: [Text]) -> Bool {
  every j in 0..names.size {
    every i in 0..j { names[i] != names[j] }
  }
}

// The settings are found first, so that any file can have them.
pub fn load(files: [File]) -> Editor {
  lines_by_file = files.map(file => file.lines())
  all_lines = lines_by_file.flat_map(lines => lines)
  layers = names(setting(all_lines, "layers"))
  modes = mode_names(setting(all_lines, "modes"))
  limit = timeout(setting(all_lines, "timeout"))

  var written = BindLines.new()
  for lines in lines_by_file { add_bindings(edit written, lines, layers, modes) }

  spread = written.spread_over(modes, base: layers.size - 1)
  Editor { layers, modes, timeout: limit, written, keymap: spread }
}

// A second line is refused, since otherwise the order of the files would choose between them.
fn setting(lines: [Line], name: Str) -> Line {
  match lines.filter(line => line.words[0] == name) {
    [] => fail Problem { message: "none of the files has a `{name}` line" }
    [only] => only
    [first, second, ..] => fail second.problem("there's already a `{name}` line, at {first.place}")
  }
}

fn names(line: Line) -> Names {
  claim if succeeds {
    result == line.words[1..] and are_distinct(result) and has_no_comment(result)
  }

  listed = copy line.words[1..]
  for index, name in listed {
    if name.starts_with("#") {
      fail line.problem("a name can't begin with #. A comment takes a whole line")
    }

    if listed[..index].has(name) { fail line.problem("{name} is listed twice") }
  }

  Names.of(listed) else fail line.problem("expected at least one name")
}

fn mode_names(line: Line) -> Names {
  listed = names(line)
  if listed.has(every_mode) {
    fail line.problem("a mode can't be named *. In a `bind` line, that stands for every mode")
  }

  listed
}

fn timeout(line: Line) -> Timeout {
  [_, word] = line.words else fail line.problem("expected `timeout TIME`")
  Timeout.of(line.duration(word)) else fail line.problem("the timeout has to be at least 1ms")
}

fn add_bindings(edit written: BindLines, lines: [Line], layers: [Text], modes: [Text]) {
  proved require are_placed(written.bindings, layers)
  claim are_placed(written.bindings, layers)

  var current_layer: Size? = none
  for line in lines {
    match line.words[0] {
      "layers" | "modes" | "timeout" => {}
      "plugin" => current_layer = layer_named_by(line, layers)
      "bind" => {
        layer = current_layer else fail line.problem("a `plugin` line has to come before this")
        written.add(binding_on(line, layer, layers, modes)) catch AlreadyBound(other) {
          fail line.problem("{layers[layer]} already binds these keys, at {other.source}")
        }
      }
      else => fail line.problem("expected layers, modes, timeout, plugin or bind")
    }
  }
}

fn layer_named_by(line: Line, layers: [Text]) -> Size {
  claim if succeeds { result < layers.size and layers[result] == line.words[1] }

  [_, name] = line.words else fail line.problem("expected `plugin NAME`")
  layers.find(name) else fail line.problem("{name} isn't in the `layers` line")
}

fn binding_on(line: Line, layer: Size, layers: [Text], modes: [Text]) -> Binding {
  action: Action = match line.words {
    [_, _, _, "run", command] => :run(command, none)
    [_, _, _, "run", command, "then", mode] => :run(command, line.mode(mode, modes))
    [_, _, _, "feed", word] => :feed(line.keys(word), :anyone)
    [_, _, _, "send", word] => :feed(line.keys(word), :base)
    else => fail line.problem(
      "expected `bind MODE KEYS run COMMAND [then MODE]`, `bind MODE KEYS feed KEYS`"
        + " or `bind MODE KEYS send KEYS`"
    )
  }

  Binding {
    plugin: layers[layer],
    layer,
    mode: if line.words[1] == every_mode { every_mode } else { line.mode(line.words[1], modes) },
    keys: line.keys(line.words[2]),
    action,
    source: line.place,
  }
}

// No mode is left without a `*` line's shortcut, and no lower plugin can take it away.
pub proof fn every_mode_is_covered(editor: Editor, general: Binding, mode: Text) {
  require editor.written.bindings.has(general) and general.mode == "*" and editor.modes.has(mode)

  claim editor.keymap.winner(mode, general.keys, none) is some(won)
    and (won.layer < general.layer or (won.layer == general.layer and won.keys == general.keys))

  spec own = Binding { ..general, mode }
  prove editor.keymap.bindings.has(own) == editor.written.puts_in_force(own, editor.modes)
}
