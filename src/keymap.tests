import ./bind_lines { AlreadyBound, BindLines }

fn binding(layer: Size, word: Str, mode: Str = "normal") -> Binding {
  Binding {
    plugin: "p{layer}",
    layer,
    mode,
    keys: keys.parse(word),
    action: :run(word, none),
    source: "{word} in p{layer}",
  }
}

fn keymap_of(bindings: [Binding]) -> Keymap {
  var written = BindLines.new()
  for each_binding in bindings { written.add(each_binding) }
  written.spread_over(["normal", "insert"], base: 1)
}

// Tries the bindings in both orders.
fn choice(bindings: [Binding], word: Str, can_hold: Bool = true) -> Choice {
  typed = keys.parse(word)
  chosen = keymap_of(bindings).choose("normal", typed, none, can_hold)
  expect keymap_of(bindings.reversed()).choose("normal", typed, none, can_hold) == chosen
  chosen
}

test "the higher layer gets keys that two layers bind" {
  expect choice([binding(1, "x"), binding(0, "x")], "x") == :fire(binding(0, "x"))
}

test "a higher layer's prefix runs at once" {
  expect choice([binding(1, "gcc"), binding(0, "gc")], "gc") == :fire(binding(0, "gc"))
}

test "keys are held for a longer shortcut in the same layer or a higher one" {
  longer = binding(each(0, 1), "gcc")
  bindings = [binding(1, "gc"), longer]
  expect choice(bindings, "g") == :hold and choice(bindings, "gc") == :hold
  expect choice(bindings, "gcc") == :fire(longer)
  expect choice(bindings, "gcx") == :fire(binding(1, "gc"))
  expect choice(bindings, "gc", can_hold: false) == :fire(binding(1, "gc"))
  expect choice(bindings, "g", can_hold: false) == :pass
}

test "a binding in another mode neither fires nor holds" {
  expect choice([binding(0, "j", "insert"), binding(0, "jk", "insert")], "j") == :pass
}

test "a layer can't bind the same keys twice in a mode" {
  expect keymap_of([binding(0, "x"), binding(0, "x")]) fails AlreadyBound { source: "x in p0" }
  expect keymap_of([binding(0, "x"), binding(0, "x", "insert")]).bindings.size == 2
}
