// The `bind` lines as they were written, and how those for `*` are spread over the modes.
import ./binding { Binding }
import ./keymap { Keymap, has_no_ties }

// What a `bind` line has in place of a mode, to bind its keys in all of them.
pub const every_mode = "*"

// One binding for each line, whose mode may be `*`. To play them, spread them into a Keymap.
pub type BindLines { pub readonly bindings: List<Binding> = [] }
  claim has_no_ties(@bindings)

pub data AlreadyBound { source: Text }

pub fn BindLines.new() -> BindLines { BindLines {} }

pub fn BindLines.add(edit self, take binding: Binding) {
  claim @bindings == if succeeds { old @bindings + [old binding] } else { old @bindings }

  for other in @bindings {
    if other.layer == binding.layer and other.mode == binding.mode and other.keys == binding.keys {
      fail AlreadyBound { source: other.source }
    }
  }

  @bindings.push(binding)
}

pub fn BindLines.count_in(self, layer: Size) -> Size {
  @bindings.count(binding => binding.layer == layer)
}

// Returns the keymap as it would be if each `*` binding had been written for every mode in which
// its plugin doesn't bind the same keys by name. Nothing that plays or reports has to know of `*`.
pub fn BindLines.spread_over(self, modes: [Text], base: Size) -> Keymap {
  proved require not modes.has(every_mode)
  claim result.base == base
  claim every binding: Binding {
    result.bindings.has(binding) == @puts_in_force(binding, modes)
  }

  general = @bindings.filter(binding => binding.mode == every_mode)
  named = @bindings.filter(binding => binding.mode != every_mode)
  exceptions = Set.of(named.map(binding => (binding.layer, binding.mode, binding.keys)))
  copies = modes.flat_map(mode => general.map(binding => Binding { ..binding, mode }))
  prove every made in copies {
    modes.has(made.mode) and @bindings.has(Binding { ..made, mode: every_mode })
  }

  prove every mode in modes {
    every binding in general { copies.has(Binding { ..binding, mode }) }
  }

  prove every made: Binding {
    if modes.has(made.mode) and general.has(Binding { ..made, mode: every_mode }) {
      copies.has(made)
    }
  }

  spread = copies.filter(binding => not exceptions.has((binding.layer, binding.mode, binding.keys)))
  prove every made in copies {
    if @puts_in_force(made, modes) { named.has(made) or spread.has(made) }
  }

  Keymap.new(base, named + spread)
}

// Whether this binding was written for its mode, or else for `*` with no exception in that mode.
pub spec fn BindLines.puts_in_force(self, binding: Binding, modes: [Text]) -> Bool {
  if @bindings.has(binding) { return binding.mode != "*" }
  modes.has(binding.mode)
    and @bindings.has(Binding { ..binding, mode: "*" })
    and not any other in @bindings {
      other.layer == binding.layer and other.mode == binding.mode and other.keys == binding.keys
    }
}
