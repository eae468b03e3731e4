// The bindings that act in each mode, indexed for lookups. Its parts say which one gets some keys.
part winners, precedence

import ./binding { Binding }
import ./keys { Keystroke }

// What a `bind` line has in place of a mode, to bind its keys in all of them.
pub const every_mode = "*"

// One typed key can lead to 1,000 lookups while the next is being timed, so a lookup mustn't visit
// every binding, nor the same `*` line once for each mode. And each trial's player keeps a keymap,
// so a copy shares its bindings.
pub type Keymap {
  pub readonly base: Size,  // The one layer that may take sent keys. It needn't have any bindings.
  pub readonly bindings: Frozen<List<Binding>>,
  pub readonly longest_shortcut: Size = 0,
  by_first_key: Frozen<Map<(Text, Keystroke), List<Binding>>>,  // The Text is the mode.
}
  // There's never a tie for the order of the files to break.
  claim has_no_ties(@bindings)

  claim every binding in @bindings { binding.keys.size <= @longest_shortcut }
  claim @longest_shortcut == 0
    or any binding in @bindings { binding.keys.size == @longest_shortcut }

  claim every binding in @bindings {
    @by_first_key.get((binding.mode, binding.keys[0])) is some(group) and group.has(binding)
  }

  claim every _, group in @by_first_key {
    every binding in group { @bindings.has(binding) }
  }

spec fn has_no_ties(bindings: [Binding]) -> Bool {
  every a in bindings {
    every b in bindings {
      if a.layer == b.layer and a.mode == b.mode and a.keys == b.keys { a == b }
    }
  }
}

pub data AlreadyBound { source: Text }

pub fn Keymap.new(base: Size) -> Keymap {
  Keymap { base, bindings: Frozen.of(List()), by_first_key: Frozen.of(Map()) }
}

pub fn Keymap.add(edit self, take binding: Binding) {
  claim @bindings.value
    == if succeeds { old @bindings.value + [old binding] } else { old @bindings.value }
  claim @base == old @base

  for other in @bindings {
    if other.layer == binding.layer and other.mode == binding.mode and other.keys == binding.keys {
      fail AlreadyBound { source: other.source }
    }
  }

  @longest_shortcut = max(@longest_shortcut, binding.keys.size)
  @by_first_key.edit_value(
    groups => groups.get_or_insert((binding.mode, binding.keys[0]), []).push(binding)
  )
  @bindings.edit_value(bindings => bindings.push(binding))
}

// Returns the keymap as it would be if these plugins weren't installed.
pub fn Keymap.without(self, layers: Set<Size>) -> Keymap {
  claim result.base == @base
  claim every binding: Binding {
    result.bindings.has(binding) == (@bindings.has(binding) and not layers.has(binding.layer))
  }

  indexed(@base, @bindings.filter(binding => not layers.has(binding.layer)))
}

// Returns the keymap as it would be if each `*` binding had been written for every mode in which
// its plugin doesn't bind the same keys by name. Nothing that plays or reports has to know of `*`.
pub fn Keymap.spread_over(self, modes: [Text]) -> Keymap {
  proved require not modes.has(every_mode)
  claim result.base == @base
  claim every binding: Binding {
    result.bindings.has(binding) == @puts_in_force(binding, modes)
  }

  general = @bindings.filter(binding => binding.mode == every_mode)
  named = @bindings.filter(binding => binding.mode != every_mode)
  exceptions = Set.of(named.map(binding => (binding.layer, binding.mode, binding.keys)))
  copies = modes.flat_map(mode => general.map(binding => Binding { ..binding, mode }))
  prove every made in copies {
    modes.has(made.mode) and @bindings.has(Binding { ..made, mode: every_mode })
  }

  prove every mode in modes {
    every binding in general { copies.has(Binding { ..binding, mode }) }
  }

  prove every made: Binding {
    if modes.has(made.mode) and general.has(Binding { ..made, mode: every_mode }) {
      copies.has(made)
    }
  }

  spread = copies.filter(binding => not exceptions.has((binding.layer, binding.mode, binding.keys)))
  prove every made in copies {
    if @puts_in_force(made, modes) { named.has(made) or spread.has(made) }
  }

  indexed(@base, named + spread)
}

// Whether this binding was written for its mode, or else for `*` with no exception in that mode.
pub spec fn Keymap.puts_in_force(self, binding: Binding, modes: [Text]) -> Bool {
  if @bindings.has(binding) { return binding.mode != "*" }
  modes.has(binding.mode)
    and @bindings.has(Binding { ..binding, mode: "*" })
    and not any other in @bindings {
      other.layer == binding.layer and other.mode == binding.mode and other.keys == binding.keys
    }
}

fn indexed(base: Size, take bindings: List<Binding>) -> Keymap {
  proved require has_no_ties(bindings)
  claim result.base == base and result.bindings.value == old bindings

  Keymap {
    base,
    longest_shortcut: bindings.map(binding => binding.keys.size).max() else 0,
    by_first_key: Frozen.of(bindings.group_by(binding => (binding.mode, binding.keys[0]))),
    bindings: Frozen.of(bindings),
  }
}

// Returns all the bindings that could match these keys in this mode, or begin with them.
pub fn Keymap.candidates(self, mode: Str, keys: [Keystroke]) -> [Binding] {
  claim every binding in result { @bindings.has(binding) }
  claim every binding in @bindings {
    if keys.is_empty() or (binding.mode == mode and binding.keys[0] == keys[0]) {
      result.has(binding)
    }
  }

  first = keys.first() else return @bindings
  @by_first_key.get((mode, first)) else []
}
