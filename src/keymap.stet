// The bindings that act in each mode, indexed for lookups. Its parts say which one gets some keys.
part winners, precedence

import ./binding { Binding }
import ./keys { Keystroke }

// One typed key can lead to 1,000 lookups while the next is being timed, so a lookup mustn't visit
// every binding, nor the same `*` line once for each mode. And each trial's player keeps a keymap,
// so a copy shares its bindings.
pub type Keymap {
  pub readonly base: Size,  // The one layer that may take sent keys. It needn't have any bindings.
  pub readonly bindings: Frozen<List<Binding>>,
  pub readonly longest_shortcut: Size,
  by_first_key: Frozen<Map<(Text, Keystroke), List<Binding>>>,  // The Text is the mode.
}
  // There's never a tie for the order of the files to break.
  claim has_no_ties(@bindings)

  claim every binding in @bindings { binding.keys.size <= @longest_shortcut }
  claim @longest_shortcut == 0
    or any binding in @bindings { binding.keys.size == @longest_shortcut }

  claim every binding in @bindings {
    @by_first_key.get((binding.mode, binding.keys[0])) is some(group) and group.has(binding)
  }

  claim every _, group in @by_first_key {
    every binding in group { @bindings.has(binding) }
  }

pub spec fn has_no_ties(bindings: [Binding]) -> Bool {
  every a in bindings {
    every b in bindings {
      if a.layer == b.layer and a.mode == b.mode and a.keys == b.keys { a == b }
    }
  }
}

pub fn Keymap.new(base: Size, take bindings: List<Binding>) -> Keymap {
  proved require has_no_ties(bindings)
  claim result.base == base and result.bindings.value == old bindings

  Keymap {
    base,
    longest_shortcut: bindings.map(binding => binding.keys.size).max() else 0,
    by_first_key: Frozen.of(bindings.group_by(binding => (binding.mode, binding.keys[0]))),
    bindings: Frozen.of(bindings),
  }
}

// Returns the keymap as it would be if these plugins weren't installed.
pub fn Keymap.without(self, layers: Set<Size>) -> Keymap {
  claim result.base == @base
  claim every binding: Binding {
    result.bindings.has(binding) == (@bindings.has(binding) and not layers.has(binding.layer))
  }

  Keymap.new(@base, @bindings.filter(binding => not layers.has(binding.layer)))
}

// Returns all the bindings that could match these keys in this mode, or begin with them.
pub fn Keymap.candidates(self, mode: Str, keys: [Keystroke]) -> [Binding] {
  claim every binding in result { @bindings.has(binding) }
  claim every binding in @bindings {
    if keys.is_empty() or (binding.mode == mode and binding.keys[0] == keys[0]) {
      result.has(binding)
    }
  }

  first = keys.first() else return @bindings
  @by_first_key.get((mode, first)) else []
}
