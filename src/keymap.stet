// The bindings of every plugin, and the rules that say which one gets some keys.
import ./keys { Keystroke }

pub type Keys = List<Keystroke> where not it.is_empty()

pub type Action =
  | run(command: Text, next_mode: Text?)
  | feed(Keys)  // A remapping. These keys go back in, ahead of any that are waiting.

pub data Binding {
  plugin: Text,
  layer: Size,  // The plugin's position in the declared order, in which 0 is the highest.
  mode: Text,
  keys: Keys,
  action: Action,
  source: Text,  // The file and line that it came from.
}

// One typed key can lead to 1,000 lookups while the next is being timed, so a lookup mustn't visit
// every binding.
pub type Keymap {
  pub readonly bindings: List<Binding> = [],
  pub readonly longest_shortcut: Size = 0,
  by_first_key: Map<Keystroke, List<Binding>> = Map(),
}
  // There's never a tie for the order of the files to break.
  claim every a in @bindings {
    every b in @bindings {
      if a.layer == b.layer and a.mode == b.mode and a.keys == b.keys { a == b }
    }
  }

  claim every binding in @bindings { binding.keys.size <= @longest_shortcut }
  claim @longest_shortcut == 0
    or any binding in @bindings { binding.keys.size == @longest_shortcut }

  claim every binding in @bindings {
    @by_first_key.get(binding.keys[0]) is some(group) and group.has(binding)
  }

  claim every _, group in @by_first_key {
    every binding in group { @bindings.has(binding) }
  }

pub data AlreadyBound { source: Text }

pub type Choice = hold | fire(Binding) | pass

pub fn Keymap.new() -> Keymap { Keymap {} }

pub fn Keymap.add(edit self, take binding: Binding) {
  claim @bindings == if succeeds { old @bindings + [old binding] } else { old @bindings }

  for other in @bindings {
    if other.layer == binding.layer and other.mode == binding.mode and other.keys == binding.keys {
      fail AlreadyBound { source: other.source }
    }
  }

  @longest_shortcut = max(@longest_shortcut, binding.keys.size)
  @by_first_key.get_or_insert(binding.keys[0], []).push(binding)
  @bindings.push(binding)
}

// Returns the keymap as it would be if these plugins weren't installed.
pub fn Keymap.without(self, layers: Set<Size>) -> Keymap {
  claim every binding: Binding {
    result.bindings.has(binding) == (@bindings.has(binding) and not layers.has(binding.layer))
  }

  bindings = @bindings.filter(binding => not layers.has(binding.layer))
  Keymap {
    longest_shortcut: bindings.map(binding => binding.keys.size).max() else 0,
    by_first_key: bindings.group_by(binding => binding.keys[0]),
    bindings,
  }
}

// Returns all the bindings that could match these keys, or begin with them.
fn Keymap.candidates(self, keys: [Keystroke]) -> [Binding] {
  claim every binding in result { @bindings.has(binding) }
  claim every binding in @bindings {
    if keys.is_empty() or binding.keys[0] == keys[0] { result.has(binding) }
  }

  first = keys.first() else return @bindings
  @by_first_key.get(first) else []
}

fn begins_with(keys: [Keystroke], start: [Keystroke]) -> Bool {
  start.size <= keys.size and keys[..start.size] == start
}

// Whether the keys begin with the whole shortcut.
pub fn Binding.matches(self, mode: Str, keys: [Keystroke]) -> Bool {
  begins_with(keys, @keys) and @mode == mode
}

// Whether the keys are just the beginning of the shortcut.
pub fn Binding.extends(self, mode: Str, keys: [Keystroke]) -> Bool {
  keys.size < @keys.size and begins_with(@keys, keys) and @mode == mode
}

// This has no ties, so a list that's sorted by it doesn't depend on the order of the files.
pub fn Binding.listing_order(self) -> (Size, Text, Text) { (@layer, @mode, keys.written(@keys)) }

fn Binding.outranks(self, other: Binding) -> Bool {
  @layer < other.layer or (@layer == other.layer and @keys.size > other.keys.size)
}

// The claims use this in place of `Binding.matches`, so that a slip there can't change them too.
pub spec fn is_typed(binding: Binding, mode: Str, keys: [Keystroke]) -> Bool {
  binding.mode == mode
    and binding.keys.size <= keys.size
    and every i in 0..binding.keys.size { binding.keys[i] == keys[i] }
}

// Whether this binding gets the first of these keys, if no more are coming. The highest layer wins,
// and within it the longest shortcut.
pub spec fn Keymap.is_winner(self, won: Binding, mode: Str, keys: [Keystroke]) -> Bool {
  @bindings.has(won) and is_typed(won, mode, keys) and every other in @bindings {
    if is_typed(other, mode, keys) {
      won.layer < other.layer or (won.layer == other.layer and won.keys.size >= other.keys.size)
    }
  }
}

pub spec fn Keymap.is_unbound(self, mode: Str, keys: [Keystroke]) -> Bool {
  every binding in @bindings { not is_typed(binding, mode, keys) }
}

// Whether these keys begin a longer shortcut, in a layer that's no lower than any that they match.
pub spec fn Keymap.is_open(self, mode: Str, keys: [Keystroke]) -> Bool {
  any longer in @bindings {
    longer.mode == mode
      and keys.size < longer.keys.size
      and keys.is_prefix_of(longer.keys)
      and every other in @bindings {
        if is_typed(other, mode, keys) { longer.layer <= other.layer }
      }
  }
}

// Returns the binding that gets the first of these keys, if no more are coming.
pub fn Keymap.winner(self, mode: Str, keys: [Keystroke]) -> Binding? {
  claim (result is none) == @is_unbound(mode, keys)
  claim if result is some(won) { @is_winner(won, mode, keys) }

  var best: Binding? = none
  candidates = @candidates(keys)
  for done, binding in candidates {
    invariant if best is some(leader) { @bindings.has(leader) and is_typed(leader, mode, keys) }
    invariant every other in candidates[..done] {
      if is_typed(other, mode, keys) { best is some(leader) and not other.outranks(leader) }
    }

    if not binding.matches(mode, keys) { continue }
    if best is some(leader) and not binding.outranks(leader) { continue }
    best = binding
  }

  best
}

// Decides what happens to the keys that are waiting. `can_hold` is false once they've timed out.
pub fn Keymap.choose(self, mode: Str, keys: [Keystroke], can_hold: Bool) -> Choice {
  claim (result is :hold) == (can_hold and @is_open(mode, keys))
  claim match result {
    :hold => can_hold
    :fire(binding) => @winner(mode, keys) == some(binding)
    :pass => @winner(mode, keys) is none
  }

  best = @winner(mode, keys)
  is_open = can_hold and @candidates(keys).any(longer => {
    longer.extends(mode, keys) and if best is some(leader) { longer.outranks(leader) } else { true }
  })

  if is_open { :hold } else if best is some(leader) { :fire(leader) } else { :pass }
}

// The same bindings have the same winner, in whatever order they were loaded.
pub proof fn load_order_is_ignored(a: Keymap, b: Keymap, mode: Str, keys: [Keystroke]) {
  require every binding in a.bindings { b.bindings.has(binding) }
  require every binding in b.bindings { a.bindings.has(binding) }

  claim a.winner(mode, keys) == b.winner(mode, keys)
}

// No shortcut is cut short. If keys aren't held, nothing typed after them would change who wins.
pub proof fn nothing_is_decided_early(keymap: Keymap, mode: Str, keys: [Keystroke], count: Size) {
  require count <= keys.size
  require keymap.choose(mode, keys[..count], true) is not :hold

  claim keymap.winner(mode, keys) == keymap.winner(mode, keys[..count])
}

// Keys aren't held for nothing. A longer shortcut would win if the user finished typing one.
pub proof fn holding_has_a_purpose(keymap: Keymap, mode: Str, keys: [Keystroke]) {
  require keymap.choose(mode, keys, true) is :hold

  claim any longer in keymap.bindings {
    keys.size < longer.keys.size
      and longer.keys[..keys.size] == keys
      and keymap.winner(mode, longer.keys) is some(won)
      and won.keys.size > keys.size
  }
}
