// The bindings of every plugin, and the rules that say which one gets some keys.
import ./keys { Keystroke }

pub type Keys = List<Keystroke> where not it.is_empty()

// Who may take a remapping's keys. Those that are for the base alone are said to be sent.
pub type Takers = anyone | base

pub type Action =
  | run(command: Text, next_mode: Text?)
  | feed(Keys, Takers)  // A remapping. These keys go back in, ahead of any that are waiting.

// What a `bind` line has in place of a mode, to bind its keys in all of them.
pub const every_mode = "*"

pub data Binding {
  plugin: Text,
  layer: Size,  // The plugin's position in the declared order, in which 0 is the highest.
  mode: Text,
  keys: Keys,
  action: Action,
  source: Text,  // The file and line that it came from.
}

// One typed key can lead to 1,000 lookups while the next is being timed, so a lookup mustn't visit
// every binding, nor the same `*` line once for each mode. And each trial's player keeps a keymap,
// so a copy shares its bindings.
pub type Keymap {
  pub readonly base: Size,  // The one layer that may take sent keys. It needn't have any bindings.
  pub readonly bindings: Frozen<List<Binding>>,
  pub readonly longest_shortcut: Size = 0,
  by_first_key: Frozen<Map<(Text, Keystroke), List<Binding>>>,  // The Text is the mode.
}
  // There's never a tie for the order of the files to break.
  claim has_no_ties(@bindings)

  claim every binding in @bindings { binding.keys.size <= @longest_shortcut }
  claim @longest_shortcut == 0
    or any binding in @bindings { binding.keys.size == @longest_shortcut }

  claim every binding in @bindings {
    @by_first_key.get((binding.mode, binding.keys[0])) is some(group) and group.has(binding)
  }

  claim every _, group in @by_first_key {
    every binding in group { @bindings.has(binding) }
  }

spec fn has_no_ties(bindings: [Binding]) -> Bool {
  every a in bindings {
    every b in bindings {
      if a.layer == b.layer and a.mode == b.mode and a.keys == b.keys { a == b }
    }
  }
}

pub data AlreadyBound { source: Text }

pub type Choice = hold | fire(Binding) | pass

pub fn Keymap.new(base: Size) -> Keymap {
  Keymap { base, bindings: Frozen.of(List()), by_first_key: Frozen.of(Map()) }
}

pub fn Keymap.add(edit self, take binding: Binding) {
  claim @bindings.value
    == if succeeds { old @bindings.value + [old binding] } else { old @bindings.value }
  claim @base == old @base

  for other in @bindings {
    if other.layer == binding.layer and other.mode == binding.mode and other.keys == binding.keys {
      fail AlreadyBound { source: other.source }
    }
  }

  @longest_shortcut = max(@longest_shortcut, binding.keys.size)
  @by_first_key.edit_value(
    groups => groups.get_or_insert((binding.mode, binding.keys[0]), []).push(binding)
  )
  @bindings.edit_value(bindings => bindings.push(binding))
}

// Returns the keymap as it would be if these plugins weren't installed.
pub fn Keymap.without(self, layers: Set<Size>) -> Keymap {
  claim result.base == @base
  claim every binding: Binding {
    result.bindings.has(binding) == (@bindings.has(binding) and not layers.has(binding.layer))
  }

  indexed(@base, @bindings.filter(binding => not layers.has(binding.layer)))
}

// Returns the keymap as it would be if each `*` binding had been written for every mode in which
// its plugin doesn't bind the same keys by name. Nothing that plays or reports has to know of `*`.
pub fn Keymap.spread_over(self, modes: [Text]) -> Keymap {
  proved require not modes.has(every_mode)
  claim result.base == @base
  claim every binding: Binding {
    result.bindings.has(binding) == @puts_in_force(binding, modes)
  }

  general = @bindings.filter(binding => binding.mode == every_mode)
  named = @bindings.filter(binding => binding.mode != every_mode)
  exceptions = Set.of(named.map(binding => (binding.layer, binding.mode, binding.keys)))
  copies = modes.flat_map(mode => general.map(binding => Binding { ..binding, mode }))
  prove every made in copies {
    modes.has(made.mode) and @bindings.has(Binding { ..made, mode: every_mode })
  }

  prove every mode in modes {
    every binding in general { copies.has(Binding { ..binding, mode }) }
  }

  prove every made: Binding {
    if modes.has(made.mode) and general.has(Binding { ..made, mode: every_mode }) {
      copies.has(made)
    }
  }

  spread = copies.filter(binding => not exceptions.has((binding.layer, binding.mode, binding.keys)))
  prove every made in copies {
    if @puts_in_force(made, modes) { named.has(made) or spread.has(made) }
  }

  indexed(@base, named + spread)
}

// Whether this binding was written for its mode, or else for `*` with no exception in that mode.
pub spec fn Keymap.puts_in_force(self, binding: Binding, modes: [Text]) -> Bool {
  if @bindings.has(binding) { return binding.mode != "*" }
  modes.has(binding.mode)
    and @bindings.has(Binding { ..binding, mode: "*" })
    and not any other in @bindings {
      other.layer == binding.layer and other.mode == binding.mode and other.keys == binding.keys
    }
}

fn indexed(base: Size, take bindings: List<Binding>) -> Keymap {
  proved require has_no_ties(bindings)
  claim result.base == base and result.bindings.value == old bindings

  Keymap {
    base,
    longest_shortcut: bindings.map(binding => binding.keys.size).max() else 0,
    by_first_key: Frozen.of(bindings.group_by(binding => (binding.mode, binding.keys[0]))),
    bindings: Frozen.of(bindings),
  }
}

// Returns all the bindings that could match these keys in this mode, or begin with them.
pub fn Keymap.candidates(self, mode: Str, keys: [Keystroke]) -> [Binding] {
  claim every binding in result { @bindings.has(binding) }
  claim every binding in @bindings {
    if keys.is_empty() or (binding.mode == mode and binding.keys[0] == keys[0]) {
      result.has(binding)
    }
  }

  first = keys.first() else return @bindings
  @by_first_key.get((mode, first)) else []
}

fn begins_with(keys: [Keystroke], start: [Keystroke]) -> Bool {
  start.size <= keys.size and keys[..start.size] == start
}

// Whether the keys begin with the whole shortcut.
pub fn Binding.matches(self, mode: Str, keys: [Keystroke]) -> Bool {
  begins_with(keys, @keys) and @mode == mode
}

// Whether the keys are just the beginning of the shortcut.
pub fn Binding.extends(self, mode: Str, keys: [Keystroke]) -> Bool {
  keys.size < @keys.size and begins_with(@keys, keys) and @mode == mode
}

// Only the base's shortcuts may include a sent key. Here and below, `first_sent` is the position of
// the first waiting key that was sent, if any was.
pub fn Keymap.may_take(self, binding: Binding, first_sent: Size?) -> Bool {
  position = first_sent else return true
  binding.keys.size <= position or binding.layer == @base
}

// This has no ties, so a list that's sorted by it doesn't depend on the order of the files.
pub fn Binding.listing_order(self) -> (Size, Text, Text) { (@layer, @mode, keys.written(@keys)) }

fn Binding.outranks(self, other: Binding) -> Bool {
  @layer < other.layer or (@layer == other.layer and @keys.size > other.keys.size)
}

// The claims use this in place of `Binding.matches`, so that a slip there can't change them too.
pub spec fn is_typed(binding: Binding, mode: Str, keys: [Keystroke]) -> Bool {
  binding.mode == mode
    and binding.keys.size <= keys.size
    and every i in 0..binding.keys.size { binding.keys[i] == keys[i] }
}

// And they use this in place of `Keymap.may_take`.
pub spec fn Keymap.is_barred(self, binding: Binding, first_sent: Size?) -> Bool {
  binding.layer != @base and first_sent is some(position) and position < binding.keys.size
}

pub spec fn Keymap.competes(
  self,
  binding: Binding,
  mode: Str,
  keys: [Keystroke],
  first_sent: Size?,
) -> Bool {
  is_typed(binding, mode, keys) and not @is_barred(binding, first_sent)
}

// Whether this binding gets the first of these keys, if no more are coming. The highest layer wins,
// and within it the longest shortcut.
pub spec fn Keymap.is_winner(
  self,
  won: Binding,
  mode: Str,
  keys: [Keystroke],
  first_sent: Size?,
) -> Bool {
  @bindings.has(won) and @competes(won, mode, keys, first_sent) and every other in @bindings {
    if @competes(other, mode, keys, first_sent) {
      won.layer < other.layer or (won.layer == other.layer and won.keys.size >= other.keys.size)
    }
  }
}

pub spec fn Keymap.is_unbound(self, mode: Str, keys: [Keystroke], first_sent: Size?) -> Bool {
  every binding in @bindings { not @competes(binding, mode, keys, first_sent) }
}

// Whether these keys begin a longer shortcut, in a layer that's no lower than any that they match.
pub spec fn Keymap.is_open(self, mode: Str, keys: [Keystroke], first_sent: Size?) -> Bool {
  any longer in @bindings {
    longer.mode == mode
      and keys.size < longer.keys.size
      and keys.is_prefix_of(longer.keys)
      and not @is_barred(longer, first_sent)
      and every other in @bindings {
        if @competes(other, mode, keys, first_sent) { longer.layer <= other.layer }
      }
  }
}

// Returns the binding that gets the first of these keys, if no more are coming.
pub fn Keymap.winner(self, mode: Str, keys: [Keystroke], first_sent: Size?) -> Binding? {
  claim (result is none) == @is_unbound(mode, keys, first_sent)
  claim if result is some(won) { @is_winner(won, mode, keys, first_sent) }

  var best: Binding? = none
  candidates = @candidates(mode, keys)
  for done, binding in candidates {
    invariant if best is some(leader) {
      @bindings.has(leader) and @competes(leader, mode, keys, first_sent)
    }

    invariant every other in candidates[..done] {
      if @competes(other, mode, keys, first_sent) {
        best is some(leader) and not other.outranks(leader)
      }
    }

    if not binding.matches(mode, keys) or not @may_take(binding, first_sent) { continue }
    if best is some(leader) and not binding.outranks(leader) { continue }
    best = binding
  }

  best
}

// Whether `other` is below the taker and at least as long, and could have had these keys.
pub spec fn Keymap.contests(
  self,
  other: Binding,
  taker: Binding,
  keys: [Keystroke],
  first_sent: Size?,
) -> Bool {
  other.layer > taker.layer
    and other.keys.size >= taker.keys.size
    and @competes(other, taker.mode, keys, first_sent)
}

// Returns the highest binding that contests these keys with their taker, and then the longest.
pub fn Keymap.loser(self, taker: Binding, keys: [Keystroke], first_sent: Size?) -> Binding? {
  claim (result is none)
    == every other in @bindings { not @contests(other, taker, keys, first_sent) }
  claim if result is some(lost) {
    @bindings.has(lost) and @contests(lost, taker, keys, first_sent) and every other in @bindings {
      if @contests(other, taker, keys, first_sent) {
        lost.layer < other.layer
          or (lost.layer == other.layer and lost.keys.size >= other.keys.size)
      }
    }
  }

  @candidates(taker.mode, keys)
    .filter(other => {
      other.layer > taker.layer
        and other.keys.size >= taker.keys.size
        and other.matches(taker.mode, keys)
        and @may_take(other, first_sent)
    })
    .min_by(other => (other.layer, -other.keys.size))
}

// Decides what happens to the keys that are waiting. `can_hold` is false once they've timed out.
pub fn Keymap.choose(
  self,
  mode: Str,
  keys: [Keystroke],
  first_sent: Size?,
  can_hold: Bool,
) -> Choice {
  claim (result is :hold) == (can_hold and @is_open(mode, keys, first_sent))
  claim match result {
    :hold => can_hold
    :fire(binding) => @winner(mode, keys, first_sent) == some(binding)
    :pass => @winner(mode, keys, first_sent) is none
  }

  best = @winner(mode, keys, first_sent)
  is_open = can_hold and @candidates(mode, keys).any(longer => {
    longer.extends(mode, keys)
      and @may_take(longer, first_sent)
      and if best is some(leader) { longer.outranks(leader) } else { true }
  })

  if is_open { :hold } else if best is some(leader) { :fire(leader) } else { :pass }
}

// The same bindings have the same winner, in whatever order they were loaded.
pub proof fn load_order_is_ignored(
  a: Keymap,
  b: Keymap,
  mode: Str,
  keys: [Keystroke],
  first_sent: Size?,
) {
  require a.base == b.base
  require every binding in a.bindings { b.bindings.has(binding) }
  require every binding in b.bindings { a.bindings.has(binding) }

  claim a.winner(mode, keys, first_sent) == b.winner(mode, keys, first_sent)
}

// No shortcut is cut short. If keys aren't held, nothing typed after them would change who wins.
pub proof fn nothing_is_decided_early(
  keymap: Keymap,
  mode: Str,
  keys: [Keystroke],
  first_sent: Size?,
  count: Size,
) {
  require count <= keys.size
  require keymap.choose(mode, keys[..count], first_sent, true) is not :hold

  claim keymap.winner(mode, keys, first_sent) == keymap.winner(mode, keys[..count], first_sent)
}

// Keys aren't held for nothing. A longer shortcut would win if the user finished typing one.
pub proof fn holding_has_a_purpose(
  keymap: Keymap,
  mode: Str,
  keys: [Keystroke],
  first_sent: Size?,
) {
  require keymap.choose(mode, keys, first_sent, true) is :hold

  claim any longer in keymap.bindings {
    keys.size < longer.keys.size
      and longer.keys[..keys.size] == keys
      and keymap.winner(mode, longer.keys, first_sent) is some(won)
      and won.keys.size > keys.size
  }
}
