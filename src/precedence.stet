// Says, for the claims, which binding should get some keys, and proves what follows from that. None
// of this runs, and its spec functions call none of the code in src/winners.stet.
part of keymap

// The claims use this in place of `Binding.matches`, so that a slip there can't change them too.
pub spec fn is_typed(binding: Binding, mode: Str, keys: [Keystroke]) -> Bool {
  binding.mode == mode
    and binding.keys.size <= keys.size
    and every i in 0..binding.keys.size { binding.keys[i] == keys[i] }
}

// And they use this in place of `Keymap.may_take`.
pub spec fn Keymap.is_barred(self, binding: Binding, first_sent: Size?) -> Bool {
  binding.layer != @base and first_sent is some(position) and position < binding.keys.size
}

pub spec fn Keymap.competes(
  self,
  binding: Binding,
  mode: Str,
  keys: [Keystroke],
  first_sent: Size?,
) -> Bool {
  is_typed(binding, mode, keys) and not @is_barred(binding, first_sent)
}

// Whether this binding gets the first of these keys, if no more are coming. The highest layer wins,
// and within it the longest shortcut.
pub spec fn Keymap.is_winner(
  self,
  won: Binding,
  mode: Str,
  keys: [Keystroke],
  first_sent: Size?,
) -> Bool {
  @bindings.has(won) and @competes(won, mode, keys, first_sent) and every other in @bindings {
    if @competes(other, mode, keys, first_sent) {
      won.layer < other.layer or (won.layer == other.layer and won.keys.size >= other.keys.size)
    }
  }
}

pub spec fn Keymap.is_unbound(self, mode: Str, keys: [Keystroke], first_sent: Size?) -> Bool {
  every binding in @bindings { not @competes(binding, mode, keys, first_sent) }
}

// Whether these keys begin a longer shortcut, in a layer that's no lower than any that they match.
pub spec fn Keymap.is_open(self, mode: Str, keys: [Keystroke], first_sent: Size?) -> Bool {
  any longer in @bindings {
    longer.mode == mode
      and keys.size < longer.keys.size
      and keys.is_prefix_of(longer.keys)
      and not @is_barred(longer, first_sent)
      and every other in @bindings {
        if @competes(other, mode, keys, first_sent) { longer.layer <= other.layer }
      }
  }
}

// Whether `other` is below the taker and at least as long, and could have had these keys.
pub spec fn Keymap.contests(
  self,
  other: Binding,
  taker: Binding,
  keys: [Keystroke],
  first_sent: Size?,
) -> Bool {
  other.layer > taker.layer
    and other.keys.size >= taker.keys.size
    and @competes(other, taker.mode, keys, first_sent)
}

// The same bindings have the same winner, in whatever order they were loaded.
pub proof fn load_order_is_ignored(
  a: Keymap,
  b: Keymap,
  mode: Str,
  keys: [Keystroke],
  first_sent: Size?,
) {
  require a.base == b.base
  require every binding in a.bindings { b.bindings.has(binding) }
  require every binding in b.bindings { a.bindings.has(binding) }

  claim a.winner(mode, keys, first_sent) == b.winner(mode, keys, first_sent)
}

// No shortcut is cut short. If keys aren't held, nothing typed after them would change who wins.
pub proof fn nothing_is_decided_early(
  keymap: Keymap,
  mode: Str,
  keys: [Keystroke],
  first_sent: Size?,
  count: Size,
) {
  require count <= keys.size
  require keymap.choose(mode, keys[..count], first_sent, true) is not :hold

  claim keymap.winner(mode, keys, first_sent) == keymap.winner(mode, keys[..count], first_sent)
}

// Keys aren't held for nothing. A longer shortcut would win if the user finished typing one.
pub proof fn holding_has_a_purpose(
  keymap: Keymap,
  mode: Str,
  keys: [Keystroke],
  first_sent: Size?,
) {
  require keymap.choose(mode, keys, first_sent, true) is :hold

  claim any longer in keymap.bindings {
    keys.size < longer.keys.size
      and longer.keys[..keys.size] == keys
      and keymap.winner(mode, longer.keys, first_sent) is some(won)
      and won.keys.size > keys.size
  }
}
