// Picks the binding that gets some keys, and the one that loses them. Throughout, `first_sent` is
// the position of the first waiting key that was sent, if any was.
part of keymap

pub type Choice = hold | fire(Binding) | pass

// Decides what happens to the keys that are waiting. `can_hold` is false once they've timed out.
pub fn Keymap.choose(
  self,
  mode: Str,
  keys: [Keystroke],
  first_sent: Size?,
  can_hold: Bool,
) -> Choice {
  claim (result is :hold) == (can_hold and @is_open(mode, keys, first_sent))
  claim match result {
    :hold => can_hold
    :fire(binding) => @winner(mode, keys, first_sent) == some(binding)
    :pass => @winner(mode, keys, first_sent) is none
  }

  best = @winner(mode, keys, first_sent)
  is_open = can_hold and @candidates(mode, keys).any(longer => {
    longer.extends(mode, keys)
      and @may_take(longer, first_sent)
      and if best is some(leader) { longer.outranks(leader) } else { true }
  })

  if is_open { :hold } else if best is some(leader) { :fire(leader) } else { :pass }
}

// Returns the binding that gets the first of these keys, if no more are coming.
pub fn Keymap.winner(self, mode: Str, keys: [Keystroke], first_sent: Size?) -> Binding? {
  claim (result is none) == @is_unbound(mode, keys, first_sent)
  claim if result is some(won) { @is_winner(won, mode, keys, first_sent) }

  var best: Binding? = none
  candidates = @candidates(mode, keys)
  for done, binding in candidates {
    invariant if best is some(leader) {
      @bindings.has(leader) and @competes(leader, mode, keys, first_sent)
    }

    invariant every other in candidates[..done] {
      if @competes(other, mode, keys, first_sent) {
        best is some(leader) and not other.outranks(leader)
      }
    }

    if not binding.matches(mode, keys) or not @may_take(binding, first_sent) { continue }
    if best is some(leader) and not binding.outranks(leader) { continue }
    best = binding
  }

  best
}

// Returns the highest binding that contests these keys with their taker, and then the longest.
pub fn Keymap.loser(self, taker: Binding, keys: [Keystroke], first_sent: Size?) -> Binding? {
  claim (result is none)
    == every other in @bindings { not @contests(other, taker, keys, first_sent) }
  claim if result is some(lost) {
    @bindings.has(lost) and @contests(lost, taker, keys, first_sent) and every other in @bindings {
      if @contests(other, taker, keys, first_sent) {
        lost.layer < other.layer
          or (lost.layer == other.layer and lost.keys.size >= other.keys.size)
      }
    }
  }

  @candidates(taker.mode, keys)
    .filter(other => {
      other.layer > taker.layer
        and other.keys.size >= taker.keys.size
        and other.matches(taker.mode, keys)
        and @may_take(other, first_sent)
    })
    .min_by(other => (other.layer, -other.keys.size))
}

// Only the base's shortcuts may include a sent key.
pub fn Keymap.may_take(self, binding: Binding, first_sent: Size?) -> Bool {
  position = first_sent else return true
  binding.keys.size <= position or binding.layer == @base
}
