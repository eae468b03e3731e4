// Watches the remappings that run between one press or timeout and the next, to tell when they
// won't end.
import ./binding { Binding }
import ./keys { Keystroke }

// This stops what `Expansion.admit` can't show to be a loop, such as keys that keep doubling.
pub const max_fed_keys = 1000

pub type Runaway = loops | too_many_keys

// A remapping whose keys are still being worked through. None of the keys that were waiting behind
// it has been taken yet.
type Unfinished { binding: Binding, behind_count: Size, visible: Visible }

// All that a lookup can tell about the keys behind a remapping's own.
type Visible { keys: List<Keystroke>, unsent_count: Size }

pub type Expansion { unfinished: List<Unfinished> = [] }

pub fn Expansion.new() -> Expansion { Expansion {} }

// Returns why this remapping mustn't feed its keys, or else records that it does. `fed_count` is
// how many one typed key would then have led to, `behind` is the keys that are waiting after its
// own, `first_sent` is the position in those of the first that was sent, and `longest` is the size
// of the longest shortcut.
//
// It isn't enough that a remapping leads back to itself, since a longer shortcut may match the keys
// that it has piled up. But no lookup sees more than `longest - 1` of those. If they're the same as
// last time too, and other plugins than the base can reach just as far into them, then everything
// since then is sure to happen again.
pub fn Expansion.admit(
  edit self,
  binding: Binding,
  fed_count: Int,
  behind: [Keystroke],
  first_sent: Size?,
  longest: Size,
) -> Runaway? {
  require longest >= 1
  claim if result is not some(:loops) { (result is none) == (fed_count <= max_fed_keys) }

  while @unfinished.last() is some(latest) and latest.behind_count > behind.size {
    _ = @unfinished.pop()
  }

  seen = behind.first_items(longest - 1)
  visible = Visible { keys: seen, unsent_count: min(first_sent else seen.size, seen.size) }
  if @unfinished.any(earlier => earlier.binding == binding and earlier.visible == visible) {
    return :loops
  }

  if fed_count > max_fed_keys { return :too_many_keys }
  @unfinished.push(Unfinished { binding, behind_count: behind.size, visible })
  none
}
