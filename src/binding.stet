// One plugin's binding of some keys in one mode.
import ./keys { Keystroke }

pub type Keys = List<Keystroke> where not it.is_empty()

// Who may take a remapping's keys. Those that are for the base alone are said to be sent.
pub type Takers = anyone | base

pub type Action =
  | run(command: Text, next_mode: Text?)
  | feed(Keys, Takers)  // A remapping. These keys go back in, ahead of any that are waiting.

pub data Binding {
  plugin: Text,
  layer: Size,  // The plugin's position in the declared order, in which 0 is the highest.
  mode: Text,
  keys: Keys,
  action: Action,
  source: Text,  // The file and line that it came from.
}

fn begins_with(keys: [Keystroke], start: [Keystroke]) -> Bool {
  start.size <= keys.size and keys[..start.size] == start
}

// Whether the keys begin with the whole shortcut.
pub fn Binding.matches(self, mode: Str, keys: [Keystroke]) -> Bool {
  begins_with(keys, @keys) and @mode == mode
}

// Whether the keys are just the beginning of the shortcut.
pub fn Binding.extends(self, mode: Str, keys: [Keystroke]) -> Bool {
  keys.size < @keys.size and begins_with(@keys, keys) and @mode == mode
}

// This has no ties, so a list that's sorted by it doesn't depend on the order of the files.
pub fn Binding.listing_order(self) -> (Size, Text, Text) { (@layer, @mode, keys.written(@keys)) }

pub fn Binding.outranks(self, other: Binding) -> Bool {
  @layer < other.layer or (@layer == other.layer and @keys.size > other.keys.size)
}
