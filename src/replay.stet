// Says, for the claims, what state some steps leave the editor in. None of this runs, and it calls
// none of the code that it's used to check.
import ./binding { Binding }
import ./history { Step }
import ./keys { Keystroke }

pub spec data Press { time: Duration, key: Keystroke }

pub spec data Situation {
  mode: Text,
  ids: List<Size> = [],        // The waiting keys, by their ids.
  keys: List<Keystroke> = [],  // The same keys.
  presses: List<Press> = [],   // All that has been typed.
  is_late: Bool = false,       // Whether the timeout has passed since the last press.
  fed_count: Int = 0,          // The keys fed in since a remapping last took a typed key.

  // For every key so far, by its id, the remappings that led to it.
  chains: List<List<Binding>> = [],
}

pub spec fn after(start_mode: Str, steps: [Step]) -> Situation {
  last = steps.last() else return Situation { mode: start_mode }
  after(start_mode, steps[..steps.size - 1]).then(last)
}

// A typed key joins the back of the queue. Keys are taken from the front, and fed in there.
pub spec fn Situation.then(self, step: Step) -> Situation {
  ids = @ids[min(step.taken.size, @ids.size)..]
  keys = @keys[min(step.taken.size, @keys.size)..]
  match step.event {
    :pressed(key) => Situation {
      ..self,
      ids: @ids + step.added,
      keys: @keys + [key],
      presses: @presses + [Press { time: step.time, key }],
      is_late: false,
      chains: @chains + [[]],
    }
    :held => self
    :timed_out => Situation { ..self, is_late: true }
    :passed | :stopped(_, _) => Situation { ..self, ids, keys }
    :fired(binding) => match binding.action {
      :run(_, next_mode) => Situation { ..self, ids, keys, mode: next_mode else @mode }
      :feed(fed, _) => Situation {
        ..self,
        ids: step.added + ids,
        keys: fed + keys,
        fed_count: @fed_before(binding) + fed.size,
        chains: @chains + fed.map(_ => @next_chain() + [binding]),
      }
    }
  }
}

pub spec fn Situation.last_press(self) -> Duration { @presses.last()?.time else 0ms }

// Returns how many fed keys count against this remapping. None do if one of its own keys was typed.
pub spec fn Situation.fed_before(self, binding: Binding) -> Int {
  if @has_typed_in(binding.keys.size) { 0 } else { @fed_count }
}

// Whether one of the first `count` waiting keys was typed, so that no remapping led to it.
pub spec fn Situation.has_typed_in(self, count: Size) -> Bool {
  any id in @ids.first_items(count) { id < @chains.size and @chains[id].is_empty() }
}

// A key was sent if the last remapping that led to it is a `send`, whatever came before that.
pub spec fn ends_in_send(chain: [Binding]) -> Bool {
  chain.last() is some(last) and last.action is :feed(_, :base)
}

pub spec fn Situation.is_sent(self, id: Size) -> Bool {
  id < @chains.size and ends_in_send(@chains[id])
}

pub spec fn Situation.first_sent_of(self, ids: [Size]) -> Size? {
  Size.of(try ids.find_where(id => @is_sent(id)))
}

pub spec fn Situation.first_sent(self) -> Size? { @first_sent_of(@ids) }

// Returns the remappings that led to the first waiting key.
pub spec fn Situation.next_chain(self) -> [Binding] {
  id = @ids.first() else return []
  @chains.get(id) else []
}

pub proof fn chains_are_kept(start_mode: Str, steps: [Step], count: Int) {
  require 0 <= count <= steps.size

  claim after(start_mode, steps[..count]).chains.is_prefix_of(after(start_mode, steps).chains)
}
