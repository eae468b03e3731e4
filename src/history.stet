// The record of a sequence as it's played: every key, and the step that took it. Keys can only be
// added or taken through this module, which is what keeps them from going missing.
import ./keymap { Binding }
import ./keys { Keystroke }

// A key that entered the editor. Its position in `History.arrivals` is its id.
pub data Arrival {
  key: Keystroke,
  fed_by: Size?,  // The step whose remapping fed it in, or none if it was typed.
}

pub type Event =
  | pressed
  | held
  | timed_out
  | passed  // The first waiting key went through as text.
  | fired(Binding)

pub data Step {
  time: Duration,
  event: Event,
  mode: Text,  // The mode after the step.
  taken: List<Size> = [],
  added: List<Size> = [],
}

pub type History {
  pub readonly start_mode: Text,
  pub readonly arrivals: List<Arrival> = [],
  pub readonly steps: List<Step> = [],
  pub readonly waiting: List<Size> = [],  // The next key to be taken is first.
}
  // Each key has been taken by exactly one step, or else it's waiting, once.
  claim every id: Size {
    times_taken(@steps, id) + @waiting.count(each => each == id)
      == if id < @arrivals.size { 1 } else { 0 }
  }

  // A step takes one key as text, or some for a binding, and no other kind of step takes any.
  claim every step in @steps {
    match step.event {
      :pressed | :held | :timed_out => step.taken.is_empty()
      :passed => step.taken.size == 1
      :fired(binding) => step.taken.size == binding.keys.size
    }
  }

spec fn times_taken(steps: [Step], id: Size) -> Int {
  steps.sum(step => step.taken.count(each => each == id))
}

pub fn History.new(start_mode: Str) -> History { History { start_mode } }

pub fn History.mode(self) -> Str {
  if @steps.last() is some(step) { step.mode } else { @start_mode }
}

pub fn History.keys(self, ids: [Size]) -> List<Keystroke> { ids.map(id => @arrivals[id].key) }

pub fn History.press(edit self, time: Duration, key: Keystroke) {
  id = @arrivals.size
  @steps.push(Step { time, event: :pressed, mode: @mode(), added: [id] })
  @arrivals.push(Arrival { key, fed_by: none })
  @waiting.push(id)
}

pub fn History.hold(edit self, time: Duration) {
  @steps.push(Step { time, event: :held, mode: @mode() })
}

pub fn History.time_out(edit self, time: Duration) {
  @steps.push(Step { time, event: :timed_out, mode: @mode() })
}

pub fn History.pass(edit self, time: Duration) {
  require not @waiting.is_empty()

  @steps.push(Step { time, event: :passed, mode: @mode(), taken: [@waiting[0]] })
  @waiting.remove(0)
}

pub fn History.fire(edit self, time: Duration, binding: Binding) {
  // A binding only ever takes its own keys, in its own mode.
  proved require keymap.is_typed(binding, @mode(), @keys(@waiting))

  mode = if binding.action is :run(_, some(next)) { next } else { @mode() }
  taken = copy @waiting[..binding.keys.size]
  @steps.push(Step { time, event: :fired(binding), mode, taken })
  @waiting = copy @waiting[binding.keys.size..]
}
