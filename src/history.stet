// The record of a sequence as it's played: every key, and the step that took it. Keys can only be
// added or taken through this module, which is what keeps them from going missing.
part proofs/history

import ./binding { Binding, Takers }
import ./expansion { Runaway }
import ./keymap
import ./keys { Keystroke }
import ./replay { Situation, chains_are_kept }

// A key that entered the editor. Its position in `History.arrivals` is its id.
pub data Arrival {
  key: Keystroke,
  fed_by: Size?,  // The step whose remapping fed it in, or none if it was typed.
  takers: Takers = :anyone,
}

pub type Event =
  | pressed(Keystroke)
  | held
  | timed_out
  | passed  // The first waiting key went through as text.
  | fired(Binding)
  | stopped(Binding, Runaway)  // A remapping took its keys, and wasn't allowed to feed any.

pub data Step {
  time: Duration,
  event: Event,
  mode: Text,  // The mode after the step.
  taken: List<Size> = [],
  added: List<Size> = [],
}

// The steps that added a key and took it. `taken_by` is none if it's still waiting.
pub data Fate { added_by: Size, taken_by: Size? = none }

pub type History {
  pub readonly start_mode: Text,
  pub readonly arrivals: List<Arrival> = [],
  pub readonly steps: List<Step> = [],
  pub readonly waiting: List<Size> = [],  // The next key to be taken is first.
}
  // Each key has been taken by exactly one step, or else it's waiting, once.
  claim every id: Size {
    times_taken(@steps, id) + @waiting.count(each => each == id)
      == if id < @arrivals.size { 1 } else { 0 }
  }

  claim every id in @waiting { id < @arrivals.size }

  // A step takes one key as text, or some for a binding, and no other kind of step takes any.
  claim every step in @steps {
    match step.event {
      :pressed(_) | :held | :timed_out => step.taken.is_empty()
      :passed => step.taken.size == 1
      :fired(binding) => step.taken.size == binding.keys.size
      :stopped(binding, _) => step.taken.size >= binding.keys.size
    }
  }

  // The steps tell the whole story: replaying them gives the mode and the waiting keys.
  claim replay.after(@start_mode, @steps).ids == @waiting
  claim are_ids_of(@arrivals, @waiting, replay.after(@start_mode, @steps).keys)
  claim replay.after(@start_mode, @steps).mode == (@steps.last()?.mode else @start_mode)
  claim every index in 0..@steps.size {
    is_recorded(@steps[index], replay.after(@start_mode, @steps[..index]), @arrivals)
  }

  // It also gives each key's chain of remappings.
  claim replay.after(@start_mode, @steps).chains.size == @arrivals.size
  claim every id in 0..@arrivals.size {
    is_linked(id, @arrivals[id], @steps, replay.after(@start_mode, @steps).chains)
  }

  claim every id, chain in replay.after(@start_mode, @steps).chains {
    id < @arrivals.size and leads_to(chain, @arrivals[id].key)
  }

  // The past never changes.
  claim every method {
    @start_mode == old @start_mode
      and @steps.size == old @steps.size + 1
      and @steps[..old @steps.size] == old @steps
      and @now() == (old self).now().then(@steps[old @steps.size])
  }

spec fn are_ids_of(arrivals: [Arrival], ids: [Size], keys: [Keystroke]) -> Bool {
  ids.size == keys.size
    and every i in 0..ids.size { ids[i] < arrivals.size and arrivals[ids[i]].key == keys[i] }
}

// A chain has no bystander. Each remapping feeds the next one's first key, and the last feeds this.
spec fn leads_to(chain: [Binding], key: Keystroke) -> Bool {
  last = chain.last() else return true
  last.action is :feed(fed, _) and fed.has(key) and leads_to(chain[..chain.size - 1], last.keys[0])
}

// Returns the situation once this many steps were done.
pub spec fn History.situation(self, count: Int) -> Situation {
  replay.after(@start_mode, @steps[..count])
}

pub spec fn History.now(self) -> Situation { replay.after(@start_mode, @steps) }

spec fn times_taken(steps: [Step], id: Size) -> Int {
  steps.sum(step => step.taken.count(each => each == id))
}

pub spec fn typed_keys(arrivals: [Arrival]) -> [Keystroke] {
  arrivals.filter(arrival => arrival.fed_by is none).map(arrival => arrival.key)
}

pub fn History.new(start_mode: Str) -> History { History { start_mode } }

pub fn History.mode(self) -> Str {
  if @steps.last() is some(step) { step.mode } else { @start_mode }
}

pub fn History.keys(self, ids: [Size]) -> List<Keystroke> {
  require every id in ids { id < @arrivals.size }

  ids.map(id => @arrivals[id].key)
}

pub fn History.was_typed(self, id: Size) -> Bool { @arrivals[id].fed_by is none }

// Whether one of the first `count` waiting keys was typed.
pub fn History.has_typed_in(self, count: Size) -> Bool {
  claim result == @now().has_typed_in(count)

  @waiting.first_items(count).any(id => @was_typed(id))
}

// Returns the position of the first of these keys that was sent.
pub fn History.first_sent(self, ids: [Size]) -> Size? {
  require every id in ids { id < @arrivals.size }
  claim result == @now().first_sent_of(ids)

  ids.find_where(id => @arrivals[id].takers is :base)
}

// Returns the mode once this many steps were done.
pub fn History.mode_after(self, count: Size) -> Str {
  require count <= @steps.size
  claim result == @situation(count).mode

  if count == 0 { @start_mode } else { @steps[count - 1].mode }
}

// Returns the keys that were waiting once this many steps were done.
pub fn History.waiting_after(self, count: Size) -> List<Size> {
  require count <= @steps.size
  claim result == @situation(count).ids
  claim are_ids_of(@arrivals, result, @situation(count).keys)

  // It works from the nearer end, so the latest step is quick to show however many came before it.
  if count <= @steps.size / 2 { @waiting_from_start(count) } else { @waiting_from_end(count) }
}

fn History.waiting_from_start(self, count: Size) -> List<Size> {
  require count <= @steps.size
  claim result == @situation(count).ids

  var queue = Deque<Size>()
  for done, step in @steps[..count] {
    invariant queue.items() == @situation(done).ids

    prove is_recorded(step, @situation(done), @arrivals)
    prove @situation(done + 1) == @situation(done).then(step)
    spec before = queue.items()
    for popped, _ in step.taken {
      invariant queue.items() == before[popped..]

      _ = queue.pop_front()
    }

    if step.event is :pressed(_) {
      queue.push_back(step.added[0])
    } else {
      for left, id in reverse step.added {
        invariant queue.items() == step.added[left..] + before[step.taken.size..]

        queue.push_front(id)
      }
    }
  }

  queue.map(id => id)
}

// Undoes each step after the first `count`.
fn History.waiting_from_end(self, count: Size) -> List<Size> {
  require count <= @steps.size
  claim result == @situation(count).ids

  var queue = Deque<Size>()
  for id in @waiting { queue.push_back(id) }
  for index in reverse count..@steps.size {
    invariant queue.items() == @situation(index).ids

    step = @steps[index]
    spec rest = @situation(index).ids[step.taken.size..]
    if step.event is :pressed(_) {
      _ = queue.pop_back()
    } else {
      for popped, _ in step.added {
        invariant queue.items() == step.added[popped..] + rest

        _ = queue.pop_front()
      }
    }

    for left, id in reverse step.taken {
      invariant queue.items() == step.taken[left..] + rest

      queue.push_front(id)
    }
  }

  queue.map(id => id)
}

// Returns each key's fate, by its id.
pub fn History.fates(self) -> List<Fate> {
  claim result.size == @arrivals.size and are_fates(result, @start_mode, @steps)

  var fates = List<Fate>()
  @update_fates(edit fates, 0)
  fates
}

// Brings up to date the fates that were right when there were only `known_steps` steps.
pub fn History.update_fates(self, edit fates: List<Fate>, known_steps: Size) {
  proved require known_steps <= @steps.size and are_fates(fates, @start_mode, @steps[..known_steps])
  claim are_fates(fates, @start_mode, @steps)

  for index in known_steps..@steps.size {
    invariant fates.size == @situation(index).chains.size
    invariant every id, fate in fates { is_fate_of(fate, id, @steps, @situation(index).ids) }

    step = @steps[index]
    prove is_recorded(step, @situation(index), @arrivals)
    prove @situation(index + 1) == @situation(index).then(step)
    spec later = @situation(index + 1).ids
    spec first = fates.size
    prove every id in first..first + step.added.size {
      step.added[id - first] == id and step.added.has(id)
    }

    fates.grow_by(step.added.size, Fate { added_by: index })
    for done, id in step.taken {
      invariant every other, fate in fates {
        is_fate_of(fate, other, @steps, step.taken[done..] + later)
      }

      fates[id].taken_by = index
    }
  }
}

// Every key of these steps has its fate, which names the steps that really added it and took it.
pub spec fn are_fates(fates: [Fate], start_mode: Str, steps: [Step]) -> Bool {
  now = replay.after(start_mode, steps)
  fates.size == now.chains.size and every id, fate in fates { is_fate_of(fate, id, steps, now.ids) }
}

spec fn is_fate_of(fate: Fate, id: Size, steps: [Step], waiting: [Size]) -> Bool {
  steps.get(fate.added_by) is some(adder) and adder.added.has(id) and match fate.taken_by {
    some(index) => steps.get(index) is some(taker) and taker.taken.has(id)
    none => waiting.has(id)
  }
}

pub fn History.press(edit self, time: Duration, key: Keystroke) {
  claim @ends_with(time, :pressed(key))

  id = @arrivals.size
  @steps.push(Step { time, event: :pressed(key), mode: @mode(), added: [id] })
  @arrivals.push(Arrival { key, fed_by: none })
  @waiting.push(id)
}

pub fn History.hold(edit self, time: Duration) {
  claim @ends_with(time, :held)

  @steps.push(Step { time, event: :held, mode: @mode() })
}

pub fn History.time_out(edit self, time: Duration) {
  claim @ends_with(time, :timed_out)

  @steps.push(Step { time, event: :timed_out, mode: @mode() })
}

pub fn History.pass(edit self, time: Duration) {
  require not @waiting.is_empty()
  claim @ends_with(time, :passed)
  claim makes_progress(old self, self, 1)

  @steps.push(Step { time, event: :passed, mode: @mode(), taken: [@waiting[0]] })
  @waiting.remove(0)
}

pub fn History.fire(edit self, time: Duration, binding: Binding) {
  // A binding only ever takes its own keys, in its own mode.
  proved require keymap.is_typed(binding, @mode(), @keys(@waiting))
  claim @ends_with(time, :fired(binding))
  claim makes_progress(old self, self, binding.keys.size)
  claim typed_keys(@arrivals) == typed_keys(old @arrivals)

  mode: Text = if binding.action is :run(_, some(next)) { next } else { @mode() }
  var added = List<Size>()
  if binding.action is :feed(fed, takers) {
    added = add_fed_keys(edit @arrivals, fed, @steps.size, takers)
  }

  prove count_typed(@arrivals, added) == 0
  taken = copy @waiting[..binding.keys.size]
  @steps.push(Step { time, event: :fired(binding), mode, taken, added })
  @waiting = added + @waiting[binding.keys.size..]
  prove count_typed(@arrivals, (old @waiting)[binding.keys.size..])
    == count_typed(old @arrivals, (old @waiting)[binding.keys.size..])
  prove replay.after(@start_mode, @steps)
    == replay.after(@start_mode, old @steps).then(@steps[@steps.size - 1])
  prove are_ids_of(
    @arrivals,
    (old @waiting)[binding.keys.size..],
    replay.after(@start_mode, old @steps).keys[binding.keys.size..],
  )
}

// Returns the ids of the new keys.
fn add_fed_keys(
  edit arrivals: List<Arrival>,
  fed: [Keystroke],
  feeder: Size,
  takers: Takers,
) -> List<Size> {
  claim (old arrivals).is_prefix_of(arrivals) and arrivals.size == old arrivals.size + fed.size
  claim typed_keys(arrivals) == typed_keys(old arrivals)
  claim are_ids_of(arrivals, result, fed)
  claim every i, id in result { id == old arrivals.size + i }
  claim every id in result {
    arrivals[id].fed_by == feeder and arrivals[id].takers == takers
  }

  claim every id: Size {
    result.count(each => each == id) == if old arrivals.size <= id < arrivals.size { 1 } else { 0 }
  }

  var added = List<Size>()
  for key in fed {
    added.push(arrivals.size)
    arrivals.push(Arrival { key, fed_by: feeder, takers })
  }

  added
}

// The binding takes its own keys, and the fed ones that are left, which could set it off again.
pub fn History.stop(edit self, time: Duration, binding: Binding, reason: Runaway) {
  proved require keymap.is_typed(binding, @mode(), @keys(@waiting))
  claim @ends_with(time, :stopped(binding, reason))
  claim makes_progress(old self, self, binding.keys.size)

  // It takes no other key that the user typed.
  claim every id in (old @waiting)[binding.keys.size..] {
    if (old @arrivals)[id].fed_by is none { @waiting.has(id) }
  }

  // And it leaves no fed key next in line.
  claim if @waiting.first() is some(next) { @arrivals[next].fed_by is none }

  var count = binding.keys.size
  while count < @waiting.size and not @was_typed(@waiting[count]) { count += 1 }

  taken = copy @waiting[..count]
  @steps.push(Step { time, event: :stopped(binding, reason), mode: @mode(), taken })
  @waiting = copy @waiting[count..]
}

// Returns the remappings that led to this key, beginning with the one that a typed key set off.
pub fn History.chain_to(self, id: Size) -> List<Binding> {
  require id < @arrivals.size
  claim terminates
  claim result == @now().chains[id]
  claim leads_to(result, @arrivals[id].key)

  var chain = List<Binding>(), link = id
  while @arrivals[link].fed_by is some(feeder) {
    invariant link <= id and @now().chains[id] == @now().chains[link] + chain.reversed()
    decreases link

    :fired(binding) = @steps[feeder].event else panic("only a binding that fired feeds keys")
    chain.push(binding)
    link = @steps[feeder].taken[0]
  }

  chain.reversed()
}

// Returns the chain of the remapping that this step stopped, which ends with that remapping.
pub fn History.stopped_chain(self, index: Size) -> List<Binding> {
  claim @steps[index].event is :stopped(binding, _)
    and result == @situation(index).next_chain() + [binding]

  :stopped(binding, _) = @steps[index].event else panic("this step stopped nothing")
  proof chains_are_kept(@start_mode, @steps, index)
  @chain_to(@steps[index].taken[0]) + [binding]
}
