// Terms that carry the proofs about a History from one step to the next.
part of history

// A step takes the first of the keys that were waiting, and adds just what was typed or fed.
spec fn is_recorded(step: Step, before: Situation, arrivals: [Arrival]) -> Bool {
  are_ids_of(arrivals, before.ids, before.keys)
    and (every id in before.ids { id < before.chains.size })
    and step.taken.is_prefix_of(before.ids)
    and (every i, id in step.added { id == before.chains.size + i })
    and step.mode == before.then(step).mode
    and match step.event {
      :pressed(key) => are_ids_of(arrivals, step.added, [key])
      :fired(binding) if binding.action is :feed(fed, _) => are_ids_of(arrivals, step.added, fed)
      else => step.added.is_empty()
    }
}

// A fed key's chain is that of an earlier key, and then the remapping that took that one.
spec fn is_linked(id: Int, arrival: Arrival, steps: [Step], chains: [List<Binding>]) -> Bool {
  0 <= id < chains.size
    and (arrival.takers is :base) == replay.ends_in_send(chains[id])
    and match arrival.fed_by {
      none => chains[id].is_empty()
      some(feeder) => steps.get(feeder) is some(step)
        and step.event is :fired(binding)
        and step.taken.first() is some(link)
        and link < id
        and chains[id] == chains[link] + [binding]
    }
}

spec fn History.ends_with(self, time: Duration, event: Event) -> Bool {
  @steps.last() is some(last) and last.time == time and last.event == event
}

spec fn count_typed(arrivals: [Arrival], ids: [Size]) -> Int {
  ids.count(id => id < arrivals.size and arrivals[id].fed_by is none)
}

pub spec fn History.typed_waiting(self) -> Int { count_typed(@arrivals, @waiting) }

// No typed key comes back, and if one of the first `count` waiting keys was typed, there are fewer.
// This is part of why playing ends.
spec fn makes_progress(before: History, after: History, count: Size) -> Bool {
  after.typed_waiting()
    <= before.typed_waiting() - if before.now().has_typed_in(count) { 1 } else { 0 }
}

// Looking back at a step, the keys that were waiting for it are just as sent as they were then.
pub proof fn sent_keys_stay_sent(played: History, index: Int) {
  require 0 <= index < played.steps.size

  claim played.now().first_sent_of(played.situation(index).ids)
    == played.situation(index).first_sent()

  chains_are_kept(played.start_mode, played.steps, index)
  before = played.situation(index)
  prove is_recorded(played.steps[index], before, played.arrivals)
}
