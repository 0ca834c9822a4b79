// Why `follow`, which takes the handoffs in order, accepts just those that `fits` does.
part of journey

spec fn is_in_sequence(events: [Event]) -> Bool {
  every i in 0..events.size {
    every j in 0..i {
      events[j].at < events[i].at
        or (events[j].at == events[i].at and Int(events[j].step) <= Int(events[i].step))
    }
  }
}

// This is later than any moment, in microseconds.
const far_off = 1 << 60

// The least progress after some handoffs, with the times for `units_needed` that show it's needed.
spec data Chain {
  delivered: Int,
  loaded: Int,
  loaded_from: Int,
  picked_up: Int,
  first: Int,
  second: Int,
}

spec fn Chain.matches(self, progress: Progress) -> Bool {
  @delivered == progress.delivered
    and @loaded == progress.loaded
    and @picked_up == progress.picked_up
}

spec fn Chain.after(self, event: Event) -> Chain {
  var next = self
  match event.step {
    :pickup => next.picked_up += event.quantity
    :loading => next.loaded += event.quantity
    :delivery => next.delivered += event.quantity
  }

  just_after = event.at.micros() + 1
  if next.delivered > next.loaded {
    next = Chain { ..next, loaded: next.delivered, loaded_from: just_after }
  }

  if next.loaded > next.picked_up {
    next = Chain { ..next, picked_up: next.loaded, first: next.loaded_from, second: just_after }
  }

  next
}

spec fn chain(events: [Event]) -> Chain {
  claim 0 <= result.delivered <= result.loaded <= result.picked_up
  claim -far_off <= result.loaded_from <= far_off
  claim -far_off <= result.first <= far_off and -far_off <= result.second <= far_off

  last = events.last() else return Chain {
    delivered: 0,
    loaded: 0,
    loaded_from: -far_off,
    picked_up: 0,
    first: -far_off,
    second: -far_off,
  }

  chain(events[..events.size - 1]).after(last)
}

// A time that's later than every handoff is as good as any other such time.
proof fn late_times_agree(events: [Event], first: Int, second: Int) {
  require every event in events { event.at.micros() < second }
  claim units_needed(events, first, second) == units_needed(events, first, far_off)
  claim units_needed(events, second, second) == units_needed(events, far_off, far_off)
  claim if first >= second {
    units_needed(events, first, far_off) == units_needed(events, far_off, far_off)
  }
}

proof fn chain_is_enough(events: [Event], first: Int, second: Int) {
  require is_in_sequence(events), first <= second
  decreases events.size
  claim units_needed(events, far_off, far_off) == chain(events).delivered
  claim units_needed(events, first, far_off) <= chain(events).loaded
  claim units_needed(events, first, second) <= chain(events).picked_up

  last = events.last() else return
  earlier = events[..events.size - 1]
  chain_is_enough(earlier, first, second)
  if last.at.micros() < first { late_times_agree(earlier, first, first) }
  if last.at.micros() < second { late_times_agree(earlier, first, second) }
}

proof fn chain_is_needed(events: [Event]) {
  require is_in_sequence(events)
  decreases events.size
  claim {
    found = chain(events)
    found.first <= found.second
      and found.delivered <= units_needed(events, far_off, far_off)
      and found.loaded <= units_needed(events, found.loaded_from, far_off)
      and found.picked_up <= units_needed(events, found.first, found.second)
  }

  // So a handoff that comes next in sequence is on the far side of its time.
  claim if events.last() is some(last) {
    chain(events).loaded_from <= last.at.micros() + Int(last.step is :delivery)
      and chain(events).second <= last.at.micros() + Int(last.step is not :pickup)
  }

  last = events.last() else return
  chain_is_needed(events[..events.size - 1])
  late_times_agree(events, chain(events).loaded_from, last.at.micros() + 1)
  late_times_agree(events, last.at.micros() + 1, last.at.micros() + 1)
}

proof fn fits_by_chain(events: [Event], done: Int, quantity: Int) {
  require is_in_sequence(events), 0 <= done <= events.size
  claim if chain(events[..done]).picked_up > quantity { not fits(events, quantity) }
  claim if chain(events).picked_up <= quantity { fits(events, quantity) }

  chain_is_needed(events[..done])
  prove every first: Int {
    every second: Int {
      if first <= second {
        units_needed(events, first, second) <= chain(events).picked_up
      }
    }
  } by {
    chain_is_enough(events, first, second)
  }
}
