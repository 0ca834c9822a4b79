// Why `follow`, which takes the handoffs in order, accepts just those that `fits` does.
part of journey

spec fn is_in_sequence(handoffs: [Handoff]) -> Bool {
  every i in 0..handoffs.size {
    every j in 0..i {
      handoffs[j].at < handoffs[i].at
        or (handoffs[j].at == handoffs[i].at and Int(handoffs[j].step) <= Int(handoffs[i].step))
    }
  }
}

// This is later than any moment, in microseconds.
const far_off = 1 << 60

// The least progress after some handoffs, with the times for `units_needed` that show it's needed.
spec data Chain {
  delivered: Int,
  loaded: Int,
  loaded_from: Int,
  picked_up: Int,
  first: Int,
  second: Int,
}

spec fn Chain.matches(self, progress: Progress) -> Bool {
  @delivered == progress.delivered
    and @loaded == progress.loaded
    and @picked_up == progress.picked_up
}

spec fn Chain.after(self, handoff: Handoff) -> Chain {
  var next = self
  match handoff.step {
    :pickup => next.picked_up += handoff.quantity
    :loading => next.loaded += handoff.quantity
    :delivery => next.delivered += handoff.quantity
  }

  just_after = handoff.at.micros() + 1
  if next.delivered > next.loaded {
    next = Chain { ..next, loaded: next.delivered, loaded_from: just_after }
  }

  if next.loaded > next.picked_up {
    next = Chain { ..next, picked_up: next.loaded, first: next.loaded_from, second: just_after }
  }

  next
}

spec fn chain(handoffs: [Handoff]) -> Chain {
  claim 0 <= result.delivered <= result.loaded <= result.picked_up
  claim -far_off <= result.loaded_from <= far_off
  claim -far_off <= result.first <= far_off and -far_off <= result.second <= far_off

  last = handoffs.last() else return Chain {
    delivered: 0,
    loaded: 0,
    loaded_from: -far_off,
    picked_up: 0,
    first: -far_off,
    second: -far_off,
  }

  chain(handoffs[..handoffs.size - 1]).after(last)
}

// A time that's later than every handoff is as good as any other such time.
proof fn late_times_agree(handoffs: [Handoff], first: Int, second: Int) {
  require every handoff in handoffs { handoff.at.micros() < second }
  claim units_needed(handoffs, first, second) == units_needed(handoffs, first, far_off)
  claim units_needed(handoffs, second, second) == units_needed(handoffs, far_off, far_off)
  claim if first >= second {
    units_needed(handoffs, first, far_off) == units_needed(handoffs, far_off, far_off)
  }
}

proof fn chain_is_enough(handoffs: [Handoff], first: Int, second: Int) {
  require is_in_sequence(handoffs), first <= second
  decreases handoffs.size
  claim units_needed(handoffs, far_off, far_off) == chain(handoffs).delivered
  claim units_needed(handoffs, first, far_off) <= chain(handoffs).loaded
  claim units_needed(handoffs, first, second) <= chain(handoffs).picked_up

  last = handoffs.last() else return
  earlier = handoffs[..handoffs.size - 1]
  chain_is_enough(earlier, first, second)
  if last.at.micros() < first { late_times_agree(earlier, first, first) }
  if last.at.micros() < second { late_times_agree(earlier, first, second) }
}

proof fn chain_is_needed(handoffs: [Handoff]) {
  require is_in_sequence(handoffs)
  decreases handoffs.size
  claim {
    found = chain(handoffs)
    found.first <= found.second
      and found.delivered <= units_needed(handoffs, far_off, far_off)
      and found.loaded <= units_needed(handoffs, found.loaded_from, far_off)
      and found.picked_up <= units_needed(handoffs, found.first, found.second)
  }

  // So a handoff that comes next in sequence is on the far side of its time.
  claim if handoffs.last() is some(last) {
    chain(handoffs).loaded_from <= last.at.micros() + Int(last.step is :delivery)
      and chain(handoffs).second <= last.at.micros() + Int(last.step is not :pickup)
  }

  last = handoffs.last() else return
  chain_is_needed(handoffs[..handoffs.size - 1])
  late_times_agree(handoffs, chain(handoffs).loaded_from, last.at.micros() + 1)
  late_times_agree(handoffs, last.at.micros() + 1, last.at.micros() + 1)
}

proof fn fits_by_chain(handoffs: [Handoff], done: Int, quantity: Int) {
  require is_in_sequence(handoffs), 0 <= done <= handoffs.size
  claim if chain(handoffs[..done]).picked_up > quantity { not fits(handoffs, quantity) }
  claim if chain(handoffs).picked_up <= quantity { fits(handoffs, quantity) }

  chain_is_needed(handoffs[..done])
  prove every first: Int {
    every second: Int {
      if first <= second {
        units_needed(handoffs, first, second) <= chain(handoffs).picked_up
      }
    }
  } by {
    chain_is_enough(handoffs, first, second)
  }
}
