// Why `follow`, which takes the events in order, accepts just those that `fits` does, and counts
// each loss once.
part of timeline

spec fn is_in_sequence(events: [Event]) -> Bool {
  every i in 0..events.size {
    every j in 0..i {
      events[j].at < events[i].at
        or (events[j].at == events[i].at and events[j].rank() <= events[i].rank())
    }
  }
}

// This is later than any moment, in microseconds.
pub const far_off = 1 << 60

// The least progress after some events, with the times for `units_needed` that show it's needed.
spec data Chain {
  lost_after_pickup: Int,
  lost_after_loading: Int,
  delivered: Int,
  loaded: Int,
  loaded_from: Int,
  picked_up: Int,
  first: Int,
  second: Int,
}

spec fn Chain.matches(self, progress: Progress) -> Bool {
  @delivered == progress.delivered
    and @loaded == progress.loaded
    and @picked_up == progress.picked_up
    and @lost_after_pickup == progress.lost_after_pickup
    and @lost_after_loading == progress.lost_after_loading
}

spec fn Chain.after(self, event: Event) -> Chain {
  var next = self
  next.picked_up += event.handed_off(:pickup)
  next.loaded += event.handed_off(:loading)
  next.delivered += event.handed_off(:delivery)
  next.lost_after_pickup += event.lost_after(:pickup)
  next.lost_after_loading += event.lost_after(:loading)

  just_after = event.at.micros() + 1
  if next.delivered + next.lost_after_loading > next.loaded {
    next = Chain {
      ..next,
      loaded: next.delivered + next.lost_after_loading,
      loaded_from: just_after,
    }
  }

  if next.loaded + next.lost_after_pickup > next.picked_up {
    next = Chain {
      ..next,
      picked_up: next.loaded + next.lost_after_pickup,
      first: next.loaded_from,
      second: just_after,
    }
  }

  next
}

spec fn chain(events: [Event]) -> Chain {
  claim 0 <= result.delivered
  claim 0 <= result.lost_after_loading <= result.loaded - result.delivered
  claim 0 <= result.lost_after_pickup <= result.picked_up - result.loaded
  claim -far_off <= result.loaded_from <= far_off
  claim -far_off <= result.first <= far_off and -far_off <= result.second <= far_off

  last = events.last() else return Chain {
    lost_after_pickup: 0,
    lost_after_loading: 0,
    delivered: 0,
    loaded: 0,
    loaded_from: -far_off,
    picked_up: 0,
    first: -far_off,
    second: -far_off,
  }

  chain(events[..events.size - 1]).after(last)
}

// A time that's later than every event is as good as any other such time.
proof fn late_times_agree(events: [Event], first: Int, second: Int) {
  require every event in events { event.at.micros() < second }
  claim units_needed(events, first, second) == units_needed(events, first, far_off)
  claim units_needed(events, second, second) == units_needed(events, far_off, far_off)
  claim if first >= second {
    units_needed(events, first, far_off) == units_needed(events, far_off, far_off)
  }
}

proof fn chain_is_enough(events: [Event], first: Int, second: Int) {
  require is_in_sequence(events), first <= second
  decreases events.size
  claim units_needed(events, far_off, far_off)
    == chain(events).delivered + chain(events).lost_after_loading + chain(events).lost_after_pickup
  claim units_needed(events, first, far_off)
    <= chain(events).loaded + chain(events).lost_after_pickup
  claim units_needed(events, first, second) <= chain(events).picked_up

  last = events.last() else return
  earlier = events[..events.size - 1]
  chain_is_enough(earlier, first, second)
  if last.at.micros() < first { late_times_agree(earlier, first, first) }
  if last.at.micros() < second { late_times_agree(earlier, first, second) }
}

proof fn chain_is_needed(events: [Event]) {
  require is_in_sequence(events)
  decreases events.size
  claim {
    found = chain(events)
    found.first <= found.second
      and found.delivered + found.lost_after_loading + found.lost_after_pickup
        <= units_needed(events, far_off, far_off)
      and found.loaded + found.lost_after_pickup <= units_needed(events, found.loaded_from, far_off)
      and found.picked_up <= units_needed(events, found.first, found.second)
  }

  // So an event that comes next in sequence is on the far side of its time.
  claim if events.last() is some(last) {
    chain(events).loaded_from <= last.at.micros() + Int(last.is_loss or last.step is :delivery)
      and chain(events).second <= last.at.micros() + Int(last.is_loss or last.step is not :pickup)
  }

  last = events.last() else return
  chain_is_needed(events[..events.size - 1])
  late_times_agree(events, chain(events).loaded_from, last.at.micros() + 1)
  late_times_agree(events, last.at.micros() + 1, last.at.micros() + 1)
}

proof fn fits_by_chain(events: [Event], done: Int, quantity: Int) {
  require is_in_sequence(events), 0 <= done <= events.size
  claim if chain(events[..done]).picked_up > quantity { not fits(events, quantity) }
  claim if chain(events).picked_up <= quantity { fits(events, quantity) }

  chain_is_needed(events[..done])
  prove every first: Int {
    every second: Int {
      if first <= second {
        units_needed(events, first, second) <= chain(events).picked_up
      }
    }
  } by {
    chain_is_enough(events, first, second)
  }
}

proof fn history_counts_losses(history: [Progress], quantity: Int, events: [Event], gap: Int) {
  require is_history(history, quantity, events), 0 <= gap <= events.size
  decreases gap
  claim history[gap].lost_after_pickup == events[..gap].sum(event => event.lost_after(:pickup))
  claim history[gap].lost_after_loading == events[..gap].sum(event => event.lost_after(:loading))

  if gap > 0 { history_counts_losses(history, quantity, events, gap - 1) }
}

proof fn lost_before_gap(timeline: Timeline, gap: Int, closing: Moment, step: Step) {
  require 0 <= gap <= timeline.events.size, timeline.is_gap_at(gap, closing)
  claim timeline.lost_by(closing, step)
    == timeline.events[..gap].sum(event => event.lost_after(step))

  (earlier, later) = (timeline.events[..gap], timeline.events[gap..])
  prove timeline.events == earlier + later
}

proof fn losses_add_up(timeline: Timeline, gap: Int, closing: Moment) {
  require 0 <= gap <= timeline.events.size, timeline.is_gap_at(gap, closing)
  claim timeline.least[gap].lost_after_pickup == timeline.lost_by(closing, :pickup)
  claim timeline.least[gap].lost_after_loading == timeline.lost_by(closing, :loading)

  history_counts_losses(timeline.least, timeline.quantity, timeline.events, gap)

  // For each step, the losses before the gap are those before the closing.
  lost_before_gap(timeline, gap, closing, :pickup)
  lost_before_gap(timeline, gap, closing, :loading)
}
