// Meeting a size budget by dropping whole requests.

part of tracesample

// What's left of a batch, and the threshold that made it fit. Apply that threshold to the events
// that arrive later, or a dropped request could come back as a fragment. It doesn't include the
// thresholds of earlier budgets, so keep applying those too.
pub data Fitted<T: Owned> { events: List<Event<T>>, threshold: Threshold }

// Drops whole requests, lowest random integer first, until the events' sizes add up to no more than
// the budget.
pub fn thin_to_budget<T: Owned>(take events: List<Event<T>>, budget: Size) -> Fitted<T> {
  claim result.events.sum(event => event.size) <= budget
  claim is_loosest_fit(old events, budget, result.threshold)
  claim identical(result.events, survivors(old events, Policy { others: result.threshold }))

  loads = events.map(event => Load { last_cutoff: event.request.randomness, size: event.size })
  threshold = budget_threshold(loads, budget)
  Fitted { events: thin(events, Policy { others: threshold }), threshold }
}

// The room that an event takes, at every cutoff up to and including `last_cutoff`.
data Load { last_cutoff: Cutoff, size: Size } where last_cutoff < outcomes

// Returns the loosest threshold at which the loads fit the budget.
fn budget_threshold(take loads: List<Load>, budget: Size) -> Threshold {
  claim load_from(old loads, result.cutoff) <= budget
  claim result.cutoff == 0 or load_from(old loads, result.cutoff - 1) > budget

  loads.sort_by_int(load => -load.last_cutoff)

  var room = budget
  for at, load in loads {
    // Everything before this load has fitted.
    invariant room == budget - loads[..at].sum(done => done.size)

    // Smaller requests further on might still fit, but picking them by size would skew the
    // estimates. For the same reason, the cutoff comes from the first to go, not the last to stay.
    if load.size > room {
      // The loads are too large at this cutoff.
      proof same_load_from(old loads, loads, load.last_cutoff)

      // They fit just above it.
      proof same_load_from(old loads, loads, load.last_cutoff + 1)
      proof cut_sorted_loads(loads, at)
      return Threshold { cutoff: load.last_cutoff + 1 }
    }

    room -= load.size
  }

  Threshold.keep_all()
}

// The events that pass this threshold fit the budget, and those that pass the next looser one
// don't.
pub spec fn is_loosest_fit<T: Owned>(
  events: [Event<T>],
  budget: Int,
  threshold: Threshold,
) -> Bool {
  size_from(events, threshold.cutoff) <= budget
    and (threshold.cutoff == 0 or size_from(events, threshold.cutoff - 1) > budget)
}

// The total size of the events whose random integer is at least `cutoff`.
pub spec fn size_from<T: Owned>(events: [Event<T>], cutoff: Int) -> Int {
  events.sum(event => if event.request.randomness >= cutoff { event.size } else { 0 })
}

spec fn load_from(loads: [Load], cutoff: Int) -> Int {
  loads.sum(load => if load.last_cutoff >= cutoff { load.size } else { 0 })
}

proof fn same_load_from(unsorted: [Load], loads: [Load], cutoff: Int) {
  require is_permutation(loads, unsorted)

  claim load_from(loads, cutoff) == load_from(unsorted, cutoff)
}

// In falling order, only earlier loads are above a given one, and none of those is below it.
proof fn cut_sorted_loads(loads: [Load], at: Int) {
  require 0 <= at < loads.size
  require every i in 0..at { loads[i].last_cutoff >= loads[at].last_cutoff }
  require every i in at..loads.size { loads[i].last_cutoff <= loads[at].last_cutoff }

  spec cutoff = loads[at].last_cutoff
  claim load_from(loads, cutoff + 1) <= loads[..at].sum(load => load.size)
  claim load_from(loads, cutoff) >= loads[..at].sum(load => load.size) + loads[at].size
}
