// The terms and lemmas that the claims in proportion.stet use. None of this is built into a
// program.

part of tracesample

// It lists the given policy's kinds and the spared ones. The spared kinds have their thresholds at
// the first share, and all the other thresholds are at the second.
pub spec fn is_lowered_sparing(
  lowered: Policy,
  given: Policy,
  spared: [Text],
  spared_share: Int,
  share: Int,
) -> Bool {
  lowered.others.cutoff == cutoff_at_share(given.others, share) and every kind: Text {
    lowered.kinds.has(kind) == (given.kinds.has(kind) or spared.has(kind))
      and lowered.threshold(kind).cutoff == cutoff_at_share(
        given.threshold(kind),
        if spared.has(kind) { spared_share } else { share },
      )
  }
}

// A tenth of the budget, or all that the kinds that aren't spared could use, if that's less.
pub spec fn reserve_of<T: Owned>(
  events: [Event<T>],
  policy: Policy,
  budget: Int,
  spared: [Text],
) -> Int {
  min(budget / 10, size_at_share(not_of_kinds(events, spared), policy, whole_share))
}

// The spared events have the largest share at which they fit the budget less the reserve, and the
// rest have the largest at which they fit the room that's left.
pub spec fn are_largest_fits<T: Owned>(
  events: [Event<T>],
  policy: Policy,
  budget: Int,
  spared: [Text],
  spared_share: Int,
  share: Int,
) -> Bool {
  room = budget - size_at_share(of_kinds(events, spared), policy, spared_share)
  reserve = reserve_of(events, policy, budget, spared)
  is_largest_fit(of_kinds(events, spared), policy, budget - reserve, spared_share)
    and is_largest_fit(not_of_kinds(events, spared), policy, room, share)
}

pub spec fn of_kinds<T: Owned>(events: [Event<T>], kinds: [Text]) -> [Event<T>] {
  events.filter(event => kinds.has(event.kind))
}

pub spec fn not_of_kinds<T: Owned>(events: [Event<T>], kinds: [Text]) -> [Event<T>] {
  events.filter(event => not kinds.has(event.kind))
}

// At every share, the loads take as much room as the events.
spec fn are_loads_of<T: Owned>(loads: [Load], events: [Event<T>], policy: Policy) -> Bool {
  every share in 0..=whole_share {
    load_from(loads, whole_share - share) == size_at_share(events, policy, share)
  }
}

// The loosest cutoff at which the loads fit gives the largest share at which their events do.
proof fn loosest_is_largest<T: Owned>(
  loads: [Load],
  events: [Event<T>],
  policy: Policy,
  budget: Int,
  cutoff: Cutoff,
) {
  require are_loads_of(loads, events, policy)
  require load_from(loads, cutoff) <= budget
  require cutoff == 0 or load_from(loads, cutoff - 1) > budget

  claim is_largest_fit(events, policy, budget, whole_share - cutoff)
}

proof fn survivors_have_size_at_shares<T: Owned>(
  events: [Event<T>],
  policy: Policy,
  spared: [Text],
  shares: Shares,
  lowered: Policy,
) {
  require is_lowered_sparing(lowered, policy, spared, shares.spared, shares.rest)

  claim survivors(events, lowered).sum(event => event.size)
    == size_at_share(of_kinds(events, spared), policy, shares.spared)
      + size_at_share(not_of_kinds(events, spared), policy, shares.rest)
}
