// Meeting a size budget by lowering every kind's rate by the same share.

part of tracesample

// What's left of a batch, and the policy that made it fit. Use that policy in place of the given
// one, both for the events that arrive later and for the next budget.
pub data Lowered<T: Owned> { events: List<Event<T>>, policy: Policy }

// Lowers the policy's rates in proportion, just far enough that the sizes of the survivors add up
// to no more than the budget. The events needn't have been through the policy. Like any stage, this
// can drop a request's rare events and keep its common ones.
//
// The `spared` kinds keep their rates, and the rest get the room that those leave. But the budget
// comes first, and the other kinds have a reserve of up to a tenth of it. If the spared events
// overrun what's left, their kinds are lowered by a share of their own, until they fit.
pub fn thin_in_proportion<T: Owned>(
  take events: List<Event<T>>,
  policy: Policy,
  budget: Size,
  spared: [Text] = [],
) -> Lowered<T> {
  claim result.events.sum(event => event.size) <= budget
  claim identical(result.events, survivors(old events, result.policy))
  claim any spared_share in 0..=whole_share {
    any share in 0..=whole_share {
      is_lowered_sparing(result.policy, policy, spared, spared_share, share)
        and are_largest_fits(old events, policy, budget, spared, spared_share, share)
    }
  }

  // A spared kind loses nothing, unless the spared events would eat into the reserve.
  spec reserve = reserve_of(old events, policy, budget, spared)
  claim if size_at_share(of_kinds(old events, spared), policy, whole_share) <= budget - reserve {
    every kind in spared { result.policy.threshold(kind) == policy.threshold(kind) }
  }

  // With no kind spared, one share lowers every threshold.
  claim if spared.is_empty() {
    any share in 0..=whole_share {
      is_lowered_by(result.policy, policy, share)
        and is_largest_fit(old events, policy, budget, share)
    }
  }

  // No kind's rate goes up.
  claim every kind: Text {
    result.policy.threshold(kind).cutoff >= policy.threshold(kind).cutoff
  }

  shares = largest_shares(events, policy, budget, spared)
  lowered = sparing_policy(policy, spared, shares)
  proof survivors_have_size_at_shares(events, policy, spared, shares, lowered)
  Lowered { events: thin(events, lowered), policy: lowered }
}

// The spared kinds have one share, and all other kinds have another.
data Shares { spared: Share, rest: Share }

// This borrows the search of `thin_to_budget`, whose cutoff here is how much is cut from the whole
// share. An event stays until that cut leaves less than the share that it needs.
fn largest_shares<T: Owned>(
  events: [Event<T>],
  policy: Policy,
  budget: Size,
  spared: [Text],
) -> Shares {
  claim are_largest_fits(events, policy, budget, spared, result.spared, result.rest)

  spared_kinds = Set.of(spared)
  var spared_loads = List<Load>(), rest_loads = List<Load>()
  for at, event in events {
    invariant are_loads_of(spared_loads, of_kinds(events[..at], spared), policy)
    invariant are_loads_of(rest_loads, not_of_kinds(events[..at], spared), policy)

    needed = least_share(policy.threshold(event.kind), event.request.randomness) else continue
    load = Load { last_cutoff: whole_share - needed, size: event.size }
    if spared_kinds.has(event.kind) { spared_loads.push(load) } else { rest_loads.push(load) }
  }

  // The spared kinds take their room first, from all but the reserve.
  limit = less_reserve(budget, rest_loads)
  spared_cutoff = budget_threshold(spared_loads, limit).cutoff
  proof loosest_is_largest(spared_loads, of_kinds(events, spared), policy, limit, spared_cutoff)
  room = room_left(spared_loads, spared_cutoff, budget)

  // The search takes these loads to sort them. This keeps them for the lemma, without a copy.
  spec unsorted = rest_loads
  rest_cutoff = budget_threshold(rest_loads, room).cutoff
  proof loosest_is_largest(unsorted, not_of_kinds(events, spared), policy, room, rest_cutoff)
  Shares { spared: whole_share - spared_cutoff, rest: whole_share - rest_cutoff }
}

// Returns the budget less a tenth of it, or less the total of these loads if that's smaller.
fn less_reserve(budget: Size, loads: [Load]) -> Size {
  claim result == budget - min(budget / 10, load_from(loads, 0))

  var reserve = 0
  for load in loads { reserve = min(budget / 10, reserve + load.size) }

  budget - reserve
}

// Returns what's left of the budget after the loads that pass the cutoff.
fn room_left(loads: [Load], cutoff: Cutoff, budget: Size) -> Size {
  proved require load_from(loads, cutoff) <= budget

  claim result == budget - load_from(loads, cutoff)

  var room = budget
  for at, load in loads {
    invariant room == budget - load_from(loads[..at], cutoff)

    if load.last_cutoff >= cutoff { room = Size.of(room - load.size) else never }
  }

  room
}

fn sparing_policy(policy: Policy, spared: [Text], shares: Shares) -> Policy {
  claim is_lowered_sparing(result, policy, spared, shares.spared, shares.rest)

  var lowered = lowered_policy(policy, shares.rest)

  // They're sorted so that the list's order can't show when the policy is written out.
  kinds = spared.sorted()
  for at, kind in kinds {
    invariant is_lowered_sparing(lowered, policy, kinds[..at], shares.spared, shares.rest)

    lowered.kinds[kind] = lowered_threshold(policy.threshold(kind), shares.spared)
  }

  lowered
}
