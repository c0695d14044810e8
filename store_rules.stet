// The terms and lemmas that the claims in stores.stet use. None of this is built into a program.

part of tracesample

// It's true of a store that's new or has been read, and every method keeps it so.
pub spec fn Store.is_valid(self) -> Bool {
  @held.is_valid()
    and @held.size <= @budget
    and every one in @held.all() { one.need <= @share and has_its_need(one, @starting_policy) }
}

pub spec fn Store.began_with(self) -> Policy { @starting_policy }

// The held events, as they arrived.
pub spec fn Store.arrivals(self) -> [Event<T>] { arrivals_of(@held.all()) }

spec fn arrivals_of<T: Owned>(all: [Held<T>]) -> [Event<T>] { all.map(one => one.event) }

spec fn passes_at<T: Owned>(event: Event<T>, policy: Policy, share: Int) -> Bool {
  event.request.randomness >= cutoff_at_share(policy.threshold(event.kind), share)
}

spec fn passing_at<T: Owned>(events: [Event<T>], policy: Policy, share: Int) -> [Event<T>] {
  events.filter(event => passes_at(event, policy, share))
}

// The event passes the current policy.
pub spec fn Store.admits(self, event: Event<T>) -> Bool {
  passes_at(event, @starting_policy, @share)
}

spec fn has_its_need<T: Owned>(one: Held<T>, policy: Policy) -> Bool {
  every share in 0..=whole_share { passes_at(one.event, policy, share) == (one.need <= share) }
}

// The share is the largest at which these events fit, and the store holds those that pass at it.
pub spec fn Store.stands_for(self, events: [Event<T>]) -> Bool {
  @is_valid()
    and is_largest_fit(events, @starting_policy, @budget, @share)
    and identical(@arrivals(), passing_at(events, @starting_policy, @share))
}

// The event is a repeat, if it passes the current policy.
pub spec fn Store.has_copy_at_same_threshold(self, event: Event<T>) -> Bool {
  cutoff = cutoff_at_share(@starting_policy.threshold(event.kind), @share)
  any one in @held.all() { are_copies_at_same_threshold(one.event, event, cutoff) }
}

// The event has a held one's id or another random integer, or the search finds a cycle. That search
// is the code's own, so it's only tested.
pub spec fn Store.clashes_with(self, event: Event<T>) -> Bool { has_clash(@held, event) }

spec fn has_clash<T: Owned>(held: Holdings<T>, event: Event<T>) -> Bool {
  (any one in held.all() { not can_join(event, one.event) }) or held.would_close_cycle(event)
}

// The event has joined those that were held. The share has fallen only if they wouldn't have fitted
// at the next one up, and those that pass at it are left.
pub spec fn has_taken<T: Owned>(before: Store<T>, event: Event<T>, after: Store<T>) -> Bool {
  joined = before.arrivals() + [event]
  policy = before.starting_policy
  after.budget == before.budget
    and identical(after.starting_policy, policy)
    and after.share <= before.share
    and identical(after.arrivals(), passing_at(joined, policy, after.share))
    and (after.share == before.share
      or size_at_share(joined, policy, after.share + 1) > before.budget)
}

// What's left is what needs no more than the lowered share. That has fallen no further than it
// must.
spec fn is_lowered_for<T: Owned>(
  given: Holdings<T>,
  left: Holdings<T>,
  share: Int,
  lowered: Int,
  budget: Int,
) -> Bool {
  left.is_valid()
    and lowered <= share
    and identical(left.all(), within(given.all(), lowered))
    and (lowered == share or size_of(within(given.all(), lowered + 1)) > budget)
}

// Nothing goes until the share is below the highest need.
proof fn lower_share<T: Owned>(all: [Held<T>], share: Int, highest: Int) {
  claim if highest <= share and (every one in within(all, share) { one.need <= highest }) {
    identical(within(all, highest), within(all, share))
      and identical(within(within(all, share), highest - 1), within(all, highest - 1))
  }
}

pub spec fn Store.has_policy(self, policy: Policy) -> Bool {
  is_lowered_by(policy, @starting_policy, @share)
}

// The held events, as the current policy leaves them.
pub spec fn Store.shown(self) -> [Event<T>] {
  @arrivals().map(event => at_share(event, @starting_policy, @share))
}

spec fn at_share<T: Owned>(event: Event<T>, policy: Policy, share: Share) -> Event<T> {
  event.after(Threshold { cutoff: cutoff_at_share(policy.threshold(event.kind), share) })
}

proof fn shown_are_survivors<T: Owned>(store: Store<T>, policy: Policy) {
  require store.has_policy(policy)

  claim if store.is_valid() {
    identical(survivors(store.arrivals(), policy), store.shown())
  }

  claim store.shown().sum(event => event.size) == size_of(store.held.all())

  thinning_keeps_sizes(store.held.all(), store.starting_policy, store.share)
}

proof fn thinning_keeps_sizes<T: Owned>(all: [Held<T>], policy: Policy, share: Share) {
  claim arrivals_of(all).map(event => at_share(event, policy, share)).sum(event => event.size)
    == size_of(all)
}

// Choosing events by their needs is the same as choosing them by the lowered policy.
proof fn needs_decide<T: Owned>(all: [Held<T>], policy: Policy, share: Share) {
  claim if (every one in all { has_its_need(one, policy) }) {
    identical(arrivals_of(within(all, share)), passing_at(arrivals_of(all), policy, share))
      and size_of(within(all, share)) == size_at_share(arrivals_of(all), policy, share)
  }
}

// An event that fails at one share fails at every lower one.
proof fn lower_passes_fewer<T: Owned>(events: [Event<T>], policy: Policy, low: Share, high: Share) {
  require low <= high

  claim identical(
    passing_at(passing_at(events, policy, high), policy, low),
    passing_at(events, policy, low),
  )
  claim size_at_share(passing_at(events, policy, high), policy, low)
    == size_at_share(events, policy, low)
  claim size_at_share(events, policy, low) <= size_at_share(events, policy, high)

  prove every event in events {
    not passes_at(event, policy, low) or passes_at(event, policy, high)
  }
}

// Fitting just the held events and a new one gives the same as fitting the whole stream.
pub proof fn one_more_counted<T: Owned>(
  before: Store<T>,
  counted: [Event<T>],
  event: Event<T>,
  after: Store<T>,
) {
  require before.stands_for(counted) and after.is_valid() and has_taken(before, event, after)

  claim after.stands_for(counted + [event])

  spec policy = before.starting_policy
  spec more = counted + [event]
  lower_passes_fewer(counted, policy, after.share, before.share)
  needs_decide(after.held.all(), policy, after.share)
  prove size_at_share(more, policy, after.share) <= after.budget by {
    lower_passes_fewer(more, policy, after.share, after.share)
  }

  prove every larger in after.share + 1..=whole_share {
    size_at_share(more, policy, larger) > after.budget
  } by {
    if after.share < before.share {
      lower_passes_fewer(counted, policy, after.share + 1, before.share)
      lower_passes_fewer(more, policy, after.share + 1, larger)
    }
  }
}

// Only one share is the largest that fits.
pub proof fn same_as_the_batch<T: Owned>(
  store: Store<T>,
  counted: [Event<T>],
  current: Policy,
  lowered: Policy,
) {
  require store.stands_for(counted) and store.has_policy(current)
  require any share in 0..=whole_share {
    is_lowered_by(lowered, store.began_with(), share)
      and is_largest_fit(counted, store.began_with(), store.budget, share)
  }

  claim current == lowered and identical(store.shown(), survivors(counted, lowered))

  prove store.has_policy(lowered)
}
