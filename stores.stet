// A store that takes events as they arrive, and keeps them within a budget.

part of tracesample

// It holds what `thin_in_proportion` would keep of all that it has been offered, apart from repeats
// and events that it refused. Its rates never recover, so begin a new one for each period.
pub type Store<T: Owned> {
  starting_policy: Policy,
  pub readonly budget: Size,
  share: Share,

  // These get the current policy's thresholds only as they're read. Otherwise each fall of the
  // share would have to visit them all.
  held: Holdings<T>,
}
  claim every pub method {
    if (old self).is_valid() { @is_valid() }
  }

pub type Outcome<T: Owned> = kept | dropped | repeat | refused(Refused<T>)

// An event as it was offered, and why `rebuild` wouldn't accept it with those that are held.
pub data Refused<T: Owned> { conflict: Conflict, event: Event<T> }

// Two stores can't merge, since one share wouldn't mean the same rates in both.
pub data DifferentPolicies {}

DifferentPolicies is Shown {
  fn text(self) -> Text {
    "stores can merge only if they began with the same rate for every kind"
  }
}

pub fn Store.new(take policy: Policy, budget: Size) -> Store<T> {
  claim result.budget == budget and identical(result.began_with(), old policy)
  claim result.is_valid() and result.stands_for([])

  Store { starting_policy: policy, budget, share: whole_share, held: Holdings.new() }
}

// The total of the events' sizes.
pub fn Store.size(self) -> Int { @held.size }

// The starting policy, with its rates lowered in proportion as far as the budget has called for.
pub fn Store.policy(self) -> Policy {
  claim @has_policy(result)

  lowered_policy(@starting_policy, @share)
}

// Returns copies of the events, in order of arrival, as a stage with the current policy would leave
// them. So their weights rise as the store fills.
pub fn Store.events<T: Owned + Copy>(self) -> List<Event<T>> {
  claim if @is_valid() { identical(result, @shown()) }

  // They fit, and no request has an id twice or two random integers.
  claim if @is_valid() {
    result.sum(event => event.size) == @size() and @size() <= @budget
  }

  claim if @is_valid() { all_can_join(result) }

  policy = @policy()
  proof shown_are_survivors(self, policy)
  proof held_can_join(@held)
  thin(@held.events(), policy)
}

// Adds the event, unless it fails the current policy, repeats a held one or conflicts with those of
// its request. The rates then fall just far enough for everything to fit, which may drop it too.
pub fn Store.offer(edit self, take event: Event<T>) -> Outcome<T> {
  spec before = old self
  claim @budget == before.budget and identical(@starting_policy, before.starting_policy)
  claim if before.is_valid() { @share <= before.share }

  // The first three outcomes change nothing.
  claim if result is :repeat | :refused(_) or not before.admits(old event) {
    identical(self, before)
  }

  claim if before.is_valid() {
    (result is :repeat)
      == (before.admits(old event) and before.has_copy_at_same_threshold(old event))
  }

  claim if before.is_valid() and result is not :repeat {
    (result is :refused(_)) == (before.admits(old event) and before.clashes_with(old event))
  }

  claim if result is :refused(refused) { identical(refused.event, old event) }
  claim if before.is_valid() and result is :kept | :dropped {
    (result is :kept) == @admits(old event)
  }

  claim if before.is_valid() and result is :kept | :dropped { has_taken(before, old event, self) }

  threshold = @starting_policy.threshold(event.kind)
  need = least_share(threshold, event.request.randomness) else return :dropped
  if need > @share { return :dropped }
  if is_repeat_in_store(@held, event, lowered_threshold(threshold, @share)) { return :repeat }
  if conflict_with(@held, event) is some(reason) {
    conflict = Conflict { request_id: event.request.id, reason }
    return :refused(Refused { conflict, event })
  }

  @held.add(Held { event, need })
  spec joined = @held.all()
  @share = fit(edit @held, @share, @budget)
  proof needs_decide(joined, @starting_policy, @share)
  proof needs_decide(joined, @starting_policy, min(@share + 1, before.share))
  if need <= @share { :kept } else { :dropped }
}

// Takes the smaller of the two budgets and the lower of the two shares, and then offers this store
// copies of the other's events, in order. Returns those that are refused. A failure changes
// nothing.
pub fn Store.merge<T: Owned + Copy>(edit self, other: Store<T>) -> List<Refused<T>>
    fails DifferentPolicies {
  claim succeeds == (old @starting_policy).is_equivalent(other.starting_policy)

  claim if fails { identical(self, old self) }
  claim if succeeds { @budget == min(old @budget, other.budget) }
  claim if succeeds and (old self).is_valid() { @share <= min(old @share, other.share) }

  if not @starting_policy.is_equivalent(other.starting_policy) { fail DifferentPolicies {} }

  @budget = min(@budget, other.budget)
  @share = fit(edit @held, min(@share, other.share), @budget)

  var refusals = List<Refused<T>>()
  for event in take other.events() {
    invariant @budget == min(old @budget, other.budget)
    invariant if (old self).is_valid() { @is_valid() and @share <= min(old @share, other.share) }

    if take @offer(event) is :refused(refused) { refusals.push(refused) }
  }

  refusals
}

// How a store is written. The current policy wouldn't do in place of the starting one and the
// share, since it has been rounded.
pub data SavedStore<T: Owned> {
  starting_policy: Policy,
  budget: Size,
  share: Share,
  events: List<Event<T>>,
}

pub SavedStore<T: Json + Owned> is Json
pub SavedStore<T: Bytes<For> + Owned> is Bytes

pub Store<T: Owned + Copy> is StandIn {
  fn stand_in(self) -> SavedStore<T> {
    SavedStore {
      starting_policy: @starting_policy,
      budget: @budget,
      share: @share,
      events: @events(),
    }
  }

  rejection = "must have events that fit its budget, pass its current policy and rebuild"

  // Good events are all kept, and leave the share as it was.
  fn from_stand_in(take saved: SavedStore<T>) -> Store<T>? {
    claim if result is some(store) { store.is_valid() }

    SavedStore { starting_policy, budget, share, events } = take saved
    var store = Store<T> { starting_policy, budget, share, held: Holdings.new() }
    for event in take events {
      if store.offer(event) is not :kept or store.share != share { return none }
    }

    store
  }
}

// Lowers the share just far enough that the events fit, and drops those that then fail. Returns the
// new share.
fn fit<T: Owned>(edit held: Holdings<T>, share: Share, budget: Size) -> Share {
  claim if (old held).is_valid() { is_lowered_for(old held, held, share, result, budget) }
  claim held.size <= budget

  var lowered = share
  held.drop_above(lowered)
  while held.size > budget {
    // Each pass takes the next share at which anything goes, so none that fits is skipped.
    invariant if (old held).is_valid() { is_lowered_for(old held, held, share, lowered, budget) }

    highest = held.highest_need() else panic("only events take room")
    proof lower_share((old held).all(), lowered, highest)
    lowered = highest - 1
    held.drop_above(lowered)
  }

  lowered
}

// What `rebuild` would say of the request's held events followed by this one. The held ones agree
// with each other, so this needn't look at them all, as `layout_of` would.
fn conflict_with<T: Owned>(held: Holdings<T>, event: Event<T>) -> ConflictReason? {
  claim if held.is_valid() { (result is not none) == has_clash(held, event) }

  if held.randomness_of(event.request.id) is some(shared) and shared != event.request.randomness {
    return :mixed_randomness
  }

  if held.find(event.request.id, event.id) is not none { return :duplicate_event(event.id) }
  if held.would_close_cycle(event) { :circular_ancestry } else { none }
}
