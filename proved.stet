// SPEC.md's guarantees, stated as laws about the package's real functions. Users can't import this.

import ./tracesample {
  Event, Policy, Randomness, EventId, Request, are_consistent, survivors, thin, thin_to_budget,
  with_full_ancestry, thin_in_proportion, screen, rebuild, SetAside, without_repeats, in_request,
  outside, ids_of, Store, Refused, Estimate, one_more_counted, same_as_the_batch, size_at_share,
  not_of_kinds, cutoff_at_share, staying_before, estimate_requests_with,
}

// Within one request, keeping an event at a low rate means keeping all those at higher rates.
pub proof fn rare_events_bring_common_ones(
  events: List<Event<Int>>,
  policy: Policy,
  rare: Event<Int>,
  common: Event<Int>,
) {
  require thin(events, policy).has(rare), events.has(common)
  require common.request == rare.request
  require policy.threshold(common.kind).cutoff <= rare.threshold.cutoff

  claim thin(events, policy).has(common.after(policy.threshold(common.kind)))
}

// Thinning twice equals thinning once, with each kind at the stricter of its two thresholds.
pub proof fn twice_is_once(events: List<Event<Int>>, first: Policy, second: Policy) {
  claim thin(thin(events, first), second) == thin(events, first.then(second))

  survivors_compose(events, first, second, first.then(second))
}

proof fn survivors_compose(events: [Event<Int>], first: Policy, second: Policy, both: Policy) {
  require every kind: Text {
    both.threshold(kind) == first.threshold(kind).stricter(second.threshold(kind))
  }

  claim survivors(survivors(events, first), second) == survivors(events, both)

  if events.last() is some(last) {
    earlier = events[..events.size - 1]
    survivors_compose(earlier, first, second, both)
    prove events == earlier + [last]
    survivors_join(earlier, [last], first)
    survivors_join(earlier, [last], both)
    survivors_join(survivors(earlier, first), survivors([last], first), second)
    prove survivors(survivors([last], first), second) == survivors([last], both)
  }
}

// A survivor's threshold is exactly as strict as all that it went through: the random integers that
// pass it are the ones that would have got the event this far. So its weight is neither too high
// nor too low.
pub proof fn threshold_matches_the_chance_of_survival(event: Event<Int>, policy: Policy) {
  claim every kept in thin([event], policy) {
    every randomness: Randomness {
      kept.threshold.keeps(randomness)
        == (event.threshold.keeps(randomness) and policy.threshold(event.kind).keeps(randomness))
    }
  }
}

// How events are split into batches doesn't change what's kept.
pub proof fn batches_are_independent(a: List<Event<Int>>, b: List<Event<Int>>, policy: Policy) {
  require a.size + b.size <= Size.max_items()

  claim thin(a, policy) + thin(b, policy) == thin(a + b, policy)
}

proof fn survivors_join(a: [Event<Int>], b: [Event<Int>], policy: Policy) {
  claim survivors(a + b, policy) == survivors(a, policy) + survivors(b, policy)
}

// A budget never keeps one event of a request and drops another.
pub proof fn budgets_keep_requests_whole(
  events: List<Event<Int>>,
  budget: Size,
  kept: Event<Int>,
  other: Event<Int>,
) {
  require thin_to_budget(events, budget).events.has(kept), events.has(other)
  require other.request == kept.request

  spec fitted = thin_to_budget(events, budget)
  claim fitted.events.has(other.after(fitted.threshold))
}

// However many spared events there are, the other kinds do at least as well as they would by
// themselves with a tenth of the budget.
pub proof fn sparing_starves_no_kind(
  events: List<Event<Int>>,
  policy: Policy,
  budget: Size,
  spared: [Text],
  kind: Text,
  share: Size,
) {
  require not spared.has(kind)
  require size_at_share(not_of_kinds(events, spared), policy, share) <= budget / 10

  claim thin_in_proportion(events, policy, budget, spared).policy.threshold(kind).cutoff
    <= cutoff_at_share(policy.threshold(kind), share)
}

// Filling in ancestry never changes what an event stands for.
pub proof fn filling_in_keeps_thresholds(events: List<Event<Int>>) {
  claim if with_full_ancestry(events) returns completed {
    every event in completed {
      any given in events {
        given.request == event.request
          and given.id == event.id
          and given.threshold == event.threshold
      }
    }
  }
}

// `rebuild` accepts any consistent events. These five laws show that real ones are: adding a root
// or a child with an unused id keeps them so, and so does any stage or budget.
pub proof fn roots_are_consistent(
  events: List<Event<Int>>,
  request: Request,
  id: EventId,
  kind: Text,
  payload: Int,
  size: Size,
) {
  require are_consistent(events)
  require every event in events {
    event.request.id != request.id
      or (event.request == request and event.id != id and not event.ancestors.has(id))
  }

  claim are_consistent(events + [Event.new(request, id, kind, payload, size)])
}

pub proof fn children_are_consistent(
  events: List<Event<Int>>,
  parent: Event<Int>,
  id: EventId,
  kind: Text,
  payload: Int,
  size: Size,
) {
  require are_consistent(events), events.has(parent)
  require every event in events {
    event.request.id != parent.request.id or (event.id != id and not event.ancestors.has(id))
  }

  claim are_consistent(events + [parent.child(id, kind, payload, size)])
}

pub proof fn stages_keep_events_consistent(events: List<Event<Int>>, policy: Policy) {
  require are_consistent(events)

  claim are_consistent(thin(events, policy))
}

pub proof fn budgets_keep_events_consistent(events: List<Event<Int>>, budget: Size) {
  require are_consistent(events)

  claim are_consistent(thin_to_budget(events, budget).events)

  stages_keep_events_consistent(events, Policy { others: thin_to_budget(events, budget).threshold })
}

pub proof fn shares_keep_events_consistent(
  events: List<Event<Int>>,
  policy: Policy,
  budget: Size,
  spared: [Text],
) {
  require are_consistent(events)

  claim are_consistent(thin_in_proportion(events, policy, budget, spared).events)

  stages_keep_events_consistent(events, thin_in_proportion(events, policy, budget, spared).policy)
}

// Screening counts each event once: as good, as a repeat, or set aside. This law and the next three
// make their calls as a program would, since a lemma would have to show that those never panic.
pub fn screening_counts_every_event(events: List<Event<Int>>) -> ProofOnly<Bool> {
  claim result

  screened = screen(events)
  proof sizes_add_up(events, screened.set_aside)
  spec aside = screened.set_aside.sum(request => request.events.size)
  proof_only(screened.events.size + screened.repeats + aside == events.size)
}

proof fn sizes_add_up(events: [Event<Int>], set_aside: [SetAside<Int>]) {
  require ids_of(set_aside).all_distinct(id => id)
  require every request in set_aside {
    request.events == in_request(events, request.conflict.request_id)
  }

  claim outside(events, ids_of(set_aside)).size + set_aside.sum(request => request.events.size)
    == events.size

  if set_aside.last() is some(last) {
    earlier = set_aside[..set_aside.size - 1]
    sizes_add_up(events, earlier)
    one_more_outside(events, ids_of(earlier), last.conflict.request_id)
  }
}

proof fn one_more_outside(events: [Event<Int>], ids: [Text], id: Text) {
  require not ids.has(id)

  claim outside(events, ids + [id]).size + in_request(events, id).size == outside(events, ids).size
}

// `rebuild` accepts the good events of any batch.
pub fn good_events_rebuild(events: List<Event<Int>>) -> Bool {
  claim result

  screened = screen(events)
  spec ids = ids_of(screened.set_aside)
  _ = rebuild(screened.events) catch conflict {
    proof request_is_whole(without_repeats(events), ids, conflict.request_id)
    return false
  }

  true
}

proof fn request_is_whole(events: [Event<Int>], ids: [Text], id: Text) {
  claim in_request(outside(events, ids), id)
    == if ids.has(id) { [] } else { in_request(events, id) }
}

// Screening takes nothing from a batch that `rebuild` accepts.
pub fn batches_that_rebuild_are_unchanged(events: List<Event<Int>>) -> Bool {
  claim result

  _ = rebuild(events) catch _ { return true }
  proof distinct_events_stay(events, events.size)

  screened = screen(events)
  screened.events == events and screened.repeats == 0 and screened.set_aside.is_empty()
}

proof fn distinct_events_stay(events: [Event<Int>], end: Int) {
  require events.all_distinct(event => (event.request.id, event.id)), 0 <= end <= events.size

  decreases end

  claim staying_before(events, end) == events[..end]

  if end > 0 { distinct_events_stay(events, end - 1) }
}

// A request is set aside with the conflict that `rebuild` gives for it alone, without its repeats.
pub fn conflicts_are_those_of_rebuild(
  events: List<Event<Int>>,
  at: Size,
  alone: List<Event<Int>>,
) -> ProofOnly<Bool> {
  claim result

  screened = screen(events)
  request = screened.set_aside.get(at) else return proof_only(true)
  spec is_alone = alone == in_request(without_repeats(events), request.conflict.request_id)
  _ = rebuild(alone) catch conflict {
    return proof_only(not is_alone or conflict == request.conflict)
  }

  proof_only(not is_alone)
}

// After any offers, a store has what the budget in proportion gives for the events that weren't
// repeats or refused.
pub fn stores_agree_with_the_batch(policy: Policy, budget: Size, events: List<Event<Int>>) -> Bool {
  claim result

  var store = Store<Int>.new(policy, budget), counted = List<Event<Int>>()
  for event in events {
    // The store needn't remember what has gone, since that would fail at any lower share too.
    invariant store.stands_for(counted)

    spec before = store
    if store.offer(event) is :kept | :dropped {
      proof one_more_counted(before, counted, event, store)
      counted.push(event)
    }
  }

  spec all_counted = counted
  lowered = thin_in_proportion(counted, policy, budget)
  current = store.policy()
  proof same_as_the_batch(store, all_counted, current, lowered.policy)
  store.events() == lowered.events and current == lowered.policy
}

// A generic function is proved only for the types that it's called with, so these two make calls.
pub fn merged(edit store: Store<Int>, other: Store<Int>) -> List<Refused<Int>> {
  store.merge(other)
}

pub fn read_back(store: Store<Int>) -> Store<Int>? { Store<Int>.from_stand_in(store.stand_in()) }

// A program proves some of the package's claims again for its own payloads, and can't be released
// if one fails. A float can be NaN, which isn't `==` to itself, so these calls have every claim
// proved for such a payload too.
pub data Timed { name: Text, ms: F64 }

pub fn with_floats(
  edit store: Store<Timed>,
  first: Event<Timed>,
  policy: Policy,
  budget: Size,
  spared: [Text],
) -> Estimate {
  var other = Store<Timed>.new(policy, budget)
  _ = other.offer(first.child(2, "query", first.payload))
  _ = store.merge(Store<Timed>.from_stand_in(other.stand_in()) else other)

  events = with_full_ancestry(screen(store.events()).events)
  lowered = thin_in_proportion(events, policy, budget, spared)
  estimate_requests_with(rebuild(thin_to_budget(lowered.events, budget).events), spared)
}
