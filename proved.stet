// SPEC.md's guarantees, stated as laws about the package's real functions. Users can't import this.

import ./tracesample {
  Event, Policy, Randomness, EventId, Request, are_consistent, survivors, thin, thin_to_budget,
  with_full_ancestry,
}

// Within one request, keeping an event at a low rate means keeping all those at higher rates.
pub proof fn rare_events_bring_common_ones(
  events: List<Event<Int>>,
  policy: Policy,
  rare: Event<Int>,
  common: Event<Int>,
) {
  require thin(events, policy).has(rare), events.has(common)
  require common.request == rare.request
  require policy.threshold(common.kind).cutoff <= rare.threshold.cutoff

  claim thin(events, policy).has(common.after(policy.threshold(common.kind)))
}

// Thinning twice equals thinning once, with each kind at the stricter of its two thresholds.
pub proof fn twice_is_once(events: List<Event<Int>>, first: Policy, second: Policy) {
  claim thin(thin(events, first), second) == thin(events, first.then(second))

  survivors_compose(events, first, second, first.then(second))
}

proof fn survivors_compose(events: [Event<Int>], first: Policy, second: Policy, both: Policy) {
  require every kind: Text {
    both.threshold(kind) == first.threshold(kind).stricter(second.threshold(kind))
  }

  claim survivors(survivors(events, first), second) == survivors(events, both)

  if events.last() is some(last) {
    earlier = events[..events.size - 1]
    survivors_compose(earlier, first, second, both)
    prove events == earlier + [last]
    survivors_join(earlier, [last], first)
    survivors_join(earlier, [last], both)
    survivors_join(survivors(earlier, first), survivors([last], first), second)
    prove survivors(survivors([last], first), second) == survivors([last], both)
  }
}

// A survivor's threshold is exactly as strict as all that it went through: the random integers that
// pass it are the ones that would have got the event this far. So its weight is neither too high
// nor too low.
pub proof fn threshold_matches_the_chance_of_survival(event: Event<Int>, policy: Policy) {
  claim every kept in thin([event], policy) {
    every randomness: Randomness {
      kept.threshold.keeps(randomness)
        == (event.threshold.keeps(randomness) and policy.threshold(event.kind).keeps(randomness))
    }
  }
}

// How events are split into batches doesn't change what's kept.
pub proof fn batches_are_independent(a: List<Event<Int>>, b: List<Event<Int>>, policy: Policy) {
  require a.size + b.size <= Size.max_items()

  claim thin(a, policy) + thin(b, policy) == thin(a + b, policy)
}

proof fn survivors_join(a: [Event<Int>], b: [Event<Int>], policy: Policy) {
  claim survivors(a + b, policy) == survivors(a, policy) + survivors(b, policy)
}

// A budget never keeps one event of a request and drops another.
pub proof fn budgets_keep_requests_whole(
  events: List<Event<Int>>,
  budget: Size,
  kept: Event<Int>,
  other: Event<Int>,
) {
  require thin_to_budget(events, budget).events.has(kept), events.has(other)
  require other.request == kept.request

  spec fitted = thin_to_budget(events, budget)
  claim fitted.events.has(other.after(fitted.threshold))
}

// Filling in ancestry never changes what an event stands for.
pub proof fn filling_in_keeps_thresholds(events: List<Event<Int>>) {
  claim if with_full_ancestry(events) returns completed {
    every event in completed {
      any given in events {
        given.request == event.request
          and given.id == event.id
          and given.threshold == event.threshold
      }
    }
  }
}

// `rebuild` accepts any consistent events. These four laws show that real ones are: adding a root
// or a child with an unused id keeps them so, and so does any stage or budget.
pub proof fn roots_are_consistent(
  events: List<Event<Int>>,
  request: Request,
  id: EventId,
  kind: Text,
  payload: Int,
  size: Size,
) {
  require are_consistent(events)
  require every event in events {
    event.request.id != request.id
      or (event.request == request and event.id != id and not event.ancestors.has(id))
  }

  claim are_consistent(events + [Event.new(request, id, kind, payload, size)])
}

pub proof fn children_are_consistent(
  events: List<Event<Int>>,
  parent: Event<Int>,
  id: EventId,
  kind: Text,
  payload: Int,
  size: Size,
) {
  require are_consistent(events), events.has(parent)
  require every event in events {
    event.request.id != parent.request.id or (event.id != id and not event.ancestors.has(id))
  }

  claim are_consistent(events + [parent.child(id, kind, payload, size)])
}

pub proof fn stages_keep_events_consistent(events: List<Event<Int>>, policy: Policy) {
  require are_consistent(events)

  claim are_consistent(thin(events, policy))
}

pub proof fn budgets_keep_events_consistent(events: List<Event<Int>>, budget: Size) {
  require are_consistent(events)

  claim are_consistent(thin_to_budget(events, budget).events)

  stages_keep_events_consistent(events, Policy { others: thin_to_budget(events, budget).threshold })
}
