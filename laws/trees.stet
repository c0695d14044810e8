// The laws of trees. `rebuild` claims to accept any consistent events, and the laws about those
// show that real events are consistent, whatever stages and budgets they've been through.

part of proved

// Adding a root with an unused id keeps events consistent.
pub proof fn roots_are_consistent(
  events: List<Event<Int>>,
  request: Request,
  id: EventId,
  kind: Text,
  payload: Int,
  size: Size,
) {
  require are_consistent(events)
  require every event in events {
    event.request.id != request.id
      or (event.request == request and event.id != id and not event.ancestors.has(id))
  }

  claim are_consistent(events + [Event.new(request, id, kind, payload, size)])
}

// Adding a child with an unused id keeps events consistent.
pub proof fn children_are_consistent(
  events: List<Event<Int>>,
  parent: Event<Int>,
  id: EventId,
  kind: Text,
  payload: Int,
  size: Size,
) {
  require are_consistent(events), events.has(parent)
  require every event in events {
    event.request.id != parent.request.id or (event.id != id and not event.ancestors.has(id))
  }

  claim are_consistent(events + [parent.child(id, kind, payload, size)])
}

pub proof fn stages_keep_events_consistent(events: List<Event<Int>>, policy: Policy) {
  require are_consistent(events)

  claim are_consistent(thin(events, policy))
}

pub proof fn budgets_keep_events_consistent(events: List<Event<Int>>, budget: Size) {
  require are_consistent(events)

  claim are_consistent(thin_to_budget(events, budget).events)

  stages_keep_events_consistent(events, Policy { others: thin_to_budget(events, budget).threshold })
}

pub proof fn shares_keep_events_consistent(
  events: List<Event<Int>>,
  policy: Policy,
  budget: Size,
  spared: [Text],
) {
  require are_consistent(events)

  claim are_consistent(thin_in_proportion(events, policy, budget, spared).events)

  stages_keep_events_consistent(events, thin_in_proportion(events, policy, budget, spared).policy)
}

// Filling in ancestry never changes what an event stands for.
pub proof fn filling_in_keeps_thresholds(events: List<Event<Int>>) {
  claim if with_full_ancestry(events) returns completed {
    every event in completed {
      any given in events {
        given.request == event.request
          and given.id == event.id
          and given.threshold == event.threshold
      }
    }
  }
}
