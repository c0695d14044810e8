// The terms and lemmas that the claims in trees.stet use. None of this is built into a program.

part of tracesample

pub spec fn events_of<T: Owned>(nodes: [Node<T>]) -> [Event<T>] { nodes.map(node => node.event) }

pub spec fn all_events<T: Owned>(traces: [Trace<T>]) -> [Event<T>] {
  traces.flat_map(trace => events_of(trace.nodes))
}

pub spec fn without_ancestors<T: Owned>(events: [Event<T>]) -> [Event<T>] {
  events.map(event => event.without_ancestors())
}

// It's the same event, and still lists every ancestor that it was given.
pub spec fn keeps_ancestors<T: Owned>(event: Event<T>, given: Event<T>) -> Bool {
  event.request == given.request
    and event.id == given.id
    and every id in given.ancestors { event.ancestors.has(id) }
}

spec fn all_keep_ancestors<T: Owned>(events: [Event<T>], given: [Event<T>]) -> Bool {
  events.size == given.size and every at, event in events { keeps_ancestors(event, given[at]) }
}

pub spec fn in_request<T: Owned>(events: [Event<T>], request_id: Str) -> [Event<T>] {
  events.filter(event => event.request.id == request_id)
}

// The trace has each of these events once, as it is, and no others. They share its request, no two
// share an id, and each is in its place.
pub spec fn is_trace_of<T: Owned>(trace: Trace<T>, events: [Event<T>]) -> Bool {
  events.size > 0
    and is_permutation(events_of(trace.nodes), events)
    and every event in events { event.request == trace.request }
    and events.all_distinct(event => event.id)
    and every at in 0..trace.nodes.size { is_placed(events, trace.nodes, at) }
}

// The node comes after its nearest ancestor among these events, and is one level below it. If it
// has no such ancestor, it's a root.
pub spec fn is_placed<T: Owned>(events: [Event<T>], nodes: [Node<T>], at: Int) -> Bool {
  node = nodes.get(at) else return false
  if not skips_only_missing(events, node.event.ancestors, node.skipped) { return false }
  above = node.event.ancestors.size - node.skipped
  parent = node.parent else return above == 0 and node.depth == 0
  parent < at
    and above > 0
    and nodes[parent].event.id == node.event.ancestors[above - 1]
    and node.depth == nodes[parent].depth + 1
}

// None of these events is among the last `count` ancestors.
pub spec fn skips_only_missing<T: Owned>(
  events: [Event<T>],
  ancestors: [EventId],
  count: Int,
) -> Bool {
  0 <= count <= ancestors.size and every at in ancestors.size - count..ancestors.size {
    every other in events { other.id != ancestors[at] }
  }
}

// Within each request, these could be any of the events that `child` made from its roots.
pub spec fn are_consistent<T: Owned>(events: [Event<T>]) -> Bool {
  events.all_distinct(event => (event.request.id, event.id)) and every event in events {
    every other in events {
      other.request.id != event.request.id or agrees_with(event, other)
    }
  }
}

// They share a random integer, and if `other` is listed as an ancestor, the ids before it are just
// its own ancestors.
pub spec fn agrees_with<T: Owned>(event: Event<T>, other: Event<T>) -> Bool {
  event.request.randomness == other.request.randomness and every at, id in event.ancestors {
    id != other.id or other.ancestors == event.ancestors[..at]
  }
}

spec fn parents_list_fewer<T: Owned>(events: [Event<T>], links: [Link]) -> Bool {
  events.size == links.size and every at, link in links {
    if link.parent is some(parent) {
      parent < events.size and events[parent].ancestors.size < events[at].ancestors.size
    }
  }
}

spec fn is_stacked(stack: [Visit], at: Int) -> Bool {
  any visit in stack { visit.at == at }
}

// An event can't be waiting on a parent that's waiting on a parent, and so on without end.
proof fn none_waits_forever<T: Owned>(
  events: [Event<T>],
  links: [Link],
  waiting: [Event<T>?],
  at: Int,
) {
  require parents_list_fewer(events, links), waiting.size == links.size, 0 <= at < links.size
  require every i, slot in waiting {
    slot is none or (links[i].parent is some(parent) and waiting[parent] is not none)
  }

  decreases events[at].ancestors.size

  claim waiting[at] is none

  if links[at].parent is some(parent) { none_waits_forever(events, links, waiting, parent) }
}

// The link leads to the event's nearest ancestor among these, if it has one.
spec fn is_linked<T: Owned>(events: [Event<T>], event: Event<T>, link: Link) -> Bool {
  if not skips_only_missing(events, event.ancestors, link.skipped) { return false }
  above = event.ancestors.size - link.skipped
  parent = link.parent else return above == 0
  parent < events.size and above > 0 and events[parent].id == event.ancestors[above - 1]
}

// The visit will put its event below the node that was made for its parent.
spec fn is_due<T: Owned>(
  events: [Event<T>],
  links: [Link],
  nodes: [Node<T>],
  visit: Visit,
) -> Bool {
  link = links.get(visit.at) else return false
  placed = visit.parent else return link.parent is none and visit.depth == 0
  link.parent is some(parent)
    and parent < events.size
    and placed < nodes.size
    and nodes[placed].event.id == events[parent].id
    and visit.depth == nodes[placed].depth + 1
}

proof fn traces_hold_every_event<T: Owned>(traces: [Trace<T>], events: [Event<T>]) {
  require traces.all_distinct(trace => trace.request.id)
  require every event in events {
    any trace in traces { trace.request.id == event.request.id }
  }

  require every trace in traces { is_trace_of(trace, in_request(events, trace.request.id)) }

  claim is_permutation(all_events(traces), events)

  prove every event in all_events(traces) + events {
    all_events(traces).count_of(event) == events.count_of(event)
  } by {
    counted_in_its_own_trace(traces, events, event)
  }
}

// Only its own request's trace has an event, and has it as often as it was given.
proof fn counted_in_its_own_trace<T: Owned>(
  traces: [Trace<T>],
  events: [Event<T>],
  event: Event<T>,
) {
  require traces.all_distinct(trace => trace.request.id)
  require every trace in traces {
    is_permutation(events_of(trace.nodes), in_request(events, trace.request.id))
  }

  spec has_trace = any trace in traces { trace.request.id == event.request.id }
  claim all_events(traces).count_of(event) == if has_trace { events.count_of(event) } else { 0 }

  if traces.last() is some(last) {
    earlier = traces[..traces.size - 1]
    counted_in_its_own_trace(earlier, events, event)
  }
}
