// The terms that the claims in trees.stet use. None of this is built into a program.

part of tracesample

pub spec fn events_of<T: Owned>(nodes: [Node<T>]) -> [Event<T>] { nodes.map(node => node.event) }

pub spec fn in_request<T: Owned>(events: [Event<T>], request_id: Str) -> [Event<T>] {
  events.filter(event => event.request.id == request_id)
}

// The trace has each of these events once, as it is, and no others. They share its request, no two
// share an id, and each is in its place.
pub spec fn is_trace_of<T: Owned>(trace: Trace<T>, events: [Event<T>]) -> Bool {
  events.size > 0
    and is_permutation(events_of(trace.nodes), events)
    and every event in events { event.request == trace.request }
    and events.all_distinct(event => event.id)
    and every at in 0..trace.nodes.size { is_placed(events, trace.nodes, at) }
}

// The node comes after its nearest ancestor among these events, and is one level below it. If it
// has no such ancestor, it's a root.
pub spec fn is_placed<T: Owned>(events: [Event<T>], nodes: [Node<T>], at: Int) -> Bool {
  node = nodes.get(at) else return false
  if not skips_only_missing(events, node.event.ancestors, node.skipped) { return false }
  above = node.event.ancestors.size - node.skipped
  parent = node.parent else return above == 0 and node.depth == 0
  parent < at
    and above > 0
    and nodes[parent].event.id == node.event.ancestors[above - 1]
    and node.depth == nodes[parent].depth + 1
}

// None of these events is among the last `count` ancestors.
pub spec fn skips_only_missing<T: Owned>(
  events: [Event<T>],
  ancestors: [EventId],
  count: Int,
) -> Bool {
  0 <= count <= ancestors.size and every at in ancestors.size - count..ancestors.size {
    every other in events { other.id != ancestors[at] }
  }
}

// The link leads to the event's nearest ancestor among these, if it has one.
spec fn is_linked<T: Owned>(events: [Event<T>], event: Event<T>, link: Link) -> Bool {
  if not skips_only_missing(events, event.ancestors, link.skipped) { return false }
  above = event.ancestors.size - link.skipped
  parent = link.parent else return above == 0
  parent < events.size and above > 0 and events[parent].id == event.ancestors[above - 1]
}

// The visit will put its event below the node that was made for its parent.
spec fn is_due<T: Owned>(
  events: [Event<T>],
  links: [Link],
  nodes: [Node<T>],
  visit: Visit,
) -> Bool {
  link = links.get(visit.at) else return false
  placed = visit.parent else return link.parent is none and visit.depth == 0
  link.parent is some(parent)
    and parent < events.size
    and placed < nodes.size
    and nodes[placed].event.id == events[parent].id
    and visit.depth == nodes[placed].depth + 1
}
