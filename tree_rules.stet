// The terms and lemmas that the claims in trees.stet use. None of this is built into a program.

part of tracesample

pub spec fn events_of<T: Owned>(nodes: [Node<T>]) -> [Event<T>] { nodes.map(node => node.event) }

pub spec fn in_request<T: Owned>(events: [Event<T>], request_id: Str) -> [Event<T>] {
  events.filter(event => event.request.id == request_id)
}

// The trace has each of these events once, as it is, and no others. They share its request, no two
// share an id, and each is in its place.
pub spec fn is_trace_of<T: Owned>(trace: Trace<T>, events: [Event<T>]) -> Bool {
  events.size > 0
    and is_permutation(events_of(trace.nodes), events)
    and every event in events { event.request == trace.request }
    and events.all_distinct(event => event.id)
    and every at in 0..trace.nodes.size { is_placed(events, trace.nodes, at) }
}

// The node comes after its nearest ancestor among these events, and is one level below it. If it
// has no such ancestor, it's a root.
pub spec fn is_placed<T: Owned>(events: [Event<T>], nodes: [Node<T>], at: Int) -> Bool {
  node = nodes.get(at) else return false
  if not skips_only_missing(events, node.event.ancestors, node.skipped) { return false }
  above = node.event.ancestors.size - node.skipped
  parent = node.parent else return above == 0 and node.depth == 0
  parent < at
    and above > 0
    and nodes[parent].event.id == node.event.ancestors[above - 1]
    and node.depth == nodes[parent].depth + 1
}

// The prover needs this lemma only if a payload holds a float.
proof fn request_is_consistent<T: Owned>(events: [Event<T>], request_id: Str) {
  claim if are_consistent(events) { are_consistent(in_request(events, request_id)) }
}
