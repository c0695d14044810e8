// Rebuilding each request's trees from the events that survived. The checks, and the search for
// each event's place, are in layouts.stet.

part of tracesample

// The surviving events of one request, depth first, with siblings in the order they arrived. There
// can be several roots, as when the request's own root was dropped.
pub type Trace<T: Owned> { pub readonly request: Request, pub readonly nodes: List<Node<T>> }

pub data Node<T: Owned> {
  event: Event<T>,

  // The position in `nodes` of the nearest ancestor that survived. A root has none.
  parent: Size?,

  // How many nodes are above this one.
  depth: Size,

  // How many ancestors are missing between this node and its parent, or above a root.
  skipped: Size,
}

// Groups events by request, in the order that each request first appears, and puts each event under
// its nearest surviving ancestor.
pub fn rebuild<T: Owned>(take events: List<Event<T>>) -> List<Trace<T>> fails Conflict {
  claim if are_consistent(old events) { succeeds }

  // Each request is judged alone.
  claim if succeeds {
    every event in old events { is_accepted(in_request(old events, event.request.id)) }
  }

  claim if fails conflict {
    is_refused(in_request(old events, conflict.request_id), conflict.reason)
  }

  // Each request has one trace, which is made of just its events.
  claim if succeeds { result.all_distinct(trace => trace.request.id) }
  claim if succeeds {
    every event in old events {
      any trace in result { trace.request.id == event.request.id }
    }
  }

  claim if succeeds {
    every trace in result { is_trace_of(trace, in_request(old events, trace.request.id)) }
  }

  var groups = Map<Text, List<Event<T>>>()
  for arrived, event in take events {
    invariant every done in (old events)[..arrived] { groups.has(done.request.id) }
    invariant every request_id, group in groups {
      group.size > 0 and identical(group, in_request((old events)[..arrived], request_id))
    }

    at = groups.position_or_insert(event.request.id, [])
    groups.value_at(at).push(event)
  }

  var traces = List<Trace<T>>()
  spec request_ids = groups.keys()
  for at, (request_id, group) in take groups.into_list() {
    invariant traces.size == at
    invariant every done, trace in traces { trace.request.id == request_ids[done] }
    invariant every trace in traces { is_trace_of(trace, in_request(old events, trace.request.id)) }
    invariant every trace in traces { is_accepted(in_request(old events, trace.request.id)) }

    proof request_is_consistent(old events, request_id)
    traces.push(trace_of(group) catch reason { fail Conflict { request_id, reason } })
  }

  traces
}

// With `is_one_request` as a `proved require`, each importer would have to prove `rebuild` again.
fn trace_of<T: Owned>(take events: List<Event<T>>) -> Trace<T> fails ConflictReason {
  claim if is_one_request(old events) and are_consistent(old events) { succeeds }
  claim if is_one_request(old events) and succeeds { is_trace_of(result, old events) }
  claim if succeeds { is_accepted(old events) }
  claim if fails reason { is_refused(old events, reason) }

  places = layout_of<T>(events.map(event => event))
  request = copy (events.first() else panic("a group begins with an event")).request
  Trace { request, nodes: nodes_at(places, events) }
}

fn nodes_at<T: Owned>(places: [Place], take events: List<Event<T>>) -> List<Node<T>> {
  proved require is_layout_of(places, events)

  claim is_permutation(events_of(result), old events)
  claim every at in 0..result.size { is_placed(old events, result, at) }

  spec given = events
  var waiting = List<Event<T>?>(), nodes = List<Node<T>>()
  for at, event in take events {
    invariant waiting.size == at
      and every done in 0..at { identical(waiting[done], some(given[done])) }

    waiting.push(event)
  }

  for filled, Place { at, parent, depth, skipped } in places {
    // Each event is either waiting or in a node, and never both.
    invariant waiting.size == given.size and nodes.size == filled
    invariant every i, slot in waiting {
      if slot is some(event) { identical(event, given[i]) }
    }

    invariant nodes.size + waiting.count(event => event is not none) == given.size
    invariant every one in given {
      events_of(nodes).count_of(one) + waiting.count_of(some(one)) == given.count_of(one)
    }

    invariant every node in nodes { given.count_of(node.event) > 0 }
    invariant every done, node in nodes {
      node.event.id == given[places[done].at].id and node.depth == places[done].depth
    }

    invariant every done in 0..nodes.size { is_placed(given, nodes, done) }

    event = waiting[at].take() else panic("an event has one parent, so it's visited once")
    nodes.push(Node { event, parent, depth, skipped })
  }

  // Nothing is waiting, so the nodes have it all.
  prove every one in given { waiting.count_of(some(one)) == 0 }

  // And they have nothing else.
  prove every one in events_of(nodes) { given.count_of(one) > 0 }
  nodes
}
