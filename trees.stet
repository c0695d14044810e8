// Rebuilding each request's trees from the events that survived.

part of tracesample

// The surviving events of one request, depth first, with siblings in the order they arrived. There
// can be several roots, as when the request's own root was dropped.
pub type Trace<T: Owned> { pub readonly request: Request, pub readonly nodes: List<Node<T>> }

pub data Node<T: Owned> {
  event: Event<T>,

  // The position in `nodes` of the nearest ancestor that survived. A root has none.
  parent: Size?,

  // How many nodes are above this one.
  depth: Size,

  // How many ancestors are missing between this node and its parent, or above a root.
  skipped: Size,
}

// Events that can't all be right. Carrying on would count some twice, or lose them from the tree.
pub data Conflict { request_id: Text, reason: ConflictReason }

pub type ConflictReason = mixed_randomness | duplicate_event(EventId) | circular_ancestry

Conflict is Shown {
  fn text(self) -> Text {
    match @reason {
      :mixed_randomness => "request {@request_id} has more than one random integer"
      :duplicate_event(id) => "request {@request_id} has event {id} more than once"
      :circular_ancestry => "request {@request_id} has an event that is its own ancestor"
    }
  }
}

// Groups events by request, in the order that each request first appears, and puts each event under
// its nearest surviving ancestor.
pub fn rebuild<T: Owned>(take events: List<Event<T>>) -> List<Trace<T>> fails Conflict {
  claim if are_consistent(old events) { succeeds }

  // Each request is judged alone.
  claim if succeeds {
    every event in old events { is_accepted(in_request(old events, event.request.id)) }
  }

  claim if fails conflict {
    is_refused(in_request(old events, conflict.request_id), conflict.reason)
  }

  // Each request has one trace, which is made of just its events.
  claim if succeeds { result.all_distinct(trace => trace.request.id) }
  claim if succeeds {
    every event in old events {
      any trace in result { trace.request.id == event.request.id }
    }
  }

  claim if succeeds {
    every trace in result { is_trace_of(trace, in_request(old events, trace.request.id)) }
  }

  var groups = Map<Text, List<Event<T>>>()
  for arrived, event in take events {
    invariant every done in (old events)[..arrived] { groups.has(done.request.id) }
    invariant every request_id, group in groups {
      group.size > 0 and identical(group, in_request((old events)[..arrived], request_id))
    }

    at = groups.position_or_insert(event.request.id, [])
    groups.value_at(at).push(event)
  }

  var traces = List<Trace<T>>()
  spec request_ids = groups.keys()
  for at, (request_id, group) in take groups.into_list() {
    invariant traces.size == at
    invariant every done, trace in traces { trace.request.id == request_ids[done] }
    invariant every trace in traces { is_trace_of(trace, in_request(old events, trace.request.id)) }
    invariant every trace in traces { is_accepted(in_request(old events, trace.request.id)) }

    proof request_is_consistent(old events, request_id)
    traces.push(trace_of(group) catch reason { fail Conflict { request_id, reason } })
  }

  traces
}

// With `is_one_request` as a `proved require`, each importer would have to prove `rebuild` again.
fn trace_of<T: Owned>(take events: List<Event<T>>) -> Trace<T> fails ConflictReason {
  claim if is_one_request(old events) and are_consistent(old events) { succeeds }
  claim if is_one_request(old events) and succeeds { is_trace_of(result, old events) }
  claim if succeeds { is_accepted(old events) }
  claim if fails reason { is_refused(old events, reason) }

  places = layout_of<T>(events.map(event => event))
  request = copy (events.first() else panic("a group begins with an event")).request
  Trace { request, nodes: nodes_at(places, events) }
}

// Where one request's events go in its trace. This makes all the checks, and only borrows the
// events, so a caller still has them after a refusal.
fn layout_of<T: Owned>(events: [read Event<T>]) -> List<Place> fails ConflictReason {
  claim if is_one_request(events) and are_consistent(events) { succeeds }
  claim if succeeds { is_layout_of(result, events) }
  claim if succeeds { events.all_distinct(event => event.id) }
  claim if succeeds {
    every event in events { event.request.randomness == events[0].request.randomness }
  }

  var positions = Map<EventId, Size>()
  for at, event in events {
    invariant every done in 0..at { positions.get(events[done].id) == done }
    invariant every id, done in positions { done < at and events[done].id == id }

    if event.request.randomness != events[0].request.randomness { fail :mixed_randomness }
    if positions.put(event.id, at) is not none { fail :duplicate_event(event.id) }
  }

  links = events.map(event => link_of(event.ancestors, positions))

  // `depth_first` finds a cycle of parents. The slower search is for any other cycle, which would
  // become one of parents as soon as a later stage dropped the events in between.
  if not agree_with_parents(events, links) and has_cycle(events, positions) {
    fail :circular_ancestry
  }

  depth_first(events, links)
}

// Whether all that each event lists above its parent is listed by that parent too. That's so if the
// events were made by `child`, or name only their parents.
fn agree_with_parents<T: Owned>(events: [read Event<T>], links: [Link]) -> Bool {
  proved require events.size == links.size
  proved require every at, link in links {
    if link.parent is some(parent) {
      parent < events.size and link.skipped < events[at].ancestors.size
    }
  }

  for at, link in links {
    parent = link.parent else continue
    listed = events[at].ancestors
    if not events[parent].ancestors.ends_with(listed[..listed.size - 1 - link.skipped]) {
      return false
    }
  }

  true
}

// Whether an event lists itself as an ancestor, directly or through others that are here.
fn has_cycle<T: Owned>(events: [read Event<T>], positions: Map<EventId, Size>) -> Bool {
  listed = Graph.of(events, (edit edges, event) => {
    for id in event.ancestors {
      if positions.get(id) is some(above) { edges.add(above) }
    }
  })

  _ = listed.reverse_toposort() catch _ { return true }
  false
}

// Where an event belongs. `parent` is a position in the order of arrival.
data Link { parent: Size?, skipped: Size }

fn link_of(ancestors: [EventId], positions: Map<EventId, Size>) -> Link {
  // Only missing ancestors are skipped, and the next one up is the parent.
  claim result.skipped <= ancestors.size
  claim every id in ancestors[ancestors.size - result.skipped..] { not positions.has(id) }
  claim if result.skipped == ancestors.size {
    result.parent is none
  } else {
    result.parent is not none
      and result.parent == positions.get(ancestors[ancestors.size - 1 - result.skipped])
  }

  for at, id in reverse ancestors {
    if positions.get(id) is some(parent) {
      return Link { parent, skipped: ancestors.size - 1 - at }
    }
  }

  Link { parent: none, skipped: ancestors.size }
}

// A node without its event, which is at position `at` in the order of arrival.
data Place { at: Size, parent: Size?, depth: Size, skipped: Size }

// This keeps its own stack, since the events decide how deep a tree is.
fn depth_first<T: Owned>(events: [read Event<T>], links: [Link]) -> List<Place>
    fails ConflictReason {
  proved require events.size == links.size
  proved require every link in links {
    if link.parent is some(parent) { parent < links.size }
  }

  proved require every at, link in links { is_linked(events, events[at], link) }

  claim if parents_list_fewer(events, links) { succeeds }
  claim if succeeds { is_layout_of(result, events) }

  // Both are filled backward, so that the first to arrive is the first off the stack.
  var stack = List<Place>(), children = List.filled(links.size, List<Size>())
  for at, link in reverse links {
    invariant every parent, row in children {
      every child in row { child < links.size and links[child].parent == parent }
    }

    // The stack starts with roots, and every event is either there or among its parent's children.
    invariant every place in stack { is_due(events, [], place) }
    invariant every done in at..links.size {
      if links[done].parent is some(parent) {
        children[parent].has(done)
      } else {
        has_place(stack, done)
      }
    }

    if link.parent is some(parent) {
      children[parent].push(at)
    } else {
      stack.push(Place { at, parent: none, depth: 0, skipped: link.skipped })
    }
  }

  var places = List<Place>()
  for count in 0..events.size {
    invariant places.size == count
    invariant every place in stack { place.at < links.size and place.depth <= places.size }

    // Every place is right, and so will the next ones be.
    invariant every place in stack { is_due(events, places, place) }
    invariant every done, place in places { is_due(events, places[..done], place) }

    // No event has been forgotten: if it isn't on the stack, its parent has yet to put it there.
    invariant every at, link in links {
      has_place(places, at)
        or has_place(stack, at)
        or (link.parent is some(above) and not has_place(places, above))
    }

    // Only a cycle can keep an event from being reached from a root.
    next = stack.pop() else {
      proof all_are_placed(events, links, places)
      fail :circular_ancestry
    }

    spec others = stack
    for pushed, child in children[next.at] {
      invariant every place in others { has_place(stack, place.at) }
      invariant every done in children[next.at][..pushed] { has_place(stack, done) }
      invariant every place in stack { is_due(events, places + [next], place) }
      invariant every place in stack { place.at < links.size and place.depth <= places.size + 1 }

      skipped = links[child].skipped
      stack.push(Place { at: child, parent: places.size, depth: next.depth + 1, skipped })
    }

    places.push(next)
  }

  places
}

fn nodes_at<T: Owned>(places: [Place], take events: List<Event<T>>) -> List<Node<T>> {
  proved require is_layout_of(places, events)

  claim is_permutation(events_of(result), old events)
  claim every at in 0..result.size { is_placed(old events, result, at) }

  spec given = events
  var waiting = List<Event<T>?>(), nodes = List<Node<T>>()
  for at, event in take events {
    invariant waiting.size == at
      and every done in 0..at { identical(waiting[done], some(given[done])) }

    waiting.push(event)
  }

  for filled, Place { at, parent, depth, skipped } in places {
    // Each event is either waiting or in a node, and never both.
    invariant waiting.size == given.size and nodes.size == filled
    invariant every i, slot in waiting {
      if slot is some(event) { identical(event, given[i]) }
    }

    invariant nodes.size + waiting.count(event => event is not none) == given.size
    invariant every one in given {
      events_of(nodes).count_of(one) + waiting.count_of(some(one)) == given.count_of(one)
    }

    invariant every node in nodes { given.count_of(node.event) > 0 }
    invariant every done, node in nodes {
      node.event.id == given[places[done].at].id and node.depth == places[done].depth
    }

    invariant every done in 0..nodes.size { is_placed(given, nodes, done) }

    event = waiting[at].take() else panic("an event has one parent, so it's visited once")
    nodes.push(Node { event, parent, depth, skipped })
  }

  // Nothing is waiting, so the nodes have it all.
  prove every one in given { waiting.count_of(some(one)) == 0 }

  // And they have nothing else.
  prove every one in events_of(nodes) { given.count_of(one) > 0 }
  nodes
}
