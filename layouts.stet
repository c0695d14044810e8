// The checks that `rebuild` and `screen` share. They look for a conflict in one request by laying
// out its trees, so a request that passes also has a place for each event.

part of tracesample

// Events that can't all be right. Carrying on would count some twice, or lose them from the tree.
pub data Conflict { request_id: Text, reason: ConflictReason }

pub type ConflictReason = mixed_randomness | duplicate_event(EventId) | circular_ancestry

Conflict is Shown {
  fn text(self) -> Text {
    match @reason {
      :mixed_randomness => "request {@request_id} has more than one random integer"
      :duplicate_event(id) => "request {@request_id} has event {id} more than once"
      :circular_ancestry => "request {@request_id} has an event that is its own ancestor"
    }
  }
}

// Where one request's events go in its trace. This makes all the checks, and only borrows the
// events, so a caller still has them after a refusal.
fn layout_of<T: Owned>(events: [read Event<T>]) -> List<Place> fails ConflictReason {
  claim if is_one_request(events) and are_consistent(events) { succeeds }
  claim if succeeds { is_layout_of(result, events) }
  claim if succeeds { events.all_distinct(event => event.id) }
  claim if succeeds {
    every event in events { event.request.randomness == events[0].request.randomness }
  }

  var positions = Map<EventId, Size>()
  for at, event in events {
    invariant every done in 0..at { positions.get(events[done].id) == done }
    invariant every id, done in positions { done < at and events[done].id == id }

    if event.request.randomness != events[0].request.randomness { fail :mixed_randomness }
    if positions.put(event.id, at) is not none { fail :duplicate_event(event.id) }
  }

  links = events.map(event => link_of(event.ancestors, positions))

  // `depth_first` finds a cycle of parents. The slower search is for any other cycle, which would
  // become one of parents as soon as a later stage dropped the events in between.
  if not agree_with_parents(events, links) and has_cycle(events, positions) {
    fail :circular_ancestry
  }

  depth_first(events, links)
}

// Whether all that each event lists above its parent is listed by that parent too. That's so if the
// events were made by `child`, or name only their parents.
fn agree_with_parents<T: Owned>(events: [read Event<T>], links: [Link]) -> Bool {
  proved require events.size == links.size
  proved require every at, link in links {
    if link.parent is some(parent) {
      parent < events.size and link.skipped < events[at].ancestors.size
    }
  }

  for at, link in links {
    parent = link.parent else continue
    listed = events[at].ancestors
    if not events[parent].ancestors.ends_with(listed[..listed.size - 1 - link.skipped]) {
      return false
    }
  }

  true
}

// Whether an event lists itself as an ancestor, directly or through others that are here.
fn has_cycle<T: Owned>(events: [read Event<T>], positions: Map<EventId, Size>) -> Bool {
  listed = Graph.of(events, (edit edges, event) => {
    for id in event.ancestors {
      if positions.get(id) is some(above) { edges.add(above) }
    }
  })

  _ = listed.reverse_toposort() catch _ { return true }
  false
}

// Where an event belongs. `parent` is a position in the order of arrival.
data Link { parent: Size?, skipped: Size }

fn link_of(ancestors: [EventId], positions: Map<EventId, Size>) -> Link {
  // Only missing ancestors are skipped, and the next one up is the parent.
  claim result.skipped <= ancestors.size
  claim every id in ancestors[ancestors.size - result.skipped..] { not positions.has(id) }
  claim if result.skipped == ancestors.size {
    result.parent is none
  } else {
    result.parent is not none
      and result.parent == positions.get(ancestors[ancestors.size - 1 - result.skipped])
  }

  for at, id in reverse ancestors {
    if positions.get(id) is some(parent) {
      return Link { parent, skipped: ancestors.size - 1 - at }
    }
  }

  Link { parent: none, skipped: ancestors.size }
}

// A node without its event, which is at position `at` in the order of arrival.
data Place { at: Size, parent: Size?, depth: Size, skipped: Size }

// This keeps its own stack, since the events decide how deep a tree is.
fn depth_first<T: Owned>(events: [read Event<T>], links: [Link]) -> List<Place>
    fails ConflictReason {
  proved require events.size == links.size
  proved require every link in links {
    if link.parent is some(parent) { parent < links.size }
  }

  proved require every at, link in links { is_linked(events, events[at], link) }

  claim if parents_list_fewer(events, links) { succeeds }
  claim if succeeds { is_layout_of(result, events) }

  // Both are filled backward, so that the first to arrive is the first off the stack.
  var stack = List<Place>(), children = List.filled(links.size, List<Size>())
  for at, link in reverse links {
    invariant every parent, row in children {
      every child in row { child < links.size and links[child].parent == parent }
    }

    // The stack starts with roots, and every event is either there or among its parent's children.
    invariant every place in stack { is_due(events, [], place) }
    invariant every done in at..links.size {
      if links[done].parent is some(parent) {
        children[parent].has(done)
      } else {
        has_place(stack, done)
      }
    }

    if link.parent is some(parent) {
      children[parent].push(at)
    } else {
      stack.push(Place { at, parent: none, depth: 0, skipped: link.skipped })
    }
  }

  var places = List<Place>()
  for count in 0..events.size {
    invariant places.size == count
    invariant every place in stack { place.at < links.size and place.depth <= places.size }

    // Every place is right, and so will the next ones be.
    invariant every place in stack { is_due(events, places, place) }
    invariant every done, place in places { is_due(events, places[..done], place) }

    // No event has been forgotten: if it isn't on the stack, its parent has yet to put it there.
    invariant every at, link in links {
      has_place(places, at)
        or has_place(stack, at)
        or (link.parent is some(above) and not has_place(places, above))
    }

    // Only a cycle can keep an event from being reached from a root.
    next = stack.pop() else {
      proof all_are_placed(events, links, places)
      fail :circular_ancestry
    }

    spec others = stack
    for pushed, child in children[next.at] {
      invariant every place in others { has_place(stack, place.at) }
      invariant every done in children[next.at][..pushed] { has_place(stack, done) }
      invariant every place in stack { is_due(events, places + [next], place) }
      invariant every place in stack { place.at < links.size and place.depth <= places.size + 1 }

      skipped = links[child].skipped
      stack.push(Place { at: child, parent: places.size, depth: next.depth + 1, skipped })
    }

    places.push(next)
  }

  places
}
