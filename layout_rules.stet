// The terms and lemmas that the claims in layouts.stet use. None of this is built into a program.

part of tracesample

spec fn is_one_request<T: Owned>(events: [Event<T>]) -> Bool {
  every event in events { event.request.id == events[0].request.id }
}

// One request's events pass the checks that `rebuild` and `screen` share.
pub spec fn is_accepted<T: Owned>(events: [Event<T>]) -> Bool {
  events.size <= Size.max_items() and layout_of<T>(events) succeeds
}

pub spec fn is_refused<T: Owned>(events: [Event<T>], reason: ConflictReason) -> Bool {
  0 < events.size <= Size.max_items() and layout_of<T>(events) fails found and found == reason
}

// None of these events is among the last `count` ancestors.
pub spec fn skips_only_missing<T: Owned>(
  events: [Event<T>],
  ancestors: [EventId],
  count: Int,
) -> Bool {
  0 <= count <= ancestors.size and every at in ancestors.size - count..ancestors.size {
    every other in events { other.id != ancestors[at] }
  }
}

// Within each request, these could be any of the events that `child` made from its roots.
pub spec fn are_consistent<T: Owned>(events: [Event<T>]) -> Bool {
  events.all_distinct(event => (event.request.id, event.id)) and every event in events {
    every other in events {
      other.request.id != event.request.id or agrees_with(event, other)
    }
  }
}

// They share a random integer, and if `other` is listed as an ancestor, the ids before it are just
// its own ancestors.
pub spec fn agrees_with<T: Owned>(event: Event<T>, other: Event<T>) -> Bool {
  event.request.randomness == other.request.randomness and every at, id in event.ancestors {
    id != other.id or other.ancestors == event.ancestors[..at]
  }
}

spec fn parents_list_fewer<T: Owned>(events: [Event<T>], links: [Link]) -> Bool {
  events.size == links.size and every at, link in links {
    if link.parent is some(parent) {
      parent < events.size and events[parent].ancestors.size < events[at].ancestors.size
    }
  }
}

spec fn has_place(places: [Place], at: Int) -> Bool {
  any place in places { place.at == at }
}

// Each event has a place, unless its parent has none.
spec fn waits_only_on_parents(links: [Link], places: [Place]) -> Bool {
  every at, link in links {
    has_place(places, at) or (link.parent is some(parent) and not has_place(places, parent))
  }
}

proof fn all_are_placed<T: Owned>(events: [Event<T>], links: [Link], places: [Place]) {
  require waits_only_on_parents(links, places)

  claim if parents_list_fewer(events, links) { places.size >= links.size }

  if parents_list_fewer(events, links) {
    prove every at in 0..links.size { has_place(places, at) } by {
      none_waits_forever(events, links, places, at)
    }

    pigeonhole(range_list(0, links.size), at => at, places.map(place => Int(place.at)))
  }
}

// An event can't be waiting on a parent that's waiting on a parent, and so on without end.
proof fn none_waits_forever<T: Owned>(events: [Event<T>], links: [Link], places: [Place], at: Int) {
  require parents_list_fewer(events, links), 0 <= at < links.size
  require waits_only_on_parents(links, places)

  decreases events[at].ancestors.size

  claim has_place(places, at)

  if links[at].parent is some(parent) { none_waits_forever(events, links, places, parent) }
}

// The link leads to the event's nearest ancestor among these, if it has one.
spec fn is_linked<T: Owned>(events: [Event<T>], event: Event<T>, link: Link) -> Bool {
  if not skips_only_missing(events, event.ancestors, link.skipped) { return false }
  above = event.ancestors.size - link.skipped
  parent = link.parent else return above == 0
  parent < events.size and above > 0 and events[parent].id == event.ancestors[above - 1]
}

// The place is just below an earlier one, which is that of its event's nearest ancestor. If there's
// no such ancestor, it's a root's.
spec fn is_due<T: Owned>(events: [Event<T>], earlier: [Place], place: Place) -> Bool {
  event = events.get(place.at) else return false
  root = Link { parent: none, skipped: place.skipped }
  above = place.parent else return place.depth == 0 and is_linked(events, event, root)
  above < earlier.size
    and place.depth == earlier[above].depth + 1
    and is_linked(events, event, Link { parent: earlier[above].at, skipped: place.skipped })
}

spec fn is_layout_of<T: Owned>(places: [Place], events: [Event<T>]) -> Bool {
  places.size == events.size
    and every done, place in places { is_due(events, places[..done], place) }
}
