// Whether an event would close a cycle with those that are held.
//
// A search upward from the event always has the answer, but is slow in a deep request. So a large
// request has an index of depths, which rules out most cycles at once. Only this file changes those
// indexes. While a request has one, all its held events are in it.
// - It's made when an event joins a request that already has `few_events`.
// - It's kept as events come and go, and when the gaps between them are closed.
// - It's thrown away once most of what was added to it has gone. If the request is still large, its
//   next event makes a new one.

part of holdings

// A request with no more events than this is quick to search, and needs no index.
const few_events = 64

// Whether the event lists itself, directly or through held events.
pub fn Holdings.would_close_cycle(self, event: Event<T>) -> Bool {
  if @depths.get(event.request.id) is some(known)
      and known.rule_out_cycle(event.id, event.ancestors) {
    return false
  }

  // The search only goes upward, so a tree's width costs nothing.
  var seen = Set<EventId>(), waiting: List<[EventId]> = [event.ancestors]
  while waiting.pop() is some(listed) {
    for at, id in listed {
      if id == event.id { return true }
      above = @find(event.request.id, id) else continue

      // If `child` made the events, the ancestor lists nothing that this loop hasn't been through.
      if not listed[..at].ends_with(above.ancestors) and seen.add(id) {
        waiting.push(above.ancestors)
      }
    }
  }

  false
}

// Call this before the event has a slot.
fn Holdings.add_to_depths(edit self, event: Event<T>) {
  claim identical(self, Holdings { ..old self, depths: @depths })

  if edit @depths.get(event.request.id) is some(known) {
    known.add(event.id, event.ancestors)
  } else if @requests.get(event.request.id) is some(request)
      and request.positions.size >= few_events {
    var fresh = Depths.new()
    for id, _ in request.positions {
      earlier = @find(event.request.id, id) else panic("the index finds what it lists")
      fresh.add(id, earlier.ancestors)
    }

    fresh.add(event.id, event.ancestors)
    @depths[event.request.id] = fresh
  }
}

// An index can't free what a removed event took. Making it anew costs less than adding the events
// that have gone did.
fn Holdings.remove_from_depths(edit self, event: Event<T>) {
  claim identical(self, Holdings { ..old self, depths: @depths })

  edit known = @depths.get(event.request.id) else return
  known.remove(event.ancestors)
  if known.are_mostly_removed() { @depths.swap_remove(event.request.id) }
}

// The indexes hold no positions, so they're still right when the gaps have been closed. Making them
// again would cost as much as all the events' lists.
fn Holdings.keep_depths(edit self, take depths: Map<Text, Depths>) {
  claim identical(self, Holdings { ..old self, depths: @depths })

  @depths = depths
  @depths.shrink_to_fit()
}
