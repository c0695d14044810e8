// Filling in the ancestors of events that name only some of them.

part of tracesample

// For events that name only their parents, as most tracers' do. Call it before thinning. Each event
// keeps the ancestors that it lists, and gains those of its nearest ancestor that's here. They come
// back in the order of `rebuild`.
pub fn with_full_ancestry<T: Owned>(take events: List<Event<T>>) -> List<Event<T>> fails Conflict {
  // Nothing changes but the ancestors, so each event keeps its weight.
  claim if succeeds {
    is_permutation(without_ancestors(result), without_ancestors(old events))
  }

  // No event loses an ancestor, so it's never cut off from one that survives.
  claim if succeeds {
    every given in old events {
      any event in result { keeps_ancestors(event, given) }
    }
  }

  traces = rebuild(events)
  spec rebuilt = traces
  proof traces_hold_every_event(rebuilt, old events)

  var completed = List<Event<T>>()
  for number, trace in take traces {
    invariant identical(
      without_ancestors(completed),
      without_ancestors(all_events(rebuilt[..number])),
    )

    invariant all_keep_ancestors(completed, all_events(rebuilt[..number]))

    start = completed.size
    spec before = completed
    for done, node in take trace.nodes {
      invariant identical(
        without_ancestors(completed),
        without_ancestors(before) + without_ancestors(events_of(rebuilt[number].nodes[..done])),
      )

      invariant all_keep_ancestors(
        completed,
        all_events(rebuilt[..number]) + events_of(rebuilt[number].nodes[..done]),
      )

      var event = take node.event
      if node.parent is some(at) {
        parent = completed.get(start + at) else panic("a parent comes before its children")
        from_parent = event.ancestors.last_items(node.skipped + 1)
        above_parent = event.ancestors[..event.ancestors.size - from_parent.size]
        prove every id in event.ancestors { above_parent.has(id) or from_parent.has(id) }
        event.ancestors = joined_ancestors(parent.ancestors, above_parent) + from_parent
      }

      completed.push(event)
    }
  }

  proof permutation_map(all_events(rebuilt), old events, event => event.without_ancestors())
  completed
}

// Returns the ids of both lists. Those that only `listed` has go as far out as its order allows,
// since `inherited` ends with a parent.
fn joined_ancestors(inherited: [EventId], listed: [EventId]) -> List<EventId> {
  claim every id: EventId { result.has(id) == (inherited.has(id) or listed.has(id)) }

  // This is the usual case, and needs no map.
  if inherited.ends_with(listed) { return copy inherited }

  var positions = Map<EventId, Size>()
  for at, id in inherited {
    invariant every known, position in positions { position < at and inherited[position] == known }

    positions[id] = at
  }

  var ids = List<EventId>(), copied = 0
  for done, id in listed {
    invariant every one: EventId {
      ids.has(one) == (inherited[..copied].has(one) or listed[..done].has(one))
    }

    if positions.get(id) is some(at) {
      if at < copied { continue }
      ids.extend(inherited[copied..at + 1])
      copied = at + 1
    } else {
      ids.push(id)
    }
  }

  ids + inherited[copied..]
}
