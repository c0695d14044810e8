// Taking out of a batch whatever would make `rebuild` refuse all of it.

part of tracesample

// Each event of the batch is in one of these: it's good, it's counted as a repeat, or it's set
// aside with its request. `rebuild` accepts the good ones, but estimates then leave out the rest.
pub data Screened<T: Owned> { events: List<Event<T>>, repeats: Size, set_aside: List<SetAside<T>> }

// A request that `rebuild` would refuse even without its repeats. It has all its events as they
// came, the repeats included.
pub data SetAside<T: Owned> { conflict: Conflict, events: List<Event<T>> }

// Drops each event that equals an earlier one in all but its payload, and sets aside the requests
// that still conflict, in the order that each first appears. The rest keep their order.
pub fn screen<T: Owned>(take events: List<Event<T>>) -> Screened<T> {
  is_repeat = find_repeats(events)
  var refused = refused_requests(events, is_repeat), good = List<Event<T>>(), repeats = 0
  for at, event in take events {
    if edit refused.get(event.request.id) is some(request) {
      request.events.push(event)
    } else if is_repeat[at] {
      repeats += 1
    } else {
      good.push(event)
    }
  }

  var set_aside = List<SetAside<T>>()
  for (_, request) in take refused.into_list() { set_aside.push(request) }

  Screened { events: good, repeats, set_aside }
}

// All of an event but its payload, whose type may have no `==`.
data Heading {
  request_id: Str,
  randomness: Randomness,
  id: EventId,
  ancestors: [EventId],
  kind: Str,
  size: Size,
  threshold: Threshold,
}

fn heading_of<T: Owned>(event: Event<T>) -> Heading {
  Heading {
    request_id: event.request.id,
    randomness: event.request.randomness,
    id: event.id,
    ancestors: event.ancestors,
    kind: event.kind,
    size: event.size,
    threshold: event.threshold,
  }
}

// Returns whether each event is a repeat.
fn find_repeats<T: Owned>(events: [Event<T>]) -> List<Bool> {
  claim result.size == events.size

  var seen = Set<Heading>(), is_repeat = List<Bool>()
  for event in events { is_repeat.push(not seen.add(heading_of(event))) }

  is_repeat
}

// Returns the requests to set aside, by their ids, and with no events yet.
fn refused_requests<T: Owned>(events: [Event<T>], is_repeat: [Bool]) -> Map<Text, SetAside<T>> {
  proved require is_repeat.size == events.size

  var groups = Map<Str, List<read Event<T>>>()
  for at, event in events {
    if not is_repeat[at] { groups.get_or_insert(event.request.id, []).push(event) }
  }

  var refused = Map<Text, SetAside<T>>()
  for request_id, group in groups {
    _ = layout_of<T>(group) catch reason {
      refused[request_id] = SetAside { conflict: Conflict { request_id, reason }, events: [] }
    }
  }

  refused
}
