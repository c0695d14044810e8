// Taking out of a batch whatever would make `rebuild` refuse all of it.

part of tracesample

// Each event of the batch is in one of these: it's good, it's counted as a repeat, or it's set
// aside with its request. `rebuild` accepts the good ones, but estimates then leave out the rest.
pub data Screened<T: Owned> { events: List<Event<T>>, repeats: Size, set_aside: List<SetAside<T>> }

// A request that `rebuild` would refuse even without its repeats. It has all its events as they
// came, the repeats included.
pub data SetAside<T: Owned> { conflict: Conflict, events: List<Event<T>> }

// Events that are equal in all but payload and threshold are copies of one event. This keeps the
// copy with the loosest threshold, which is there whether or not the stricter ones survived, and
// the first among equals. It then sets aside the requests that still conflict, in the order that
// each first appears. The rest keep their order.
pub fn screen<T: Owned>(take events: List<Event<T>>) -> Screened<T> {
  spec staying = without_repeats(old events)

  // Each event is accounted for once.
  claim identical(result.events, outside(staying, ids_of(result.set_aside)))
  claim result.events.size + result.repeats == outside(old events, ids_of(result.set_aside)).size
  claim ids_of(result.set_aside).all_distinct(id => id)
  claim every request in result.set_aside {
    identical(request.events, in_request(old events, request.conflict.request_id))
  }

  // A request is set aside only if it's refused without its repeats, and good only if it isn't.
  claim every request in result.set_aside {
    is_refused(in_request(staying, request.conflict.request_id), request.conflict.reason)
  }

  claim every event in result.events { is_accepted(in_request(staying, event.request.id)) }

  is_repeat = find_repeats_in_batch(events)
  var refused = refused_requests(events, is_repeat), good = List<Event<T>>(), repeats = 0
  spec found = refused
  spec ids = refused.keys()
  for at, event in take events {
    invariant identical(good, outside(staying_before(old events, at), ids))
    invariant repeats >= 0 and good.size + repeats == outside((old events)[..at], ids).size
    invariant refused.keys() == ids
    invariant every id, request in refused {
      found.get(id) is some(empty)
        and request.conflict == empty.conflict
        and identical(request.events, in_request((old events)[..at], id))
    }

    if edit refused.get(event.request.id) is some(request) {
      request.events.push(event)
    } else if is_repeat[at] {
      repeats += 1
    } else {
      good.push(event)
    }
  }

  var set_aside = List<SetAside<T>>()
  spec filled = refused
  for at, (_, request) in take refused.into_list() {
    invariant set_aside.size == at
    invariant every done, one in set_aside { identical(one, filled.value_at(done)) }

    set_aside.push(request)
  }

  prove ids_of(set_aside) == ids
  proof outside_adds_nothing(staying, ids)
  Screened { events: good, repeats, set_aside }
}

// Returns the requests to set aside, by their ids, and with no events yet.
fn refused_requests<T: Owned>(events: [Event<T>], is_repeat: [Bool]) -> Map<Text, SetAside<T>> {
  proved require is_repeat.size == events.size
  proved require marks_repeats(is_repeat, events)

  spec staying = without_repeats(events)
  claim every id, request in result { is_empty_refusal(request, id, staying) }
  claim every event in staying {
    result.has(event.request.id) or is_accepted(in_request(staying, event.request.id))
  }

  var groups = Map<Str, List<read Event<T>>>()
  for at, event in events {
    invariant every done in staying_before(events, at) { groups.has(done.request.id) }
    invariant every request_id, group in groups {
      identical(group, in_request(staying_before(events, at), request_id))
    }

    // A request takes its place in the order even if its first event is a repeat.
    edit group = groups.get_or_insert(event.request.id, [])
    if not is_repeat[at] { group.push(event) }
  }

  var refused = Map<Text, SetAside<T>>()
  for request_id, group in groups {
    invariant every id, request in refused { is_empty_refusal(request, id, staying) }
    invariant every id, _ in groups {
      _rest.has(id) or refused.has(id) or is_accepted(in_request(staying, id))
    }

    _ = layout_of<T>(group) catch reason {
      refused[request_id] = SetAside { conflict: Conflict { request_id, reason }, events: [] }
    }
  }

  refused
}
