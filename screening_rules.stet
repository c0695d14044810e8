// The terms and lemmas that the claims in screening.stet use. None of this is built into a program.

part of tracesample

// The event equals one of these, in all but its payload.
pub spec fn repeats_any<T: Owned>(event: Event<T>, earlier: [Event<T>]) -> Bool {
  any other in earlier {
    other.request == event.request
      and other.id == event.id
      and other.ancestors == event.ancestors
      and other.kind == event.kind
      and other.size == event.size
      and other.threshold == event.threshold
  }
}

pub spec fn without_repeats<T: Owned>(events: [Event<T>]) -> [Event<T>] {
  claim result.size <= events.size

  last = events.last() else return []
  earlier = events[..events.size - 1]
  if repeats_any(last, earlier) {
    without_repeats(earlier)
  } else {
    without_repeats(earlier) + [last]
  }
}

pub spec fn ids_of<T: Owned>(set_aside: [SetAside<T>]) -> [Text] {
  set_aside.map(request => request.conflict.request_id)
}

// The events that are in none of these requests.
pub spec fn outside<T: Owned>(events: [Event<T>], request_ids: [Text]) -> [Event<T>] {
  events.filter(event => not request_ids.has(event.request.id))
}

spec fn marks_repeats<T: Owned>(is_repeat: [Bool], events: [Event<T>]) -> Bool {
  is_repeat.size == events.size
    and every at, event in events { is_repeat[at] == repeats_any(event, events[..at]) }
}

spec fn is_empty_refusal<T: Owned>(request: SetAside<T>, id: Str, firsts: [Event<T>]) -> Bool {
  request.conflict.request_id == id
    and request.events.is_empty()
    and is_refused(in_request(firsts, id), request.conflict.reason)
}

// The prover knows this in terms of `==`, which is no use if a payload holds a float.
proof fn outside_adds_nothing<T: Owned>(events: [Event<T>], request_ids: [Text]) {
  claim every event in outside(events, request_ids) {
    not request_ids.has(event.request.id) and any given in events { identical(given, event) }
  }
}
