// The terms and lemmas that the claims in screening.stet use. None of this is built into a program.

part of tracesample

pub spec fn ids_of<T: Owned>(set_aside: [SetAside<T>]) -> [Text] {
  set_aside.map(request => request.conflict.request_id)
}

// The events that are in none of these requests.
pub spec fn outside<T: Owned>(events: [Event<T>], request_ids: [Text]) -> [Event<T>] {
  events.filter(event => not request_ids.has(event.request.id))
}

spec fn is_empty_refusal<T: Owned>(request: SetAside<T>, id: Str, staying: [Event<T>]) -> Bool {
  request.conflict.request_id == id
    and request.events.is_empty()
    and is_refused(in_request(staying, id), request.conflict.reason)
}

// The prover knows this in terms of `==`, which is no use if a payload holds a float.
proof fn outside_adds_nothing<T: Owned>(events: [Event<T>], request_ids: [Text]) {
  claim every event in outside(events, request_ids) {
    not request_ids.has(event.request.id) and any given in events { identical(given, event) }
  }
}
