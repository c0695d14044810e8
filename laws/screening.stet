// The laws of screening. They make their calls as a program would, since a lemma would have to show
// that those never panic.

part of proved

// Screening counts each event once: as good, as a repeat, or set aside.
pub fn screening_counts_every_event(events: List<Event<Int>>) -> ProofOnly<Bool> {
  claim result

  screened = screen(events)
  proof sizes_add_up(events, screened.set_aside)
  spec aside = screened.set_aside.sum(request => request.events.size)
  proof_only(screened.events.size + screened.repeats + aside == events.size)
}

proof fn sizes_add_up(events: [Event<Int>], set_aside: [SetAside<Int>]) {
  require ids_of(set_aside).all_distinct(id => id)
  require every request in set_aside {
    request.events == in_request(events, request.conflict.request_id)
  }

  claim outside(events, ids_of(set_aside)).size + set_aside.sum(request => request.events.size)
    == events.size

  if set_aside.last() is some(last) {
    earlier = set_aside[..set_aside.size - 1]
    sizes_add_up(events, earlier)
    one_more_outside(events, ids_of(earlier), last.conflict.request_id)
  }
}

proof fn one_more_outside(events: [Event<Int>], ids: [Text], id: Text) {
  require not ids.has(id)

  claim outside(events, ids + [id]).size + in_request(events, id).size == outside(events, ids).size
}

// `rebuild` accepts the good events of any batch.
pub fn good_events_rebuild(events: List<Event<Int>>) -> Bool {
  claim result

  screened = screen(events)
  spec ids = ids_of(screened.set_aside)
  _ = rebuild(screened.events) catch conflict {
    proof request_is_whole(without_repeats(events), ids, conflict.request_id)
    return false
  }

  true
}

proof fn request_is_whole(events: [Event<Int>], ids: [Text], id: Text) {
  claim in_request(outside(events, ids), id)
    == if ids.has(id) { [] } else { in_request(events, id) }
}

// Screening takes nothing from a batch that `rebuild` accepts.
pub fn batches_that_rebuild_are_unchanged(events: List<Event<Int>>) -> Bool {
  claim result

  _ = rebuild(events) catch _ { return true }
  proof distinct_events_stay(events, events.size)

  screened = screen(events)
  screened.events == events and screened.repeats == 0 and screened.set_aside.is_empty()
}

proof fn distinct_events_stay(events: [Event<Int>], end: Int) {
  require events.all_distinct(event => (event.request.id, event.id)), 0 <= end <= events.size

  decreases end

  claim staying_before(events, end) == events[..end]

  if end > 0 { distinct_events_stay(events, end - 1) }
}

// A request is set aside with the conflict that `rebuild` gives for it alone, without its repeats.
pub fn conflicts_are_those_of_rebuild(
  events: List<Event<Int>>,
  at: Size,
  alone: List<Event<Int>>,
) -> ProofOnly<Bool> {
  claim result

  screened = screen(events)
  request = screened.set_aside.get(at) else return proof_only(true)
  spec is_alone = alone == in_request(without_repeats(events), request.conflict.request_id)
  _ = rebuild(alone) catch conflict {
    return proof_only(not is_alone or conflict == request.conflict)
  }

  proof_only(not is_alone)
}
