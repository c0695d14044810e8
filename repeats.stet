// Finding the events that were sent more than once.
//
// Events are copies if they're equal in all but payload and threshold. There are two rules for
// which copies are repeats, and they differ only on thresholds.
// - In a batch, `screen` takes copies at any thresholds, and keeps the loosest.
// - A store takes only a copy that's at the same threshold as the held one, once both have been
//   through its current policy. It keeps the held one, and any other copy is a conflict.

part of tracesample

// What the copies of an event share, which is all but the payload and the threshold.
data Heading {
  request_id: Str,
  randomness: Randomness,
  id: EventId,
  ancestors: [EventId],
  kind: Str,
  size: Size,
}

fn heading_of<T: Owned>(event: Event<T>) -> Heading {
  Heading {
    request_id: event.request.id,
    randomness: event.request.randomness,
    id: event.id,
    ancestors: event.ancestors,
    kind: event.kind,
    size: event.size,
  }
}

// Returns whether each event is a repeat. Of the copies of one, all are but the first with the
// loosest threshold.
fn find_repeats_in_batch<T: Owned>(events: [Event<T>]) -> List<Bool> {
  claim marks_repeats(result, events)

  // For each heading, this has the position of the copy that stays, among those seen so far.
  var staying = Map<Heading, Size>()
  for at, event in events {
    invariant every heading, best in staying { best < at and heading_of(events[best]) == heading }
    invariant every done in 0..at {
      staying.get(heading_of(events[done])) is some(best)
        and (best == done or is_preferred(events, best, done))
    }

    edit best = staying.get_or_insert(heading_of(event), at)
    if event.threshold.cutoff < events[best].threshold.cutoff { best = at }
  }

  var is_repeat = List.filled(events.size, true)
  for _, best in staying {
    invariant is_repeat.size == events.size
    invariant every at, event in events {
      is_repeat[at] == (_rest.has(heading_of(event)) or staying.get(heading_of(event)) != at)
    }

    is_repeat[best] = false
  }

  is_repeat
}

// Whether the event is a copy of a held one, and has the same threshold once both have passed the
// current one for their kind.
fn is_repeat_in_store<T: Owned>(held: Holdings<T>, event: Event<T>, current: Threshold) -> Bool {
  claim if held.is_valid() {
    result == any one in held.all() {
      are_copies_at_same_threshold(one.event, event, current.cutoff)
    }
  }

  other = held.find(event.request.id, event.id) else return false
  heading_of(other) == heading_of(event)
    and other.threshold.stricter(current) == event.threshold.stricter(current)
}
