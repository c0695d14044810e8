// The terms for repeats, which the claims in repeats.stet, screening.stet and stores.stet use. None
// of this is built into a program.

part of tracesample

// The rule of `screen`. They're equal in all but their payloads and thresholds.
pub spec fn are_copies_at_any_thresholds<T: Owned>(event: Event<T>, other: Event<T>) -> Bool {
  other.request == event.request
    and other.id == event.id
    and other.ancestors == event.ancestors
    and other.kind == event.kind
    and other.size == event.size
}

// The rule of a store. They also have the same threshold, once both have passed this cutoff.
spec fn are_copies_at_same_threshold<T: Owned>(
  event: Event<T>,
  other: Event<T>,
  cutoff: Int,
) -> Bool {
  are_copies_at_any_thresholds(event, other)
    and max(event.threshold.cutoff, cutoff) == max(other.threshold.cutoff, cutoff)
}

// The event at `at` has a looser threshold than the one at `other`, or the same and comes first.
pub spec fn is_preferred<T: Owned>(events: [Event<T>], at: Int, other: Int) -> Bool {
  event = events.get(at) else return false
  rival = events.get(other) else return false
  event.threshold.cutoff < rival.threshold.cutoff
    or (event.threshold == rival.threshold and at < other)
}

pub spec fn is_repeat_at<T: Owned>(events: [Event<T>], at: Int) -> Bool {
  0 <= at < events.size and any other in 0..events.size {
    are_copies_at_any_thresholds(events[other], events[at]) and is_preferred(events, other, at)
  }
}

pub spec fn without_repeats<T: Owned>(events: [Event<T>]) -> [Event<T>] {
  claim result.size <= events.size

  staying_before(events, events.size)
}

// The events before this position that aren't repeats, of an earlier event or a later one.
pub spec fn staying_before<T: Owned>(events: [Event<T>], end: Int) -> [Event<T>] {
  decreases end

  claim result.size <= max(end, 0)

  if not 0 < end <= events.size { return [] }
  if is_repeat_at(events, end - 1) {
    staying_before(events, end - 1)
  } else {
    staying_before(events, end - 1) + [events[end - 1]]
  }
}

spec fn marks_repeats<T: Owned>(is_repeat: [Bool], events: [Event<T>]) -> Bool {
  is_repeat.size == events.size
    and every at in 0..events.size { is_repeat[at] == is_repeat_at(events, at) }
}
