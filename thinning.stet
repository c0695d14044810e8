// One stage of sampling.

part of tracesample

// Returns the events that pass the thresholds for their kinds, in their order. Each event is judged
// alone, so it makes no difference how a request is spread over batches or machines.
pub fn thin<T: Owned>(take events: List<Event<T>>, policy: Policy) -> List<Event<T>> {
  claim identical(result, survivors(old events, policy))

  var kept = List<Event<T>>()
  for event in take events {
    threshold = policy.threshold(event.kind)
    if event.thinned(threshold) is some(survivor) { kept.push(survivor) }
  }

  kept
}

pub spec fn survivors<T: Owned>(events: [Event<T>], policy: Policy) -> [Event<T>] {
  events
    .filter(event => event.passes(policy.threshold(event.kind)))
    .map(event => event.after(policy.threshold(event.kind)))
}
