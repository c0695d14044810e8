// The laws of stages, which include SPEC.md's three guarantees.

part of proved

// Within one request, keeping an event at a low rate means keeping all those at higher rates.
pub proof fn rare_events_bring_common_ones(
  events: List<Event<Int>>,
  policy: Policy,
  rare: Event<Int>,
  common: Event<Int>,
) {
  require thin(events, policy).has(rare), events.has(common)
  require common.request == rare.request
  require policy.threshold(common.kind).cutoff <= rare.threshold.cutoff

  claim thin(events, policy).has(common.after(policy.threshold(common.kind)))
}

// Thinning twice equals thinning once, with each kind at the stricter of its two thresholds.
pub proof fn twice_is_once(events: List<Event<Int>>, first: Policy, second: Policy) {
  claim thin(thin(events, first), second) == thin(events, first.then(second))

  survivors_compose(events, first, second, first.then(second))
}

proof fn survivors_compose(events: [Event<Int>], first: Policy, second: Policy, both: Policy) {
  require every kind: Text {
    both.threshold(kind) == first.threshold(kind).stricter(second.threshold(kind))
  }

  claim survivors(survivors(events, first), second) == survivors(events, both)

  if events.last() is some(last) {
    earlier = events[..events.size - 1]
    survivors_compose(earlier, first, second, both)
    prove events == earlier + [last]
    survivors_join(earlier, [last], first)
    survivors_join(earlier, [last], both)
    survivors_join(survivors(earlier, first), survivors([last], first), second)
    prove survivors(survivors([last], first), second) == survivors([last], both)
  }
}

// A survivor's threshold is exactly as strict as all that it went through: the random integers that
// pass it are the ones that would have got the event this far. So its weight is neither too high
// nor too low.
pub proof fn threshold_matches_the_chance_of_survival(event: Event<Int>, policy: Policy) {
  claim every kept in thin([event], policy) {
    every randomness: Randomness {
      kept.threshold.keeps(randomness)
        == (event.threshold.keeps(randomness) and policy.threshold(event.kind).keeps(randomness))
    }
  }
}

// How events are split into batches doesn't change what's kept.
pub proof fn batches_are_independent(a: List<Event<Int>>, b: List<Event<Int>>, policy: Policy) {
  require a.size + b.size <= Size.max_items()

  claim thin(a, policy) + thin(b, policy) == thin(a + b, policy)
}

proof fn survivors_join(a: [Event<Int>], b: [Event<Int>], policy: Policy) {
  claim survivors(a + b, policy) == survivors(a, policy) + survivors(b, policy)
}
