// The terms for shares, which the claims in shares.stet, proportion.stet and stores.stet use. None
// of this is built into a program.

part of tracesample

// The terms use the same constants as the code, so this keeps a slip in those from changing both.
claim outcomes == 1 << 56 and whole_share == 1 << 56

// A threshold that passed k integers passes k × share / 2^56 of them, rounded down.
pub spec fn cutoff_at_share(threshold: Threshold, share: Int) -> Int {
  outcomes - (outcomes - threshold.cutoff) * share / whole_share
}

// It lists the same kinds as the given policy, and has each of its thresholds at this share.
pub spec fn is_lowered_by(lowered: Policy, given: Policy, share: Int) -> Bool {
  lowered.others.cutoff == cutoff_at_share(given.others, share) and every kind: Text {
    lowered.kinds.has(kind) == given.kinds.has(kind)
      and lowered.threshold(kind).cutoff == cutoff_at_share(given.threshold(kind), share)
  }
}

// The total size of the events that would survive at this share.
pub spec fn size_at_share<T: Owned>(events: [Event<T>], policy: Policy, share: Int) -> Int {
  events.sum(event => {
    cutoff = cutoff_at_share(policy.threshold(event.kind), share)
    if event.request.randomness >= cutoff { event.size } else { 0 }
  })
}

// The events fit the budget at this share, and at no larger one.
pub spec fn is_largest_fit<T: Owned>(
  events: [Event<T>],
  policy: Policy,
  budget: Int,
  share: Int,
) -> Bool {
  size_at_share(events, policy, share) <= budget
    and every larger in share + 1..=whole_share { size_at_share(events, policy, larger) > budget }
}
