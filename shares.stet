// Meeting a size budget by lowering every kind's rate by the same share.

part of tracesample

// What's left of a store, and the policy that made it fit. Use that policy in place of the given
// one, both for the events that arrive later and for the next budget.
pub data Lowered<T: Owned> { events: List<Event<T>>, policy: Policy }

// How much of each rate is left, in parts of 2^56.
type Share = Int where 0 <= it <= thresholds.outcomes

// Lowers all the policy's rates in proportion, just far enough that the sizes of the survivors add
// up to no more than the budget. The events needn't have been through the policy. Like any stage,
// this can drop a request's rare events and keep its common ones.
pub fn thin_in_proportion<T: Owned>(
  take events: List<Event<T>>,
  policy: Policy,
  budget: Size,
) -> Lowered<T> {
  claim result.events.sum(event => event.size) <= budget
  claim identical(result.events, survivors(old events, result.policy))

  lowered = lowered_policy(policy, largest_share(events, policy, budget))
  Lowered { events: thin(events, lowered), policy: lowered }
}

// A share acts like one threshold for all kinds, which passes that many integers, if each event's
// integer is replaced by the highest cutoff at which it would survive.
fn largest_share<T: Owned>(events: [Event<T>], policy: Policy, budget: Size) -> Share {
  var loads = List<Load>()
  for event in events {
    needed = least_share(policy.threshold(event.kind), event.request.randomness) else continue
    loads.push(Load { randomness: thresholds.outcomes - needed, size: event.size })
  }

  thresholds.outcomes - budget_threshold(loads, budget).cutoff
}

// Returns the least share at which the integer still passes, or none if it doesn't pass even now.
fn least_share(threshold: Threshold, randomness: Randomness) -> Share? {
  if not threshold.keeps(randomness) { return none }
  passing = thresholds.outcomes - threshold.cutoff
  needed = thresholds.outcomes - randomness
  thresholds.outcomes.mul_div(needed, passing, :ceiling) else never
}

fn lowered_policy(policy: Policy, share: Share) -> Policy {
  var kinds = copy policy.kinds
  for _, edit threshold in kinds { threshold = lowered_threshold(threshold, share) }
  Policy { others: lowered_threshold(policy.others, share), kinds }
}

fn lowered_threshold(threshold: Threshold, share: Share) -> Threshold {
  passing = thresholds.outcomes - threshold.cutoff
  left = passing.mul_div(share, thresholds.outcomes, :floor) else never
  Threshold { cutoff: thresholds.outcomes - left }
}
