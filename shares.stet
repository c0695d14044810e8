// The arithmetic of shares, which both the budget in proportion and stores use. A share lowers each
// rate by the same factor.

part of tracesample

// Returns the least share at which the integer still passes, or none if it doesn't pass even now.
fn least_share(threshold: Threshold, randomness: Randomness) -> Share? {
  claim every share in 0..=whole_share {
    (randomness >= cutoff_at_share(threshold, share)) == (result is some(least) and least <= share)
  }

  claim result != 0

  if not threshold.keeps(randomness) { return none }
  passing = outcomes - threshold.cutoff
  needed = outcomes - randomness
  whole_share.mul_div(needed, passing, :ceiling) else never
}

fn lowered_policy(policy: Policy, share: Share) -> Policy {
  claim is_lowered_by(result, policy, share)

  var kinds = copy policy.kinds
  for _, edit threshold in kinds { threshold = lowered_threshold(threshold, share) }
  Policy { others: lowered_threshold(policy.others, share), kinds }
}

fn lowered_threshold(threshold: Threshold, share: Share) -> Threshold {
  claim result.cutoff == cutoff_at_share(threshold, share)
  claim result.cutoff >= threshold.cutoff

  passing = outcomes - threshold.cutoff
  left = passing.mul_div(share, whole_share, :floor) else never
  Threshold { cutoff: outcomes - left }
}
