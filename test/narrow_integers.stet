// Random integers with too few bits do what README.md warns of. The sample has the usual size, and
// the estimate looks sure of itself.

import tracesample { Policy, Threshold, thin_in_proportion }
import ./helpers/batches { estimate_of, keep_all, roots_by }

fn try_width(width: Int, expected: F64, standard_error: F64) {
  narrow = roots_by((edit rng) => rng.below(1 << width))
  if tracesample.thin(narrow, Policy { others: Threshold.from_rate(0.875) }).size > 0 {
    panic("nothing should pass a rate of 7 in 8")
  }

  left = thin_in_proportion(narrow, keep_all(), 2_000_000).events
  estimate = estimate_of(left)
  if left.size != 10_000 or (estimate.value - expected).abs() > 10.0 {
    panic("10,000 roots should be left, and stand for hardly more than themselves")
  }

  if (estimate.standard_error() / standard_error - 1.0).abs() > 0.25 {
    panic("the standard error should be as small as README.md says")
  }
}

fn main() {
  try_width(32, expected: 10_000.0, standard_error: 0.02)
  try_width(53, expected: 11_348.0, standard_error: 39.0)
}
