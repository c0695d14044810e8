// For the tests that try every outcome of sampling, and average the estimates.

import tracesample { Estimate }
import ./samples { Kind }

pub fn is_close(a: F64, b: F64) -> Bool { (a - b).abs() <= 1e-9 * max(1.0, b.abs()) }

// Each estimate comes after its chance. The mean estimate has to be the truth, and the mean of the
// reported variances has to be the variance that the estimates really have.
pub fn average_to(truth: Int, estimates: [(F64, Estimate)]) -> Bool {
  var mean = 0.0, spread = 0.0, reported = 0.0
  for (chance, one) in estimates {
    mean += chance * one.value
    spread += chance * (one.value - F64(truth)).powi(2)
    reported += chance * one.variance
  }

  is_close(mean, F64(truth)) and is_close(reported, spread)
}

// A condition is any table of answers, with a row for each count of each kind, taken modulo 2.
pub fn row_for(kinds: [Str]) -> Int {
  Kind.all.sum(kind => (kinds.count(name => name == kind.name) % 2) << Int(kind))
}
