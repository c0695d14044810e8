// Spares errors that alone would overrun the budget. The other kinds can still be counted.

import tracesample { thin_in_proportion }
import ./helpers/batches { estimate_of, keep_all, requests, roots }

fn main() {
  var events = roots()
  for number in 0..requests by 200 { events.push(events[number].child(3, "error", 0, size: 500)) }

  left = thin_in_proportion(events, keep_all(), 400_000, spared: ["error"]).events
  if left.count(event => event.kind == "error") != 720 or left.size != 920 {
    panic("720 errors and 200 roots should be left")
  }

  estimate = estimate_of(left)
  if (estimate.value - F64(requests)).abs() > 4.0 * estimate.standard_error() {
    panic("the estimate should be within four standard errors of the truth")
  }
}
