// Estimating what there was before sampling. Averaged over the random integers, each estimate is
// the true value, as long as nothing that it counts had a rate of 0.

part of tracesample

// `variance` is itself estimated from the survivors, so it means little when there are few.
pub data Estimate { value: F64 = 0.0, variance: F64 = 0.0 }

// With many surviving requests, the truth is within two of these of `value` about 95% of the time.
pub fn Estimate.standard_error(self) -> F64 { @variance.sqrt() }

// Estimates how many events matched.
pub fn estimate_events<T: Owned>(traces: [Trace<T>], matches: fn(Event<T>) -> Bool) -> Estimate {
  estimate_total(traces, event => if matches(event) { 1.0 } else { 0.0 })
}

// Estimates the sum of an amount, such as a duration, over all events.
pub fn estimate_total<T: Owned>(traces: [Trace<T>], amount: fn(Event<T>) -> F64) -> Estimate {
  var estimate = Estimate {}
  for trace in traces {
    var terms =
      trace.nodes.map(node => Term { threshold: node.event.threshold, amount: amount(node.event) })
    estimate.add_request(edit terms)
  }

  estimate
}

// A part of a request's true value, which is seen only if the request passes the threshold.
data Term { threshold: Threshold, amount: F64 }

// A request's terms share a random integer, so they aren't independent. The product of two weighted
// terms goes into the variance times the share of integers that fail both thresholds. Taking the
// terms from strictest to loosest adds up all those pairs in one pass, as a sum of squares.
fn Estimate.add_request(edit self, edit terms: [Term]) {
  terms.sort_by_int(term => term.threshold.cutoff)
  var weighted = 0.0
  for at, term in reverse terms {
    weighted += term.amount * term.threshold.weight()
    looser_cutoff = if at == 0 { 0 } else { terms[at - 1].threshold.cutoff }
    share = F64(term.threshold.cutoff - looser_cutoff) / F64(thresholds.outcomes)
    @variance += share * weighted * weighted
  }

  @value += weighted
}
