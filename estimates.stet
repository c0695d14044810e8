// Estimating what there was before sampling. Averaged over the random integers, each estimate is
// the true value, as long as nothing that it counts had a rate of 0.

part of tracesample

// `variance` is itself estimated from the survivors, so it means little when there are few.
pub data Estimate { value: F64 = 0.0, variance: F64 = 0.0 }

// The truth is within two of these of `value` about 95% of the time, if many requests survived with
// the rarest kind that the estimate depends on. If none did, this can be 0 for a wrong estimate.
pub fn Estimate.standard_error(self) -> F64 { @variance.sqrt() }

// Estimates how many events matched.
pub fn estimate_events<T: Owned>(traces: [Trace<T>], matches: fn(Event<T>) -> Bool) -> Estimate {
  estimate_total(traces, event => if matches(event) { 1.0 } else { 0.0 })
}

// Estimates the sum of an amount, such as a duration, over all events.
pub fn estimate_total<T: Owned>(traces: [Trace<T>], amount: fn(Event<T>) -> F64) -> Estimate {
  var estimate = Estimate {}
  for trace in traces {
    var terms =
      trace.nodes.map(node => Term { threshold: node.event.threshold, amount: amount(node.event) })
    estimate.add_request(edit terms)
  }

  estimate
}

// Estimates how many requests had an event of each of these kinds. With no kinds, that's all
// requests.
pub fn estimate_requests_with<T: Owned>(traces: [Trace<T>], kinds: [Text]) -> Estimate {
  var estimate = Estimate {}
  for trace in traces {
    threshold = combination_threshold(trace.nodes, kinds)
    if threshold == Threshold.keep_none() { continue }
    var terms = [Term { threshold, amount: 1.0 }]
    estimate.add_request(edit terms)
  }

  estimate
}

// Returns the threshold that a request has to pass to be seen with all of these kinds. The dropped
// events can't affect it, since their thresholds were stricter than those of all that survived.
fn combination_threshold<T: Owned>(nodes: [Node<T>], kinds: [Text]) -> Threshold {
  claim every randomness: Randomness {
    result.keeps(randomness) == shows_all(nodes, kinds, randomness)
  }

  var needed = loosest_threshold(nodes, none)
  for kind in kinds { needed = needed.stricter(loosest_threshold(nodes, kind)) }

  needed
}

// Returns the threshold that a request has to pass to be seen with an event of this kind, or if no
// kind is given, to be seen at all.
fn loosest_threshold<T: Owned>(nodes: [Node<T>], kind: Str?) -> Threshold {
  claim every randomness: Randomness { result.keeps(randomness) == shows(nodes, kind, randomness) }

  var loosest = Threshold.keep_none()
  for node in nodes {
    if kind is some(wanted) and node.event.kind != wanted { continue }
    if node.event.threshold.cutoff < loosest.cutoff { loosest = node.event.threshold }
  }

  loosest
}

// Estimates how many requests matched, for any condition, such as "an error but no retry". That
// can't be read off the survivors, since the retry may have been dropped, and correcting for that
// can make a small estimate negative.
//
// `matches` is called once for each different threshold in a request, with the events that are at
// least that likely to be kept. It has to judge them as if they were the whole request, and not
// look at their weights or their random integer. They're never empty, and are in no useful order.
pub fn estimate_requests<T: Owned>(
  traces: [Trace<T>],
  matches: fn([read Event<T>]) -> Bool,
) -> Estimate {
  var estimate = Estimate {}
  for trace in traces {
    var events = List<read Event<T>>()
    for node in trace.nodes { events.push(node.event) }
    events.sort_by_int(event => event.threshold.cutoff)

    // Each stricter threshold reveals more events. Its term is the change that they make to the
    // answer, so the terms of a whole request add up to its true answer.
    var terms = List<Term>(), previous = 0.0
    for at, event in events {
      if events.get(at + 1)?.threshold == event.threshold { continue }
      answer = if matches(events[..at + 1]) { 1.0 } else { 0.0 }
      terms.push(Term { threshold: event.threshold, amount: answer - previous })
      previous = answer
    }

    estimate.add_request(edit terms)
  }

  estimate
}

// A part of a request's true value, which is seen only if the request passes the threshold.
data Term { threshold: Threshold, amount: F64 }

// A request's terms share a random integer, so they aren't independent. The product of two weighted
// terms goes into the variance times the share of integers that fail both thresholds. Taking the
// terms from strictest to loosest adds up all those pairs in one pass, as a sum of squares.
fn Estimate.add_request(edit self, edit terms: [Term]) {
  terms.sort_by_int(term => term.threshold.cutoff)
  var weighted = 0.0
  for at, term in reverse terms {
    weighted += term.amount * term.threshold.weight()
    looser_cutoff = if at == 0 { 0 } else { terms[at - 1].threshold.cutoff }
    share = F64(term.threshold.cutoff - looser_cutoff) / F64(outcomes)
    @variance += share * weighted * weighted
  }

  @value += weighted
}

// Whether an event of this kind, or of any, would survive if the request had this random integer.
spec fn shows<T: Owned>(nodes: [Node<T>], kind: Str?, randomness: Int) -> Bool {
  any node in nodes {
    (kind is none or kind == node.event.kind) and randomness >= node.event.threshold.cutoff
  }
}

spec fn shows_all<T: Owned>(nodes: [Node<T>], kinds: [Text], randomness: Int) -> Bool {
  shows(nodes, none, randomness) and every kind in kinds { shows(nodes, kind, randomness) }
}
