import ./samples { Draw, Kind, from_eighth, request_of }

// An event of a request, with the number of eighths that its threshold drops. Events of one kind
// can have different thresholds, as they do when they come from different machines.
data Planned { kind: Kind, dropped: Draw, amount: i8 }

// Returns what survives of the planned request, if it has this draw.
fn sampled(plan: [Planned], draw: Draw, request_id: Str = "a") -> List<Trace<Int>> {
  var events = List<Event<Int>>()
  for at, planned in plan {
    event = Event.new(request_of(request_id, draw), u64(at), planned.kind.name, Int(planned.amount))
    if event.thinned(from_eighth(planned.dropped)) is some(kept) { events.push(kept) }
  }

  rebuild(events) catch _ { panic("the ids are different") }
}

fn is_close(a: F64, b: F64) -> Bool { (a - b).abs() <= 1e-9 * max(1.0, b.abs()) }

// Tries every draw. The mean estimate has to be the truth, and the mean of the reported variances
// has to be the variance that the estimates really have.
fn is_unbiased(plan: [Planned], truth: Int, estimate: fn([Trace<Int>]) -> Estimate) -> Bool {
  estimates = List.filled_by(8, draw => estimate(sampled(plan, draw)))
  spread = estimates.sum(one => (one.value - F64(truth)).powi(2)) / 8.0
  is_close(estimates.sum(one => one.value) / 8.0, F64(truth))
    and is_close(estimates.sum(one => one.variance) / 8.0, spread)
}

fn planned(kind: Kind, dropped: Draw) -> Planned { Planned { kind, dropped, amount: 1 } }

test "each event counts for its weight" {
  traces = sampled([planned(:http, 4), planned(:query, 6), planned(:query, 7)], 7)
  expect estimate_events(traces, event => event.kind == "query").value == 12.0
  expect estimate_events(traces, _ => true).value == 14.0
  expect estimate_events(traces, _ => false) == Estimate { value: 0.0, variance: 0.0 }
}

test "a count of events that were all kept is exact" {
  traces = sampled([planned(:http, 0), planned(:query, 0)], 3)
  expect estimate_events(traces, _ => true) == Estimate { value: 2.0, variance: 0.0 }
}

test "events of one request are less certain than as many from different requests" {
  one = planned(:http, 6)
  together = estimate_events(sampled([one, one], 7), _ => true)
  apart = estimate_events(sampled([one], 7, "a") + sampled([one], 7, "b"), _ => true)
  expect together == Estimate { value: 8.0, variance: 48.0 }
  expect apart == Estimate { value: 8.0, variance: 24.0 }
}

expect Estimate { value: 100.0, variance: 9.0 }.standard_error() == 3.0

test "counts of events are unbiased" (plan: List<Planned>, kind: Kind) {
  truth = plan.count(one => one.kind == kind)
  expect is_unbiased(
    plan,
    truth,
    traces => estimate_events(traces, event => event.kind == kind.name),
  )
}

test "totals are unbiased" (plan: List<Planned>) {
  truth = plan.sum(one => Int(one.amount))
  expect is_unbiased(plan, truth, traces => estimate_total(traces, event => F64(event.payload)))
}
