// Estimates for one request, at rates in eighths.

import tracesample {
  Estimate, Event, Trace, estimate_events, estimate_requests, estimate_requests_with,
  estimate_total, rebuild,
}
import ./helpers/averages { average_to, row_for }
import ./helpers/samples { Draw, Kind, from_eighth, request_of }

// An event of a request, with the number of eighths that its threshold drops. Events of one kind
// can have different thresholds, as they do when they come from different machines.
data Planned { kind: Kind, dropped: Draw, amount: i8 }

// Returns what survives of the planned request, if it has this draw.
fn sampled(plan: [Planned], draw: Draw, request_id: Str = "a") -> List<Trace<Int>> {
  var events = List<Event<Int>>()
  for at, planned in plan {
    event = Event.new(request_of(request_id, draw), u64(at), planned.kind.name, Int(planned.amount))
    if event.thinned(from_eighth(planned.dropped)) is some(kept) { events.push(kept) }
  }

  rebuild(events) catch _ { panic("the ids are different") }
}

fn is_unbiased(plan: [Planned], truth: Int, estimate: fn([Trace<Int>]) -> Estimate) -> Bool {
  average_to(truth, List.filled_by(8, draw => (0.125, estimate(sampled(plan, draw)))))
}

fn planned(kind: Kind, dropped: Draw) -> Planned { Planned { kind, dropped, amount: 1 } }

test "each event counts for its weight" {
  traces = sampled([planned(:http, 4), planned(:query, 6), planned(:query, 7)], 7)
  expect estimate_events(traces, event => event.kind == "query").value == 12.0
  expect estimate_events(traces, _ => true).value == 14.0
  expect estimate_events(traces, _ => false) == Estimate { value: 0.0, variance: 0.0 }
}

test "a count of events that were all kept is exact" {
  traces = sampled([planned(:http, 0), planned(:query, 0)], 3)
  expect estimate_events(traces, _ => true) == Estimate { value: 2.0, variance: 0.0 }
}

test "events of one request are less certain than as many from different requests" {
  one = planned(:http, 6)
  together = estimate_events(sampled([one, one], 7), _ => true)
  apart = estimate_events(sampled([one], 7, "a") + sampled([one], 7, "b"), _ => true)
  expect together == Estimate { value: 8.0, variance: 48.0 }
  expect apart == Estimate { value: 8.0, variance: 24.0 }
}

expect Estimate { value: 100.0, variance: 9.0 }.standard_error() == 3.0

test "counts of events are unbiased" (plan: List<Planned>, kind: Kind) {
  truth = plan.count(one => one.kind == kind)
  expect is_unbiased(
    plan,
    truth,
    traces => estimate_events(traces, event => event.kind == kind.name),
  )
}

test "totals are unbiased" (plan: List<Planned>) {
  truth = plan.sum(one => Int(one.amount))
  expect is_unbiased(plan, truth, traces => estimate_total(traces, event => F64(event.payload)))
}

test "a combination has the weight of its rarest kind, not the product of the weights" {
  traces = sampled([planned(:http, 4), planned(:query, 6), planned(:error, 0)], 7)
  expect estimate_requests_with(traces, ["http", "query"]).value == 4.0
  expect estimate_requests_with(traces, ["error", "http", "error"]).value == 2.0
  expect estimate_requests_with(traces, []).value == 1.0
  expect estimate_requests_with(traces, ["http", "cache"]) == Estimate { value: 0.0, variance: 0.0 }
}

test "a kind that appears twice counts once, at its looser threshold" {
  traces = sampled([planned(:query, 7), planned(:query, 4)], 7)
  expect estimate_requests_with(traces, ["query"]).value == 2.0
}

test "counts of requests with a combination are unbiased" (plan: List<Planned>, kinds: List<Kind>) {
  has_all = not plan.is_empty() and kinds.all(kind => plan.any(one => one.kind == kind))
  names = kinds.map(kind => Text(kind.name))
  expect is_unbiased(plan, Int(has_all), traces => estimate_requests_with(traces, names))
}

fn errors_without_queries(traces: [Trace<Int>]) -> Estimate {
  estimate_requests(traces, events => {
    events.any(event => event.kind == "error") and not events.any(event => event.kind == "query")
  })
}

test "a request that shows its query cancels out those whose queries were dropped" {
  plan = [planned(:error, 0), planned(:query, 6)]
  expect errors_without_queries(sampled(plan, each(0..6))).value == 1.0
  expect errors_without_queries(sampled(plan, each(6, 7))).value == -3.0
}

test "a condition is asked once for each threshold, about all the events up to it" {
  var sizes = List<Int>()
  traces =
    sampled([planned(:query, 6), planned(:http, 2), planned(:query, 6), planned(:http, 2)], 7)
  _ = estimate_requests(traces, events => {
    sizes.push(events.size)
    true
  })

  expect sizes == [2, 4]
}

test "counts of requests are unbiased for any condition" (plan: List<Planned>, answers: [Bool; 8]) {
  is_match = not plan.is_empty() and answers[row_for(plan.map(one => one.kind.name))]
  expect is_unbiased(plan, Int(is_match), traces => {
    estimate_requests(traces, events => answers[row_for(events.map(event => event.kind[..]))])
  })
}
