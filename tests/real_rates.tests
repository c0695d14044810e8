// Estimates over several requests, at rates as low as those in real use. Each request has its own
// random integer, and the tests try every combination that can make a difference.

import tracesample { Estimate, Event, Request, Threshold, Trace }
import ./helpers/averages { average_to, is_close, row_for }
import ./helpers/samples { Kind, all }

table Rate       | one_in: Int {
  whole          | 1
  half           | 2
  third          | 3
  ten_thousandth | 10_000
  nearly_that    | 10_001
  billionth      | 1_000_000_000
  lowest         | 1 << 56
}

fn Rate.threshold(self) -> Threshold {
  Threshold.one_in(@one_in) catch _ { panic("it's a rate") }
}

data Planned { kind: Kind, rate: Rate, amount: i8 = 1 }

// The combinations multiply with each request, so there are few.
type Plan = List<Planned> where it.size <= 5
type Plans = [Plan; 3]

fn survivors_of(plan: [Planned], request_id: Str, randomness: Int) -> List<Event<Int>> {
  var events = List<Event<Int>>()
  for at, planned in plan {
    request = Request { id: request_id, randomness }
    event = Event.new(request, u64(at), planned.kind.name, Int(planned.amount))
    if event.thinned(planned.rate.threshold()) is some(kept) { events.push(kept) }
  }

  events
}

data Outcome { chance: F64, events: List<Event<Int>> }

// All the integers between two neighboring cutoffs keep the same events, so one stands for them.
fn outcomes_of(plans: [Plan]) -> List<Outcome> {
  plan = plans.last() else return [Outcome { chance: 1.0, events: [] }]
  var cutoffs = (plan.map(planned => Int(planned.rate.threshold().cutoff)) + [0, all]).sorted()
  cutoffs.dedup()

  var combined = List<Outcome>()
  for earlier in outcomes_of(plans[..plans.size - 1]) {
    for at in 1..cutoffs.size {
      combined.push(Outcome {
        chance: earlier.chance * F64(cutoffs[at] - cutoffs[at - 1]) / F64(all),
        events: earlier.events + survivors_of(plan, "{plans.size}", cutoffs[at - 1]),
      })
    }
  }

  combined
}

fn traces_of(events: List<Event<Int>>) -> List<Trace<Int>> {
  tracesample.rebuild(events) catch _ { panic("the ids are different") }
}

fn is_unbiased(plans: [Plan], truth: Int, estimate: fn([Trace<Int>]) -> Estimate) -> Bool {
  average_to(truth, outcomes_of(plans).map(one => (one.chance, estimate(traces_of(one.events)))))
}

test "counts of events are unbiased" (plans: Plans, kind: Kind) {
  truth = plans.sum(plan => plan.count(one => one.kind == kind))
  expect is_unbiased(plans, truth, traces => {
    tracesample.estimate_events(traces, event => event.kind == kind.name)
  })
}

test "totals are unbiased" (plans: Plans) {
  truth = plans.sum(plan => plan.sum(one => Int(one.amount)))
  expect is_unbiased(plans, truth, traces => {
    tracesample.estimate_total(traces, event => F64(event.payload))
  })
}

test "counts of requests with a combination are unbiased" (plans: Plans, wanted: [Bool; 3]) {
  kinds = Kind.all.filter(kind => wanted[Int(kind)])
  truth = plans.count(
    plan => not plan.is_empty() and kinds.all(kind => plan.any(one => one.kind == kind))
  )
  names = kinds.map(kind => Text(kind.name))
  expect is_unbiased(plans, truth, traces => tracesample.estimate_requests_with(traces, names))
}

test "counts of requests are unbiased for any condition" (plans: Plans, answers: [Bool; 8]) {
  truth =
    plans.count(plan => not plan.is_empty() and answers[row_for(plan.map(one => one.kind.name))])
  expect is_unbiased(plans, truth, traces => {
    tracesample.estimate_requests(traces, events => {
      answers[row_for(events.map(event => event.kind[..]))]
    })
  })
}

// Every third request has no error, starting with the first.
test "each of many requests kept at 1 in 10,000 counts for 10,000" {
  http = Planned { kind: :http, rate: :ten_thousandth, amount: 3 }
  error = Planned { kind: :error, rate: :whole, amount: 0 }
  var events = List<Event<Int>>()
  for number in 0..3000 {
    plan: List<Planned> = if number % 3 == 0 { [http] } else { [http, error] }
    events += survivors_of(plan, "{number}", all - 1)
  }

  traces = traces_of(events)
  count = tracesample.estimate_events(traces, event => event.kind == "http")
  expect is_close(count.value, 3000.0 * 10_000.0)
  expect is_close(count.variance, 3000.0 * 10_000.0 * 9999.0)
  expect is_close(tracesample.estimate_total(traces, event => F64(event.payload)).value, 9e7)
  expect is_close(tracesample.estimate_requests_with(traces, ["http", "error"]).value, 2e7)
  expect is_close(tracesample.estimate_requests(traces, seen => seen.size == 2).value, 2e7)
  expect tracesample.estimate_requests(traces, seen => seen.any(event => event.kind == "error"))
    == Estimate { value: 2000.0, variance: 0.0 }
}

test "every event of a long request is counted" {
  plan = List.filled_by(3000, at => Planned { kind: :query, rate: Rate.all[at % 4] })
  traces = traces_of(survivors_of(plan, "a", all - 1))
  expect is_close(tracesample.estimate_events(traces, _ => true).value, 750.0 * 10_006.0)
  expect is_close(tracesample.estimate_requests(traces, seen => seen.size == 3000).value, 10_000.0)
}
