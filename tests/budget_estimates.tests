// A budget's threshold depends on the random integers themselves, so estimates after it can't be
// checked by trying a few draws for one request. These tests repeat a whole run many times instead.

import random
import tracesample { Estimate, Event, Policy, Request }
import ./helpers/samples { all, keep_all, policy_passing }

const requests = 100

fn few_queries() -> Policy { policy_passing(all, [("query", all / 4)]) }

// Each request has an http event, and a query that's three times as large.
fn drawn_events(edit rng: random.Rng) -> List<Event<Int>> {
  var events = List<Event<Int>>()
  for number in 0..requests {
    root = Event.new(Request { id: "{number}", randomness: rng.below(all) }, 1, "http", 0)
    events += [root, root.child(2, "query", 0, size: 3)]
  }

  events
}

fn estimate_after(policy: Policy, budget: Size, edit rng: random.Rng) -> Estimate {
  fitted = tracesample.thin_to_budget(tracesample.thin(drawn_events(edit rng), policy), budget)
  tracesample.estimate_requests_with(tracesample.rebuild(fitted.events), ["http"])
}

fn repeated(policy: Policy, budget: Size, runs: Size) -> List<Estimate> {
  var rng = random.new(1)
  List.filled_by(runs, _ => estimate_after(policy, budget, edit rng))
}

fn mean(estimates: [Estimate]) -> F64 { estimates.sum(one => one.value) / F64(estimates.size) }

// Taking the cutoff from the last request to stay would give a mean of about 111.
test "a budget with room for only ten requests leaves the mean estimate true" {
  // The mean of this many runs has a standard error of 0.7.
  estimates = repeated(keep_all(), 40, 2000)
  expect (mean(estimates) - 100.0).abs() < 2.5
}

test "after a stage and a budget, the truth is usually within two standard errors" {
  estimates = repeated(few_queries(), 130, 2000)
  covered = estimates.count(one => (one.value - 100.0).abs() <= 2.0 * one.standard_error())
  expect 1800 <= covered <= 1960

  // Here the requests with higher integers are also larger, which makes estimates run high: by 3%
  // with about 55 requests kept. NOTES.md says why that's accepted.
  typical_error = (estimates.sum(one => one.variance) / F64(estimates.size)).sqrt()
  expect (mean(estimates) - 100.0).abs() < typical_error / 3.0
}

test "after a budget in proportion, common kinds run a little high, and the rarest doesn't" {
  var rng = random.new(1), roots = List<Estimate>(), queries = List<Estimate>()
  for _ in 0..2000 {
    lowered = tracesample.thin_in_proportion(drawn_events(edit rng), few_queries(), 130)
    traces = tracesample.rebuild(lowered.events)
    roots.push(tracesample.estimate_requests_with(traces, ["http"]))
    queries.push(tracesample.estimate_requests_with(traces, ["query"]))
  }

  covered = roots.count(one => (one.value - 100.0).abs() <= 2.0 * one.standard_error())
  expect 1850 <= covered <= 1950

  // README.md gives this bias as 0.6%. The two means have standard errors of 0.15 and 0.5.
  expect (mean(roots) - 100.6).abs() < 0.45
  expect (mean(queries) - 100.0).abs() < 1.5
}
