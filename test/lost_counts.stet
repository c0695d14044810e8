// Counts 200,000 requests, in the ways that are most likely to lose them.

import random
import tracesample { Estimate, Event, Policy, Randomness, Request, Threshold, thin_in_proportion }

const requests = 200_000

fn keep_all() -> Policy { Policy { others: Threshold.keep_all() } }

fn roots_by(draw: fn(edit random.Rng) -> Randomness) -> List<Event<Int>> {
  var rng = random.new(1)
  List.filled_by(requests, number => {
    request = Request { id: "{number}", randomness: draw(edit rng) }
    Event.new(request, 1, "http", number, size: 200)
  })
}

fn roots() -> List<Event<Int>> { roots_by((edit rng) => rng.below(1 << 56)) }

fn estimate_of(take events: List<Event<Int>>) -> Estimate {
  tracesample.estimate_requests_with(tracesample.rebuild(events), ["http"])
}

// The errors alone would overrun the budget.
fn during_an_outage() {
  var events = roots()
  for number in 0..requests by 200 { events.push(events[number].child(3, "error", 0, size: 500)) }

  left = thin_in_proportion(events, keep_all(), 400_000, spared: ["error"]).events
  if left.count(event => event.kind == "error") != 720 or left.size != 920 {
    panic("720 errors and 200 roots should be left")
  }

  estimate = estimate_of(left)
  if (estimate.value - F64(requests)).abs() > 4.0 * estimate.standard_error() {
    panic("the estimate should be within four standard errors of the truth")
  }
}

fn after_a_resend() {
  originals = roots()
  lowered = thin_in_proportion(originals, keep_all(), 2_000_000)
  screened = tracesample.screen(lowered.events + originals)
  if screened.events != originals or screened.repeats != 10_000 or screened.set_aside.size > 0 {
    panic("the survivors should be repeats of the originals")
  }

  if estimate_of(screened.events).value != F64(requests) { panic("the count should be exact") }
  if thin_in_proportion(screened.events, lowered.policy, 2_000_000).events != lowered.events {
    panic("the next budget should have the same survivors, with the same weights")
  }
}

// README.md warns of this. The sample has the usual size, and the estimate looks sure of itself.
fn with_narrow_integers(width: Int, expected: F64, standard_error: F64) {
  narrow = roots_by((edit rng) => rng.below(1 << width))
  if tracesample.thin(narrow, Policy { others: Threshold.from_rate(0.875) }).size > 0 {
    panic("nothing should pass a rate of 7 in 8")
  }

  left = thin_in_proportion(narrow, keep_all(), 2_000_000).events
  estimate = estimate_of(left)
  if left.size != 10_000 or (estimate.value - expected).abs() > 10.0 {
    panic("10,000 roots should be left, and stand for hardly more than themselves")
  }

  if (estimate.standard_error() / standard_error - 1.0).abs() > 0.25 {
    panic("the standard error should be as small as README.md says")
  }
}

fn main() {
  during_an_outage()
  after_a_resend()
  with_narrow_integers(32, expected: 10_000.0, standard_error: 0.02)
  with_narrow_integers(53, expected: 11_348.0, standard_error: 39.0)
}
