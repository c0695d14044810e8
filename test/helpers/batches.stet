// A batch of 200,000 requests that each have a root of size 200, for the scripts that count them.

import random
import tracesample { Estimate, Event, Policy, Randomness, Request, Threshold }

pub const requests = 200_000

pub fn keep_all() -> Policy { Policy { others: Threshold.keep_all() } }

pub fn roots_by(draw: fn(edit random.Rng) -> Randomness) -> List<Event<Int>> {
  var rng = random.new(1)
  List.filled_by(requests, number => {
    request = Request { id: "{number}", randomness: draw(edit rng) }
    Event.new(request, 1, "http", number, size: 200)
  })
}

pub fn roots() -> List<Event<Int>> { roots_by((edit rng) => rng.below(1 << 56)) }

pub fn estimate_of(take events: List<Event<Int>>) -> Estimate {
  tracesample.estimate_requests_with(tracesample.rebuild(events), ["http"])
}
