// Spares 100,000 kinds in a batch of a million events. Work that grew with the list times the batch
// would never finish.

import tracesample { Event, Lowered, Policy, Request, Threshold }

const requests = 500_000
const error_kinds = 100_000

// Each request has a root and an error, both of size 1. Their integers are evenly spaced.
fn thinned_to(budget: Size) -> Lowered<Int> {
  var events = List<Event<Int>>()
  for number in 0..requests {
    request = Request { id: "{number}", randomness: (1 << 56) / requests * number }
    root = Event.new(request, 1, "http", 0)
    events += [root, root.child(2, "error-{number % error_kinds}", 0)]
  }

  spared = List.filled_by(error_kinds, number => "error-{number}")
  tracesample.thin_in_proportion(events, Policy { others: Threshold.keep_all() }, budget, spared)
}

// How many roots are left, and how many errors.
fn counts(lowered: Lowered<Int>) -> (Int, Int) {
  roots = lowered.events.count(event => event.kind == "http")
  (roots, lowered.events.size - roots)
}

fn main() {
  if counts(thinned_to(600_000)) != (100_000, requests) {
    panic("every error should stay, and the roots should fill the room that's left")
  }

  if counts(thinned_to(300_000)) != (30_000, 270_000) {
    panic("errors that overrun the budget should be cut until they fit beside the reserve")
  }
}
