// Screens a million events, of which a third are in bad requests, and fits the good ones into a
// budget. Work that grew with the number of bad requests times the batch would never finish.

import tracesample { Event, Policy, Request, Threshold }

const pairs = 170_000

// Each pair has a good request with a root and a dump, sent twice, and a bad one with two events.
fn batch() -> List<Event<Int>> {
  var events = List<Event<Int>>()
  for number in 0..pairs {
    randomness = (1 << 56) / pairs * number
    root = Event.new(Request { id: "good-{number}", randomness }, 1, "http", 0)
    dump = root.child(2, "dump", 0, size: 2000)
    bad = Event.new(Request { id: "bad-{number}", randomness }, 1, "http", 0)
    events += [root, bad, dump, root, bad.child(1, "query", 0), dump]
  }

  events
}

fn main() {
  screened = tracesample.screen(batch())
  if screened.events.size != 2 * pairs or screened.repeats != 2 * pairs {
    panic("the good requests should lose just their repeats")
  }

  if screened.set_aside.count(request => request.events.size == 2) != pairs {
    panic("every bad request should be set aside whole")
  }

  policy = Policy {
    others: Threshold.keep_all(),
    kinds: Map.of_pairs([("dump", Threshold.one_in(128))]),
  }

  lowered = tracesample.thin_in_proportion(screened.events, policy, 500_000)
  if not 498_000 < lowered.events.sum(event => event.size) <= 500_000 {
    panic("the survivors should fill the budget, to within one dump")
  }

  estimate = tracesample.estimate_requests_with(tracesample.rebuild(lowered.events), ["http"])
  if (estimate.value - F64(pairs)).abs() > 10.0 { panic("the estimate should be of the good ones") }
}
