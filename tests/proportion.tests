// The budget in proportion. The cases with kinds to spare are in sparing.tests.

import tracesample {
  Estimate, Event, Lowered, Policy, Randomness, Request, Threshold, estimate_requests_with, rebuild,
  thin, thin_in_proportion, thin_to_budget,
}
import ./helpers/samples { Kind, all, dump_policy, policy_by_kind, threshold_passing }

fn first_policy() -> Policy { dump_policy(all, all / 128) }

// Each request has a small root and a large dump. Their integers are evenly spaced, highest first.
fn originals() -> List<Event<Int>> {
  var events = List<Event<Int>>()
  for number in 1..=1024 {
    request = Request { id: "{number}", randomness: all - number * (1 << 46) }
    root = Event.new(request, 1, "http", number)
    events += [root, root.child(2, "dump", number, size: 2000)]
  }

  events
}

fn batch() -> List<Event<Int>> { thin(originals(), first_policy()) }

// The events are the roots of this many of the first requests, and the dumps of this many.
fn are_first(events: [Event<Int>], roots: Int, dumps: Int) -> Bool {
  events.map(event => (event.payload, event.id))
    == originals()
      .filter(event => event.payload <= if event.kind == "dump" { dumps } else { roots })
      .map(event => (event.payload, event.id))
}

test "a rare kind that's larger than the budget doesn't empty the batch" {
  emptied = thin_to_budget(batch(), 1500).events
  expect emptied == []
  expect estimate_requests_with(rebuild(emptied), ["http"]) == Estimate {}

  lowered = thin_in_proportion(batch(), first_policy(), 1500)
  expect are_first(lowered.events, roots: 127, dumps: 0)
  expect lowered.policy == dump_policy((1 << 53) - 1, (1 << 46) - 1)

  traces = rebuild(lowered.events)
  expect estimate_requests_with(traces, ["http"]).value.round() == 1016.0
  expect estimate_requests_with(traces, ["dump"]) == Estimate {}
}

test "the lowered policy does for the original events, and for the next budget" {
  lowered = thin_in_proportion(batch(), first_policy(), 5000)
  expect are_first(lowered.events, roots: 383, dumps: 2)
  expect lowered.events.sum(event => event.size) == 4383
  expect lowered.policy == dump_policy(3 * (1 << 53) - 1, 3 * (1 << 46) - 1)

  expect thin(originals(), lowered.policy) == lowered.events
  expect thin_in_proportion(originals(), first_policy(), 5000) == lowered
  expect thin_in_proportion(lowered.events, lowered.policy, 5000) == lowered
}

test "a batch that fits exactly is left as it is, and one that's just over loses the least" {
  expect are_first(batch(), roots: 1024, dumps: 8)
  expect thin_in_proportion(batch(), first_policy(), 17_024)
    == Lowered { events: batch(), policy: first_policy() }

  lowered = thin_in_proportion(batch(), first_policy(), 17_023)
  expect are_first(lowered.events, roots: 1023, dumps: 7)
  expect lowered.policy == dump_policy(all - 1, (1 << 49) - 1)
}

test "events that had passed a stricter stage keep their weights" {
  quarter = thin(batch(), Policy { others: Threshold.one_in(4) })
  lowered = thin_in_proportion(quarter, first_policy(), 5000)
  expect are_first(lowered.events, roots: 256, dumps: 2)
  expect lowered.events.all(event => event.kind == "dump" or event.weight() == 4.0)
  expect lowered.policy == dump_policy(3 * (1 << 53) - 1, 3 * (1 << 46) - 1)
}

test "a budget of 0 lowers the rates only until nothing is left" {
  expect thin_in_proportion(batch(), first_policy(), 0)
    == Lowered { events: [], policy: dump_policy((1 << 46) - 1, (1 << 39) - 1) }
  expect thin_in_proportion(List<Event<Int>>(), first_policy(), 0).policy == first_policy()
}

test "the share is 0 if even the highest integer doesn't fit" {
  luckiest = Event.new(Request { id: "a", randomness: all - 1 }, 1, "http", 0)
  expect thin_in_proportion([luckiest], first_policy(), 0)
    == Lowered { events: [], policy: dump_policy(0, 0) }
}

test "a kind whose rate is 0 takes no room, and stays listed" {
  policy = dump_policy(all, 0)
  lowered = thin_in_proportion(originals(), policy, 1024)
  expect are_first(lowered.events, roots: 1024, dumps: 0) and lowered.policy == policy
}

test "a share is found for sizes whose total wouldn't fit in an Int" {
  var events = originals()
  for edit event in events { event.size = 1 << 56 }
  expect are_first(thin_in_proportion(events, first_policy(), 1 << 56).events, roots: 1, dumps: 0)
}

fn model_threshold(threshold: Threshold, share: Int) -> Threshold {
  threshold_passing(Int(i128(all - threshold.cutoff) * i128(share) / i128(all)))
}

fn model_policy(policy: Policy, share: Int) -> Policy {
  Policy {
    others: model_threshold(policy.others, share),
    kinds: Map.of_pairs(policy.kinds.map((kind, given) => (kind, model_threshold(given, share)))),
  }
}

// The largest share whose policy makes a whole stage fit. It settles each bit in turn.
fn model_share(events: List<Event<Int>>, budget: Size, policy_at: fn(Int) -> Policy) -> Int {
  var share = 0
  for bit in reverse 0..=56 {
    larger = share + (1 << bit)
    if larger <= all and thin(events, policy_at(larger)).sum(event => event.size) <= budget {
      share = larger
    }
  }

  share
}

fn model(events: List<Event<Int>>, policy: Policy, budget: Size) -> Lowered<Int> {
  lowered = model_policy(policy, model_share(events, budget, tried => model_policy(policy, tried)))
  Lowered { events: thin(events, lowered), policy: lowered }
}

// Generated integers tend to be small, and few of those would pass, so they count from the top.
fn events_of(drawn: [(Randomness, Kind, u8)]) -> List<Event<Int>> {
  drawn.map(((from_top, kind, size)) => {
    Event.new(Request { id: "a", randomness: all - 1 - from_top }, 1, kind.name, 0, size / 4)
  })
}

test "it keeps what a search by whole stages would, at any rates" (
  drawn: List<(Randomness, Kind, u8)>,
  rates: [Threshold; 3],
  budget: u8,
) {
  (events, policy) = (events_of(drawn), policy_by_kind(rates))
  lowered = thin_in_proportion(events, policy, budget)
  expect lowered == model(events, policy, budget)
  expect thin_in_proportion(lowered.events, lowered.policy, budget) == lowered
}

// The spared kinds are listed, at a share of their own.
fn model_sparing_policy(policy: Policy, spared: [Text], spared_share: Int, share: Int) -> Policy {
  listed = (policy.kinds.keys() + spared).map(kind => {
    (
      kind,
      model_threshold(policy.threshold(kind), if spared.has(kind) { spared_share } else { share }),
    )
  })

  Policy { others: model_threshold(policy.others, share), kinds: Map.of_pairs(listed) }
}

// The spared kinds fall only if they don't fit beside the reserve.
fn model_sparing(
  events: List<Event<Int>>,
  policy: Policy,
  budget: Size,
  spared: [Text],
) -> Lowered<Int> {
  others = thin(events, policy).filter(event => not spared.has(event.kind))
  reserve = min(budget / 10, others.sum(event => event.size))
  spared_share =
    model_share(events, budget - reserve, tried => model_sparing_policy(policy, spared, tried, 0))
  share =
    model_share(events, budget, tried => model_sparing_policy(policy, spared, spared_share, tried))
  lowered = model_sparing_policy(policy, spared, spared_share, share)
  Lowered { events: thin(events, lowered), policy: lowered }
}

test "it keeps what a search by whole stages would, whichever kinds are spared" (
  drawn: List<(Randomness, Kind, u8)>,
  rates: [Threshold; 3],
  budget: u8,
  kinds: List<Kind>,
) {
  (events, policy) = (events_of(drawn), policy_by_kind(rates))

  // A long list would nearly always spare every kind. No event is an audit.
  for count in 0..=min(kinds.size, 3) {
    spared = kinds[..count].map(kind => Text(kind.name)) + List<Text>.filled(count % 2, "audit")
    lowered = thin_in_proportion(events, policy, budget, spared)
    expect lowered == model_sparing(events, policy, budget, spared)
    expect thin_in_proportion(lowered.events, lowered.policy, budget, spared) == lowered
  }
}
