// A shop's requests go through two stages of sampling and then a size budget. The demo shows one
// surviving tree, and compares estimates from the survivors with the true counts.

import random
import tracesample { Estimate, Event, Policy, Request, Threshold, Trace }

// The payload of an event can be any type.
data Span { name: Text, millis: Int }

fn checkout(number: Int, edit rng: random.Rng) -> List<Event<Span>> {
  // The integer is drawn once, where the request begins, and is passed along with it.
  request = Request { id: "checkout-{number}", randomness: rng.below(1 << 56) }
  root = Event.new(request, 1, "http", Span { name: "POST /checkout", millis: 80 }, size: 200)
  call = root.child(2, "rpc", Span { name: "call payments", millis: 60 }, size: 100)
  query = call.child(3, "query", Span { name: "insert charge", millis: rng.below(50) }, size: 300)

  var events: List<Event<Span>> = [root, call, query]
  if rng.chance(0.05) {
    events.push(query.child(4, "error", Span { name: "deadlock", millis: 0 }, size: 500))
    if rng.chance(0.7) {
      events.push(call.child(5, "retry", Span { name: "insert again", millis: 9 }, size: 100))
    }
  }

  events
}

fn print_tree(trace: Trace<Span>) {
  Console.print("{trace.request.id}:")
  for node in trace.nodes {
    gap = if node.skipped > 0 { " (below {node.skipped} dropped)" } else { "" }
    indent = "  ".repeat(node.depth + 1)
    Console.print(
      "{indent}{node.event.payload.name}, weight {node.event.weight().to_fixed(1)}{gap}"
    )
  }
}

// With nothing dropped, an estimate is the true count.
fn compare(
  label: Str,
  all: [Trace<Span>],
  kept: [Trace<Span>],
  count: fn([Trace<Span>]) -> Estimate,
) {
  estimate = count(kept)
  guess = "{estimate.value.to_fixed(0)} ± {(2.0 * estimate.standard_error()).to_fixed(0)}"
  Console.print("{label.pad_end(34)}{count(all).value.to_fixed(0).pad_start(7)}  {guess}")
}

fn has_kind(events: [read Event<Span>], kind: Str) -> Bool {
  events.any(event => event.kind == kind)
}

fn main() {
  var rng = random.new(7), events = List<Event<Span>>()
  for number in 0..20_000 { events.append(checkout(number, edit rng)) }

  agent = Policy {
    others: Threshold.one_in(4),
    kinds: Map.of_pairs([("error", Threshold.keep_all()), ("retry", Threshold.one_in(2))]),
  }

  collector = Policy {
    others: Threshold.keep_all(),
    kinds: Map.of_pairs([("rpc", Threshold.from_rate(0.01)), ("query", Threshold.from_rate(0.1))]),
  }

  stored = tracesample.thin(tracesample.thin(events, agent), collector)
  fitted = tracesample.thin_to_budget(stored, 2_000_000)
  Console.print(
    "{events.size} events, {stored.size} after two stages, {fitted.events.size} in 2 MB\n"
  )

  all = tracesample.rebuild(events)
  kept = tracesample.rebuild(fitted.events)
  if kept.first_where(trace => trace.nodes.size == 4) is some(trace) { print_tree(trace) }

  Console.print("\n{"true".pad_start(41)}  estimated")
  compare("requests", all, kept, traces => tracesample.estimate_requests_with(traces, []))
  compare("errors", all, kept, traces => {
    tracesample.estimate_events(traces, event => event.kind == "error")
  })

  compare("milliseconds in queries", all, kept, traces => {
    tracesample.estimate_total(traces, event => {
      if event.kind == "query" { F64(event.payload.millis) } else { 0.0 }
    })
  })

  compare("requests with an error and a retry", all, kept, traces => {
    tracesample.estimate_requests_with(traces, ["error", "retry"])
  })

  compare("requests with an error, no retry", all, kept, traces => {
    tracesample.estimate_requests(
      traces,
      seen => has_kind(seen, "error") and not has_kind(seen, "retry"),
    )
  })
}
