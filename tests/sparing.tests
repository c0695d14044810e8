// The budget in proportion, with kinds to spare.

import bytes
import json
import tracesample { Event, Lowered, Policy, Threshold, thin, thin_in_proportion }
import ./helpers/samples { all, dump, eighth, error, keep_all, policy_passing, root, starting }

fn batch() -> List<Event<Int>> { [root(1), dump(1), root(2), root(3), root(6), error(6)] }

// Each survivor's kind, request and weight.
fn left(lowered: Lowered<Int>) -> Text {
  lowered.events
    .map(event => "{event.kind} {event.request.id}: {event.weight().to_fixed(2)}")
    .join(", ")
}

test "a spared error keeps its weight and its room, but not its ancestors" {
  lowered = thin_in_proportion(batch(), starting(), 70, spared: ["error"])
  expect left(lowered) == "http 1: 2.67, dump 1: 5.33, http 2: 2.67, error 6: 1.00"
  expect lowered.policy
    == policy_passing(3 * eighth - 1, [("dump", 3 * (1 << 52) - 1), ("error", all)])
  expect thin(batch(), lowered.policy) == lowered.events

  traces = tracesample.rebuild(lowered.events)
  expect traces[2].nodes.map(node => (node.event, node.depth)) == [(error(6), 0)]
  expect tracesample.estimate_events(traces, event => event.kind == "error").value == 1.0
}

test "with no list, or an empty one, nothing is spared" {
  lowered = thin_in_proportion(batch(), starting(), 70)
  expect left(lowered) == "http 1: 1.33, dump 1: 2.67, http 2: 1.33, http 3: 1.33"
  expect lowered.policy == policy_passing(6 * eighth - 1, [("dump", 3 * eighth - 1)])
  expect thin_in_proportion(batch(), starting(), 70, spared: []) == lowered
}

test "a spared kind is listed even when everything fits" {
  lowered = thin_in_proportion(batch(), starting(), 90, spared: ["error"])
  expect left(lowered)
    == "http 1: 1.00, dump 1: 2.00, http 2: 1.00, http 3: 1.00, http 6: 1.00, error 6: 1.00"
  expect lowered.policy == policy_passing(all, [("dump", all / 2), ("error", all)])
}

test "a kind can be named twice, or have no events" {
  lowered = thin_in_proportion(batch(), starting(), 70, spared: ["error", "audit", "error"])
  expect lowered.events == thin_in_proportion(batch(), starting(), 70, spared: ["error"]).events
  expect lowered.policy
    == policy_passing(3 * eighth - 1, [("dump", 3 * (1 << 52) - 1), ("error", all), ("audit", all)])
}

test "the list's order doesn't show in the policy, even when that's written out" {
  one = thin_in_proportion(batch(), starting(), 70, spared: ["error", "audit", "error"]).policy
  other = thin_in_proportion(batch(), starting(), 70, spared: ["audit", "error"]).policy
  expect json.encode(one) == json.encode(other)
  expect bytes.encode(one) == bytes.encode(other)
}

test "a spared event that fails the given policy still goes, and takes no room" {
  lowered =
    thin_in_proportion([root(1), root(2), dump(4), dump(6)], starting(), 40, spared: ["dump"])
  expect left(lowered) == "http 1: 4.00, dump 4: 2.00"
  expect lowered.policy == policy_passing((1 << 54) - 1, [("dump", all / 2)])
}

test "a spared event that had passed a stricter stage keeps its weight" {
  rare = thin([error(1)], Policy { others: Threshold.one_in(8) })
  events = rare + [root(1), root(2), dump(3)]
  expect left(thin_in_proportion(events, starting(), 60, spared: ["error", "dump"]))
    == "error 1: 8.00, http 1: 4.00, dump 3: 2.00"
}

test "the policy that comes back does for late events and for the next budget" {
  first = thin_in_proportion(batch(), starting(), 70, spared: ["error"])
  next = thin_in_proportion(first.events + [root(7), error(7)], first.policy, 55, spared: ["error"])
  expect left(next) == "http 1: 4.00, error 6: 1.00, error 7: 1.00"
  expect next.policy == policy_passing((1 << 54) - 1, [("dump", eighth - 1), ("error", all)])
}

test "spared events that fill all but the reserve stay, even if nothing else fits in that" {
  lowered = thin_in_proportion(batch(), starting(), 22, spared: ["error"])
  expect left(lowered) == "error 6: 1.00"
  expect lowered.policy == policy_passing(eighth - 1, [("dump", eighth / 2 - 1), ("error", all)])
}

test "spared events that would fit the budget alone are lowered if they'd eat into the reserve" {
  lowered = thin_in_proportion(batch(), starting(), each(20, 21), spared: ["error"])
  expect left(lowered) == "http 1: 4.00"
  expect lowered.policy
    == policy_passing(2 * eighth - 1, [("dump", eighth - 1), ("error", 6 * eighth - 1)])
}

test "spared events that overrun the budget are lowered too, and still take their room first" {
  events = batch() + [error(2), error(4)]
  lowered = thin_in_proportion(events, starting(), 59, spared: ["error", "audit"])
  expect left(lowered) == "http 1: 4.00, error 2: 1.33, error 4: 1.33"
  expect lowered.policy == policy_passing(2 * eighth - 1, [
    ("dump", eighth - 1),
    ("error", 6 * eighth - 1),
    ("audit", 6 * eighth - 1),
  ])

  expect thin_in_proportion(events, starting(), 0, spared: ["error"]).events == []
}

test "one spared event that's larger than the budget doesn't take the other kinds with it" {
  huge = error(1, size: 1000)
  lowered = thin_in_proportion([root(1), huge, root(2)], starting(), 70, spared: ["error"])
  expect left(lowered) == "http 1: 1.00, http 2: 1.00"
  expect lowered.policy == policy_passing(all, [("dump", all / 2), ("error", eighth - 1)])
  expect sparing_errors([root(1), huge, root(2)], 70).events == [root(1), root(2)]
}

test "spared sizes may have a total that wouldn't fit in an Int" {
  events = List.filled(200, error(2, size: all)) + [error(1), root(3)]
  expect left(thin_in_proportion(events, starting(), all, spared: ["error"]))
    == "error 1: 4.00, http 3: 1.00"
}

fn sparing_errors(events: List<Event<Int>>, budget: Size) -> Lowered<Int> {
  thin_in_proportion(events, keep_all(), budget, spared: ["error"])
}

fn five_errors() -> List<Event<Int>> { List.filled_by(5, at => error(at + 1)) }

test "spared errors leave a tenth of the budget, rounded down, for the other kinds" {
  four_errors = "error 1: 1.60, error 2: 1.60, error 3: 1.60, error 4: 1.60"
  all_errors = "error 1: 1.00, error 2: 1.00, error 3: 1.00, error 4: 1.00, error 5: 1.00"
  (budget, survivors, others, errors) = each(
    (100, "http 1: 2.67, http 2: 2.67, {four_errors}", 3 * eighth - 1, 5 * eighth - 1),
    (
      110,
      "http 1: 2.00, http 2: 2.00, http 3: 2.00, {four_errors}",
      4 * eighth - 1,
      5 * eighth - 1,
    ),
    (111, "http 1: 4.00, {all_errors}", 2 * eighth - 1, all),
  )

  lowered = sparing_errors(List.filled_by(7, at => root(at + 1)) + five_errors(), budget)
  expect left(lowered) == survivors
  expect lowered.policy == policy_passing(others, [("error", errors)])
  expect thin_in_proportion(lowered.events, lowered.policy, budget, spared: ["error"]) == lowered
}

test "the reserve is no more than the other kinds could use" {
  expect sparing_errors(five_errors(), 100).events == five_errors()

  small = Event.new(root(1).request, 1, "http", 1, size: 4)
  expect sparing_errors(five_errors() + [small], 104).events == five_errors() + [small]

  // This dump fails the given policy.
  expect thin_in_proportion(five_errors() + [dump(6)], starting(), 100, spared: ["error"]).events
    == five_errors()
}
