// Rebuilding trees, and filling in ancestry.

import tracesample { Event, EventId, Request, Trace, rebuild, thin, with_full_ancestry }
import ./helpers/flaws { short_lists }
import ./helpers/samples { Draw, from_eighth, policy_of, request_of }

fn event_under(ancestors: [EventId], id: EventId, request_id: Str = "a") -> Event<Int> {
  Event.new(request_of(request_id, 7), id, "http", 0, ancestors: copy ancestors)
}

// Each node is a dash for each level, its id, and a question mark for each ancestor it skips.
fn outline(trace: Trace<Int>) -> Text {
  trace.nodes
    .map(node => "{"-".repeat(node.depth)}{node.event.id}{"?".repeat(node.skipped)}")
    .join(" ")
}

test "a tree is depth first, whatever order its events arrive in" {
  events = [event_under([1, 2], 4), event_under([1], 3), event_under([1], 2), event_under([], 1)]
  traces = rebuild(events)
  expect traces.map(outline) == ["1 -3 -2 --4"]
  expect traces[0].nodes.map(node => node.parent) == [none, 0, 0, 2]
}

test "an event goes under its nearest surviving ancestor" {
  events = [event_under([], 1), event_under([1], 2), event_under([1, 2, 3, 4], 5)]
  expect rebuild(events).map(outline) == ["1 -2 --5??"]
}

test "a request whose root was dropped has several roots" {
  events = [event_under([1], 2), event_under([1, 3], 4), event_under([1, 2], 5)]
  expect rebuild(events).map(outline) == ["2? -5 4??"]
}

test "requests stay apart, even with the same event ids and random integer" {
  traces = rebuild([event_under([1], 2, "b"), event_under([], 1, "a"), event_under([], 3, "b")])
  expect traces.map(trace => "{trace.request.id}: {outline(trace)}") == ["b: 2? 3", "a: 1"]
}

expect rebuild(List<Event<Int>>()).is_empty()

fn refusal(events: List<Event<Int>>) -> Text {
  _ = rebuild(events) catch conflict { return "{conflict}" }
  "accepted"
}

test "events that contradict each other are refused" {
  root = event_under([], 1)
  expect refusal([root, Event.new(request_of("a", 6), 2, "http", 0)])
    == "request a has more than one random integer"
  expect refusal([event_under([], 1, "b"), root, root]) == "request a has event 1 more than once"

  cycle = "request a has an event that is its own ancestor"
  expect refusal([event_under([1], 1)]) == cycle
  expect refusal([root, event_under([3], 2), event_under([2], 3)]) == cycle
}

test "a cycle is refused even if no event's parent is on it" {
  cycle = "request a has an event that is its own ancestor"
  expect refusal([event_under([1, 2], 1), event_under([], 2)]) == cycle
  expect refusal([event_under([3, 2], 1), event_under([], 2), event_under([1], 3)]) == cycle
  expect refusal([event_under([3, 2], 1), event_under([], 2), event_under([1, 2], 3)]) == cycle
}

test "an event may list more ancestors than its parent does" {
  events = [event_under([1, 2], 3), event_under([], 2), event_under([], 1)]
  expect rebuild(events).map(outline) == ["2 -3 1"]
}

// Whether following the lists from `event` leads to `goal`, in at most this many steps.
fn leads_to(events: [Event<Int>], event: Event<Int>, goal: EventId, steps: Int) -> Bool {
  steps > 0 and events.any(above => {
    event.ancestors.has(above.id) and (above.id == goal or leads_to(events, above, goal, steps - 1))
  })
}

// Events 0 to 2 each list any two ancestors or fewer. One of those may be 3, which is missing.
test "events are refused exactly when they list one another in a cycle" {
  lists = short_lists()
  for first in lists {
    for second in lists {
      for third in lists {
        events = [event_under(first, 0), event_under(second, 1), event_under(third, 2)]
        is_circular = events.any(event => leads_to(events, event, event.id, 3))
        expect refusal(events)
          == if is_circular {
            "request a has an event that is its own ancestor"
          } else {
            "accepted"
          }
      }
    }
  }
}

// An event that lists any of the first few ids, which may contradict the others.
data Tangled { ancestors: FewAncestors, is_kept: Bool }
type FewAncestors = List<Draw> where it.size <= 3

test "what's accepted is still accepted once it's filled in, or thinned" (tangle: [Tangled; 4]) {
  events = List.filled_by(4, at => event_under(tangle[at].ancestors.map(id => u64(id)), u64(at)))
  if refusal(events) != "accepted" { return }
  for stored in [events, with_full_ancestry(events)] {
    expect refusal(stored) == "accepted"
    expect refusal(stored.filter(event => tangle[Int(event.id)].is_kept)) == "accepted"
  }
}

test "a second random integer is refused, whether it's higher or lower, and wherever it comes" {
  var events = List.filled_by(4, at => event_under([], u64(at)))
  odd = Request { id: "a", randomness: events[0].request.randomness + each(-1, 1) }
  events.insert(each(0..=4), Event.new(odd, 9, "http", 0))
  expect refusal(events) == "request a has more than one random integer"
}

test "an id is refused the second time, even on a different event" {
  var events = List.filled_by(4, at => event_under([], u64(at), if at == 1 { "b" } else { "a" }))
  id: EventId = each(0, 2, 3)
  events.insert(each(0..=4), Event.new(request_of("a", 7), id, "query", 5, ancestors: [9]))
  expect refusal(events) == "request a has event {id} more than once"
}

test "an event finds its root across hundreds of dropped ancestors" {
  var chain: List<Event<Int>> = [event_under([], 0)]
  for id in 1..=300 {
    chain.push(chain[id - 1].child(u64(id), if id == 300 { "error" } else { "query" }, 0))
  }

  expect rebuild(thin(chain, policy_of([0, 8, 0]))).map(outline) == ["0 -300{"?".repeat(299)}"]
}

test "a very deep tree needs no deep stack" {
  chain = List.filled_by(50_000, at => event_under([u64(at)], u64(at + 1)))
  expect rebuild(chain.reversed())[0].nodes.last()?.depth == 49_999
}

test "events that named only their parents stay connected once their ancestry is filled in" {
  imported = [event_under([2], 3), event_under([1], 2), event_under([], 1)]
  expect rebuild(imported.filter(event => event.id != 2)).map(outline) == ["3? 1"]

  completed = with_full_ancestry(imported)
  expect rebuild(completed.filter(event => event.id != 2)).map(outline) == ["1 -3?"]
}

test "filling in ancestry keeps what an event already knew" {
  gap = [event_under([1], 2, "a"), event_under([2, 3], 4, "a")]
  knows_more = [event_under([], 2, "b"), event_under([1, 2], 3, "b")]
  expect with_full_ancestry(gap[..] + knows_more).map(event => event.ancestors)
    == [[1], [1, 2, 3], [], [1, 2]]
}

// The true chain is 1 to 5, and 2 never arrived. Only 5 names the root, and only 4 names 3.
test "an ancestor that only the event lists still connects it once its ancestry is filled in" {
  imported = [event_under([], 1), event_under([2], 3), event_under([3], 4), event_under([1, 4], 5)]
  completed = with_full_ancestry(imported)
  expect rebuild(completed.filter(event => event.id is 1 | 5)).map(outline) == ["1 -5???"]
  expect rebuild(completed.filter(event => event.id != 4)).map(outline) == ["1 3? -5?"]
}

test "an event's list and its parent's are merged in the order that they show" {
  (parents, own, expected): (List<EventId>, List<EventId>, List<EventId>) = each(
    ([1, 3], [1, 2, 9], [1, 2, 3, 9]),
    ([1, 3], [1, 2, 3, 9], [1, 2, 3, 9]),
    ([2, 4], [1, 2, 3, 9, 5], [1, 2, 3, 4, 9, 5]),
    ([1, 2, 3], [1, 9], [1, 2, 3, 9]),

    // Where they contradict each other, the parent's order stands.
    ([1, 2], [2, 1, 9], [1, 2, 9]),
  )

  completed = with_full_ancestry([event_under(parents, 9), event_under(own, 10)])
  expect completed[1].ancestors == expected
}

test "a thinned event keeps its weight and all else when its ancestry is filled in" {
  leaf = Event.new(request_of("a", 7), 3, "query", 42, size: 40, ancestors: [2])
  var expected = try leaf.thinned(from_eighth(6))
  completed = with_full_ancestry([expected, event_under([1], 2)])
  expected.ancestors = [1, 2]
  expect completed == [event_under([1], 2), expected]
  expect completed[1].weight() == 4.0
}

// A planned event's id is its position in the plan. Its parent is an earlier one, or else nothing.
data Planned { parent_pick: u8, is_kept: Bool, arrival: u8 }

fn planned_parent(plan: [Planned], at: Int) -> Int? {
  pick = Int(plan[at].parent_pick) % (at + 1)
  if pick == 0 { none } else { at - pick }
}

fn planned_ancestors(plan: [Planned], at: Int) -> List<EventId> {
  parent = planned_parent(plan, at) else return []
  planned_ancestors(plan, parent) + [u64(parent)]
}

// The model cuts each dropped event out of the whole tree, and lifts its children into its place.
fn lifted_into(plan: [Planned], parent: Int?, skipped: Int) -> List<(Int, Int)> {
  var lifted = List<(Int, Int)>()
  for at, planned in plan {
    if planned_parent(plan, at) != parent { continue }
    lifted += if planned.is_kept { [(at, skipped)] } else { lifted_into(plan, at, skipped + 1) }
  }

  lifted
}

fn model_outline(plan: [Planned], parent: Int?, depth: Int) -> List<Text> {
  lifted_into(plan, parent, 0)
    .sorted_by(((at, _)) => (plan[at].arrival, at))
    .flat_map(((at, skipped)) => {
      ["{"-".repeat(depth)}{at}{"?".repeat(skipped)}"] + model_outline(plan, at, depth + 1)
    })
}

test "any survivors make the tree that cutting out the others would" (plan: List<Planned>) {
  var events = List<Event<Int>>()
  for at, planned in plan {
    if planned.is_kept {
      events.push(event_under(planned_ancestors(plan, at), u64(at)))
    }
  }

  traces = rebuild(events.sorted_by(event => plan[Int(event.id)].arrival))
  expect traces.map(outline).join(" | ") == model_outline(plan, none, 0).join(" ")
  for trace in traces {
    for at, node in trace.nodes {
      expect node.parent == trace.nodes[..at].find_last_where(above => above.depth < node.depth)
    }
  }
}

test "any tree's ancestry can be filled in from its parents" (plan: List<Planned>) {
  imported =
    List.filled_by(plan.size, at => event_under(planned_ancestors(plan, at).last_items(1), u64(at)))
  completed = with_full_ancestry(imported.sorted_by(event => plan[Int(event.id)].arrival))
  expect completed.sorted_by(event => event.id)
    == List.filled_by(plan.size, at => event_under(planned_ancestors(plan, at), u64(at)))
}

// Each event of a chain may be missing, and lists its parent and any of its other ancestors.
data Patchy { is_missing: Bool, lists: [Bool; 6] }

test "filling in patchy lists gives each event what it and its nearest ancestor list" (
  chain: [Patchy; 7],
) {
  var imported = List<Event<Int>>()
  for at, patchy in chain {
    if patchy.is_missing { continue }
    ancestors = List.filled_by(at, id => id).filter(id => id == at - 1 or patchy.lists[id])
    imported.push(event_under(ancestors.map(id => u64(id)), u64(at)))
  }

  completed = with_full_ancestry(imported).sorted_by(event => event.id)
  for at, given in imported {
    var known = Set.of(given.ancestors)
    if completed.last_where(above => given.ancestors.has(above.id)) is some(nearest) {
      known.extend(nearest.ancestors)
    }

    expect completed[at].ancestors.sorted() == known.keys().sorted()
    expect completed[at].ancestors.last() == given.ancestors.last()
  }

  expect rebuild(completed).map(outline) == rebuild(imported).map(outline)
}

// Three requests, which use the same event ids. The first two share a random integer.
type Plans = [List<Planned>; 3]

// Makes the events as a user would, with `child`, and mixes the requests together. The queries are
// the events that aren't to be kept.
fn grown(plans: Plans) -> List<Event<Int>> {
  var events = List<Event<Int>>()
  for number, plan in plans {
    start = events.size
    for at, planned in plan {
      kind = if not planned.is_kept { "query" } else if at % 2 == 0 { "http" } else { "error" }
      event = if planned_parent(plan, at) is some(parent) {
        events[start + parent].child(u64(at), kind, number, size: at)
      } else {
        Event.new(request_of("{number}", 6 + number / 2), u64(at), kind, number, size: at)
      }

      events.push(event)
    }
  }

  events.sorted_by(event => plans[event.payload][Int(event.id)].arrival)
}

fn by_request_and_id(events: [Event<Int>]) -> List<Event<Int>> {
  events.sorted_by(event => (event.payload, event.id))
}

test "mixed requests each get their own tree, of the events just as a stage left them" (
  plans: Plans,
) {
  kept = thin(grown(plans), policy_of([4, 8, 6]))
  var numbers = List<Int>()
  for event in kept { numbers.push_unique(event.payload) }

  traces = rebuild(kept)
  expect traces.map(outline)
    == numbers.map(number => model_outline(plans[number], none, 0).join(" "))
  expect traces.all(trace => trace.nodes.all(node => node.event.request == trace.request))
  expect by_request_and_id(traces.flat_map(trace => trace.nodes.map(node => node.event)))
    == by_request_and_id(kept)
}

test "filling in mixed requests restores their ancestry, and changes nothing else" (plans: Plans) {
  whole = thin(grown(plans), policy_of([4, 2, 6]))
  var imported = copy whole
  for edit event in imported { event.ancestors = copy event.ancestors.last_items(1) }

  expect with_full_ancestry(imported)
    == rebuild(whole).flat_map(trace => trace.nodes.map(node => node.event))
  expect by_request_and_id(with_full_ancestry(imported)) == by_request_and_id(whole)
}
