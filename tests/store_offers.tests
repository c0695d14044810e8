// Offering events to a store.

import random
import tracesample {
  Conflict, ConflictReason, Event, EventId, Outcome, Policy, Randomness, Refused, Request, Store,
  Threshold,
}
import ./helpers/flaws { Sent, short_lists }
import ./helpers/samples {
  Receipt, all, dump, dump_policy, eighth, past_one_in, policy_passing, request, root, starting,
}
import ./helpers/stores {
  Model, full_policy, full_store, holding, store_of, stream_of, view, weights,
}

test "a store begins empty, with its starting policy" {
  expect view(store_of(each(0, 50), [])).policy == starting()
  expect view(store_of(50, [])) == holding(50, starting(), [])
}

test "the rates fall just far enough to fit, and old events' weights rise" {
  var store = store_of(50, [])
  for event in [root(3), dump(1), root(1)] { expect store.offer(event) == :kept }

  expect store.size() == 50 and store.policy() == starting()

  expect store.offer(root(5)) == :dropped
  expect store.policy().others.cutoff == all - (5 * eighth - 1) and weights(store)[0] == "1.60"

  expect store.offer(root(2)) == :kept
  expect view(store) == holding(50, full_policy(), [dump(1), root(1), root(2)])
  expect weights(store) == ["5.33", "2.67", "2.67"]
}

test "a repeat, or an event that fails the current policy, changes nothing" {
  var store = full_store()
  for event in [root(1, payload: 9), store.events()[1], past_one_in(2, root(1))] {
    expect store.offer(event) == :repeat
  }

  expect store.offer(root(3)) == :dropped
  expect store.offer(Event.new(request(4), 1, "http", 0, size: 0)) == :dropped
  expect view(store) == view(full_store()) and store.events()[1].payload == 0
}

fn expect_refused(edit store: Store<Int>, event: Event<Int>, reason: ConflictReason) {
  conflict = Conflict { request_id: event.request.id, reason }
  expect store.offer(event) == :refused(Refused { conflict, event })
}

test "an event that conflicts comes back, and its request's events stay" {
  var store = full_store()
  expect_refused(edit store, Event.new(request(1), 1, "query", 0, size: 10), :duplicate_event(1))
  expect_refused(edit store, past_one_in(8, root(1)), :duplicate_event(1))

  highest = Event.new(Request { id: "1", randomness: all - 1 }, 3, "http", 0)
  expect_refused(edit store, highest, :mixed_randomness)
  expect store.offer(Event.new(Request { id: "1", randomness: 0 }, 3, "http", 0)) == :dropped

  seventh = Event.new(request(2), 7, "http", 0, size: 0, ancestors: [8])
  expect store.offer(seventh) == :kept
  eighth_event = Event.new(request(2), 8, "http", 0, size: 0, ancestors: [7])
  expect_refused(edit store, eighth_event, :circular_ancestry)
  expect view(store) == holding(50, full_policy(), [dump(1), root(1), root(2), seventh])
}

test "the rates don't recover when there's room again" {
  var store = store_of(50, [])
  first = past_one_in(8, root(1))
  for event in [first, root(2), root(6)] { expect store.offer(event) == :kept }

  expect store.offer(dump(2, size: 60)) == :dropped and store.size() == 20
  expect store.offer(root(3)) == :kept
  expect store.offer(root(4)) == :dropped
  expect view(store)
    == holding(50, dump_policy(all / 2 - 1, all / 4 - 1), [first, root(2), root(3)])
  expect weights(store) == ["8.00", "2.00", "2.00"]
}

test "a conflict with an event that's gone isn't noticed" {
  var store = store_of(50, [dump(2), dump(1)])
  expect store.offer(Event.new(request(2), 2, "query", 0)) == :kept
}

// Each event that's rebuilt from the store, with its parent's position and how many it skips.
fn placed(store: Store<Int>) -> List<(EventId, Size?, Size)> {
  traces = tracesample.rebuild(store.events())
  traces.flat_map(trace => trace.nodes.map(node => (node.event.id, node.parent, node.skipped)))
}

test "events that name only their parents come apart, unless their ancestry is filled in first" {
  policy = policy_passing(all, [("rpc", all / 4)])
  events: List<Event<Int>> = [
    root(4),
    Event.new(request(4), 2, "rpc", 0, ancestors: [1]),
    Event.new(request(4), 3, "query", 0, ancestors: [2]),
  ]

  expect placed(store_of(50, events, policy)) == [(1, none, 0), (3, none, 1)]
  expect placed(store_of(50, tracesample.with_full_ancestry(events), policy))
    == [(1, none, 0), (3, 0, 1)]
}

test "events of size 0 fit a budget of 0, and go with the others that need as much" {
  free = Event.new(request(1), 5, "http", 0, size: 0)
  var store = store_of(0, [free])
  expect view(store) == holding(0, starting(), [free])
  expect store.offer(root(1)) == :dropped and store.events() == []
}

test "the share falls to 0 if even the highest integer doesn't fit" {
  luckiest = Event.new(Request { id: "a", randomness: all - 1 }, 1, "http", 0)
  expect view(store_of(0, [luckiest, luckiest])) == holding(0, dump_policy(0, 0), [])
}

test "sizes whose total wouldn't fit in an Int are fitted" {
  events = List.filled_by(200, at => {
    Event.new(Request { id: "{at}", randomness: at }, 1, "http", at, size: all)
  })

  expect store_of(all, events).events().map(event => event.payload) == [199]
}

test "a payload that can't be copied comes back if it's refused, and can be read if it's frozen" {
  var store = Store<Receipt>.new(starting(), 50)
  outcome = store.offer(Event.new(request(1), 1, "http", Receipt { number: 7 }, ancestors: [1]))
  expect outcome is :refused(refused) and refused.event.payload.number == 7

  var frozen = Store<Frozen<Receipt>>.new(starting(), 50)
  expect frozen.offer(Event.new(request(1), 1, "http", Frozen.of(Receipt { number: 8 }))) is :kept
  expect frozen.events()[0].payload.number == 8
}

fn expect_like_model(policy: Policy, budget: Size, events: [Event<Int>]) {
  var store = Store<Int>.new(policy, budget), model = Model { policy, budget }
  for event in events {
    expect store.offer(event) == model.offer(event)
    expect view(store) == model.view()
    expect store.size() <= budget and tracesample.rebuild(store.events()) succeeds
  }
}

test "after each offer, a store agrees with the batch calls" (sent: List<Sent>, budget: u8) {
  expect_like_model(starting(), budget, stream_of(sent))
}

test "it does at any rates" (
  drawn: List<(Randomness, Bool, u8)>,
  rates: [Randomness; 2],
  budget: u8,
) {
  // Generated integers tend to be small, and few of those would pass.
  events = drawn.map(((from_top, is_dump, size)) => {
    kind: Text = if is_dump { "dump" } else { "http" }
    Event.new(Request { id: "{from_top}", randomness: all - 1 - from_top }, size, kind, 0, size / 4)
  })

  expect_like_model(dump_policy(all - rates[0], rates[1]), budget, events)
}

// Every way that three events can each list up to two of them, or of a fourth that's missing.
test "a store finds just the cycles that rebuild does" {
  lists = short_lists()
  for first in lists {
    for second in lists {
      for third in lists {
        var store = store_of(50, []), accepted = List<Event<Int>>()
        for id, ancestors in [first, second, third] {
          event = Event.new(request(1), u64(id), "http", 0, ancestors: ancestors)
          _ = tracesample.rebuild(accepted + [event]) catch conflict {
            expect_refused(edit store, event, conflict.reason)
            continue
          }

          expect store.offer(event) == :kept
          accepted.push(event)
        }
      }
    }
  }
}

fn step(id: Int, parent: Int) -> Event<Int> {
  Event.new(request(1), u64(id), "http", 0, ancestors: [u64(parent)])
}

test "an event that would close a chain is refused, at every length" {
  var store = store_of(1000, [])
  for last in 2..300 {
    expect store.offer(step(last, parent: last - 1)) == :kept
    expect_refused(edit store, step(1, parent: last), :circular_ancestry)
  }
}

// One request's events, which come in any order and list any number of their last ancestors. One in
// `rarity` also lists an id at random. Now and then a kind is pushed out, which frees its ids.
fn large_request(seed: u64, rarity: Int) -> List<Event<Int>> {
  var rng = random.new(seed), paths: List<List<EventId>> = [[]]
  for id in 1..200 {
    parent = max(0, id - 1 - rng.below(3))
    paths.push(paths[parent] + [u64(parent)])
  }

  cap = 1 + rng.below(6)
  List.filled_by(450, at => {
    id = rng.below(paths.size)
    var listed = copy paths[id].last_items(1 + rng.below(cap))
    if rng.below(rarity) == 0 {
      listed.insert(rng.below(listed.size + 1), u64(rng.below(210)))
    }

    (kind, size) = match at {
      250 => ("rare", 1000)
      380 => ("dump", 1000)
      else => (["rare", "rare", "dump", "http"][rng.below(4)], 1)
    }

    Event<Int>.new(request(1), u64(if size > 1 { at + 1000 } else { id }), kind, at, size, listed)
  })
}

test "it does in a large request too, as its events come and go" (seed: u64) {
  set_time_limit(120s)
  var policy = starting()
  policy.kinds["rare"] = Threshold.one_in(4)
  expect_like_model(policy, 500, large_request(seed, rarity: each(3, 30, 150)))
}
