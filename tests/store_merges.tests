// Merging two collectors' stores.

import tracesample { Conflict, DifferentPolicies, Event, Policy, Refused, Threshold }
import ./helpers/flaws { Sent }
import ./helpers/samples { all, dump, dump_policy, keep_all, request, root, starting }
import ./helpers/stores {
  Model, full_policy, full_store, holding, store_of, stream_of, view, weights,
}

test "a merge has the smaller budget, and the first store's copy of an event" {
  var first = store_of(50, [root(3), root(1), root(6)])
  expect first.merge(store_of(40, [dump(1), root(1, payload: 9), root(4)])) == []
  expect view(first) == holding(40, full_policy(), [root(1), dump(1)])
}

test "stores that began with different rates don't merge, and stay as they were" {
  policy = each(
    dump_policy(all, all / 4),
    dump_policy(all / 2, all / 2),
    keep_all(),
    starting().then(Policy { ..starting(), kinds: Map.of_pairs([("error", Threshold.one_in(2))]) }),
  )

  var first = store_of(50, [root(3), root(1), root(6)])
  second = store_of(40, [dump(1), root(1, payload: 9), root(4)], policy)
  before = (view(first), view(second))
  expect first.merge(second) fails DifferentPolicies {}
  expect (view(first), view(second)) == before
}

test "listing a kind at the rate for others makes no difference, and the first's list stays" {
  var listed = starting()
  listed.kinds["error"] = Threshold.keep_all()
  (own, other) = each((starting(), listed), (listed, starting()))
  var first = store_of(50, [root(1)], own)
  expect first.merge(store_of(50, [root(2)], other)) == []
  expect view(first) == holding(50, own, [root(1), root(2)])
}

test "a merge has the lower share, even if there's room" {
  var first = store_of(50, [root(3), root(6)])
  expect first.merge(store_of(50, [root(1), dump(2, size: 60)])) == []
  expect view(first) == holding(50, dump_policy(all / 2 - 1, all / 4 - 1), [root(3), root(1)])
  expect weights(first) == ["2.00", "2.00"]
}

test "an empty store's smaller budget still applies" {
  var first = store_of(50, [root(3), root(1), root(2)])
  expect first.merge(store_of(20, [])) == []
  expect view(first) == holding(20, full_policy(), [root(1), root(2)])
}

test "a merge takes the smaller budget, and offering the other's events doesn't" {
  first = store_of(50, [root(1), root(2), root(3)], keep_all())
  second = store_of(20, [root(4), root(5), root(6)], keep_all())

  var merged = copy first
  expect merged.merge(second) == [] and merged.budget == 20
  expect merged.events().map(event => event.request.id) == ["1", "2"]
  expect weights(merged) == ["2.67", "2.67"]

  var offered = copy first
  for event in second.events() { expect offered.offer(event) == :kept }

  expect offered.budget == 50
  expect offered.events().map(event => event.request.id) == ["1", "2", "3", "4", "5"]
  expect weights(offered) == ["1.00", "1.00", "1.00", "1.33", "1.33"]
}

test "a merge refuses just the event that would close a cycle across the two stores" {
  ring = List.filled_by(100, at => {
    Event.new(request(1), u64(at + 1), "http", 0, ancestors: [if at == 0 { 100 } else { u64(at) }])
  })

  var first = store_of(1000, ring[..50], keep_all())
  conflict = Conflict { request_id: "1", reason: :circular_ancestry }
  expect first.merge(store_of(1000, ring[50..], keep_all()))
    == [Refused { conflict, event: ring[99] }]
  expect first.events() == ring[..99]
}

test "an event that conflicts with the first store's comes back" {
  var first = full_store()
  event = Event.new(request(1), 1, "query", 0)
  conflict = Conflict { request_id: "1", reason: :duplicate_event(1) }
  expect first.merge(store_of(50, [event])) == [Refused { conflict, event }]
  expect view(first) == view(full_store())
}

test "merging a store with itself changes nothing" {
  var store = full_store()
  expect store.merge(store) == [] and view(store) == view(full_store())
}

test "with no conflicts, a merge equals one store that's offered both streams" (
  sent: [List<Sent>; 3],
  budgets: [u8; 2],
) {
  first = stream_of(sent[0], has_flaws: false)
  second = stream_of(sent[1], first: 1000, has_flaws: false)
  var merged = store_of(budgets[0], first)
  expect merged.merge(store_of(budgets[1], second)) == []

  var whole = store_of(min(budgets[0], budgets[1]), first + second)
  expect view(merged) == view(whole)

  for event in stream_of(sent[2], first: 2000) {
    expect merged.offer(event) == whole.offer(event) and view(merged) == view(whole)
  }
}

test "with conflicts, it refuses what a slow model would" (
  sent: [List<Sent>; 2],
  budgets: [u8; 2],
) {
  var merged = store_of(budgets[0], stream_of(sent[0]))
  second = store_of(budgets[1], stream_of(sent[1], first: 1000))

  // Other kinds began at a rate of 1, so their threshold passes as many integers as the share. An
  // event that could never fit, just below that threshold, holds the model's share there.
  var model = Model { policy: starting(), budget: min(budgets[0], budgets[1]) }
  model.counted = merged.events()
  cutoff = max(merged.policy().others.cutoff, second.policy().others.cutoff)
  if cutoff > 0 {
    blocker = tracesample.Request { id: "blocker", randomness: cutoff - 1 }
    model.counted.push(Event.new(blocker, 1, "http", 0, size: 1000))
  }

  var refusals = List<Refused<Int>>()
  for event in second.events() {
    if model.offer(event) is :refused(refused) { refusals.push(refused) }
  }

  expect merged.merge(second) == refusals
  expect view(merged) == model.view()
  expect merged.size() <= merged.budget and tracesample.rebuild(merged.events()) succeeds
}
