// Offers, saves and merges deep requests of 100,000 events. Each step takes well under a second,
// and would take from many seconds to hours if an offer's work grew with the depth.

import bytes
import tracesample { Event, Policy, Request, Store, Threshold }

const count = 100_000
const patience = 5s

data Wrong { what: Text }

fn empty_store() -> Store<Int> {
  Store.new(Policy { others: Threshold.keep_all() }, 1_000_000)
}

fn event_of(id: Int, take ancestors: List<u64>) -> Event<Int> {
  Event.new(Request { id: "job", randomness: 0 }, u64(id), "step", 0, ancestors: ancestors)
}

// The first `depth` events are a chain, and the rest hang from its end. Each lists no more than its
// last `cap` ancestors.
fn job(depth: Int, cap: Int) -> List<Event<Int>> {
  List.filled_by(count, at => {
    parent = min(at, depth)
    listed = min(parent, cap)
    event_of(at + 1, List.filled_by(listed, step => u64(parent - listed + 1 + step)))
  })
}

fn expect_quick(name: Str, began: MonotonicTime) {
  if Clock.monotonic() - began > patience { fail Wrong { what: "{name} took too long" } }
}

fn store_of(name: Str, events: [Event<Int>]) -> Store<Int> {
  var store = empty_store()
  began = Clock.monotonic()
  for event in events {
    if store.offer(event) != :kept { fail Wrong { what: "{name}: every offer should be kept" } }
    expect_quick("{name}: offering", began)
  }

  store
}

fn try_order(name: Str, events: [Event<Int>]) {
  store = store_of(name, events)

  reading = Clock.monotonic()
  read_back = bytes.try_decode<Store<Int>>(bytes.encode(store)) else panic("it should be read")
  expect_quick("{name}: reading back", reading)

  var merged = empty_store()
  merging = Clock.monotonic()
  refusals = merged.merge(store)
  expect_quick("{name}: merging", merging)

  if read_back.events() != events or merged.events() != events or refusals.size > 0 {
    fail Wrong { what: "{name}: every event should be held, in order" }
  }
}

fn try_job(name: Str, events: [Event<Int>]) {
  try_order("{name}, parents first", events)
  try_order("{name}, children first", events.reversed())

  var store = store_of(name, events[1..])
  if not (store.offer(event_of(1, [u64(count)])) is :refused(refused)
      and refused.conflict.reason == :circular_ancestry) {
    fail Wrong { what: "{name}: the first event can't be below the last" }
  }
}

fn main() {
  try_job("a chain", job(depth: count, cap: 1))
  try_job("capped lists", job(depth: 200, cap: 50))
}
