// Offers, saves and merges deep requests of up to 100,000 events. Each step takes well under a
// second, and would take from many seconds to hours if an offer's work grew with the depth.

import bytes
import random
import tracesample { Event, Policy, Request, Store, Threshold }

const count = 100_000
const patience = 5s

data Wrong { what: Text }

fn empty_store() -> Store<Int> {
  Store.new(Policy { others: Threshold.keep_all() }, 1_000_000)
}

fn event_of(id: Int, take ancestors: List<u64>) -> Event<Int> {
  Event.new(Request { id: "job", randomness: 1 << 55 }, u64(id), "step", 0, ancestors: ancestors)
}

// The first `depth` events are a chain, and the rest hang from its end. Each lists no more than its
// last `cap` ancestors.
fn job(depth: Int, cap: Int, size: Size = count) -> List<Event<Int>> {
  List.filled_by(size, at => {
    parent = min(at, depth)
    listed = min(parent, cap)
    event_of(at + 1, List.filled_by(listed, step => u64(parent - listed + 1 + step)))
  })
}

fn expect_quick(name: Str, began: MonotonicTime) {
  if Clock.monotonic() - began > patience { fail Wrong { what: "{name} took too long" } }
}

fn store_of(name: Str, events: [Event<Int>]) -> Store<Int> {
  var store = empty_store()
  began = Clock.monotonic()
  for event in events {
    if store.offer(event) != :kept { fail Wrong { what: "{name}: every offer should be kept" } }
    expect_quick("{name}: offering", began)
  }

  store
}

fn try_order(name: Str, events: [Event<Int>]) {
  store = store_of(name, events)

  reading = Clock.monotonic()
  read_back = bytes.try_decode<Store<Int>>(bytes.encode(store)) else panic("it should be read")
  expect_quick("{name}: reading back", reading)

  var merged = empty_store()
  merging = Clock.monotonic()
  refusals = merged.merge(store)
  expect_quick("{name}: merging", merging)

  if read_back.events() != events or merged.events() != events or refusals.size > 0 {
    fail Wrong { what: "{name}: every event should be held, in order" }
  }
}

// Each event is below one of the three before it, so the tree is deep and branches.
fn branching(cap: Int) -> List<Event<Int>> {
  var rng = random.new(1), events: List<Event<Int>> = [event_of(1, [])]
  for at in 1..count {
    parent = events[max(0, at - 1 - rng.below(3))]
    listed = parent.ancestors + [parent.id]
    events.push(event_of(at + 1, copy listed.last_items(1 + rng.below(cap))))
  }

  events
}

fn try_job(name: Str, events: [Event<Int>]) {
  try_order("{name}, parents first", events)
  try_order("{name}, children first", events.reversed())

  // In these, an event often has both ancestors and descendants there before it.
  try_order("{name}, in swapped pairs", events.sorted_by(event => (event.id - 1) ^ 1))
  try_order("{name}, every other one first", events.sorted_by(event => event.id % 2))

  var shuffled = copy events, rng = random.new(2)
  rng.shuffle(edit shuffled)
  try_order("{name}, shuffled", shuffled)

  var store = store_of(name, events[1..])
  outcome = store.offer(event_of(1, [events[events.size - 1].id]))
  if not (outcome is :refused(refused) and refused.conflict.reason == :circular_ancestry) {
    fail Wrong { what: "{name}: the first event can't be below the last" }
  }
}

// Once the store is full, each small request pushes out the one before, and the job stays.
fn beside_others(events: [Event<Int>]) {
  var store = store_of("a job", events)
  began = Clock.monotonic()
  for number in 1..=count {
    request = Request { id: "{number}", randomness: number }
    _ = store.offer(Event.new(request, 1, "http", 0, size: 900_000))
    expect_quick("offering beside a job", began)
  }

  if store.events().size != events.size + 1 { fail Wrong { what: "the job should be whole" } }
}

fn main() {
  try_job("a chain", job(depth: count, cap: 1))
  try_job("capped lists", job(depth: 200, cap: 50))
  try_job("a chain with capped lists", job(depth: count, cap: 10))
  try_job("a chain with full lists", job(depth: 3000, cap: 3000, size: 3000))
  try_job("a tree with mixed caps", branching(cap: 20))
  beside_others(job(depth: 3000, cap: 3000, size: 3000))

  // Lists that leave out the ancestors in the middle are only sure to be quick in these two orders.
  patchy = List.filled_by(count, at => event_of(at + 2, [0, u64(at + 1)]))
  try_order("the root and the parent, parents first", patchy)
  try_order("the root and the parent, children first", patchy.reversed())
}
