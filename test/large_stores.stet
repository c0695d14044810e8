// Offers long streams to stores that hold a quarter of a million events. An offer whose work grew
// with the store, or with the event's request, would never finish.

import bytes
import tracesample { Event, Policy, Request, Store, Threshold }

fn empty_store() -> Store<Int> { Store.new(Policy { others: Threshold.keep_all() }, 250_000) }

fn keep(edit store: Store<Int>, take event: Event<Int>) {
  if store.offer(event) != :kept { panic("every offer should be kept") }
}

// Once the store is full, each request pushes out the oldest.
fn many_requests() -> Store<Int> {
  var store = empty_store()
  for number in 1..=500_000 {
    root = Event.new(Request { id: "{number}", randomness: number << 37 }, 1, "http", number)
    keep(edit store, root.child(2, "query", number))
    keep(edit store, root)
  }

  if store.events().map(event => event.payload) != List.filled_by(250_000, at => 375_001 + at / 2) {
    panic("the last 125,000 requests should be left, in order")
  }

  store
}

fn one_wide_request() -> Store<Int> {
  var store = empty_store()
  root = Event.new(Request { id: "wide", randomness: (1 << 56) - 1 }, 0, "http", 0)
  for id in 1..=200_000 { keep(edit store, root.child(u64(id), "query", id)) }

  keep(edit store, root)
  if store.events().size != 200_001 { panic("the request should be whole") }
  store
}

fn main() {
  saved = bytes.encode(many_requests())
  var store = bytes.try_decode<Store<Int>>(saved) else panic("the store should be read back")

  // The wide request has the highest integer, and leaves room for 24,999 of the others.
  if not store.merge(one_wide_request()).is_empty() or store.size() != 249_999 {
    panic("the merge should keep the wide request, and as many others as fit")
  }
}
