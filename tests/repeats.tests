// What screening and a store each count as a repeat.

import tracesample { Conflict, Event, Refused, Screened, Store, rebuild, screen }
import ./helpers/samples { keep_all, past_one_in, request, root }
import ./helpers/stores { store_of, weights }

test "screening takes a copy with another threshold as a repeat" {
  screened = screen([past_one_in(2, root(1)), root(1)])
  expect screened == Screened { events: [root(1)], repeats: 1, set_aside: [] }
  expect screened.events[0].weight() == 1.0
}

test "a store refuses such a copy, until its policy is as strict as both" {
  var store = store_of(50, [], keep_all())
  expect store.offer(past_one_in(2, root(1))) == :kept

  conflict = Conflict { request_id: "1", reason: :duplicate_event(1) }
  expect store.offer(root(1)) == :refused(Refused { conflict, event: root(1) })
  expect weights(store) == ["2.00"]

  expect store.offer(root(2)) == :kept and store.offer(root(3)) == :kept
  expect store.offer(Event.new(request(4), 1, "http", 0, size: 30)) == :dropped
  expect store.events().map(event => event.request.id) == ["1", "2", "3"]
  expect weights(store) == ["2.00", "2.00", "2.00"]
  expect store.offer(root(1)) == :repeat
}

test "both find a repeat whose payload isn't equal to itself" {
  event = Event<F64>.new(request(1), 1, "http", 0.0 / 0.0, size: 10)
  screened = screen([event, event])
  expect screened.events.size == 1 and screened.repeats == 1 and screened.set_aside.is_empty()
  expect rebuild(screened.events).size == 1

  var store = Store<F64>.new(keep_all(), 50)
  expect store.offer(event) is :kept
  expect store.offer(event) is :repeat
}
