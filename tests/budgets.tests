// The budget that drops whole requests.

import tracesample { Event, EventId, Fitted, Request, Threshold, thin, thin_to_budget }
import ./helpers/samples { Draw, Stage, eighth, from_eighth, ids, policy_of, request_of }

fn sized(id: EventId, draw: Draw, size: Size) -> Event<Int> {
  Event.new(request_of("{draw}", draw), id, "http", 0, size)
}

test "events that fit exactly are left as they are" {
  events = [sized(1, 0, 30), sized(2, 5, 70)]
  expect thin_to_budget(events, 100) == Fitted { events, threshold: Threshold.keep_all() }
  expect thin_to_budget(List<Event<Int>>(), 0).threshold == Threshold.keep_all()
}

test "the request with the lowest random integer goes first, and goes whole" {
  fitted = thin_to_budget([sized(1, 2, 1), sized(2, 6, 10), sized(3, 2, 5), sized(4, 4, 10)], 25)
  expect ids(fitted.events) == [2, 4]
  expect fitted.threshold.cutoff == 2 * eighth + 1
}

test "a small request isn't kept in the room that a larger one left" {
  expect ids(thin_to_budget([sized(1, 7, 5), sized(2, 6, 50), sized(3, 5, 1)], 10).events) == [1]
}

// A rare kind survives only in the requests that come first. `thin_in_proportion` is for this case.
test "a rare event that's larger than the budget takes all the other requests with it" {
  var events = List<Event<Int>>()
  for draw in 0..8 {
    root = sized(1, draw, 1)
    events += [root, root.child(2, "query", 0, size: 101)]
  }

  expect thin_to_budget(thin(events, policy_of([0, 7, 0])), 100).events == []
  expect thin_to_budget(thin(events, policy_of([0, 8, 0])), 100).events.size == 8
}

test "requests that share a random integer go together" {
  twin = Event.new(request_of("twin", 3), 2, "http", 0)
  expect thin_to_budget([sized(1, 3, 1), twin], 1).events == []
}

test "an event that had passed a stricter threshold keeps its weight" {
  rare = try sized(1, 7, 1).thinned(from_eighth(7))
  fitted = thin_to_budget([rare, sized(2, 6, 1), sized(3, 4, 1)], 2)
  expect fitted.events.map(event => event.threshold) == [from_eighth(7), fitted.threshold]
}

test "even the highest random integer is dropped if it doesn't fit" {
  luckiest = Event.new(Request { id: "a", randomness: 8 * eighth - 1 }, 1, "http", 0)
  expect thin_to_budget([luckiest], 0) == Fitted { events: [], threshold: Threshold.keep_none() }
}

test "sizes whose total wouldn't fit in an Int are handled" {
  events = List.filled_by(400, at => sized(u64(at), if at == 0 { 7 } else { 1 }, 1 << 56))
  expect ids(thin_to_budget(events, 1 << 56).events) == [0]
}

test "it keeps what dropping the lowest draws one at a time would" (
  drawn: List<(Draw, u8)>,
  budget: u16,
) {
  var expected = copy drawn
  while expected.sum(((_, size)) => Int(size)) > budget {
    lowest = try expected.map(((draw, _)) => draw).min()
    expected.retain(((draw, _)) => draw != lowest)
  }

  fitted = thin_to_budget(drawn.map(((draw, size)) => sized(1, draw, size)), budget)
  expect fitted.events.map(event => (event.request.randomness / eighth, u8(event.size)))
    == expected.map(((draw, size)) => (Int(draw), size))
}

test "a second budget's threshold doesn't include the first's" {
  first = thin_to_budget([sized(1, 2, 1), sized(2, 6, 1)], 1)
  expect first.threshold.cutoff == 2 * eighth + 1
  expect thin_to_budget(first.events, 1).threshold == Threshold.keep_all()
}

test "two budgets do what the smaller one does" (drawn: List<(Draw, u8)>, first: u8, second: u8) {
  events = drawn.map(((draw, size)) => sized(1, draw, size / 8))
  expect thin_to_budget(thin_to_budget(events, first).events, second).events
    == thin_to_budget(events, min(first, second)).events
}
