// One stage of sampling, and several in a row.

import tracesample { Event, thin }
import ./helpers/samples { Draw, Kind, Stage, ids, keep_all, policy_of, request_of }

fn one_of_each_kind(draw: Draw) -> List<Event<Int>> {
  root = Event.new(request_of("a", draw), 1, "http", 0)
  [root, root.child(2, "query", 0), root.child(3, "error", 0)]
}

test "a higher random integer keeps more of a request" {
  policy = policy_of([4, 6, 0])
  expect ids(thin(one_of_each_kind(each(0..4)), policy)) == [3]
  expect ids(thin(one_of_each_kind(each(4, 5)), policy)) == [1, 3]
  expect thin(one_of_each_kind(each(6, 7)), policy).map(event => event.weight()) == [2.0, 4.0, 1.0]
}

test "a kind can be dropped altogether" {
  expect ids(thin(one_of_each_kind(7), policy_of([0, 8, 0]))) == [1, 3]
}

test "any stages keep an event if it passes the strictest, and give it that weight" (
  drawn: List<(Kind, Draw)>,
  stages: List<Stage>,
) {
  var events = List<Event<Int>>(), expected = List<(Int, F64)>()
  for at, (kind, draw) in drawn {
    events.push(Event.new(request_of("{draw}", draw), u64(at), kind.name, at))
    strictest = stages.map(stage => stage[Int(kind)]).max() else 0
    if draw >= strictest { expected.push((at, 8.0 / F64(8 - strictest))) }
  }

  var in_turn = copy events, combined = keep_all()
  for stage in stages {
    in_turn = thin(in_turn, policy_of(stage))
    combined = combined.then(policy_of(stage))
  }

  expect in_turn.map(event => (event.payload, event.weight())) == expected
  expect in_turn == thin(events, combined)
}
