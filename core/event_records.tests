import ./thresholds { outcomes }

fn event_with(randomness: Randomness) -> Event<Text> {
  Event.new(Request { id: "a", randomness }, 1, "http", "GET /")
}

test "a new event stands for itself" {
  event = event_with(0)
  expect event.weight() == 1.0 and event.size == 1 and event.ancestors == []
}

test "an event is kept from the cutoff up" {
  threshold = Threshold { cutoff: 100 }
  expect event_with(99).thinned(threshold) is none
  expect event_with(100).thinned(threshold)?.payload == "GET /"
}

test "a looser stage neither multiplies nor lowers the weight" {
  once = try event_with(outcomes - 1).thinned(Threshold.one_in(8))
  twice = try once.thinned(Threshold.one_in(each(1, 2, 8)))
  expect twice == once and twice.weight() == 8.0
}

test "a stricter stage replaces the weight" {
  once = try event_with(outcomes - 1).thinned(Threshold.one_in(2))
  expect once.thinned(Threshold.one_in(8))?.weight() == 8.0
}

test "a child knows its request and its ancestors, and starts with a weight of 1" {
  root = try event_with(outcomes - 1).thinned(Threshold.one_in(8))
  leaf = root.child(2, "rpc", "cart").child(3, "query", "select", size: 40)
  expect leaf.request == root.request and leaf.ancestors == [1, 2]
  expect leaf.id == 3 and leaf.kind == "query" and leaf.payload == "select" and leaf.size == 40
  expect leaf.weight() == 1.0
}
