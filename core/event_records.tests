import ./thresholds { outcomes }

fn event_with(randomness: Randomness) -> Event<Text> {
  Event.new(Request { id: "a", randomness }, 1, "http", "GET /")
}

test "a new event stands for itself" {
  event = event_with(0)
  expect event.weight() == 1.0 and event.size == 1 and event.ancestors == []
}

test "an event is kept from the cutoff up" {
  threshold = Threshold { cutoff: 100 }
  expect event_with(99).thinned(threshold) is none
  expect event_with(100).thinned(threshold)?.payload == "GET /"
}

test "a looser stage neither multiplies nor lowers the weight" {
  once = try event_with(outcomes - 1).thinned(Threshold.one_in(8))
  twice = try once.thinned(Threshold.one_in(each(1, 2, 8)))
  expect twice == once and twice.weight() == 8.0
}

test "a stricter stage replaces the weight" {
  once = try event_with(outcomes - 1).thinned(Threshold.one_in(2))
  expect once.thinned(Threshold.one_in(8))?.weight() == 8.0
}

test "a child knows its request and its ancestors, and starts with a weight of 1" {
  root = try event_with(outcomes - 1).thinned(Threshold.one_in(8))
  leaf = root.child(2, "rpc", "cart").child(3, "query", "select", size: 40)
  expect leaf.request == root.request and leaf.ancestors == [1, 2]
  expect leaf.id == 3 and leaf.kind == "query" and leaf.payload == "select" and leaf.size == 40
  expect leaf.weight() == 1.0
}

test "a child that's given no size counts for 1, whatever its parent's size" {
  root = Event<Text>.new(Request { id: "a", randomness: 0 }, 1, "http", "GET /", size: each(0, 40))
  expect root.child(2, "query", "select").size == 1
}

test "a child lists all its ancestors, however deep it is" {
  var event = event_with(0)
  for id in 2..=1000 { event = event.child(u64(id), "rpc", "cart") }

  expect event.ancestors == List.filled_by(999, at => u64(at + 1))
}

test "an event that was kept at a low rate has that rate's whole weight" {
  // The nearest threshold to one in a billion passes 72,057,594 integers, and not 72,057,594.04.
  (count, weight) =
    each((10_000, "10000.00"), (1_000_000, "1000000.00"), (1_000_000_000, "1000000000.53"))
  event = try event_with(outcomes - 1).thinned(Threshold.one_in(count))
  expect event.weight().to_fixed(2) == weight
}

test "one in a power of two gives an event exactly that weight, down to the lowest rate" {
  count = 1 << each(0..=56)
  expect event_with(outcomes - 1).thinned(Threshold.one_in(count))?.weight() == F64(count)
}
