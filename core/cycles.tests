test "a large request's depths outlast the closing of gaps, and go once most of its lists have" {
  var holdings = Holdings<Int>.new()
  for id in 0..100 { holdings.add(held_of(0, id, need: id + 1)) }

  for request in 1..=200 { holdings.add(held_of(request, 1, need: 1000)) }

  holdings.drop_above(100)
  expect holdings.slots.size == 100 and holdings.depths.keys() == ["0"]

  // One event lists more ids than all the others.
  var long = held_of(0, 100, need: 1000)
  long.event.ancestors = List.filled_by(200, at => u64(1000 + at))
  holdings.add(long)
  holdings.drop_above(100)
  expect holdings.depths.is_empty()

  holdings.add(held_of(0, 100, need: 1))
  expect holdings.depths.keys() == ["0"]

  holdings.drop_above(0)
  expect holdings.depths.is_empty()
}
