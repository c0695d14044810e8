import ./event_records { Request }

fn held_of(request: Int, id: Int, need: Share, size: Size = 1) -> Held<Int> {
  event =
    Event.new(Request { id: "{request}", randomness: request }, u64(id), "http", Int(need), size)
  Held { event, need }
}

// Few values, so that events often share a request or a need, and ids are used again.
type Few = Int where 0 <= it < 4
type SmallShare = Int where 0 <= it <= 4
type Step = add(Few, Few, Few, u8) | drop_above(SmallShare)

test "holdings agree with a plain list" (steps: List<Step>) {
  var holdings = Holdings<Int>.new(), model = List<Held<Int>>()
  for step in steps {
    match step {
      :add(request, id, need, size) => if holdings.find("{request}", u64(id)) is none {
        holdings.add(held_of(request, id, need + 1, size))
        model.push(held_of(request, id, need + 1, size))
      }
      :drop_above(share) => {
        holdings.drop_above(share)
        model.retain(held => held.need <= share)
      }
    }

    events = model.map(held => held.event)
    expect holdings.events() == events
    expect holdings.size == events.sum(event => event.size)
    expect holdings.highest_need() == model.map(held => held.need).max()
    for request in 0..4 {
      own = events.filter(event => event.request.id == "{request}")
      expect holdings.randomness_of("{request}") == own.first()?.request.randomness
      for id in 0..4 {
        expect holdings.find("{request}", u64(id)) == own.first_where(event => event.id == id)
      }
    }
  }
}

test "the gaps never outnumber the events, and nothing is left of a request that's gone" {
  var holdings = Holdings<Int>.new()
  for number in 0..1000 {
    holdings.add(held_of(number, 1, need: 1000 - number))
    holdings.drop_above(1009 - number)
    expect holdings.requests.size == min(number + 1, 10) and holdings.slots.size <= 20
  }

  holdings.drop_above(0)
  expect holdings.slots.is_empty() and holdings.requests.is_empty() and holdings.queue.is_empty()
}
