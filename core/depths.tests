import random

// Few ids, so that lists often disagree and form cycles.
type Id = u64 where it < 6
type Listed = List<Id> where it.size <= 3

// Whether the id is one of these, or above one.
fn leads_to(id: EventId, listed: [EventId], events: Map<EventId, List<EventId>>) -> Bool {
  listed.any(one => one == id or (events.get(one) is some(above) and leads_to(id, above, events)))
}

test "a cycle that's there is never ruled out" (offers: List<(Id, Listed)>) {
  var depths = Depths.new(), events = Map<EventId, List<EventId>>()
  for (id, drawn) in offers {
    listed = drawn.map(one => u64(one))

    // An id that comes again takes the place of its old event.
    if events.swap_remove(id) is some(gone) { depths.remove(gone) }
    if leads_to(id, listed, events) {
      expect not depths.rule_out_cycle(id, listed)
    } else {
      depths.add(id, listed)
      events[id] = listed
    }
  }
}

test "a tree's events never need a search, in any order and with any caps on their lists" (
  seed: u64,
) {
  var rng = random.new(seed), paths: List<List<EventId>> = [[]]
  for id in 1..100 {
    parent = max(0, id - 1 - rng.below(4))
    paths.push(paths[parent] + [u64(parent)])
  }

  var depths = Depths.new(), order = List.filled_by(paths.size, id => id)
  rng.shuffle(edit order)
  for id in order {
    listed = paths[id].last_items(1 + rng.below(5))
    expect depths.rule_out_cycle(u64(id), listed)
    depths.add(u64(id), listed)
  }
}
