// The terms and lemmas that the claims in holdings.stet use. None of this is built into a program.

part of holdings

// The total, the queue and the index all agree with the slots.
pub spec fn Holdings.is_valid(self) -> Bool {
  @size == size_of(present(@slots))
    and is_heap(@queue.items(), needs_more)
    and is_queue_of(@queue.items(), @slots)
    and is_index_of(@requests, @slots)
}

pub spec fn Holdings.has_room_for(self, event: Event<T>) -> Bool {
  @is_valid() and every held in @all() { can_join(event, held.event) }
}

// What's here, in order of arrival.
pub spec fn Holdings.all(self) -> [Held<T>] { present(@slots) }

spec fn present<T: Owned>(slots: [Held<T>?]) -> [Held<T>] { slots.filter_map(slot => slot) }

pub spec fn size_of<T: Owned>(all: [Held<T>]) -> Int { all.sum(held => held.event.size) }

pub spec fn within<T: Owned>(all: [Held<T>], share: Int) -> [Held<T>] {
  all.filter(held => held.need <= share)
}

pub spec fn has_ids<T: Owned>(event: Event<T>, request_id: Str, id: EventId) -> Bool {
  event.request.id == request_id and event.id == id
}

// If they're in one request, they have the same random integer and different ids.
pub spec fn can_join<T: Owned>(event: Event<T>, other: Event<T>) -> Bool {
  event.request.id != other.request.id
    or (event.request.randomness == other.request.randomness and event.id != other.id)
}

pub spec fn all_can_join<T: Owned>(events: [Event<T>]) -> Bool {
  every at, event in events {
    every earlier in events[..at] { can_join(event, earlier) }
  }
}

// The queue lists each event once, and nothing else.
spec fn is_queue_of<T: Owned>(queue: [Queued], slots: [Held<T>?]) -> Bool {
  (every queued in queue {
    queued.at < slots.size
      and slots[queued.at] is some(held)
      and held.need == queued.need
      and queue.count_of(queued) == 1
  })
    and every at, slot in slots {
      if slot is not none {
        any queued in queue { queued.at == at }
      }
    }
}

// The index has the position and random integer of each event, and nothing else.
spec fn is_index_of<T: Owned>(requests: Map<Text, HeldRequest>, slots: [Held<T>?]) -> Bool {
  (every request_id, request in requests {
    request.positions.size > 0 and every id, at in request.positions {
      at < slots.size and slots[at] is some(held) and has_ids(held.event, request_id, id)
    }
  })
    and every at, slot in slots {
      if slot is some(held) {
        requests.get(held.event.request.id) is some(request)
          and request.randomness == held.event.request.randomness
          and request.positions.get(held.event.id) == at
      }
    }
}

proof fn one_gap_more<T: Owned>(before: [Held<T>?], after: [Held<T>?], at: Int, gone: Held<T>) {
  require 0 <= at < before.size and identical(before[at], some(gone))
  require after.size == before.size and after[at] is none
  require every other in 0..before.size { other == at or identical(after[other], before[other]) }

  claim size_of(present(after)) == size_of(present(before)) - gone.event.size
  claim every share: Int {
    gone.need <= share or identical(within(present(after), share), within(present(before), share))
  }

  spec earlier = before[..at]
  spec later = before[at + 1..]
  prove identical(after, earlier + [after[at]] + later)
  prove identical(present(before), present(earlier) + [gone] + present(later))
}

proof fn popped_once<T: Owned>(before: [Queued], after: [Queued], next: Queued, slots: [Held<T>?]) {
  require is_permutation(after + [next], before)

  claim before.has(next)
  claim every queued in before { queued == next or after.has(queued) }
  claim if is_queue_of(before, slots) {
    every queued in after {
      before.has(queued) and queued.at != next.at and after.count_of(queued) == 1
    }
  }
}

pub proof fn held_can_join<T: Owned>(holdings: Holdings<T>) {
  claim if holdings.is_valid() { all_can_join(holdings.all().map(held => held.event)) }

  if holdings.is_valid() { present_can_join(holdings, holdings.slots.size) }
}

proof fn present_can_join<T: Owned>(holdings: Holdings<T>, count: Int) {
  require holdings.is_valid(), 0 <= count <= holdings.slots.size

  decreases count

  claim all_can_join(present(holdings.slots[..count]).map(held => held.event))

  if count > 0 {
    present_can_join(holdings, count - 1)
    if holdings.slots[count - 1] is some(last) {
      prove every held in present(holdings.slots[..count - 1]) { can_join(last.event, held.event) }
    }
  }
}

proof fn index_has_room<T: Owned>(holdings: Holdings<T>, event: Event<T>) {
  claim if holdings.has_room_for(event)
      and holdings.requests.get(event.request.id) is some(request) {
    request.randomness == event.request.randomness and not request.positions.has(event.id)
  }

  // The request has at least one event, which has its random integer.
  if holdings.has_room_for(event) and holdings.requests.get(event.request.id) is some(request) {
    prove holdings.slots[request.positions.value_at(0)] is some(first)
      and can_join(event, first.event)
  }
}
