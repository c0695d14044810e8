// The events in a store. They're kept in order of arrival, can be looked up by their ids, and
// leave in order of the share that they need.

must only panic explicitly

import ./depths { Depths }
import ./event_records { Event, EventId }
import ./thresholds { Randomness, outcomes }

// The least share at which an event survives. None survives at a share of 0.
pub type Need = Int where 1 <= it <= outcomes

// A request with no more events than this is quick to search for a cycle, and needs no `Depths`.
const few_events = 64

// An event as it arrived.
pub data Held<T: Owned> { event: Event<T>, need: Need }

pub type Holdings<T: Owned> {
  // An event that goes leaves a gap, so that the others keep their positions.
  slots: List<Held<T>?> = [],
  requests: Map<Text, HeldRequest> = Map(),
  queue: Heap<Queued> = Heap(),

  // If a request is here, all its held events have been added to its entry.
  depths: Map<Text, Depths> = Map(),

  // The total of the events' sizes.
  pub readonly size: Int = 0,
}
  // If `is_valid` were a claim on the type, each program that uses a store would have to prove it
  // again for its own payloads, and parts of `rebuild` too.
  claim every method except [add, place] {
    if (old self).is_valid() { @is_valid() }
  }

data HeldRequest { randomness: Randomness, positions: Map<EventId, Size> = Map() }
data Queued { need: Need, at: Size }

fn needs_more(a: Queued, b: Queued) -> Bool { a.need > b.need }

pub fn Holdings.new() -> Holdings<T> {
  claim result.is_valid() and result.all().is_empty()

  Holdings {}
}

pub fn Holdings.events<T: Owned + Copy>(self) -> List<Event<T>> {
  claim identical(result, @all().map(held => held.event))

  @slots.filter_map(slot => slot?.event)
}

pub fn Holdings.find(self, request_id: Str, id: EventId) -> read Event<T>? {
  claim if @is_valid() and result is some(event) {
    has_ids(event, request_id, id) and any held in @all() { identical(held.event, event) }
  }

  claim every held in @all() {
    if @is_valid() and has_ids(held.event, request_id, id) {
      result is some(event) and identical(held.event, event)
    }
  }

  at = try (try @requests.get(request_id)).positions.get(id)
  slot = @slots.get(at) else panic("the index lists only slots that are here")
  (slot else panic("the index lists no gaps")).event
}

// Returns none if the request has no events here.
pub fn Holdings.randomness_of(self, request_id: Str) -> Randomness? {
  claim if @is_valid() and result is not none {
    any held in @all() { held.event.request.id == request_id }
  }

  claim every held in @all() {
    if @is_valid() and held.event.request.id == request_id {
      result == held.event.request.randomness
    }
  }

  @requests.get(request_id)?.randomness
}

pub fn Holdings.highest_need(self) -> Need? {
  claim if @is_valid() {
    every held in @all() { result is some(need) and held.need <= need }
  }

  claim if @is_valid() and result is some(need) {
    any held in @all() { held.need == need }
  }

  @queue.peek()?.need
}

// If this is true, the event would be on no cycle with those that are here. Otherwise it may be.
pub fn Holdings.rule_out_cycle(self, event: Event<T>) -> Bool {
  @depths.get(event.request.id) is some(known) and known.rule_out_cycle(event.id, event.ancestors)
}

// The event's id has to be new to its request, and its random integer the same as the others'.
pub fn Holdings.add(edit self, take held: Held<T>) {
  claim identical(@all(), (old self).all() + [old held])
  claim if (old self).has_room_for(old held.event) { @is_valid() }

  @add_depths(held.event)
  @place(held)
}

fn Holdings.add_depths(edit self, event: Event<T>) {
  claim identical(self, Holdings { ..old self, depths: @depths })

  if edit @depths.get(event.request.id) is some(known) {
    known.add(event.id, event.ancestors)
  } else if @requests.get(event.request.id) is some(request)
      and request.positions.size >= few_events {
    var fresh = Depths.new()
    for id, _ in request.positions {
      earlier = @find(event.request.id, id) else panic("the index finds what it lists")
      fresh.add(id, earlier.ancestors)
    }

    fresh.add(event.id, event.ancestors)
    @depths[event.request.id] = fresh
  }
}

fn Holdings.place(edit self, take held: Held<T>) {
  claim identical(@all(), (old self).all() + [old held])
  claim if (old self).has_room_for(old held.event) { @is_valid() }

  proof index_has_room(self, held.event)
  at = @slots.size
  fresh = HeldRequest { randomness: held.event.request.randomness }
  @requests.get_or_insert(held.event.request.id, fresh).positions[held.event.id] = at
  @queue.push(Queued { need: held.need, at }, needs_more)
  @size = @size.checked_add(held.event.size) else panic("a store is over by one event at most")
  @slots.push(held)
}

// Drops the events that need more than this share.
pub fn Holdings.drop_above(edit self, share: Size) {
  claim if (old self).is_valid() { identical(@all(), within((old self).all(), share)) }

  while @highest_need() is some(need) and need > share {
    invariant if (old self).is_valid() {
      @is_valid() and identical(within(@all(), share), within((old self).all(), share))
    }

    decreases @queue.size

    @drop_neediest()
  }

  // By now as many events have gone as are left, so this adds a constant to the cost of each.
  if @slots.size > 2 * @queue.size { @close_gaps() }
}

fn Holdings.drop_neediest(edit self) {
  claim @queue.size == max(old @queue.size - 1, 0)
  claim every share: Int {
    if (old self).is_valid() and (old self).highest_need() is some(need) and need > share {
      identical(within(@all(), share), within((old self).all(), share))
    }
  }

  next = @queue.pop(needs_more) else return
  proof popped_once((old @queue).items(), @queue.items(), next, @slots)
  edit slot = @slots.get(next.at) else panic("the queue lists only slots that are here")
  held = slot.take() else panic("the queue lists no gaps")
  proof one_gap_more(old @slots, @slots, next.at, held)
  event = held.event
  @size = @size.checked_sub(event.size) else panic("the total includes every event")

  edit request = @requests.get(event.request.id) else panic("the index lists every event")
  request.positions.swap_remove(event.id)
  if request.positions.is_empty() { @requests.swap_remove(event.request.id) }

  // The request's next event makes them anew, which costs less than adding those that went did.
  if edit @depths.get(event.request.id) is some(known) {
    known.remove(event.ancestors)
    if known.are_mostly_removed() { @depths.swap_remove(event.request.id) }
  }
}

// Beginning again also frees the room that the maps and the queue had grown to.
fn Holdings.close_gaps(edit self) {
  claim identical(@all(), (old self).all())

  before = replace(edit self, Holdings.new())

  // These hold no positions, and making them again would cost as much as all the events' lists.
  @depths = take before.depths
  @depths.shrink_to_fit()

  for slot in take before.slots {
    if take slot is some(held) { @place(held) }
  }
}

// The rest is for claims, and isn't built into a program.

// The total, the queue and the index all agree with the slots.
pub spec fn Holdings.is_valid(self) -> Bool {
  @size == size_of(present(@slots))
    and is_heap(@queue.items(), needs_more)
    and is_queue_of(@queue.items(), @slots)
    and is_index_of(@requests, @slots)
}

pub spec fn Holdings.has_room_for(self, event: Event<T>) -> Bool {
  @is_valid() and every held in @all() { can_join(event, held.event) }
}

// What's here, in order of arrival.
pub spec fn Holdings.all(self) -> [Held<T>] { present(@slots) }

spec fn present<T: Owned>(slots: [Held<T>?]) -> [Held<T>] { slots.filter_map(slot => slot) }

pub spec fn size_of<T: Owned>(all: [Held<T>]) -> Int { all.sum(held => held.event.size) }

pub spec fn within<T: Owned>(all: [Held<T>], share: Int) -> [Held<T>] {
  all.filter(held => held.need <= share)
}

pub spec fn has_ids<T: Owned>(event: Event<T>, request_id: Str, id: EventId) -> Bool {
  event.request.id == request_id and event.id == id
}

// If they're in one request, they have the same random integer and different ids.
pub spec fn can_join<T: Owned>(event: Event<T>, other: Event<T>) -> Bool {
  event.request.id != other.request.id
    or (event.request.randomness == other.request.randomness and event.id != other.id)
}

pub spec fn all_can_join<T: Owned>(events: [Event<T>]) -> Bool {
  every at, event in events {
    every earlier in events[..at] { can_join(event, earlier) }
  }
}

// The queue lists each event once, and nothing else.
spec fn is_queue_of<T: Owned>(queue: [Queued], slots: [Held<T>?]) -> Bool {
  (every queued in queue {
    queued.at < slots.size
      and slots[queued.at] is some(held)
      and held.need == queued.need
      and queue.count_of(queued) == 1
  })
    and every at, slot in slots {
      if slot is not none {
        any queued in queue { queued.at == at }
      }
    }
}

// The index has the position and random integer of each event, and nothing else.
spec fn is_index_of<T: Owned>(requests: Map<Text, HeldRequest>, slots: [Held<T>?]) -> Bool {
  (every request_id, request in requests {
    request.positions.size > 0 and every id, at in request.positions {
      at < slots.size and slots[at] is some(held) and has_ids(held.event, request_id, id)
    }
  })
    and every at, slot in slots {
      if slot is some(held) {
        requests.get(held.event.request.id) is some(request)
          and request.randomness == held.event.request.randomness
          and request.positions.get(held.event.id) == at
      }
    }
}

proof fn one_gap_more<T: Owned>(before: [Held<T>?], after: [Held<T>?], at: Int, gone: Held<T>) {
  require 0 <= at < before.size and identical(before[at], some(gone))
  require after.size == before.size and after[at] is none
  require every other in 0..before.size { other == at or identical(after[other], before[other]) }

  claim size_of(present(after)) == size_of(present(before)) - gone.event.size
  claim every share: Int {
    gone.need <= share or identical(within(present(after), share), within(present(before), share))
  }

  spec earlier = before[..at]
  spec later = before[at + 1..]
  prove identical(after, earlier + [after[at]] + later)
  prove identical(present(before), present(earlier) + [gone] + present(later))
}

proof fn popped_once<T: Owned>(before: [Queued], after: [Queued], next: Queued, slots: [Held<T>?]) {
  require is_permutation(after + [next], before)

  claim before.has(next)
  claim every queued in before { queued == next or after.has(queued) }
  claim if is_queue_of(before, slots) {
    every queued in after {
      before.has(queued) and queued.at != next.at and after.count_of(queued) == 1
    }
  }
}

pub proof fn held_can_join<T: Owned>(holdings: Holdings<T>) {
  claim if holdings.is_valid() { all_can_join(holdings.all().map(held => held.event)) }

  if holdings.is_valid() { present_can_join(holdings, holdings.slots.size) }
}

proof fn present_can_join<T: Owned>(holdings: Holdings<T>, count: Int) {
  require holdings.is_valid(), 0 <= count <= holdings.slots.size

  decreases count

  claim all_can_join(present(holdings.slots[..count]).map(held => held.event))

  if count > 0 {
    present_can_join(holdings, count - 1)
    if holdings.slots[count - 1] is some(last) {
      prove every held in present(holdings.slots[..count - 1]) { can_join(last.event, held.event) }
    }
  }
}

proof fn index_has_room<T: Owned>(holdings: Holdings<T>, event: Event<T>) {
  claim if holdings.has_room_for(event)
      and holdings.requests.get(event.request.id) is some(request) {
    request.randomness == event.request.randomness and not request.positions.has(event.id)
  }

  // The request has at least one event, which has its random integer.
  if holdings.has_room_for(event) and holdings.requests.get(event.request.id) is some(request) {
    prove holdings.slots[request.positions.value_at(0)] is some(first)
      and can_join(event, first.event)
  }
}
