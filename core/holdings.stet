// The events in a store. They're kept in order of arrival, can be looked up by their ids, and
// leave in order of the share that they need. The check for a cycle among them is in cycles.stet.

part cycles
part holding_rules

must only panic explicitly

import ./depths { Depths }
import ./event_records { Event, EventId }
import ./thresholds { Randomness, Share }

// An event as it arrived, and the least share at which it survives. None survives at a share of 0.
pub data Held<T: Owned> { event: Event<T>, need: Share } where need > 0

pub type Holdings<T: Owned> {
  // An event that goes leaves a gap, so that the others keep their positions.
  slots: List<Held<T>?> = [],
  requests: Map<Text, HeldRequest> = Map(),
  queue: Heap<Queued> = Heap(),

  // The large requests' indexes, which cycles.stet looks after.
  depths: Map<Text, Depths> = Map(),

  // The total of the events' sizes.
  pub readonly size: Int = 0,
}
  // If `is_valid` were a claim on the type, each program that uses a store would have to prove it
  // again for its own payloads, and parts of `rebuild` too.
  claim every method except [add, push_slot] {
    if (old self).is_valid() { @is_valid() }
  }

data HeldRequest { randomness: Randomness, positions: Map<EventId, Size> = Map() }
data Queued { need: Share, at: Size } where need > 0

fn needs_more(a: Queued, b: Queued) -> Bool { a.need > b.need }

pub fn Holdings.new() -> Holdings<T> {
  claim result.is_valid() and result.all().is_empty()

  Holdings {}
}

pub fn Holdings.events<T: Owned + Copy>(self) -> List<Event<T>> {
  claim identical(result, @all().map(held => held.event))

  @slots.filter_map(slot => slot?.event)
}

pub fn Holdings.find(self, request_id: Str, id: EventId) -> read Event<T>? {
  claim if @is_valid() and result is some(event) {
    has_ids(event, request_id, id) and any held in @all() { identical(held.event, event) }
  }

  claim every held in @all() {
    if @is_valid() and has_ids(held.event, request_id, id) {
      result is some(event) and identical(held.event, event)
    }
  }

  at = try (try @requests.get(request_id)).positions.get(id)
  slot = @slots.get(at) else panic("the index lists only slots that are here")
  (slot else panic("the index lists no gaps")).event
}

// Returns none if the request has no events here.
pub fn Holdings.randomness_of(self, request_id: Str) -> Randomness? {
  claim if @is_valid() and result is not none {
    any held in @all() { held.event.request.id == request_id }
  }

  claim every held in @all() {
    if @is_valid() and held.event.request.id == request_id {
      result == held.event.request.randomness
    }
  }

  @requests.get(request_id)?.randomness
}

pub fn Holdings.highest_need(self) -> Share? {
  claim result != 0
  claim if @is_valid() {
    every held in @all() { result is some(need) and held.need <= need }
  }

  claim if @is_valid() and result is some(need) {
    any held in @all() { held.need == need }
  }

  @queue.peek()?.need
}

// Adds an event that has just arrived. Its id has to be new to its request, and its random integer
// the same as the others'.
pub fn Holdings.add(edit self, take held: Held<T>) {
  claim identical(@all(), (old self).all() + [old held])
  claim if (old self).has_room_for(old held.event) { @is_valid() }

  @add_to_depths(held.event)
  @push_slot(held)
}

// This is `add` without the depths. `close_gaps` calls it for events that are in those already.
fn Holdings.push_slot(edit self, take held: Held<T>) {
  claim identical(@all(), (old self).all() + [old held])
  claim if (old self).has_room_for(old held.event) { @is_valid() }

  proof index_has_room(self, held.event)
  at = @slots.size
  fresh = HeldRequest { randomness: held.event.request.randomness }
  @requests.get_or_insert(held.event.request.id, fresh).positions[held.event.id] = at
  @queue.push(Queued { need: held.need, at }, needs_more)
  @size = @size.checked_add(held.event.size) else panic("a store is over by one event at most")
  @slots.push(held)
}

// Drops the events that need more than this share.
pub fn Holdings.drop_above(edit self, share: Share) {
  claim if (old self).is_valid() { identical(@all(), within((old self).all(), share)) }

  while @highest_need() is some(need) and need > share {
    invariant if (old self).is_valid() {
      @is_valid() and identical(within(@all(), share), within((old self).all(), share))
    }

    decreases @queue.size

    @drop_neediest()
  }

  // By now as many events have gone as are left, so this adds a constant to the cost of each.
  if @slots.size > 2 * @queue.size { @close_gaps() }
}

fn Holdings.drop_neediest(edit self) {
  claim @queue.size == max(old @queue.size - 1, 0)
  claim every share: Int {
    if (old self).is_valid() and (old self).highest_need() is some(need) and need > share {
      identical(within(@all(), share), within((old self).all(), share))
    }
  }

  next = @queue.pop(needs_more) else return
  proof popped_once((old @queue).items(), @queue.items(), next, @slots)
  edit slot = @slots.get(next.at) else panic("the queue lists only slots that are here")
  held = slot.take() else panic("the queue lists no gaps")
  proof one_gap_more(old @slots, @slots, next.at, held)
  event = held.event
  @size = @size.checked_sub(event.size) else panic("the total includes every event")

  edit request = @requests.get(event.request.id) else panic("the index lists every event")
  request.positions.swap_remove(event.id)
  if request.positions.is_empty() { @requests.swap_remove(event.request.id) }
  @remove_from_depths(event)
}

// Beginning again also frees the room that the maps and the queue had grown to.
fn Holdings.close_gaps(edit self) {
  claim identical(@all(), (old self).all())

  before = replace(edit self, Holdings.new())
  @keep_depths(take before.depths)
  for slot in take before.slots {
    if take slot is some(held) { @push_slot(held) }
  }
}
