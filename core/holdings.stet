// The events in a store. They're kept in order of arrival, can be looked up by their ids, and
// leave in order of the share that they need.

must only panic explicitly

import ./event_records { Event, EventId }
import ./thresholds { Randomness }

// An event as it arrived, and the least share at which it survives.
pub data Held<T: Owned> { event: Event<T>, need: Size }

pub type Holdings<T: Owned> {
  // An event that goes leaves a gap, so that the others keep their positions.
  slots: List<Held<T>?> = [],
  requests: Map<Text, HeldRequest> = Map(),
  queue: Heap<Queued> = Heap(),

  // The total of the events' sizes.
  pub readonly size: Int = 0,
}

data HeldRequest { randomness: Randomness, positions: Map<EventId, Size> = Map() }
data Queued { need: Size, at: Size }

fn needs_more(a: Queued, b: Queued) -> Bool { a.need > b.need }

pub fn Holdings.new() -> Holdings<T> { Holdings {} }

pub fn Holdings.events<T: Owned + Copy>(self) -> List<Event<T>> {
  @slots.filter_map(slot => slot?.event)
}

pub fn Holdings.find(self, request_id: Str, id: EventId) -> read Event<T>? {
  at = try (try @requests.get(request_id)).positions.get(id)
  (@slots[at] else panic("the index lists only events that are here")).event
}

// Returns none if the request has no events here.
pub fn Holdings.randomness_of(self, request_id: Str) -> Randomness? {
  @requests.get(request_id)?.randomness
}

pub fn Holdings.highest_need(self) -> Size? { @queue.peek()?.need }

// The event's id has to be new to its request, and its random integer the same as the others'.
pub fn Holdings.add(edit self, take held: Held<T>) {
  at = @slots.size
  fresh = HeldRequest { randomness: held.event.request.randomness }
  @requests.get_or_insert(held.event.request.id, fresh).positions[held.event.id] = at
  @queue.push(Queued { need: held.need, at }, needs_more)
  @size += held.event.size
  @slots.push(held)
}

// Drops the events that need more than this share.
pub fn Holdings.drop_above(edit self, share: Size) {
  while @highest_need() is some(need) and need > share { @drop_neediest() }

  // By now as many events have gone as are left, so this adds a constant to the cost of each.
  if @slots.size > 2 * @queue.size { @close_gaps() }
}

fn Holdings.drop_neediest(edit self) {
  next = @queue.pop(needs_more) else return
  held = @slots[next.at].take() else panic("the queue lists only events that are here")
  event = held.event
  @size -= event.size

  edit request = @requests.get(event.request.id) else panic("the index lists every event")
  request.positions.swap_remove(event.id)
  if request.positions.is_empty() { @requests.swap_remove(event.request.id) }
}

// Beginning again also frees the room that the maps and the queue had grown to.
fn Holdings.close_gaps(edit self) {
  before = replace(edit self, Holdings.new())
  for slot in take before.slots {
    if take slot is some(held) { @add(held) }
  }
}
