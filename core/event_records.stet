// An event, which carries the strictest threshold that it has passed. Only this module can change
// that threshold, and it only ever makes it stricter.

must only panic explicitly

import bytes { Bytes }
import json { Json }
import ./thresholds { Randomness, Threshold }

// What all the events of one request share.
pub data Request { id: Text, randomness: Randomness }

// Tells an event from the others in its request.
pub type EventId = u64

pub type Event<T: Owned> {
  pub readonly request: Request,
  pub id: EventId,

  // The events above this one, outermost first, and ending with its parent. With only the parent's
  // id, a stage that dropped the parent would cut this event off from its tree.
  pub ancestors: List<EventId>,
  pub kind: Text,

  // What the event counts for in a budget, in any unit, such as bytes.
  pub size: Size,
  pub readonly threshold: Threshold,
  pub payload: T,
} where threshold.keeps(request.randomness)

// Stages often run in different programs. Reading refuses an event whose random integer doesn't
// pass its own threshold.
pub Event<T: Json + Owned> is Json
pub Event<T: Bytes<For> + Owned> is Bytes

// Makes an event that hasn't been through any stage, and so stands for just itself.
pub fn Event.new(
  take request: Request,
  id: EventId,
  take kind: Text,
  take payload: T,
  size: Size = 1,
  take ancestors: List<EventId> = [],
) -> Event<T> {
  claim result.threshold == Threshold.keep_all()
  claim result.request == old request and result.id == id and result.ancestors == old ancestors
  claim result.kind == old kind and result.size == size and identical(result.payload, old payload)

  Event { request, id, ancestors, kind, size, threshold: Threshold.keep_all(), payload }
}

// Makes an event directly below this one. It doesn't inherit this one's threshold, since it hasn't
// been through any stage itself. If it's only made because this one survived, thin it by this one's
// threshold, or it won't stand for those that were never made.
pub fn Event.child(
  self,
  id: EventId,
  take kind: Text,
  take payload: T,
  size: Size = 1,
) -> Event<T> {
  claim result.request == @request and result.threshold == Threshold.keep_all()
  claim result.id == id and result.ancestors == @ancestors + [@id]
  claim result.kind == old kind and result.size == size and identical(result.payload, old payload)

  Event.new(@request, id, kind, payload, size, @ancestors + [@id])
}

// Returns the event if its request's random integer passes the threshold, and otherwise drops it.
pub fn Event.thinned(take self, threshold: Threshold) -> Event<T>? {
  claim (result is not none) == (old self).passes(threshold)
  claim if result is some(kept) { identical(kept, (old self).after(threshold)) }

  if not @passes(threshold) { return none }
  strictest = @threshold.stricter(threshold)
  Event { ..take self, threshold: strictest }
}

pub fn Event.passes(self, threshold: Threshold) -> Bool {
  claim result == (@request.randomness >= threshold.cutoff)

  threshold.keeps(@request.randomness)
}

// How many events this one stands for.
pub fn Event.weight(self) -> F64 {
  claim @threshold.is_balanced_by(result)

  @threshold.weight()
}

// What an event becomes by passing a threshold: the same, with the stricter of the two thresholds.
pub spec fn Event.after(self, threshold: Threshold) -> Event<T> {
  if @threshold.cutoff < threshold.cutoff <= @request.randomness {
    Event { ..self, threshold }
  } else {
    self
  }
}

// For claims that only an event's ancestors have changed.
pub spec fn Event.without_ancestors(self) -> Event<T> { Event { ..self, ancestors: [] } }
