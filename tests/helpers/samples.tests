// Small events and policies for the tests.

import tracesample { Event, EventId, Policy, Randomness, Request, Threshold }

// Tests split the random integers into eighths, so that they can try every outcome.
pub const eighth = 1 << 53

pub type Eighths = Int where 0 <= it <= 8
pub type Draw = Int where 0 <= it < 8
pub type Kind = http | query | error

// A threshold for each Kind, in order.
pub type Stage = [Eighths; 3]

// Drops the requests whose draw is below `eighths`.
pub fn from_eighth(eighths: Eighths) -> Threshold { Threshold { cutoff: eighths * eighth } }

pub fn policy_of(stage: Stage) -> Policy {
  Policy {
    others: from_eighth(stage[0]),
    kinds: Map.of_pairs([("query", from_eighth(stage[1])), ("error", from_eighth(stage[2]))]),
  }
}

pub fn request_of(id: Str, draw: Draw) -> Request { Request { id, randomness: draw * eighth } }

pub fn ids(events: [Event<Int>]) -> List<EventId> { events.map(event => event.id) }
