// Small thresholds, policies and events, for any test.

import tracesample { Event, EventId, Policy, Randomness, Request, Threshold }

// How many random integers there are. Tests split them into eighths, to try every outcome.
pub const all = 1 << 56
pub const eighth = 1 << 53

pub type Eighths = Int where 0 <= it <= 8
pub type Draw = Int where 0 <= it < 8
pub type Kind = http | query | error

// The eighths that are dropped for each Kind, in order.
pub type Stage = [Eighths; 3]

// Drops the requests whose draw is below `eighths`.
pub fn from_eighth(eighths: Eighths) -> Threshold { Threshold { cutoff: eighths * eighth } }

// Passes this many integers.
pub fn threshold_passing(count: Int) -> Threshold { Threshold { cutoff: all - count } }

// Passes this many integers for other kinds, and for each kind that's listed.
pub fn policy_passing(others: Int, kinds: [(Text, Int)]) -> Policy {
  Policy {
    others: threshold_passing(others),
    kinds: Map.of(kinds, ((kind, count)) => (kind, threshold_passing(count))),
  }
}

pub fn keep_all() -> Policy { policy_passing(all, []) }
pub fn dump_policy(others: Int, dumps: Int) -> Policy { policy_passing(others, [("dump", dumps)]) }

// The policy that most cases start with.
pub fn starting() -> Policy { dump_policy(all, all / 2) }

// Has a threshold for each Kind, in order. It doesn't list http.
pub fn policy_by_kind(rates: [Threshold; 3]) -> Policy {
  Policy { others: rates[0], kinds: Map.of_pairs([("query", rates[1]), ("error", rates[2])]) }
}

pub fn policy_of(stage: Stage) -> Policy {
  policy_by_kind([from_eighth(stage[0]), from_eighth(stage[1]), from_eighth(stage[2])])
}

// The higher a request's draw, the longer it survives.
pub fn request_of(id: Str, draw: Draw) -> Request { Request { id, randomness: draw * eighth } }

// The lower a request's number, the longer it survives.
pub fn request(number: Int) -> Request { request_of("{number}", 8 - number) }

pub fn root(number: Int, payload: Int = 0) -> Event<Int> {
  Event.new(request(number), 1, "http", payload, size: 10)
}

pub fn dump(number: Int, size: Size = 30) -> Event<Int> { root(number).child(2, "dump", 0, size) }
pub fn error(number: Int, size: Size = 20) -> Event<Int> { root(number).child(3, "error", 0, size) }

pub fn past_one_in<T: Owned>(count: Int, take event: Event<T>) -> Event<T> {
  event.thinned(Threshold.one_in(count)) else panic("the event should pass")
}

pub fn ids(events: [Event<Int>]) -> List<EventId> { events.map(event => event.id) }

// A payload that can't be copied.
pub unique type Receipt { pub number: Int }
