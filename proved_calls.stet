// These functions claim nothing. A generic function is proved only for the types that it's called
// with, so they make the calls that no law does.

part of proved

pub fn call_merge(edit store: Store<Int>, other: Store<Int>) -> List<Refused<Int>> {
  store.merge(other)
}

pub fn call_read_back(store: Store<Int>) -> Store<Int>? {
  Store<Int>.from_stand_in(store.stand_in())
}

// A program proves some of the package's claims again for its own payloads, and can't be released
// if one fails. A float can be NaN, which isn't `==` to itself, so these calls have every claim
// proved for such a payload too.
pub data Timed { name: Text, ms: F64 }

pub fn call_with_floats(
  edit store: Store<Timed>,
  first: Event<Timed>,
  policy: Policy,
  budget: Size,
  spared: [Text],
) -> Estimate {
  var other = Store<Timed>.new(policy, budget)
  _ = other.offer(first.child(2, "query", first.payload))
  _ = store.merge(Store<Timed>.from_stand_in(other.stand_in()) else other)

  events = with_full_ancestry(screen(store.events()).events)
  lowered = thin_in_proportion(events, policy, budget, spared)
  estimate_requests_with(rebuild(thin_to_budget(lowered.events, budget).events), spared)
}
