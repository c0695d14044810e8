// Small stores, a way to compare them, and a slow model of one.

import tracesample { Event, Outcome, Policy, Refused, Request, Store, Threshold }
import ./flaws { Sent }
import ./samples { all, dump, dump_policy, eighth, root, starting }

pub fn store_of(budget: Size, events: [Event<Int>], policy: Policy = starting()) -> Store<Int> {
  var store = Store<Int>.new(policy, budget)
  for event in events { _ = store.offer(event) }

  store
}

// It holds dump 1, root 1 and root 2, and its rates have fallen to just under 3 in 8.
pub fn full_store() -> Store<Int> { store_of(50, [root(3), dump(1), root(1), root(5), root(2)]) }
pub fn full_policy() -> Policy { dump_policy(3 * eighth - 1, 3 * eighth / 2 - 1) }

pub fn weights(store: Store<Int>) -> List<Text> {
  store.events().map(event => event.weight().to_fixed(2))
}

// All that a caller can read of a store.
pub data View { budget: Size, size: Int, policy: Policy, events: List<Event<Int>> }

pub fn view(store: Store<Int>) -> View {
  View { budget: store.budget, size: store.size(), policy: store.policy(), events: store.events() }
}

// The view of a store that holds just these events, thinned by its policy.
pub fn holding(budget: Size, policy: Policy, events: List<Event<Int>>) -> View {
  size = events.sum(event => event.size)
  View { budget, size, policy, events: tracesample.thin(events, policy) }
}

// It remembers every event that wasn't a repeat or refused, and works out the rest from those with
// the batch calls.
pub data Model { policy: Policy, budget: Size, counted: List<Event<Int>> = [] }

pub fn Model.view(self) -> View {
  lowered = tracesample.thin_in_proportion(@counted, @policy, @budget)
  holding(@budget, lowered.policy, lowered.events)
}

pub fn Model.offer(edit self, event: Event<Int>) -> Outcome<Int> {
  before = @view()
  if tracesample.thin([event], before.policy).first() is some(thinned) {
    if before.events.map(without_payload).has(without_payload(thinned)) { return :repeat }
    own = before.events.filter(held => held.request.id == event.request.id)
    _ = tracesample.rebuild(own + [event]) catch conflict {
      return :refused(Refused { conflict, event })
    }
  }

  @counted.push(event)
  if tracesample.thin([event], @view().policy).is_empty() { :dropped } else { :kept }
}

fn without_payload(take event: Event<Int>) -> Event<Int> {
  event.payload = 0
  event
}

// Each payload is the event's position, counted from `first`, which tells the copies apart. If
// flaws aren't allowed, events can repeat but never conflict.
pub fn stream_of(sent: [Sent], first: Int = 0, has_flaws: Bool = true) -> List<Event<Int>> {
  List.filled_by(sent.size, at => {
    one = if has_flaws { sent[at] } else { Sent { ..sent[at], luck: 0 } }
    (number, id, flaw) = (one.request, one.id, one.flaw())
    randomness = all - (number + 1) * eighth + Int(flaw == :other_integer)
    event = Event<Int>.new(
      Request { id: "{number}", randomness },
      u64(id),
      if id == 3 or flaw == :other_kind { "dump" } else { "http" },
      first + at,
      size: if flaw == :other_size { 100 } else { (number + id) % 4 * 10 },
      ancestors: one.ancestors(),
    )

    // In a store, another threshold can be a conflict too, so only 3 events in 16 have one.
    eighths_below = 15 - Int(one.luck % 16)
    cutoff = if eighths_below < 3 { randomness - eighths_below * eighth } else { 0 }
    event.thinned(Threshold { cutoff }) else panic("it passes")
  })
}
