// The laws of stores.

part of proved

// After any offers, a store has what the budget in proportion gives for the events that weren't
// repeats or refused.
pub fn stores_agree_with_the_batch(policy: Policy, budget: Size, events: List<Event<Int>>) -> Bool {
  claim result

  var store = Store<Int>.new(policy, budget), counted = List<Event<Int>>()
  for event in events {
    // The store needn't remember what has gone, since that would fail at any lower share too.
    invariant store.stands_for(counted)

    spec before = store
    if store.offer(event) is :kept | :dropped {
      proof one_more_counted(before, counted, event, store)
      counted.push(event)
    }
  }

  spec all_counted = counted
  lowered = thin_in_proportion(counted, policy, budget)
  current = store.policy()
  proof same_as_the_batch(store, all_counted, current, lowered.policy)
  store.events() == lowered.events and current == lowered.policy
}
