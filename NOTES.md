# Notes
## Open questions
None.

## Rules that must always hold
1. An event is kept exactly when its request's random integer passes the threshold for its kind. So within a request, keeping an event at a low rate means keeping all those at higher rates.
2. Thinning twice equals thinning once at the stricter threshold.
3. An event's weight always reflects the strictest threshold that it passed.
4. What `thin_to_budget` keeps fits its budget, no request is split by it, and no looser threshold would have fitted.
5. Every surviving event is in its request's tree once, under its nearest surviving ancestor.
6. Averaged over the random integers, an estimate is the true count, apart from the bias after a budget, kinds whose rate is 0, requests that were set aside, and events that a store refused.
7. What `thin_in_proportion` keeps fits its budget, no larger share would have fitted the room that it was for, and no kind's rate goes up, whichever kinds are spared.
8. `screen` accounts for each event once: as good, as a repeat, or set aside. The good events always rebuild, and a batch that already rebuilds comes back unchanged.
9. After every offer, a store's events and current policy are exactly what `thin_in_proportion` gives, with the starting policy and no kind spared, for all the events offered so far that weren't repeats or refused.
10. A store's events always fit its budget and always rebuild, however it was made.
11. If no events conflict, merging two stores gives the same as offering the first's whole stream and then the second's to one store with the smaller budget.
12. With no kind spared, `thin_in_proportion` lowers every threshold by the same share, and lists the same kinds.
13. The survivors of `thin_in_proportion` are exactly those of a stage with the policy that comes back, in the same order and with the same weights.

## Other rules
- The random integer has 56 bits, and passes a threshold if it's at least as large, so that OpenTelemetry can sample the same requests.
- A child doesn't inherit its parent's threshold, since it has passed no stage itself.
- The caller chooses how a budget is met. `thin_to_budget` applies one threshold to all kinds, and `thin_in_proportion` lowers every kind's rate by one share, apart from the kinds that it's told to spare. `thin_to_budget` and stores spare no kind.
- The bias after a budget is accepted for as long as README.md states it. Removing it would take a separate threshold for each request, and there would then be none to apply to late events.
- The share m is a whole number from 0 to 2^56. Each threshold that passes k integers, the one for other kinds included, becomes one that passes k × m / 2^56, rounded down, even to 0.
- The kinds that aren't spared have a reserve. It's a tenth of the budget, rounded down, or the total size of their events that pass the given policy, if that's less.
- The spared kinds all get the largest share at which their events fit the budget less the reserve. So they keep the given policy's thresholds if they can, but may be lowered though they'd fit the budget alone.
- The other thresholds get the largest share that fits in all the room that's then left, even if that's larger than the spared kinds' share. Room that they don't use stays unused.
- Only the named kinds are spared, and not their ancestors or the rest of their requests. The order of the list makes no difference, nor does naming a kind twice.
- The policy that comes back lists the given one's kinds, and then any other spared kinds in sorted order, even those that no event has. It doesn't record which were spared, so the next budget has to be given the list again.
- The events given to `thin_in_proportion` needn't have been through the given policy. It never fails, and may drop part of a request.
- Different requests that share a random integer are kept or dropped together by `thin_to_budget`.
- Once a request doesn't fit in `thin_to_budget`, all those with lower integers go too, even small ones that would have fitted. So one very large request can leave much of the budget unused.
- `one_in` and `from_rate` refuse a rate above 0 and below 1 in 2^56, rather than round it.
- One bad request or resent event fails a whole `rebuild` or `with_full_ancestry`. A caller who wants to carry on calls `screen` first, which never fails.
- In `screen`, events that are equal in all but payload and threshold are copies of one event. The copy with the loosest threshold stays, and among equals the first. It's unchanged and keeps its own place, and the others are repeats. Any other difference is a conflict.
- A request that `rebuild` would refuse even without its repeats is set aside, with the `Conflict` that it alone would then give, and all its events as they came. Its repeats aren't in the count.
- Good events are unchanged and keep their order, and requests set aside are in order of first appearance, which may be as a repeat.
- The time of `screen` grows with the batch as that of `rebuild` does, however many requests are bad.
- A request with no events is in no count of requests.
- Only the events that are there can form a cycle. Lists of ancestors that disagree in another way, such as on the order of missing events, are accepted, and each event is placed by its own list.
- `with_full_ancestry` learns only from an event's nearest ancestor that's there, and not from its siblings, its descendants or other ancestors that it lists. Where the two lists disagree on an order, the ancestor's stands. Ids that only the event lists go as far out as its own order allows.
- A store's share begins at 2^56 and never rises. Its events are in order of arrival, each as a stage with the current policy would leave it.
- An offer's outcome is the first that applies: dropped if it fails the current policy, a repeat, refused, and otherwise kept or dropped as the share falls just far enough. The first three change nothing.
- In a store, a repeat equals a held event in all but its payload once both have been through the current policy. So a copy with another threshold is a conflict only while the current policy is looser than one of the two.
- A refused event comes back as it was offered, with the `Conflict` that `rebuild` would give for its request's held events followed by it. Those stay.
- A store remembers nothing of events that are gone that could change an outcome, and its memory follows what it holds. Averaged over a stream, an offer's time grows at most with the logarithm of the number held, for trees of ordinary depth, however wide.
- However deep a request is, the time to offer it, merge it or read it back grows about in step with its events and their lists, whether parents come first or children do. If each list is just its event's last ancestors, however many, that's so in any order.
- Stores merge if their starting policies give every kind the same threshold, whichever kinds they list. The result lists the first's. Otherwise both are unchanged.
- A merge begins as the first store, with the smaller budget and the lower share, lowered further if it must be. It's then offered the second's events in order, as that store would show them, and those refused come back in that form.
- A saved store has its starting policy, budget, share and events, and behaves as the original once it's read. Reading refuses one whose events overrun its budget, fail its current policy or wouldn't rebuild, as with an event that's there twice.
