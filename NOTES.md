# Notes
## Open questions
None.

## Rules that must always hold
1. An event is kept exactly when its request's random integer passes the threshold for its kind. So within a request, keeping an event at a low rate means keeping all those at higher rates.
2. Thinning twice equals thinning once at the stricter threshold.
3. An event's weight always reflects the strictest threshold that it passed.
4. What `thin_to_budget` keeps fits its budget, no request is split by it, and no looser threshold would have fitted.
5. `thin_in_proportion` keeps exactly what a stage with the policy that comes back would, in the same order and with the same weights. That fits its budget, no larger share would have fitted the room that it was for, and no kind's rate goes up. With no kind spared, one share lowers every threshold, and the policy lists the same kinds.
6. Every surviving event is in its request's tree once, under its nearest surviving ancestor.
7. Averaged over the random integers, an estimate is the true count, apart from the bias after a budget, kinds whose rate is 0, requests that were set aside, and events that a store refused.
8. `screen` accounts for each event once: as good, as a repeat, or set aside. The good events always rebuild, and a batch that already rebuilds comes back unchanged.
9. However a store was made, its events fit its budget and rebuild. After every offer, its events and current policy are exactly what `thin_in_proportion` gives, with the starting policy and no kind spared, for all the events offered so far that weren't repeats or refused.
10. If no events conflict, merging two stores gives the same as offering the first's whole stream and then the second's to one store with the smaller budget.

## Other rules
These are the ones that neither SPEC.md nor README.md gives.

**Rates and budgets**
- `one_in` and `from_rate` refuse a rate above 0 and below 1 in 2^56, rather than round it.
- A share m is a whole number from 0 to 2^56, and a new store's is 2^56. Each threshold that passes k integers, the one for other kinds included, becomes one that passes k × m / 2^56, rounded down, even to 0.
- The kinds that aren't spared can end up with a larger share than the spared ones.
- A lowered policy lists the given one's kinds first, and then any other spared kinds in sorted order.
- `thin_to_budget` keeps or drops together the requests that share a random integer. Once a request doesn't fit, all those with lower integers go too, even small ones that would have fitted, so much of the budget can go unused.
- The bias after a budget is accepted for as long as README.md states it. Removing it would take a separate threshold for each request, and there would then be none to apply to late events.

**Trees and estimates**
- Only the events that are there can form a cycle. Lists of ancestors that disagree in another way, such as on the order of missing events, are accepted, and each event is placed by its own list.
- `with_full_ancestry` learns nothing from an event's siblings, its descendants or any ancestor but the nearest that's there. Where the two lists disagree on an order, the ancestor's stands. Ids that only the event lists go as far out as its own order allows.
- A request with no events is in no count of requests.

**Screening**
- Requests are set aside in order of first appearance, which may be as a repeat. Their repeats aren't in the count.
- The time of `screen` grows with the batch as that of `rebuild` does, however many requests are bad.

**Stores**
- A store's memory follows what it holds. Averaged over a stream, an offer's time grows at most with the logarithm of the number held, for trees of ordinary depth, however wide.
- A merged store lists the first one's kinds. It's offered the second's events in order, as that store would show them, and those refused come back in that form.
- A saved store has its starting policy, budget, share and events.
