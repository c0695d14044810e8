# Notes
## Open questions
- **How should a budget be met?** SPEC.md doesn't say. One threshold is applied to all kinds, so each request is kept as it is or dropped as a whole, and no kind is exempt. The other choice would be to lower every kind's rate in proportion, which keeps more requests but less of each. That matters when a rare kind is large, because the requests that still have it have the highest integers, and fill the budget first. In a trial, 1,000 requests of size 1 each had a dump that was sampled at 1 in 100, and the budget was 1,500. With dumps of size 500, about 3 requests were kept. With dumps of size 2,000, none were, in all 3,000 runs, and the estimate was 0 ± 0.
- **Is a bias after a budget acceptable?** A request with a higher integer has more stored events, so it pushes the budget's threshold up, and estimates then run high. In trials that was about a quarter of the standard error with some 55 requests kept (3% of the count), and a seventh with some 400 (1%). It reached 26% of the count when one request could take a third of the budget, and 39% when one could take half, though over 500 were kept on average. A request that's larger than the budget is never counted, which makes estimates run low instead. Removing the upward bias would take a separate threshold for each request. Then a budget could split a request, and there would be no one threshold to apply to late events, so the bias stays.
- **Should a child inherit its parent's threshold?** SPEC.md doesn't say. It doesn't, since it has passed no stage itself. So a caller who makes children only for the roots that survive 1 in 8 gets an estimate of an eighth of them: 1,236 ± 0 for 10,000. Inheriting would mend that, but would overcount for a caller who goes on making children of the dropped roots too.
- **Should one bad request fail a whole `rebuild`?** SPEC.md doesn't say. It does, even for an event that was just delivered twice, and it names only the first such request. The other choice would be to return the good traces beside the conflicts, but estimates would then leave those requests out.
- **How wide is the random integer?** SPEC.md doesn't say. It has 56 bits and passes a threshold if it's at least as large, as in OpenTelemetry, so that the two can sample the same requests.

## Rules that must always hold
1. An event is kept exactly when its request's random integer passes the threshold for its kind. So within a request, keeping an event at a low rate means keeping all those at higher rates.
2. Thinning twice equals thinning once at the stricter threshold.
3. An event's weight always reflects the strictest threshold that it passed.
4. What's kept for a budget fits that budget, no request is split by it, and no looser threshold would have fitted.
5. Every surviving event is in its request's tree once, under its nearest surviving ancestor.
6. Averaged over the random integers, an estimate is the true count, apart from that bias, and from kinds whose rate is 0.

## Other rules
- Different requests that share a random integer are kept or dropped together by a budget.
- Once a request doesn't fit a budget, all those with lower integers go too, even small ones that would have fitted. So one very large request can leave much of the budget unused.
- A rate above 0 and below 1 in 2^56 is refused, rather than rounded.
- A request with no events is in no count of requests.
- Only the events that are there can form a cycle. Lists of ancestors that disagree in another way, such as on the order of missing events, are accepted, and each event is placed by its own list.
- `with_full_ancestry` learns only from an event's nearest ancestor that's there, and not from its siblings, its descendants or other ancestors that it lists. Where the two lists disagree on an order, the ancestor's stands. Ids that only the event lists go as far out as its own order allows.
