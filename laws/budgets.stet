// The laws of both budgets.

part of proved

// A budget never keeps one event of a request and drops another.
pub proof fn budgets_keep_requests_whole(
  events: List<Event<Int>>,
  budget: Size,
  kept: Event<Int>,
  other: Event<Int>,
) {
  require thin_to_budget(events, budget).events.has(kept), events.has(other)
  require other.request == kept.request

  spec fitted = thin_to_budget(events, budget)
  claim fitted.events.has(other.after(fitted.threshold))
}

// However many spared events there are, the other kinds do at least as well as they would by
// themselves with a tenth of the budget.
pub proof fn sparing_starves_no_kind(
  events: List<Event<Int>>,
  policy: Policy,
  budget: Size,
  spared: [Text],
  kind: Text,
  share: Size,
) {
  require not spared.has(kind)
  require size_at_share(not_of_kinds(events, spared), policy, share) <= budget / 10

  claim thin_in_proportion(events, policy, budget, spared).policy.threshold(kind).cutoff
    <= cutoff_at_share(policy.threshold(kind), share)
}
