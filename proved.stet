// Has the package proved as a whole. Users can't import this.
//
// A claim about one call is on that function. The laws are the claims about several calls, or that
// put a call's claims in a user's terms, and they're made of the package's real functions.

part laws/stages
part laws/budgets
part laws/trees
part laws/screening
part laws/stores
part proved_calls

import ./tracesample {
  Event, Policy, Randomness, EventId, Request, are_consistent, survivors, thin, thin_to_budget,
  with_full_ancestry, thin_in_proportion, screen, rebuild, SetAside, without_repeats, in_request,
  outside, ids_of, Store, Refused, Estimate, one_more_counted, same_as_the_batch, size_at_share,
  not_of_kinds, cutoff_at_share, staying_before, estimate_requests_with,
}
