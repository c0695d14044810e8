// Thins related events at different rates, using one shared random integer for each request, so
// that the kept pieces fit together and true counts can still be estimated.

pub module

part thinning, budgets, shares, trees, tree_rules, screening, screening_rules, stores, estimates

must only panic explicitly

import bytes { Bytes }
import graph { Graph }
import json { Json }
import ./core/event_records
import ./core/holdings { Held, Holdings }
import ./core/policies
import ./core/thresholds

pub type Randomness = thresholds.Randomness
pub type Cutoff = thresholds.Cutoff
pub type Threshold = thresholds.Threshold
pub type BadRate = thresholds.BadRate
pub type Policy = policies.Policy
pub type Request = event_records.Request
pub type EventId = event_records.EventId
pub type Event<T: Owned> = event_records.Event<T>
