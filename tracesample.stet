// Thins related events at different rates, using one shared random integer for each request, so
// that the kept pieces fit together and true counts can still be estimated.

pub module

part thinning
part budgets
part shares
part share_rules
part proportion
part proportion_rules
part layouts
part layout_rules
part trees
part tree_rules
part ancestry
part ancestry_rules
part repeats
part repeat_rules
part screening
part screening_rules
part stores
part store_rules
part estimates

must only panic explicitly

import bytes { Bytes }
import graph { Graph }
import json { Json }
import ./core/event_records
import ./core/holdings { Held, Holdings, all_can_join, can_join, held_can_join, size_of, within }
import ./core/policies
import ./core/thresholds { outcomes, whole_share }

pub type Randomness = thresholds.Randomness
pub type Cutoff = thresholds.Cutoff
pub type Share = thresholds.Share
pub type Threshold = thresholds.Threshold
pub type BadRate = thresholds.BadRate
pub type Policy = policies.Policy
pub type Request = event_records.Request
pub type EventId = event_records.EventId
pub type Event<T: Owned> = event_records.Event<T>
