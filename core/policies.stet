// One stage's thresholds, for each kind of event.

must only panic explicitly

import bytes { Bytes }
import json { Json }
import ./thresholds { Threshold }

// `others` is the threshold for every kind that isn't in `kinds`.
pub data Policy is Json, Bytes { others: Threshold, kinds: Map<Text, Threshold> = Map() }

pub fn Policy.threshold(self, kind: Str) -> Threshold { @kinds.get(kind) else @others }

// Returns the one policy that does the work of this stage followed by the next.
pub fn Policy.then(self, next: Policy) -> Policy {
  claim every kind: Text {
    result.threshold(kind) == @threshold(kind).stricter(next.threshold(kind))
  }

  var kinds = Map<Text, Threshold>()
  for kind, threshold in @kinds { kinds[kind] = threshold.stricter(next.threshold(kind)) }
  for kind, threshold in next.kinds { kinds[kind] = @threshold(kind).stricter(threshold) }
  Policy { others: @others.stricter(next.others), kinds }
}
