// One stage's thresholds, for each kind of event.

must only panic explicitly

import bytes { Bytes }
import json { Json }
import ./thresholds { Threshold }

// `others` is the threshold for every kind that isn't in `kinds`.
pub data Policy is Json, Bytes { others: Threshold, kinds: Map<Text, Threshold> = Map() }

pub fn Policy.threshold(self, kind: Str) -> Threshold {
  claim every listed, threshold in @kinds { listed != kind or result == threshold }
  claim @kinds.has(kind) or result == @others

  @kinds.get(kind) else @others
}

// Returns the one policy that does the work of this stage followed by the next.
pub fn Policy.then(self, next: Policy) -> Policy {
  claim every kind: Text {
    result.threshold(kind) == @threshold(kind).stricter(next.threshold(kind))
  }

  listed = @kinds.keys() + next.kinds.keys()
  var kinds = Map<Text, Threshold>()
  for at, kind in listed {
    // Each kind so far has an entry, and every entry is right.
    invariant every done in listed[..at] { kinds.has(done) }
    invariant every done, both in kinds { both == @threshold(done).stricter(next.threshold(done)) }

    kinds[kind] = @threshold(kind).stricter(next.threshold(kind))
  }

  // So a kind with no entry is one that neither stage lists.
  prove every kind, _ in @kinds { kinds.has(kind) }
  prove every kind, _ in next.kinds { kinds.has(kind) }
  Policy { others: @others.stricter(next.others), kinds }
}

// Whether the two give every kind the same threshold, whichever kinds they list.
pub fn Policy.is_equivalent(self, other: Policy) -> Bool {
  claim result
    == (@others == other.others and every kind: Text { @threshold(kind) == other.threshold(kind) })

  @others == other.others
    and @kinds.all((kind, threshold) => other.threshold(kind) == threshold)
    and other.kinds.all((kind, threshold) => @threshold(kind) == threshold)
}
