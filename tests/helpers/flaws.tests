// Events that may contradict each other, for the tests of screening, stores and trees.

import tracesample { EventId }

// Few values, so that events often repeat, clash or need the same share.
pub type Few = Int where 0 <= it < 4

// A generated event. Its `luck` picks its flaw, and each test may also use it to pick a threshold.
pub data Sent { request: Few, id: Few, luck: u8 }

pub type Flaw = other_integer | other_kind | other_size | later_parent | later_grandparent

// Most events have none, so some requests are good.
pub fn Sent.flaw(self) -> Flaw? { Flaw.all.first_where(flaw => @luck % 16 == 5 + Int(flaw)) }

// Good events form a chain, in which each lists the one before it.
pub fn Sent.ancestors(self) -> List<EventId> {
  match @flaw() {
    some(:later_parent) => [u64(@id + 1)]
    some(:later_grandparent) => [u64(@id + 1), 0]
    else => if @id == 0 { [] } else { [u64(@id - 1)] }
  }
}

// Every list of up to two of the ids 0 to 3.
pub fn short_lists() -> List<List<EventId>> {
  var lists: List<List<EventId>> = [[]]
  for parent in 0..4 {
    lists.push([u64(parent)])
    for above in 0..4 { lists.push([u64(above), u64(parent)]) }
  }

  lists
}
