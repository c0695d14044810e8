// Rules out a cycle in one request without searching its events.
//
// Each list of ancestors says how far apart some ids are, whether or not their events are here. Ids
// that the lists connect form a group, in which each has a depth. A cycle has to stay in one group,
// and there can be none while every event is deeper than all that it lists. The groups are a
// union-find structure, in which each link also has a difference in depth.

must only panic explicitly

import ./event_records { EventId }

pub type Depths {
  marks: Map<EventId, Mark> = Map(),

  // Whether every event is deeper than all that it lists. That's sure to be so if each list is the
  // end of a path in one tree. Lists that leave out ancestors in the middle can upset it.
  is_ordered: Bool = true,

  // How many ids have come with events, and how many of those have gone with them again.
  added: Int = 0,
  removed: Int = 0,
}

// An id is `offset` levels below its anchor, which is a position in `marks`. The leader of a group
// has no anchor, and counts the group's members.
data Mark { anchor: Size? = none, offset: Int = 0, members: Int = 1 }

// A group is known by its leader's position, and depths are counted from the leader.
data Spot { group: Size, depth: Int }

pub fn Depths.new() -> Depths { Depths {} }

// If this is true, the event would be on no cycle with those that were added. Otherwise it may be.
pub fn Depths.rule_out_cycle(self, id: EventId, ancestors: [EventId]) -> Bool {
  own = @spot_of(id) else return not ancestors.has(id)
  ancestors.all(listed => {
    above = @spot_of(listed) else return true
    above.group != own.group or (@is_ordered and above.depth < own.depth)
  })
}

pub fn Depths.add(edit self, id: EventId, ancestors: [EventId]) {
  @added = plus(@added, 1 + ancestors.size)
  own = @marks.position_or_insert(id, Mark {})
  for at, listed in reverse ancestors {
    position = @marks.position_or_insert(listed, Mark {})
    (above, below) = (@spot_at(position), @spot_at(own))
    if above.group != below.group {
      @join(above, below, distance: ancestors.size - at)
    } else if above.depth >= below.depth {
      @is_ordered = false
    }
  }
}

// Groups can't be split, so the event's marks stay. They can only make it harder to rule a cycle
// out, but they take up memory.
pub fn Depths.remove(edit self, ancestors: [EventId]) {
  @removed = plus(@removed, 1 + ancestors.size)
}

pub fn Depths.are_mostly_removed(self) -> Bool { @removed > @added / 2 }

fn Depths.spot_of(self, id: EventId) -> Spot? { @spot_at(try @marks.position(id)) }

fn Depths.spot_at(self, position: Size) -> Spot {
  var spot = Spot { group: position, depth: 0 }
  loop {
    mark = @mark_at(spot.group)
    anchor = mark.anchor else return spot
    spot = Spot { group: anchor, depth: plus(spot.depth, mark.offset) }
  }
}

// Makes one group of two, in which the spots are this far apart. The smaller goes under the larger,
// so the way to a leader grows at most with the logarithm of a group's size.
fn Depths.join(edit self, above: Spot, below: Spot, distance: Int) {
  (upper, lower) = (@mark_at(above.group).members, @mark_at(below.group).members)
  (leader, follower, offset) = if upper >= lower {
    (above.group, below.group, plus(minus(above.depth, below.depth), distance))
  } else {
    (below.group, above.group, minus(minus(below.depth, above.depth), distance))
  }

  @mark_at(leader).members = plus(upper, lower)
  @mark_at(follower) = Mark { anchor: leader, offset }
}

fn Depths.mark_at(self, position: Size) -> edit Mark {
  if position >= @marks.size { panic("no mark is ever removed") }
  @marks.value_at(position)
}

fn plus(a: Int, b: Int) -> Int {
  a.checked_add(b) else panic("no count or depth is more than the number of ids that were added")
}

fn minus(a: Int, b: Int) -> Int {
  a.checked_sub(b) else panic("no depth is more than the number of ids that were added")
}
