// Puts the items in the order that they're dealt, and works out which ones overlap.
//
// The other passes know an item by its turn, which is its position in that order, and go by each
// turn's reach: the first later turn that it doesn't overlap. So turn a overlaps a later turn b
// exactly when b < reach[a].
//
// This is the only pass that decides anything by times. Describing and grouping read them too, but
// only to report when a cluster or a group starts and ends.

// A span from start up to end, in any unit. It doesn't include the end.
pub data Item {
  start: Int,
  end: Int,
  old_lane: Int? = none,  // The lane that it had last time. It can't keep one that's out of range.
  priority: Int = 0,      // Under a lane limit, higher priorities are shown first.
}

// Says whether the item, with the gap after it, takes up this moment.
pub spec fn is_running(item: Item, gap: Int, moment: Int) -> Bool {
  moment == item.start or item.start <= moment < item.end + gap
}

// Says whether the item had a lane last time, and the limit still allows that lane.
pub spec fn old_lane_is_allowed(item: Item, max_lanes: Int?) -> Bool {
  item.old_lane is some(lane) and 0 <= lane < (max_lanes else lane + 1)
}

// Says whether the item at index a is dealt before the one at b. The earlier goes first, then one
// with an old lane that the limit allows, then the longer, and then the one that was given first.
pub spec fn goes_before(items: [Item], max_lanes: Int?, a: Int, b: Int) -> Bool {
  require 0 <= a < items.size and 0 <= b < items.size

  if items[a].start != items[b].start {
    items[a].start < items[b].start
  } else if old_lane_is_allowed(items[a], max_lanes) != old_lane_is_allowed(items[b], max_lanes) {
    old_lane_is_allowed(items[a], max_lanes)
  } else if items[a].end != items[b].end {
    items[a].end > items[b].end
  } else {
    a < b
  }
}

pub spec fn is_dealing_order(items: [Item], max_lanes: Int?, order: [Size]) -> Bool {
  (every index in order { index < items.size }) and every b in 0..order.size {
    every a in 0..b { goes_before(items, max_lanes, order[a], order[b]) }
  }
}

pub spec fn is_reach(reach: [Size]) -> Bool {
  every turn in 0..reach.size { turn < reach[turn] <= reach.size }
}

// Says whether order has each of the numbers from 0 up to its size.
pub spec fn is_order(order: [Size]) -> Bool {
  is_permutation(order.map(index => Int(index)), range_list(0, order.size))
    and order.all_distinct(index => index)
    and every turn in 0..order.size { order[turn] < order.size }
}

// Returns the turn of the item at this index, or -1 if there's no such item.
pub spec fn turn_in(order: [Size], index: Int) -> Int {
  opaque

  require is_order(order)
  claim -1 <= result < order.size and (result == -1 or order[result] == index)
  claim every turn in 0..order.size {
    if order[turn] == index { result == turn }
  }

  order.find_where(each => each == index) else -1
}

pub spec fn is_inverse(order: [Size], turn_of: [Size]) -> Bool {
  turn_of.size == order.size
    and (every turn in 0..order.size { order[turn] < order.size and turn_of[order[turn]] == turn })
    and every index in 0..order.size {
      turn_of[index] < order.size and order[turn_of[index]] == index
    }
}

pub data Sweep {
  order: List<Size>,  // For each turn, the index of its item.
  reach: List<Size>,
  // Turns that start together are a batch. For each turn, this is the first turn after its batch.
  batch_ends: List<Size>,
}

pub spec fn ends_batches(items: [Item], order: [Size], batch_ends: [Size]) -> Bool {
  require order.size == items.size and is_order(order)

  batch_ends.size == items.size and every a in 0..items.size {
    batch_ends[a] <= items.size and every b in 0..items.size {
      (b < batch_ends[a]) == (items[order[b]].start <= items[order[a]].start)
    }
  }
}

// Says whether the turns fall into batches, and each turn overlaps either all of a batch or none.
pub spec fn is_batched(reach: [Size], batch_ends: [Size]) -> Bool {
  is_reach(reach) and batch_ends.size == reach.size and every turn in 0..reach.size {
    turn < batch_ends[turn] <= reach.size
      and (every later in turn..batch_ends[turn] { batch_ends[later] == batch_ends[turn] })
      and every other in 0..reach.size { reach[other] <= turn or batch_ends[turn] <= reach[other] }
  }
}

pub spec fn is_sweep(items: [Item], gap: Int, order: [Size], reach: [Size]) -> Bool {
  order.size == items.size
    and reach.size == items.size
    and is_order(order)
    and is_reach(reach)
    and every b in 0..items.size {
      every a in 0..=b {
        items[order[a]].start <= items[order[b]].start
          and (b < reach[a]) == is_running(items[order[a]], gap, items[order[b]].start)
      }
    }
}

pub fn Sweep.new(items: [Item], gap: Int, max_lanes: Int?) -> Sweep {
  claim is_sweep(items, gap, result.order, result.reach)
  claim is_dealing_order(items, max_lanes, result.order)
  claim ends_batches(items, result.order, result.batch_ends)
  claim is_batched(result.reach, result.batch_ends)

  order = dealing_order(items, max_lanes)
  starts = order.map(index => items[index].start)

  // The starts are sorted, so a binary search finds each turn's reach.
  prove every index in order {
    starts.is_partitioned(start => start < clear_from(items[index], gap))
  }

  reach = order.map(index => {
    clear = clear_from(items[index], gap)
    Size(starts.partition_point(start => start < clear))
  })

  // The starts are sorted, so this search finds the end of a batch.
  prove every own in starts { starts.is_partitioned(start => start <= own) }
  batch_ends = starts.map(own => Size(starts.partition_point(start => start <= own)))
  proof batches_overlap_whole(items, gap, order, reach, batch_ends)
  Sweep { order, reach, batch_ends }
}

// Returns each item's turn.
pub fn turns_by_item(order: [Size]) -> List<Size> {
  proved require is_order(order)
  claim is_inverse(order, result)

  var turn_of = List.filled(order.size, Size(0))
  for turn, index in order { turn_of[index] = turn }
  turn_of
}

proof fn batches_overlap_whole(
  items: [Item],
  gap: Int,
  order: [Size],
  reach: [Size],
  batch_ends: [Size],
) {
  require is_sweep(items, gap, order, reach), ends_batches(items, order, batch_ends)
  claim is_batched(reach, batch_ends)

  // Turns that start together have the same batch end.
  prove every a in 0..items.size {
    every b in 0..items.size {
      if items[order[a]].start == items[order[b]].start { batch_ends[a] <= batch_ends[b] }
    }
  } by {
    prove a < batch_ends[a] and items[order[batch_ends[a] - 1]].start <= items[order[b]].start
  }

  // What overlaps a turn overlaps the last of its batch too.
  prove every turn in 0..items.size {
    every other in 0..items.size {
      if turn < reach[other] { batch_ends[turn] <= reach[other] }
    }
  } by {
    last = batch_ends[turn] - 1
    prove turn <= last and items[order[last]].start == items[order[turn]].start
  }
}

// Of the items that start together, those with an old lane come first, so that a new one overflows
// before they do. After that the longer come first, and then those that were given first.
fn dealing_order(items: [Item], max_lanes: Int?) -> List<Size> {
  claim result.size == items.size and is_order(result)
  claim is_dealing_order(items, max_lanes, result)
  claim every b in 0..items.size {
    every a in 0..b { items[result[a]].start <= items[result[b]].start }
  }

  var order = List.filled_by(items.size, index => Size(index))
  spec unsorted = order
  prove unsorted.map(index => Int(index)) == range_list(0, items.size)
  order.sort_by(index => {
    item = items[index]
    (item.start, not has_allowed_lane(item, max_lanes), -i128(item.end))
  })

  order
}

fn has_allowed_lane(item: Item, max_lanes: Int?) -> Bool {
  claim result == old_lane_is_allowed(item, max_lanes)

  lane = item.old_lane else return false
  if max_lanes is some(limit) { 0 <= lane < limit } else { 0 <= lane }
}

// Returns the earliest time at which another item may follow this one in its lane.
fn clear_from(item: Item, gap: Int) -> i128 {
  // An item of no length still takes up the unit at its start, or it could be hidden by another.
  max(i128(item.end) + gap, i128(item.start) + 1)
}
