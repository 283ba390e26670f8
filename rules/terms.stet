// The terms that several families of rules share.

part of spanlanes

// Says whether two items are closer than the gap, so that they can't share a lane.
pub spec fn overlap(a: Item, b: Item, gap: Int) -> Bool {
  is_running(a, gap, b.start) or is_running(b, gap, a.start)
}

// Returns the item's lane, or none if it overflowed.
pub spec fn lane_in(layout: Layout, index: Int) -> Int? {
  if layout.placements.get(index) is some(some(placed)) { placed.lane } else { none }
}

// Each item has a placement or none, and a cluster. A placement fits in its cluster's width.
pub spec fn is_well_formed(items: [Item], layout: Layout) -> Bool {
  layout.placements.size == items.size
    and layout.cluster_of.size == items.size
    and (every index in 0..items.size { layout.cluster_of[index] < layout.clusters.size })
    and every index in 0..items.size {
      if layout.placements[index] is some(placed) {
        placed.room_below <= placed.lane
          and placed.lane + placed.room < placed.width
          and placed.width == layout.clusters[layout.cluster_of[index]].width
      }
    }
}

// Says whether priorities decide what overflows in this item's cluster, which they do if it's over
// the limit and has more than one.
pub spec fn is_ranked(items: [Item], layout: Layout, index: Int) -> Bool {
  require is_well_formed(items, layout) and 0 <= index < items.size

  number = layout.cluster_of[index]
  layout.clusters[number].width < layout.clusters[number].lanes_needed
    and any other in 0..items.size {
      layout.cluster_of[other] == number and items[other].priority != items[index].priority
    }
}

// Says whether the item overflows in a ranked cluster, where it plays no part in dealing the lanes.
pub spec fn is_left_out(items: [Item], layout: Layout, index: Int) -> Bool {
  require is_well_formed(items, layout) and 0 <= index < items.size

  layout.placements[index] is none and is_ranked(items, layout, index)
}

// Says whether, in a ranked cluster, the item at index a is considered before the one at b.
pub spec fn ranks_before(items: [Item], max_lanes: Int?, a: Int, b: Int) -> Bool {
  require 0 <= a < items.size and 0 <= b < items.size

  if items[a].priority != items[b].priority {
    items[a].priority > items[b].priority
  } else {
    goes_before(items, max_lanes, a, b)
  }
}

// Says whether another item is running in this lane when the item at index starts, and got there
// first: by going before it, or by keeping its old lane.
pub spec fn finds_taken(
  items: [Item],
  gap: Int,
  max_lanes: Int?,
  layout: Layout,
  index: Int,
  lane: Int,
) -> Bool {
  require layout.placements.size == items.size and 0 <= index < items.size

  any other in 0..items.size {
    other != index
      and layout.placements[other] is some(placed)
      and placed.lane == lane
      and is_running(items[other], gap, items[index].start)
      and (goes_before(items, max_lanes, other, index) or items[other].old_lane == lane)
  }
}

// Says whether these pairs of a start and an end are in order of time, with the gap between them.
pub spec fn are_apart(gap: Int, times: [(Int, Int)]) -> Bool {
  every b in 0..times.size {
    every a in 0..b { times[a].0 < times[b].0 and times[a].1 + gap <= times[b].0 }
  }
}
