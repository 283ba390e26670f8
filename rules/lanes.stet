// The rules for which lane each item gets.

part of spanlanes

// An item is in its old lane, unless that's outside its cluster's width, or it's taken at the
// item's start by one that started earlier, or that had the lane too and goes first. An old
// lane doesn't keep an item from being left out.
pub spec fn keeps_old_lanes(items: [Item], gap: Int, max_lanes: Int?, layout: Layout) -> Bool {
  require is_well_formed(items, layout)

  every index in 0..items.size {
    if items[index].old_lane is some(lane)
        and 0 <= lane < layout.clusters[layout.cluster_of[index]].width
        and not is_left_out(items, layout, index) {
      (layout.placements[index] is some(placed) and placed.lane == lane)
        or any other in 0..items.size {
          goes_before(items, max_lanes, other, index)
            and layout.placements[other] is some(rival)
            and rival.lane == lane
            and is_running(items[other], gap, items[index].start)
            and (items[other].start < items[index].start or items[other].old_lane == lane)
        }
    }
  }
}

// Says whether the other item had this lane last time, starts while the item is running, and isn't
// left out.
pub spec fn comes_back(
  items: [Item],
  gap: Int,
  layout: Layout,
  other: Int,
  lane: Int,
  item: Item,
) -> Bool {
  require is_well_formed(items, layout) and 0 <= other < items.size

  items[other].old_lane == lane
    and item.start < items[other].start
    and is_running(item, gap, items[other].start)
    and not is_left_out(items, layout, other)
}

// Says whether the item should take this lane rather than another. Best is the lowest lane that no
// item comes back to while it runs, and after all of those, the one that's wanted last.
pub spec fn is_better_lane(
  items: [Item],
  gap: Int,
  max_lanes: Int?,
  layout: Layout,
  item: Item,
  lane: Int,
  than: Int,
) -> Bool {
  require is_well_formed(items, layout)

  if any other in 0..items.size { comes_back(items, gap, layout, other, than, item) } {
    any sooner in 0..items.size {
      comes_back(items, gap, layout, sooner, than, item) and every other in 0..items.size {
        if comes_back(items, gap, layout, other, lane, item) {
          goes_before(items, max_lanes, sooner, other)
        }
      }
    }
  } else {
    lane < than
      and every other in 0..items.size { not comes_back(items, gap, layout, other, lane, item) }
  }
}

// An item that isn't in its old lane found each better lane than its own taken.
pub spec fn picks_best_lanes(items: [Item], gap: Int, max_lanes: Int?, layout: Layout) -> Bool {
  require is_well_formed(items, layout)

  every index in 0..items.size {
    if layout.placements[index] is some(placed) and items[index].old_lane != placed.lane {
      every lane in 0..placed.width {
        if is_better_lane(items, gap, max_lanes, layout, items[index], lane, placed.lane) {
          finds_taken(items, gap, max_lanes, layout, index, lane)
        }
      }
    }
  }
}

// Each lane of a cluster's width has one of its items.
pub spec fn uses_every_lane(items: [Item], layout: Layout) -> Bool {
  require is_well_formed(items, layout)

  every number in 0..layout.clusters.size {
    every lane in 0..layout.clusters[number].width {
      any index in 0..items.size {
        layout.cluster_of[index] == number
          and layout.placements[index] is some(placed)
          and placed.lane == lane
      }
    }
  }
}
