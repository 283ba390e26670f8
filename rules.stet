// The rules that every layout is proved to follow, in terms of the caller's items and times.

part of spanlanes

pub spec fn follows_lane_rules(items: [Item], gap: Int, max_lanes: Int?, layout: Layout) -> Bool {
  require is_well_formed(items, layout)

  keeps_old_lanes(items, gap, max_lanes, layout)
    and picks_best_lanes(items, gap, max_lanes, layout)
    and uses_every_lane(items, layout)
}

pub spec fn follows_widening_rules(items: [Item], gap: Int, layout: Layout) -> Bool {
  require is_well_formed(items, layout)

  has_no_collision(items, gap, layout)
    and widens_fully(items, gap, layout)
    and widens_fully_below(items, gap, layout)
}

pub spec fn follows_cluster_rules(
  items: [Item],
  gap: Int,
  max_lanes: Int?,
  layout: Layout,
) -> Bool {
  require is_well_formed(items, layout)

  clusters_are_linked(items, gap, layout)
    and clusters_list_items(items, max_lanes, layout)
    and clusters_span_items(items, layout)
    and clusters_are_apart(gap, layout.clusters)
    and needs_are_exact(items, gap, layout)
    and widths_are_least(max_lanes, layout)
}

pub spec fn follows_overflow_rules(
  items: [Item],
  gap: Int,
  max_lanes: Int?,
  layout: Layout,
) -> Bool {
  require is_well_formed(items, layout)

  lists_unplaced(layout.placements, layout.overflow)
    and overflows_only_when_full(items, gap, max_lanes, layout)
    and never_yields_to_lower(items, gap, max_lanes, layout)
}

pub spec fn follows_group_rules(items: [Item], gap: Int, max_lanes: Int?, layout: Layout) -> Bool {
  require is_well_formed(items, layout)

  groups_list_overflow(items, max_lanes, layout)
    and groups_are_linked(items, gap, layout.overflow_groups)
    and groups_are_apart(gap, layout.overflow_groups)
    and every group in layout.overflow_groups { spans_items(items, group) }
}

// The input has the problem that's reported, and an item that's named is the first bad one.
pub spec fn is_true_of(problem: Problem, items: [Item], gap: Int, max_lanes: Int?) -> Bool {
  match problem {
    :negative_gap => gap < 0
    :negative_max_lanes => max_lanes is some(limit) and limit < 0
    :ends_before_start(index) => index < items.size
      and items[index].end < items[index].start
      and every earlier in items[..index] { earlier.start <= earlier.end }
  }
}

// Says whether two items are closer than the gap, so that they can't share a lane.
pub spec fn overlap(a: Item, b: Item, gap: Int) -> Bool {
  is_running(a, gap, b.start) or is_running(b, gap, a.start)
}

// Returns the item's lane, or none if it overflowed.
pub spec fn lane_in(layout: Layout, index: Int) -> Int? {
  if layout.placements.get(index) is some(some(placed)) { placed.lane } else { none }
}

// Each item has a placement or none, and a cluster. A placement fits in its cluster's width.
pub spec fn is_well_formed(items: [Item], layout: Layout) -> Bool {
  layout.placements.size == items.size
    and layout.cluster_of.size == items.size
    and (every index in 0..items.size { layout.cluster_of[index] < layout.clusters.size })
    and every index in 0..items.size {
      if layout.placements[index] is some(placed) {
        placed.room_below <= placed.lane
          and placed.lane + placed.room < placed.width
          and placed.width == layout.clusters[layout.cluster_of[index]].width
      }
    }
}

// The overflow has each item that has no placement, once, and no others.
pub spec fn lists_unplaced(placements: [Placement?], overflow: [Size]) -> Bool {
  (every at in 1..overflow.size { overflow[at - 1] < overflow[at] })
    and (every index in overflow { index < placements.size and placements[index] is none })
    and every index in 0..placements.size { placements[index] is not none or overflow.has(index) }
}

// Two items that overlap have no lane in common, even when both are fully widened both ways.
pub spec fn has_no_collision(items: [Item], gap: Int, layout: Layout) -> Bool {
  require is_well_formed(items, layout)

  every a in 0..items.size {
    every b in 0..items.size {
      if a != b
          and overlap(items[a], items[b], gap)
          and layout.placements[a] is some(first)
          and layout.placements[b] is some(second) {
        first.lane + first.room < second.lane - second.room_below
          or second.lane + second.room < first.lane - first.room_below
      }
    }
  }
}

// The lane after each item's room is past its cluster's edge, or has an item that it overlaps.
pub spec fn widens_fully(items: [Item], gap: Int, layout: Layout) -> Bool {
  require is_well_formed(items, layout)

  every index in 0..items.size {
    if layout.placements[index] is some(placed) and placed.lane + placed.room + 1 < placed.width {
      any other in 0..items.size {
        layout.placements[other] is some(blocker)
          and blocker.lane == placed.lane + placed.room + 1
          and overlap(items[index], items[other], gap)
      }
    }
  }
}

// Each item's room below takes in lane 0, or the lane under it is the last that an item that it
// overlaps covers with its own lane and its room.
pub spec fn widens_fully_below(items: [Item], gap: Int, layout: Layout) -> Bool {
  require is_well_formed(items, layout)

  every index in 0..items.size {
    if layout.placements[index] is some(placed) and placed.room_below < placed.lane {
      any other in 0..items.size {
        layout.placements[other] is some(blocker)
          and blocker.lane + blocker.room == placed.lane - placed.room_below - 1
          and overlap(items[index], items[other], gap)
      }
    }
  }
}

// Says whether priorities decide what overflows in this item's cluster, which they do if it's over
// the limit and has more than one.
pub spec fn is_ranked(items: [Item], layout: Layout, index: Int) -> Bool {
  require is_well_formed(items, layout) and 0 <= index < items.size

  number = layout.cluster_of[index]
  layout.clusters[number].width < layout.clusters[number].lanes_needed
    and any other in 0..items.size {
      layout.cluster_of[other] == number and items[other].priority != items[index].priority
    }
}

// Says whether the item overflows in a ranked cluster, where it plays no part in dealing the lanes.
pub spec fn is_left_out(items: [Item], layout: Layout, index: Int) -> Bool {
  require is_well_formed(items, layout) and 0 <= index < items.size

  layout.placements[index] is none and is_ranked(items, layout, index)
}

// Says whether another item is running in this lane when the item at index starts, and got there
// first: by going before it, or by keeping its old lane.
pub spec fn finds_taken(
  items: [Item],
  gap: Int,
  max_lanes: Int?,
  layout: Layout,
  index: Int,
  lane: Int,
) -> Bool {
  require layout.placements.size == items.size and 0 <= index < items.size

  any other in 0..items.size {
    other != index
      and layout.placements[other] is some(placed)
      and placed.lane == lane
      and is_running(items[other], gap, items[index].start)
      and (goes_before(items, max_lanes, other, index) or items[other].old_lane == lane)
  }
}

// An item is in its old lane, unless that's outside its cluster's width, or it's taken at the
// item's start by one that started earlier, or that had the lane too and goes first. An old
// lane doesn't keep an item from being left out.
pub spec fn keeps_old_lanes(items: [Item], gap: Int, max_lanes: Int?, layout: Layout) -> Bool {
  require is_well_formed(items, layout)

  every index in 0..items.size {
    if items[index].old_lane is some(lane)
        and 0 <= lane < layout.clusters[layout.cluster_of[index]].width
        and not is_left_out(items, layout, index) {
      (layout.placements[index] is some(placed) and placed.lane == lane)
        or any other in 0..items.size {
          goes_before(items, max_lanes, other, index)
            and layout.placements[other] is some(rival)
            and rival.lane == lane
            and is_running(items[other], gap, items[index].start)
            and (items[other].start < items[index].start or items[other].old_lane == lane)
        }
    }
  }
}

// Says whether the other item had this lane last time, starts while the item is running, and isn't
// left out.
pub spec fn comes_back(
  items: [Item],
  gap: Int,
  layout: Layout,
  other: Int,
  lane: Int,
  item: Item,
) -> Bool {
  require is_well_formed(items, layout) and 0 <= other < items.size

  items[other].old_lane == lane
    and item.start < items[other].start
    and is_running(item, gap, items[other].start)
    and not is_left_out(items, layout, other)
}

// Says whether the item should take this lane rather than another. Best is the lowest lane that no
// item comes back to while it runs, and after all of those, the one that's wanted last.
pub spec fn is_better_lane(
  items: [Item],
  gap: Int,
  max_lanes: Int?,
  layout: Layout,
  item: Item,
  lane: Int,
  than: Int,
) -> Bool {
  require is_well_formed(items, layout)

  if any other in 0..items.size { comes_back(items, gap, layout, other, than, item) } {
    any sooner in 0..items.size {
      comes_back(items, gap, layout, sooner, than, item) and every other in 0..items.size {
        if comes_back(items, gap, layout, other, lane, item) {
          goes_before(items, max_lanes, sooner, other)
        }
      }
    }
  } else {
    lane < than
      and every other in 0..items.size { not comes_back(items, gap, layout, other, lane, item) }
  }
}

// An item that isn't in its old lane found each better lane than its own taken.
pub spec fn picks_best_lanes(items: [Item], gap: Int, max_lanes: Int?, layout: Layout) -> Bool {
  require is_well_formed(items, layout)

  every index in 0..items.size {
    if layout.placements[index] is some(placed) and items[index].old_lane != placed.lane {
      every lane in 0..placed.width {
        if is_better_lane(items, gap, max_lanes, layout, items[index], lane, placed.lane) {
          finds_taken(items, gap, max_lanes, layout, index, lane)
        }
      }
    }
  }
}

// Items that overlap share a cluster. And a cluster has no break in it: if one of its items starts
// before another, then some item that started before the second is still running at its start.
pub spec fn clusters_are_linked(items: [Item], gap: Int, layout: Layout) -> Bool {
  require is_well_formed(items, layout)

  every a in 0..items.size {
    every b in 0..items.size {
      if layout.cluster_of[a] != layout.cluster_of[b] {
        not overlap(items[a], items[b], gap)
      } else {
        items[b].start <= items[a].start or any link in items {
          link.start < items[b].start and is_running(link, gap, items[b].start)
        }
      }
    }
  }
}

// A cluster lists each item that cluster_of puts in it, once and in dealing order, and no
// others. So those of its items that have no placement are just its share of the overflow.
pub spec fn clusters_list_items(items: [Item], max_lanes: Int?, layout: Layout) -> Bool {
  require is_well_formed(items, layout)

  (every index in 0..items.size { layout.clusters[layout.cluster_of[index]].items.has(index) })
    and every number, cluster in layout.clusters {
      (every index in cluster.items { index < items.size and layout.cluster_of[index] == number })
        and every b in 0..cluster.items.size {
          every a in 0..b {
            goes_before(items, max_lanes, cluster.items[a], cluster.items[b])
          }
        }
    }
}

// A cluster runs from the earliest start of its items to their latest end.
pub spec fn clusters_span_items(items: [Item], layout: Layout) -> Bool {
  require is_well_formed(items, layout)

  (every index, item in items {
    layout.clusters[layout.cluster_of[index]].start <= item.start
      and item.end <= layout.clusters[layout.cluster_of[index]].end
  })
    and every number, cluster in layout.clusters {
      (any index, item in items {
        layout.cluster_of[index] == number and item.start == cluster.start
      })
        and any index, item in items {
          layout.cluster_of[index] == number and item.end == cluster.end
        }
    }
}

// Clusters are in order of time, with the gap between them, so one is never drawn over another.
pub spec fn clusters_are_apart(gap: Int, clusters: [Cluster]) -> Bool {
  every b in 0..clusters.size {
    every a in 0..b {
      clusters[a].start < clusters[b].start and clusters[a].end + gap <= clusters[b].start
    }
  }
}

pub spec fn count_running(items: [Item], gap: Int, moment: Int) -> Int {
  items.count(item => is_running(item, gap, moment))
}

// A cluster's lanes_needed is the most items that run at any moment when one of its own does.
pub spec fn needs_are_exact(items: [Item], gap: Int, layout: Layout) -> Bool {
  require is_well_formed(items, layout)

  (every index in 0..items.size {
    every moment: Int {
      if is_running(items[index], gap, moment) {
        count_running(items, gap, moment) <= layout.clusters[layout.cluster_of[index]].lanes_needed
      }
    }
  })
    and every number in 0..layout.clusters.size {
      any index in 0..items.size {
        layout.cluster_of[index] == number
          and count_running(items, gap, items[index].start) == layout.clusters[number].lanes_needed
      }
    }
}

// A cluster's width is what it needs, or the limit if that's less.
pub spec fn widths_are_least(max_lanes: Int?, layout: Layout) -> Bool {
  every cluster in layout.clusters {
    cluster.width == min(cluster.lanes_needed, max_lanes else cluster.lanes_needed)
  }
}

// Says whether, in a ranked cluster, the item at index a is considered before the one at b.
pub spec fn ranks_before(items: [Item], max_lanes: Int?, a: Int, b: Int) -> Bool {
  require 0 <= a < items.size and 0 <= b < items.size

  if items[a].priority != items[b].priority {
    items[a].priority > items[b].priority
  } else {
    goes_before(items, max_lanes, a, b)
  }
}

// Says whether this lane, at this moment, holds an item that ranks before the one at index.
pub spec fn is_held_against(
  items: [Item],
  gap: Int,
  max_lanes: Int?,
  layout: Layout,
  index: Int,
  moment: Int,
  lane: Int,
) -> Bool {
  require 0 <= index < items.size

  any other in 0..items.size {
    lane_in(layout, other) == lane
      and is_running(items[other], gap, moment)
      and ranks_before(items, max_lanes, other, index)
  }
}

// Says whether, at some moment along the item, the shown items that rank before it fill the limit.
pub spec fn is_crowded_out(
  items: [Item],
  gap: Int,
  max_lanes: Int?,
  layout: Layout,
  index: Int,
  limit: Int,
) -> Bool {
  require 0 <= index < items.size

  any moment: Int {
    is_running(items[index], gap, moment) and every lane in 0..limit {
      is_held_against(items, gap, max_lanes, layout, index, moment, lane)
    }
  }
}

// The earlier name of is_crowded_out, which importers' claims may use. Elsewhere, to outrank an
// item is to have a strictly higher priority.
pub spec fn is_outranked(
  items: [Item],
  gap: Int,
  max_lanes: Int?,
  layout: Layout,
  index: Int,
  limit: Int,
) -> Bool {
  require 0 <= index < items.size

  is_crowded_out(items, gap, max_lanes, layout, index, limit)
}

// An item overflows only if its cluster needs more lanes than the limit. If that cluster is ranked,
// the item is crowded out, and otherwise it finds each lane taken when it starts.
pub spec fn overflows_only_when_full(
  items: [Item],
  gap: Int,
  max_lanes: Int?,
  layout: Layout,
) -> Bool {
  require is_well_formed(items, layout)

  every index in 0..items.size {
    if layout.placements[index] is none {
      max_lanes is some(limit)
        and layout.clusters[layout.cluster_of[index]].width
          < layout.clusters[layout.cluster_of[index]].lanes_needed
        and if is_ranked(items, layout, index) {
          is_crowded_out(items, gap, max_lanes, layout, index, limit)
        } else {
          every lane in 0..limit { finds_taken(items, gap, max_lanes, layout, index, lane) }
        }
    }
  }
}

// Whatever its cluster, an item is never hidden for the sake of one that matters less, or of one
// that's hidden itself. At some moment along it, each lane shows one that matters at least as much.
pub spec fn never_yields_to_lower(
  items: [Item],
  gap: Int,
  max_lanes: Int?,
  layout: Layout,
) -> Bool {
  require is_well_formed(items, layout)

  every index, item in items {
    if layout.placements[index] is none {
      max_lanes is some(limit) and any moment: Int {
        is_running(item, gap, moment) and every lane in 0..limit {
          any other in 0..items.size {
            lane_in(layout, other) == lane
              and is_running(items[other], gap, moment)
              and items[other].priority >= item.priority
          }
        }
      }
    }
  }
}

// Each lane of a cluster's width has one of its items.
pub spec fn uses_every_lane(items: [Item], layout: Layout) -> Bool {
  require is_well_formed(items, layout)

  every number in 0..layout.clusters.size {
    every lane in 0..layout.clusters[number].width {
      any index in 0..items.size {
        layout.cluster_of[index] == number
          and layout.placements[index] is some(placed)
          and placed.lane == lane
      }
    }
  }
}

// Each item that overflows is in exactly one group, and no other item is in any. A group names the
// cluster of its items, and lists each of them once, in the order that the cluster does.
pub spec fn groups_list_overflow(items: [Item], max_lanes: Int?, layout: Layout) -> Bool {
  require is_well_formed(items, layout)

  groups = layout.overflow_groups
  (every index in 0..items.size {
    layout.placements[index] is not none or any group in groups { group.items.has(index) }
  })
    and (every b in 0..groups.size {
      every a in 0..b {
        every index in groups[a].items { not groups[b].items.has(index) }
      }
    })
    and every group in groups {
      (every index in group.items {
        index < items.size
          and layout.placements[index] is none
          and layout.cluster_of[index] == group.cluster
      })
        and every b in 0..group.items.size {
          every a in 0..b {
            goes_before(items, max_lanes, group.items[a], group.items[b])
          }
        }
    }
}

// Each item of a group, after its first, overlaps an earlier one of that group. No item overlaps
// one of another group.
pub spec fn groups_are_linked(items: [Item], gap: Int, groups: [OverflowGroup]) -> Bool {
  (every group in groups {
    (every index in group.items { index < items.size }) and every b in 1..group.items.size {
      any a in 0..b { overlap(items[group.items[a]], items[group.items[b]], gap) }
    }
  })
    and every b in 0..groups.size {
      every a in 0..b {
        every first in groups[a].items {
          every second in groups[b].items { not overlap(items[first], items[second], gap) }
        }
      }
    }
}

// A group has items, and runs from their earliest start to their latest end.
pub spec fn spans_items(items: [Item], group: OverflowGroup) -> Bool {
  (every index in group.items {
    index < items.size and group.start <= items[index].start and items[index].end <= group.end
  })
    and (any index in group.items { items[index].start == group.start })
    and any index in group.items { items[index].end == group.end }
}

// Groups are in order of time, with the gap between them, so one marker never covers another.
pub spec fn groups_are_apart(gap: Int, groups: [OverflowGroup]) -> Bool {
  every b in 0..groups.size {
    every a in 0..b {
      groups[a].start < groups[b].start and groups[a].end + gap <= groups[b].start
    }
  }
}
