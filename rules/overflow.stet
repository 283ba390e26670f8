// The rules for which items overflow.

part of spanlanes

// The overflow has each item that has no placement, once, and no others.
pub spec fn lists_unplaced(placements: [Placement?], overflow: [Size]) -> Bool {
  (every at in 1..overflow.size { overflow[at - 1] < overflow[at] })
    and (every index in overflow { index < placements.size and placements[index] is none })
    and every index in 0..placements.size { placements[index] is not none or overflow.has(index) }
}

// Says whether this lane, at this moment, holds an item that ranks before the one at index.
pub spec fn is_held_against(
  items: [Item],
  gap: Int,
  max_lanes: Int?,
  layout: Layout,
  index: Int,
  moment: Int,
  lane: Int,
) -> Bool {
  require 0 <= index < items.size

  any other in 0..items.size {
    lane_in(layout, other) == lane
      and is_running(items[other], gap, moment)
      and ranks_before(items, max_lanes, other, index)
  }
}

// Says whether, at some moment along the item, the shown items that rank before it fill the limit.
pub spec fn is_crowded_out(
  items: [Item],
  gap: Int,
  max_lanes: Int?,
  layout: Layout,
  index: Int,
  limit: Int,
) -> Bool {
  require 0 <= index < items.size

  any moment: Int {
    is_running(items[index], gap, moment) and every lane in 0..limit {
      is_held_against(items, gap, max_lanes, layout, index, moment, lane)
    }
  }
}

// An item overflows only if its cluster needs more lanes than the limit. If that cluster is ranked,
// the item is crowded out, and otherwise it finds each lane taken when it starts.
pub spec fn overflows_only_when_full(
  items: [Item],
  gap: Int,
  max_lanes: Int?,
  layout: Layout,
) -> Bool {
  require is_well_formed(items, layout)

  every index in 0..items.size {
    if layout.placements[index] is none {
      max_lanes is some(limit)
        and layout.clusters[layout.cluster_of[index]].width
          < layout.clusters[layout.cluster_of[index]].lanes_needed
        and if is_ranked(items, layout, index) {
          is_crowded_out(items, gap, max_lanes, layout, index, limit)
        } else {
          every lane in 0..limit { finds_taken(items, gap, max_lanes, layout, index, lane) }
        }
    }
  }
}

// Whatever its cluster, an item is never hidden for the sake of one that matters less, or of one
// that's hidden itself. At some moment along it, each lane shows one that matters at least as much.
pub spec fn never_yields_to_lower(
  items: [Item],
  gap: Int,
  max_lanes: Int?,
  layout: Layout,
) -> Bool {
  require is_well_formed(items, layout)

  every index, item in items {
    if layout.placements[index] is none {
      max_lanes is some(limit) and any moment: Int {
        is_running(item, gap, moment) and every lane in 0..limit {
          any other in 0..items.size {
            lane_in(layout, other) == lane
              and is_running(items[other], gap, moment)
              and items[other].priority >= item.priority
          }
        }
      }
    }
  }
}

// The earlier name of is_crowded_out, which importers' claims may use. Elsewhere, to outrank an
// item is to have a strictly higher priority.
pub spec fn is_outranked(
  items: [Item],
  gap: Int,
  max_lanes: Int?,
  layout: Layout,
  index: Int,
  limit: Int,
) -> Bool {
  require 0 <= index < items.size

  is_crowded_out(items, gap, max_lanes, layout, index, limit)
}
