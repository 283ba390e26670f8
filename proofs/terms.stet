// The terms that several proofs share. Those that the rules use too are in rules/terms.stet.

part of spanlanes

// All that arrange works out on its way to a layout. Only proofs hold it, so that the code can free
// each list after its last use.
spec data Passes {
  order: List<Size>,
  turn_of: List<Size>,
  clustering: Clustering,
  choice: Choice,
  turns: Turns,
  lanes: List<Size?>,
  stops: List<Size>,
  floors: List<Size>,
}

spec fn width_in(layout: Layout, index: Int) -> Int {
  require 0 <= index < layout.cluster_of.size and layout.cluster_of[index] < layout.clusters.size

  layout.clusters[layout.cluster_of[index]].width
}

spec fn needed_in(layout: Layout, index: Int) -> Int {
  require 0 <= index < layout.cluster_of.size and layout.cluster_of[index] < layout.clusters.size

  layout.clusters[layout.cluster_of[index]].lanes_needed
}

spec fn lane_or(layout: Layout, index: Int, otherwise: Int) -> Int {
  lane_in(layout, index) else otherwise
}

// Returns the turn's lane, or -1 if it has none.
spec fn lane_at(lanes: [Size?], turn: Int) -> Int {
  if 0 <= turn < lanes.size and lanes[turn] is some(lane) { lane } else { -1 }
}

spec fn ranks_no_later(a: Item, b: Item) -> Bool {
  a.priority > b.priority or (a.priority == b.priority and a.start <= b.start)
}

// Says whether each lane holds, at this moment, an item that has a higher priority than the one at
// index, or has the same and starts no later. Unlike their order, that doesn't depend on old lanes.
spec fn is_full_at(
  items: [Item],
  gap: Int,
  layout: Layout,
  index: Int,
  moment: Int,
  limit: Int,
) -> Bool {
  require 0 <= index < items.size

  is_running(items[index], gap, moment) and every lane in 0..limit {
    any other in 0..items.size {
      lane_in(layout, other) == lane
        and is_running(items[other], gap, moment)
        and ranks_no_later(items[other], items[index])
    }
  }
}

// Says that the layout has the clusters that were found for the turns.
spec fn has_clusters(items: [Item], gap: Int, passes: Passes, layout: Layout) -> Bool {
  Clustering { cluster_of, peaks } = passes.clustering
  is_well_formed(items, layout)
    and is_sweep(items, gap, passes.order, passes.turns.reach)
    and is_inverse(passes.order, passes.turn_of)
    and cluster_of.size == items.size
    and peaks.size == layout.clusters.size
    and is_split(passes.turns.reach, cluster_of, peaks.size)
    and are_peaks(passes.turns.reach, cluster_of, peaks)
    and (every index in 0..items.size {
      layout.cluster_of[index] == cluster_of[passes.turn_of[index]]
    })
    and every number in 0..layout.clusters.size {
      layout.clusters[number].lanes_needed == peaks[number]
    }
}

// Says that the turns were dealt and widened, and that the layout's placements are theirs.
spec fn has_placements(items: [Item], gap: Int, passes: Passes, layout: Layout) -> Bool {
  Passes { order, turn_of, turns, lanes, stops, floors, .. } = passes
  Turns { reach, batch_ends, widths, old_lanes } = turns
  is_well_formed(items, layout)
    and is_sweep(items, gap, order, reach)
    and is_inverse(order, turn_of)
    and lanes.size == items.size
    and stops.size == items.size
    and floors.size == items.size
    and ends_batches(items, order, batch_ends)
    and turns.is_dealt(lanes)
    and (every turn in 0..items.size {
      is_stop(reach, lanes, turn, 0, items.size, widths[turn], stops[turn])
    })
    and (every turn in 0..items.size { is_floor(reach, lanes, stops, turn, floors[turn]) })
    and (every index in 0..items.size {
      if items[index].old_lane is some(lane) and 0 <= lane < widths[turn_of[index]] {
        old_lanes[turn_of[index]] is some(its) and its == lane
      } else {
        old_lanes[turn_of[index]] is none
      }
    })
    and every index in 0..items.size {
      if layout.placements[index] is some(placed) {
        lanes[turn_of[index]] == placed.lane
          and stops[turn_of[index]] == placed.lane + placed.room + 1
          and floors[turn_of[index]] == placed.lane - placed.room_below
      } else {
        lanes[turn_of[index]] is none
      }
    }
}

// Says that too, and that each item could choose from its cluster's lanes unless it's left out.
spec fn is_assembled(items: [Item], gap: Int, passes: Passes, layout: Layout) -> Bool {
  has_placements(items, gap, passes, layout) and every index in 0..items.size {
    passes.turns.widths[passes.turn_of[index]]
      == if is_left_out(items, layout, index) { 0 } else { width_in(layout, index) }
  }
}
