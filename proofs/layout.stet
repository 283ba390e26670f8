// Carries what each pass proves about turns over to the caller's items and times.

part of spanlanes

// Says that the turns were dealt and widened, and that the layout's placements are theirs.
spec fn has_placements(items: [Item], gap: Int, passes: Passes, layout: Layout) -> Bool {
  Passes { order, turn_of, turns, lanes, stops, floors, .. } = passes
  Turns { reach, batch_ends, widths, old_lanes } = turns
  is_well_formed(items, layout)
    and is_sweep(items, gap, order, reach)
    and is_inverse(order, turn_of)
    and lanes.size == items.size
    and stops.size == items.size
    and floors.size == items.size
    and ends_batches(items, order, batch_ends)
    and turns.is_dealt(lanes)
    and (every turn in 0..items.size {
      is_stop(reach, lanes, turn, 0, items.size, widths[turn], stops[turn])
    })
    and (every turn in 0..items.size { is_floor(reach, lanes, stops, turn, floors[turn]) })
    and (every index in 0..items.size {
      if items[index].old_lane is some(lane) and 0 <= lane < widths[turn_of[index]] {
        old_lanes[turn_of[index]] is some(its) and its == lane
      } else {
        old_lanes[turn_of[index]] is none
      }
    })
    and every index in 0..items.size {
      if layout.placements[index] is some(placed) {
        lanes[turn_of[index]] == placed.lane
          and stops[turn_of[index]] == placed.lane + placed.room + 1
          and floors[turn_of[index]] == placed.lane - placed.room_below
      } else {
        lanes[turn_of[index]] is none
      }
    }
}

// Says that too, and that each item could choose from its cluster's lanes unless it's left out.
spec fn is_assembled(items: [Item], gap: Int, passes: Passes, layout: Layout) -> Bool {
  has_placements(items, gap, passes, layout) and every index in 0..items.size {
    passes.turns.widths[passes.turn_of[index]]
      == if is_left_out(items, layout, index) { 0 } else { width_in(layout, index) }
  }
}

proof fn no_collision(items: [Item], gap: Int, passes: Passes, layout: Layout) {
  require is_assembled(items, gap, passes, layout)
  claim has_no_collision(items, gap, layout)
}

proof fn full_widening(items: [Item], gap: Int, passes: Passes, layout: Layout) {
  require is_assembled(items, gap, passes, layout)
  claim widens_fully(items, gap, layout)
  claim widens_fully_below(items, gap, layout)
}

proof fn same_taken(
  items: [Item],
  gap: Int,
  max_lanes: Int?,
  passes: Passes,
  layout: Layout,
  index: Int,
) {
  require is_assembled(items, gap, passes, layout), 0 <= index < items.size
  require is_dealing_order(items, max_lanes, passes.order)
  claim every lane in 0..passes.turns.widths[passes.turn_of[index]] {
    if passes.turns.is_taken(passes.lanes, passes.turn_of[index], lane) {
      finds_taken(items, gap, max_lanes, layout, index, lane)
    }
  }
}

proof fn old_lanes_kept(items: [Item], gap: Int, max_lanes: Int?, passes: Passes, layout: Layout) {
  require is_assembled(items, gap, passes, layout), is_dealing_order(items, max_lanes, passes.order)
  claim keeps_old_lanes(items, gap, max_lanes, layout)
}
