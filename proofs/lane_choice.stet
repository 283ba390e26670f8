// Proves keeps_old_lanes and picks_best_lanes.

part of spanlanes

proof fn old_lanes_kept(items: [Item], gap: Int, max_lanes: Int?, passes: Passes, layout: Layout) {
  require is_assembled(items, gap, passes, layout), is_dealing_order(items, max_lanes, passes.order)
  claim keeps_old_lanes(items, gap, max_lanes, layout)
}

// A lane that's taken in terms of turns is taken in terms of items.
proof fn same_taken(
  items: [Item],
  gap: Int,
  max_lanes: Int?,
  passes: Passes,
  layout: Layout,
  index: Int,
) {
  require is_assembled(items, gap, passes, layout), 0 <= index < items.size
  require is_dealing_order(items, max_lanes, passes.order)
  claim every lane in 0..passes.turns.widths[passes.turn_of[index]] {
    if passes.turns.is_taken(passes.lanes, passes.turn_of[index], lane) {
      finds_taken(items, gap, max_lanes, layout, index, lane)
    }
  }
}

// A turn's run in a lane ends at the first item that comes back to it, if there is one.
proof fn run_ends_at_return(
  items: [Item],
  gap: Int,
  passes: Passes,
  layout: Layout,
  turn: Int,
  lane: Int,
) {
  spec item = items[passes.order[turn]]
  spec run = passes.turns.run_in(turn, lane)

  require is_assembled(items, gap, passes, layout), clusters_are_linked(items, gap, layout)
  require 0 <= turn < items.size, 0 <= lane < passes.turns.widths[turn]

  claim if run < passes.turns.reach[turn] {
    comes_back(items, gap, layout, passes.order[run], lane, item)
  }

  claim every other in 0..items.size {
    if comes_back(items, gap, layout, other, lane, item) {
      run <= passes.turn_of[other] < passes.turns.reach[turn]
    }
  }
}

proof fn better_lane_was_taken(
  items: [Item],
  gap: Int,
  max_lanes: Int?,
  passes: Passes,
  layout: Layout,
  index: Int,
  lane: Int,
) {
  require is_assembled(items, gap, passes, layout), clusters_are_linked(items, gap, layout)
  require is_dealing_order(items, max_lanes, passes.order), 0 <= index < items.size
  require passes.turns.got_best_lane(passes.lanes, passes.turn_of[index])
  claim if layout.placements[index] is some(placed)
      and items[index].old_lane != placed.lane
      and 0 <= lane < placed.width
      and is_better_lane(items, gap, max_lanes, layout, items[index], lane, placed.lane) {
    finds_taken(items, gap, max_lanes, layout, index, lane)
  }

  if layout.placements[index] is some(placed)
      and items[index].old_lane != placed.lane
      and 0 <= lane < placed.width
      and is_better_lane(items, gap, max_lanes, layout, items[index], lane, placed.lane) {
    turn = passes.turn_of[index]
    run_ends_at_return(items, gap, passes, layout, turn, lane)
    run_ends_at_return(items, gap, passes, layout, turn, placed.lane)
    (run, own_run) = (passes.turns.run_in(turn, lane), passes.turns.run_in(turn, placed.lane))
    prove run > own_run or (run == own_run and lane < placed.lane)
    prove passes.turns.is_taken(passes.lanes, turn, lane)
    same_taken(items, gap, max_lanes, passes, layout, index)
  }
}

proof fn best_lanes_picked(
  items: [Item],
  gap: Int,
  max_lanes: Int?,
  passes: Passes,
  layout: Layout,
) {
  require is_assembled(items, gap, passes, layout), clusters_are_linked(items, gap, layout)
  require is_dealing_order(items, max_lanes, passes.order)
  require every turn in 0..items.size { passes.turns.got_best_lane(passes.lanes, turn) }
  claim picks_best_lanes(items, gap, max_lanes, layout)

  prove every index in 0..items.size {
    every lane in 0..passes.turns.widths[passes.turn_of[index]] {
      if layout.placements[index] is some(placed)
          and items[index].old_lane != placed.lane
          and is_better_lane(items, gap, max_lanes, layout, items[index], lane, placed.lane) {
        finds_taken(items, gap, max_lanes, layout, index, lane)
      }
    }
  } by {
    better_lane_was_taken(items, gap, max_lanes, passes, layout, index, lane)
  }
}
