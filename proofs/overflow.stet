// Proves overflows_only_when_full and never_yields_to_lower. It first shows that the turns that
// overflow in a ranked cluster are just those that were left out.

part of spanlanes

// Says that the turns were dealt after this choice was made.
spec fn follows_choice(turns: Turns, lanes: [Size?], choice: Choice) -> Bool {
  Choice { reach, priorities, limit, left_out } = choice
  turns.is_dealt(lanes)
    and choice.is_valid()
    and reach == turns.reach
    and limit >= 0
    and (every turn in 0..reach.size {
      if priorities[turn] is not none {
        turns.widths[turn] == if left_out[turn] { 0 } else { limit }
      }
    })
    and every b in 0..reach.size {
      every a in 0..b {
        if b < reach[a] { (priorities[a] is none) == (priorities[b] is none) }
      }
    }
}

// Says that the layout was made from the turns that were chosen by the priorities of their items.
spec fn has_choice(items: [Item], passes: Passes, layout: Layout) -> Bool {
  require is_well_formed(items, layout), passes.order.size == items.size, is_order(passes.order)

  choice = passes.choice
  follows_choice(passes.turns, passes.lanes, choice)
    and has_priorities(items, passes.order, layout, choice.priorities)
    and choice.reach.size == items.size
    and every turn in 0..items.size {
      choice.left_out[turn] == is_left_out(items, layout, passes.order[turn])
    }
}

// If it found every lane taken, then one more than the limit were chosen to run together.
proof fn chosen_turn_is_placed(turns: Turns, lanes: [Size?], choice: Choice, turn: Int) {
  require follows_choice(turns, lanes, choice), 0 <= turn < lanes.size
  claim if choice.priorities[turn] is not none { (lanes[turn] is none) == choice.left_out[turn] }

  if choice.priorities[turn] is not none and not choice.left_out[turn] and lanes[turn] is none {
    last = turns.batch_ends[turn] - 1
    one_more_than_lanes(
      lanes.size,
      other => choice.covers(other, last),
      other => lane_at(lanes, other),
      turn,
      choice.limit,
    )
  }
}

proof fn choice_is_kept(items: [Item], gap: Int, passes: Passes, layout: Layout) {
  spec choice = passes.choice
  spec cluster_of = passes.clustering.cluster_of
  spec order = passes.order

  require has_clusters(items, gap, passes, layout)
  require passes.turns.is_dealt(passes.lanes), choice.is_valid(), choice.reach == passes.turns.reach
  require choice.limit >= 0,
    every cluster in layout.clusters { cluster.width == min(cluster.lanes_needed, choice.limit) }

  require every turn in 0..items.size {
    (layout.placements[order[turn]] is none) == (passes.lanes[turn] is none)
      and passes.turns.widths[turn]
        == if choice.left_out[turn] { 0 } else { layout.clusters[cluster_of[turn]].width }
  }

  require has_priorities(items, order, layout, choice.priorities)

  claim has_choice(items, passes, layout)

  // The lanes were dealt after the choice, so each turn that it chose is placed.
  prove follows_choice(passes.turns, passes.lanes, choice)
  prove every turn in 0..items.size {
    choice.left_out[turn] == is_left_out(items, layout, order[turn])
  } by {
    chosen_turn_is_placed(passes.turns, passes.lanes, choice, turn)
  }
}

proof fn full_turn_fills_lanes(turns: Turns, lanes: [Size?], choice: Choice, at: Int) {
  require follows_choice(turns, lanes, choice), choice.load(at) == choice.limit
  claim every lane in 0..choice.limit {
    any other in 0..lanes.size { choice.covers(other, at) and lane_at(lanes, other) == lane }
  }

  prove every other in 0..lanes.size {
    if choice.covers(other, at) { 0 <= lane_at(lanes, other) < choice.limit }
  } by {
    chosen_turn_is_placed(turns, lanes, choice, other)
  }

  each_needs_a_lane(
    lanes.size,
    other => choice.covers(other, at),
    other => lane_at(lanes, other),
    choice.limit,
  )
}

proof fn left_out_was_crowded_out(
  items: [Item],
  gap: Int,
  max_lanes: Int?,
  passes: Passes,
  layout: Layout,
  turn: Int,
) {
  spec choice = passes.choice

  require is_assembled(items, gap, passes, layout), is_dealing_order(items, max_lanes, passes.order)
  require follows_choice(passes.turns, passes.lanes, choice)
  require has_priorities(items, passes.order, layout, choice.priorities)
  require 0 <= turn < items.size, choice.left_out[turn]

  claim is_crowded_out(items, gap, max_lanes, layout, passes.order[turn], choice.limit)

  Passes { order, turns, lanes, .. } = passes
  prove every at in turn..choice.reach[turn] {
    if choice.is_full_for(turn, at) {
      is_running(items[order[turn]], gap, items[order[at]].start)
        and every lane in 0..choice.limit {
          is_held_against(items, gap, max_lanes, layout, order[turn], items[order[at]].start, lane)
        }
    }
  } by {
    full_turn_fills_lanes(turns, lanes, choice, at)
    prove every other in 0..items.size {
      if choice.covers(other, at) {
        is_running(items[order[other]], gap, items[order[at]].start)
          and ranks_before(items, max_lanes, order[other], order[turn])
      }
    }
  }
}

// If a turn overflowed, more than its width are running by the end of its batch.
proof fn full_means_busier(turns: Turns, lanes: [Size?], turn: Int) {
  require turns.is_dealt(lanes), 0 <= turn < lanes.size, lanes[turn] is none
  claim turns.widths[turn] < running_at(turns.reach, turns.batch_ends[turn] - 1)

  end = turns.batch_ends[turn]
  one_more_than_lanes(
    end,
    other => reaches_past(turns.reach, other, end - 1),
    other => lane_at(lanes, other),
    turn,
    turns.widths[turn],
  )
}

proof fn overflow_is_forced(
  items: [Item],
  gap: Int,
  max_lanes: Int?,
  passes: Passes,
  layout: Layout,
) {
  spec choice = passes.choice

  require is_assembled(items, gap, passes, layout), has_clusters(items, gap, passes, layout)
  require widths_are_least(max_lanes, layout), is_dealing_order(items, max_lanes, passes.order)
  require has_choice(items, passes, layout)
  require every cluster in layout.clusters {
    cluster.width == min(cluster.lanes_needed, choice.limit)
  }

  claim overflows_only_when_full(items, gap, max_lanes, layout)

  prove every index in 0..items.size {
    if layout.placements[index] is none and not is_ranked(items, layout, index) {
      max_lanes is some(limit)
        and width_in(layout, index) < layout.clusters[layout.cluster_of[index]].lanes_needed
        and every lane in 0..limit { finds_taken(items, gap, max_lanes, layout, index, lane) }
    }
  } by {
    full_means_busier(passes.turns, passes.lanes, passes.turn_of[index])
    same_taken(items, gap, max_lanes, passes, layout, index)
  }

  prove every index in 0..items.size {
    if is_left_out(items, layout, index) {
      max_lanes == choice.limit
        and is_crowded_out(items, gap, max_lanes, layout, index, choice.limit)
    }
  } by {
    left_out_was_crowded_out(items, gap, max_lanes, passes, layout, passes.turn_of[index])
  }
}

proof fn overflow_found_it_full(
  items: [Item],
  gap: Int,
  max_lanes: Int?,
  layout: Layout,
  index: Int,
) {
  require is_well_formed(items, layout), clusters_are_linked(items, gap, layout)
  require overflows_only_when_full(items, gap, max_lanes, layout)
  require 0 <= index < items.size, layout.placements[index] is none
  claim max_lanes is some(limit)
    and any moment: Int { is_full_at(items, gap, layout, index, moment, limit) }

  if max_lanes is some(limit) and not is_ranked(items, layout, index) {
    prove is_full_at(items, gap, layout, index, items[index].start, limit)
  }
}

proof fn lower_priorities_hide_nothing(items: [Item], gap: Int, max_lanes: Int?, layout: Layout) {
  require is_well_formed(items, layout), clusters_are_linked(items, gap, layout)
  require overflows_only_when_full(items, gap, max_lanes, layout)
  claim never_yields_to_lower(items, gap, max_lanes, layout)
}
