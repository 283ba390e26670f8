// The rules for each item's room and room below.

part of spanlanes

// Two items that overlap have no lane in common, even when both are fully widened both ways.
pub spec fn has_no_collision(items: [Item], gap: Int, layout: Layout) -> Bool {
  require is_well_formed(items, layout)

  every a in 0..items.size {
    every b in 0..items.size {
      if a != b
          and overlap(items[a], items[b], gap)
          and layout.placements[a] is some(first)
          and layout.placements[b] is some(second) {
        first.lane + first.room < second.lane - second.room_below
          or second.lane + second.room < first.lane - first.room_below
      }
    }
  }
}

// The lane after each item's room is past its cluster's edge, or has an item that it overlaps.
pub spec fn widens_fully(items: [Item], gap: Int, layout: Layout) -> Bool {
  require is_well_formed(items, layout)

  every index in 0..items.size {
    if layout.placements[index] is some(placed) and placed.lane + placed.room + 1 < placed.width {
      any other in 0..items.size {
        layout.placements[other] is some(blocker)
          and blocker.lane == placed.lane + placed.room + 1
          and overlap(items[index], items[other], gap)
      }
    }
  }
}

// Each item's room below takes in lane 0, or the lane under it is the last that an item that it
// overlaps covers with its own lane and its room.
pub spec fn widens_fully_below(items: [Item], gap: Int, layout: Layout) -> Bool {
  require is_well_formed(items, layout)

  every index in 0..items.size {
    if layout.placements[index] is some(placed) and placed.room_below < placed.lane {
      any other in 0..items.size {
        layout.placements[other] is some(blocker)
          and blocker.lane + blocker.room == placed.lane - placed.room_below - 1
          and overlap(items[index], items[other], gap)
      }
    }
  }
}
