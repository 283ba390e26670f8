// Puts what the other passes found for each turn into a layout, which goes by the items' indexes.

import ../spanlanes { Cluster, Layout, OverflowGroup, Placement, lists_unplaced }

// Returns each item's placement, or none if its turn has no lane.
pub inline fn place_items(
  turn_of: [Size],
  widths: [Size],
  lanes: [Size?],
  stops: [Size],
  floors: [Size],
) -> List<Placement?> {
  turn_of.map(turn => {
    lane = try lanes[turn]
    some(Placement {
      lane,
      room: stops[turn] - lane - 1,
      width: widths[turn],
      room_below: lane - floors[turn],
    })
  })
}

pub inline fn assemble(
  take placements: List<Placement?>,
  turn_of: [Size],
  cluster_of: [Size],
  take clusters: List<Cluster>,
  take overflow_groups: List<OverflowGroup>,
) -> Layout {
  Layout {
    placements,
    overflow: unplaced(placements),
    clusters,
    cluster_of: turn_of.map(turn => cluster_of[turn]),
    overflow_groups,
  }
}

fn unplaced(placements: [Placement?]) -> List<Size> {
  claim lists_unplaced(placements, result)

  var indexes = List<Size>()
  for index, placement in placements {
    if placement is none { indexes.push(index) }
  }

  indexes
}
