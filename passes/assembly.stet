// Puts what the other passes found for each turn into a layout, which goes by the items' indexes.

import ../spanlanes { Cluster, Layout, OverflowGroup, Placement, lists_unplaced }
import ./clustering { Clustering }
import ./dealing { Turns }
import ./ranking { Choice }

// All that arrange works out on its way to a layout.
pub data Passes {
  order: [Size],
  turn_of: [Size],
  clustering: Clustering,
  clusters: List<Cluster>,
  choice: Choice,
  turns: Turns,
  lanes: [Size?],
  stops: [Size],
  floors: [Size],
  groups: List<OverflowGroup>,
}

pub inline fn assemble(take passes: Passes) -> Layout {
  Passes { turn_of, clustering, clusters, turns, lanes, stops, floors, groups, .. } = take passes
  placements = turn_of.map(turn => {
    lane = try lanes[turn]
    some(Placement {
      lane,
      room: stops[turn] - lane - 1,
      width: turns.widths[turn],
      room_below: lane - floors[turn],
    })
  })

  Layout {
    placements,
    overflow: unplaced(placements),
    clusters,
    cluster_of: turn_of.map(turn => clustering.cluster_of[turn]),
    overflow_groups: groups,
  }
}

fn unplaced(placements: [Placement?]) -> List<Size> {
  claim lists_unplaced(placements, result)

  var indexes = List<Size>()
  for index, placement in placements {
    if placement is none { indexes.push(index) }
  }

  indexes
}
