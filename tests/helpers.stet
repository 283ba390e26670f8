// Short ways to write items and to read a layout, which the tests and test/large.stet share.

import spanlanes { Item, Layout, OverflowGroup }

pub fn span(start: Int, end: Int, priority: Int = 0) -> Item { Item { start, end, priority } }

pub fn was_in(lane: Int, start: Int, end: Int, priority: Int = 0) -> Item {
  Item { start, end, old_lane: lane, priority }
}

pub fn group(start: Int, end: Int, cluster: Size, items: [Size]) -> OverflowGroup {
  OverflowGroup { start, end, cluster, items }
}

pub fn lanes(layout: Layout) -> List<Size?> { layout.placements.map(placement => placement?.lane) }
pub fn rooms(layout: Layout) -> List<Size?> { layout.placements.map(placement => placement?.room) }
pub fn widths(layout: Layout) -> List<Size> { layout.clusters.map(cluster => cluster.width) }

pub fn rooms_below(layout: Layout) -> List<Size?> {
  layout.placements.map(placement => placement?.room_below)
}

// Returns the items, each with its lane in this layout as its old lane.
pub fn passed_back(items: [Item], layout: Layout) -> List<Item> {
  var next = copy items
  for index, placement in layout.placements { next[index].old_lane = placement?.lane }
  next
}
