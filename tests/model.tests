// Checks generated layouts against the rules in NOTES.md, in the slowest and plainest way. It goes
// through time a unit at a time, and shares no code with the package.

import spanlanes { Item, Layout, arrange }

// The numbers are small, so that items often overlap, touch and tie.
type Start = Int where -6 <= it <= 18
type Length = Int where 0 <= it <= 7
type Gap = Int where 0 <= it <= 3
type Limit = Int where 0 <= it <= 5
type Drawn { start: Start, length: Length }

type Case { items: List<Item>, gap: Int, limit: Int? }

fn Case.new(drawn: [Drawn], gap: Int, limit: Limit?) -> Case {
  items = drawn.map(d => Item { start: d.start, end: d.start + d.length })
  Case { items, gap, limit: limit.map(lanes => Int(lanes)) }
}

fn Case.layout(self) -> Layout { arrange(@items, @gap, @limit) }
fn Case.indexes(self) -> List<Size> { List.filled_by(@items.size, index => Size(index)) }

fn Case.moments(self, index: Size) -> List<Int> {
  item = @items[index]
  List.filled_by(max(item.end + @gap - item.start, 1), offset => item.start + offset)
}

fn Case.overlap(self, a: Size, b: Size) -> Bool {
  others = @moments(b)
  @moments(a).any(moment => others.has(moment))
}

// Returns the items that a chain of overlaps links to this one, including itself.
fn Case.linked(self, index: Size) -> List<Size> {
  var found: List<Size> = [index], done = 0
  while done < found.size {
    for other in @indexes() {
      if not found.has(other) and @overlap(found[done], other) { found.push(other) }
    }

    done += 1
  }

  found.sorted()
}

fn Case.busiest(self, group: [Size]) -> Int {
  moments = group.flat_map(index => @moments(index))
  moments.map(moment => moments.count(other => other == moment)).max() else 0
}

fn Case.check_clusters(self, layout: Layout) {
  expect layout.cluster_of.size == @items.size
  expect layout.clusters.flat_map(cluster => cluster.items).sorted() == @indexes()
  expect layout.clusters.map(cluster => cluster.start).is_sorted()
  for number, cluster in layout.clusters {
    starts = cluster.items.map(index => @items[index].start)
    expect cluster.items.sorted() == @linked(cluster.items[0])
    expect cluster.items.all(index => layout.cluster_of[index] == number)
    expect starts.is_sorted() and cluster.start == starts[0]
    expect cluster.end == cluster.items.map(index => @items[index].end).max()
    expect cluster.lanes_needed == @busiest(cluster.items)
    expect cluster.width == min(cluster.lanes_needed, @limit else cluster.lanes_needed)

    placed = cluster.items.filter_map(index => layout.placements[index])
    expect placed.all(placement => placement.width == cluster.width)
    expect placed.all(placement => placement.lane < cluster.width)
    expect Set.of(placed.map(placement => placement.lane)).size == cluster.width
  }
}

// Returns the lanes of the other items that are running when this one starts.
fn Case.taken_at_start(self, layout: Layout, index: Size) -> List<Size> {
  @indexes()
    .filter(other => other != index and @moments(other).has(@items[index].start))
    .filter_map(other => layout.placements[other]?.lane)
}

fn Case.check_lanes(self, layout: Layout) {
  expect layout.placements.size == @items.size
  expect layout.overflow == @indexes().filter(index => layout.placements[index] is none)
  for index, placement in layout.placements {
    taken = @taken_at_start(layout, index)
    if placement is some(placed) {
      expect not taken.has(placed.lane)
    } else {
      expect @limit == taken.size
    }
  }
}

fn Case.check_widening(self, layout: Layout) {
  // No two widened items cover the same lane at the same moment.
  var covered = Set<(Size, Int)>()
  for index, placement in layout.placements {
    placed = placement else continue
    expect placed.lane + placed.room < placed.width
    for lane in placed.lane..=placed.lane + placed.room {
      for moment in @moments(index) {
        expect not covered.has((lane, moment))
        covered.add((lane, moment))
      }
    }
  }

  // None of them could widen any further.
  for index, placement in layout.placements {
    placed = placement else continue
    next = placed.lane + placed.room + 1
    expect next == placed.width or @moments(index).any(moment => covered.has((next, moment)))
  }
}

fn Case.check(self) {
  layout = @layout()
  @check_clusters(layout)
  @check_lanes(layout)
  @check_widening(layout)
}

test "every layout follows the rules" (drawn: List<Drawn>, gap: Gap, limit: Limit?) {
  Case(drawn, gap, limit).check()
}
