// Checks the package's layouts against the slow model, rule by rule.

import random
import spanlanes { Item, Layout, Placement, arrange }
import ./helpers { passed_back }
import ./model { Case }

// Lays the items out, and checks every rule about one layout, and about drawing it again.
pub fn check_layout(day: Case) {
  layout = day.layout()
  day.check_clusters(layout)
  day.check_lanes(layout)
  day.check_groups(layout)
  day.check_widening(layout)
  day.check_rooms(layout)
  day.check_old_lanes(layout)
  expect lanes_of(layout) == day.expected_lanes()
  expect layout.clusters.flat_map(cluster => cluster.items) == day.dealing_order()

  // Priorities never change the clusters, and change nothing at all unless one is ranked.
  plain = day.with_priorities(_ => 0).layout()
  expect layout.clusters == plain.clusters and layout.cluster_of == plain.cluster_of
  for index, placement in layout.placements {
    expect placement == plain.placements[index] or day.is_ranked(index)
  }

  // Passing the lanes back in moves nothing.
  expect day.after(layout).layout().placements == layout.placements
  for placements in day.after(layout).placements_if_reordered() {
    expect placements == layout.placements
  }
}

// Lays the items out, and then again with one more, and checks which of them stayed where they
// were.
pub fn check_adding(day: Case, start: Int, end: Int, priority: Int = 0) {
  before = day.layout()
  var next = day.after(before)
  next.items.push(Item { start, end, priority })
  after = next.layout()
  outcomes = [after.placements] + next.placements_if_reordered()

  added = day.items.size
  in_its_way = day.indexes()
    .filter(index => next.overlap(index, added))
    .filter_map(index => before.placements[index]?.lane)

  has_free_lane = Set.of(in_its_way).size < after.clusters[after.cluster_of[added]].width
  linked = next.linked(added)
  outranks = day.limit is not none and linked.any(index => next.items[index].priority < priority)
  for placements in outcomes {
    if has_free_lane { expect placements[added] is not none }
    for index, item in day.items {
      if has_free_lane or (item.start <= start and not outranks) or not linked.has(index) {
        expect placements[index]?.lane == before.placements[index]?.lane
      }

      if item.priority > priority {
        expect (placements[index] is none) == (before.placements[index] is none)
      }
    }
  }
}

fn Case.check_clusters(self, layout: Layout) {
  expect layout.cluster_of.size == @items.size
  expect layout.clusters.flat_map(cluster => cluster.items).sorted() == @indexes()
  expect layout.clusters.map(cluster => cluster.start).is_sorted()
  for number, cluster in layout.clusters {
    starts = cluster.items.map(index => @items[index].start)
    expect cluster.items.sorted() == @linked(cluster.items[0])
    expect cluster.items.all(index => layout.cluster_of[index] == number)
    expect starts.is_sorted() and cluster.start == starts[0]
    expect cluster.end == cluster.items.map(index => @items[index].end).max()
    expect cluster.lanes_needed == @busiest(cluster.items)
    expect cluster.width == min(cluster.lanes_needed, @limit else cluster.lanes_needed)

    placed = cluster.items.filter_map(index => layout.placements[index])
    expect placed.all(placement => placement.width == cluster.width)
    expect placed.all(placement => placement.lane < cluster.width)
    expect Set.of(placed.map(placement => placement.lane)).size == cluster.width
  }
}

fn Case.check_groups(self, layout: Layout) {
  groups = layout.overflow_groups
  expect groups.flat_map(group => group.items).sorted() == layout.overflow
  expect groups.map(group => group.start).is_sorted()
  for group in groups {
    linked = @linked_among(layout.overflow, group.items[0])
    expect group.items.sorted() == linked
    expect group.items == layout.clusters[group.cluster].items.filter(index => linked.has(index))
    expect group.start == linked.map(index => @items[index].start).min()
    expect group.end == linked.map(index => @items[index].end).max()
  }
}

fn Case.check_lanes(self, layout: Layout) {
  expect layout.placements.size == @items.size
  expect layout.overflow == @indexes().filter(index => layout.placements[index] is none)
  for index, placement in layout.placements {
    taken = @taken_at_start(layout, index)
    if placement is some(placed) {
      expect not taken.has(placed.lane)
    } else {
      expect @limit == taken.size or @is_ranked(index)
      expect @moments(index).any(moment => {
        @limit == @lanes_held(layout, moment, @items[index].priority).size
      })
    }
  }
}

// Returns the lanes of the other items that are running when this one starts.
fn Case.taken_at_start(self, layout: Layout, index: Size) -> List<Size> {
  @indexes()
    .filter(other => other != index and @moments(other).has(@items[index].start))
    .filter_map(other => layout.placements[other]?.lane)
}

// Returns the lanes that hold an item of at least this priority at this moment.
fn Case.lanes_held(self, layout: Layout, moment: Int, priority: Int) -> Set<Size> {
  holders = @indexes().filter(index => {
    @items[index].priority >= priority and @moments(index).has(moment)
  })

  Set.of(holders.filter_map(index => layout.placements[index]?.lane))
}

fn Case.check_widening(self, layout: Layout) {
  // No two widened items cover the same lane at the same moment.
  var covered = Set<(Size, Int)>()
  for index, placement in layout.placements {
    placed = placement else continue
    expect placed.room_below <= placed.lane and placed.lane + placed.room < placed.width
    for lane in placed.lane - placed.room_below..=placed.lane + placed.room {
      for moment in @moments(index) {
        expect not covered.has((lane, moment))
        covered.add((lane, moment))
      }
    }
  }

  // None of them could widen any further.
  for index, placement in layout.placements {
    placed = placement else continue
    next = placed.lane + placed.room + 1
    expect next == placed.width or @moments(index).any(moment => covered.has((next, moment)))
  }
}

// Counts the free lanes next to each item, a lane at a time. Only another item's own lane stops its
// room, but that item's room stops its room below as well.
fn Case.check_rooms(self, layout: Layout) {
  for index, placement in layout.placements {
    placed = placement else continue
    others = @indexes()
      .filter(other => other != index and @overlap(index, other))
      .filter_map(other => layout.placements[other])

    var room = 0, room_below = 0
    for lane in placed.lane + 1..placed.width {
      if others.any(other => other.lane == lane) { break }
      room += 1
    }

    for lane in reverse 0..placed.lane {
      if others.any(other => other.lane <= lane <= other.lane + other.room) { break }
      room_below += 1
    }

    expect placed.room == room and placed.room_below == room_below
  }
}

fn Case.check_old_lanes(self, layout: Layout) {
  left_out = @left_out()
  for index, item in @items {
    if left_out.has(index) { continue }
    old_lane = item.old_lane else continue
    width = layout.clusters[layout.cluster_of[index]].width
    if not (0 <= old_lane < width) { continue }

    // It can only lose the lane to an item that's already there, or that had it too.
    is_lost = @indexes().any(other => {
      other != index
        and layout.placements[other]?.lane == Size(old_lane)
        and @moments(other).has(item.start)
        and (@items[other].start < item.start or @items[other].old_lane == old_lane)
    })

    if not is_lost { expect layout.placements[index]?.lane == Size(old_lane) }
  }
}

fn Case.layout(self) -> Layout { arrange(@items, @gap, @limit) }

// Returns the same items, each with its lane in this layout as its old lane.
fn Case.after(self, layout: Layout) -> Case { Case { ..self, items: passed_back(@items, layout) } }

// Returns where each item goes if they're given in this order.
fn Case.placements_in(self, order: [Size]) -> List<Placement?> {
  layout = arrange(order.map(index => @items[index]), @gap, @limit)
  var placements = List<Placement?>.filled(order.size, none)
  for at, index in order { placements[index] = layout.placements[at] }
  placements
}

// The proofs about two layouts keep the items in one order, but a caller needn't. This returns the
// placements with the items reversed, and with them shuffled.
fn Case.placements_if_reordered(self) -> List<List<Placement?>> {
  var rng = random.new(u64.wrap(@items.sum(item => item.end))), shuffled = @indexes()
  rng.shuffle(edit shuffled)
  [@placements_in(@indexes().reversed()), @placements_in(shuffled)]
}

fn lanes_of(layout: Layout) -> List<Int?> {
  layout.placements.map(placement => placement.map(placed => Int(placed.lane)))
}
