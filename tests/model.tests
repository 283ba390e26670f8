// Checks generated layouts against the rules in NOTES.md, in the slowest and plainest way. It goes
// through time a unit at a time, and shares no code with the package.

import random
import spanlanes { Item, Layout, Placement, arrange }

// The numbers are small, so that items often overlap, touch and tie.
type Start = Int where -6 <= it <= 18
type Length = Int where 0 <= it <= 7
type Gap = Int where 0 <= it <= 3
type Limit = Int where 0 <= it <= 5
type OldLane = Int where -1 <= it <= 4
type Drawn { start: Start, length: Length, old_lane: OldLane? }
type Priority = Int where -1 <= it <= 2

type Case { items: List<Item>, gap: Int, limit: Int? }

fn Case.new(drawn: [Drawn], gap: Int, limit: Limit?) -> Case {
  items = drawn.map(d => Item {
    start: d.start,
    end: d.start + d.length,
    old_lane: d.old_lane.map(lane => Int(lane)),
  })

  Case { items, gap, limit: limit.map(lanes => Int(lanes)) }
}

fn Case.with_priorities(self, priority_of: fn(Size) -> Int) -> Case {
  var next = copy self
  for index in @indexes() { next.items[index].priority = priority_of(index) }
  next
}

fn Case.of_ranked(drawn: [(Drawn, Priority)], gap: Int, limit: Limit?) -> Case {
  Case(drawn.map(pair => pair.0), gap, limit).with_priorities(index => drawn[index].1)
}

fn Case.layout(self) -> Layout { arrange(@items, @gap, @limit) }
fn Case.indexes(self) -> List<Size> { List.filled_by(@items.size, index => Size(index)) }

fn Case.moments(self, index: Size) -> List<Int> {
  item = @items[index]
  List.filled_by(max(item.end + @gap - item.start, 1), offset => item.start + offset)
}

fn Case.overlap(self, a: Size, b: Size) -> Bool {
  others = @moments(b)
  @moments(a).any(moment => others.has(moment))
}

fn Case.linked(self, index: Size) -> List<Size> { @linked_among(@indexes(), index) }

// Returns the items that a chain of overlaps among these links to this one, including itself.
fn Case.linked_among(self, others: [Size], index: Size) -> List<Size> {
  var found: List<Size> = [index], done = 0
  while done < found.size {
    for other in others {
      if not found.has(other) and @overlap(found[done], other) { found.push(other) }
    }

    done += 1
  }

  found.sorted()
}

fn Case.busiest(self, group: [Size]) -> Int {
  moments = group.flat_map(index => @moments(index))
  moments.map(moment => moments.count(other => other == moment)).max() else 0
}

fn Case.is_ranked(self, index: Size) -> Bool {
  if @items.all(item => item.priority == @items[index].priority) { return false }
  cluster = @linked(index)
  @limit is some(limit)
    and @busiest(cluster) > limit
    and cluster.any(other => @items[other].priority != @items[index].priority)
}

// Returns the items of ranked clusters that aren't chosen to be shown.
fn Case.left_out(self) -> List<Size> {
  var chosen = List<Size>(), left_out = List<Size>()
  for index in @dealing_order().sorted_by(index => -@items[index].priority) {
    if not @is_ranked(index) { continue }
    taken = chosen.flat_map(other => @moments(other))
    is_full = @moments(index).any(moment => taken.count(other => other == moment) == @limit)
    if is_full { left_out.push(index) } else { chosen.push(index) }
  }

  left_out
}

fn Case.check_clusters(self, layout: Layout) {
  expect layout.cluster_of.size == @items.size
  expect layout.clusters.flat_map(cluster => cluster.items).sorted() == @indexes()
  expect layout.clusters.map(cluster => cluster.start).is_sorted()
  for number, cluster in layout.clusters {
    starts = cluster.items.map(index => @items[index].start)
    expect cluster.items.sorted() == @linked(cluster.items[0])
    expect cluster.items.all(index => layout.cluster_of[index] == number)
    expect starts.is_sorted() and cluster.start == starts[0]
    expect cluster.end == cluster.items.map(index => @items[index].end).max()
    expect cluster.lanes_needed == @busiest(cluster.items)
    expect cluster.width == min(cluster.lanes_needed, @limit else cluster.lanes_needed)

    placed = cluster.items.filter_map(index => layout.placements[index])
    expect placed.all(placement => placement.width == cluster.width)
    expect placed.all(placement => placement.lane < cluster.width)
    expect Set.of(placed.map(placement => placement.lane)).size == cluster.width
  }
}

fn Case.check_groups(self, layout: Layout) {
  groups = layout.overflow_groups
  expect groups.flat_map(group => group.items).sorted() == layout.overflow
  expect groups.map(group => group.start).is_sorted()
  for group in groups {
    linked = @linked_among(layout.overflow, group.items[0])
    expect group.items.sorted() == linked
    expect group.items == layout.clusters[group.cluster].items.filter(index => linked.has(index))
    expect group.start == linked.map(index => @items[index].start).min()
    expect group.end == linked.map(index => @items[index].end).max()
  }
}

// Returns the lanes of the other items that are running when this one starts.
fn Case.taken_at_start(self, layout: Layout, index: Size) -> List<Size> {
  @indexes()
    .filter(other => other != index and @moments(other).has(@items[index].start))
    .filter_map(other => layout.placements[other]?.lane)
}

fn Case.check_lanes(self, layout: Layout) {
  expect layout.placements.size == @items.size
  expect layout.overflow == @indexes().filter(index => layout.placements[index] is none)
  for index, placement in layout.placements {
    taken = @taken_at_start(layout, index)
    if placement is some(placed) {
      expect not taken.has(placed.lane)
    } else {
      expect @limit == taken.size or @is_ranked(index)
      expect @moments(index).any(moment => {
        @limit == @lanes_held(layout, moment, @items[index].priority).size
      })
    }
  }
}

// Returns the lanes that hold an item of at least this priority at this moment.
fn Case.lanes_held(self, layout: Layout, moment: Int, priority: Int) -> Set<Size> {
  holders = @indexes().filter(index => {
    @items[index].priority >= priority and @moments(index).has(moment)
  })

  Set.of(holders.filter_map(index => layout.placements[index]?.lane))
}

fn Case.check_widening(self, layout: Layout) {
  // No two widened items cover the same lane at the same moment.
  var covered = Set<(Size, Int)>()
  for index, placement in layout.placements {
    placed = placement else continue
    expect placed.room_below <= placed.lane and placed.lane + placed.room < placed.width
    for lane in placed.lane - placed.room_below..=placed.lane + placed.room {
      for moment in @moments(index) {
        expect not covered.has((lane, moment))
        covered.add((lane, moment))
      }
    }
  }

  // None of them could widen any further.
  for index, placement in layout.placements {
    placed = placement else continue
    next = placed.lane + placed.room + 1
    expect next == placed.width or @moments(index).any(moment => covered.has((next, moment)))
  }
}

// Counts the free lanes next to each item, a lane at a time. Only another item's own lane stops its
// room, but that item's room stops its room below as well.
fn Case.check_rooms(self, layout: Layout) {
  for index, placement in layout.placements {
    placed = placement else continue
    others = @indexes()
      .filter(other => other != index and @overlap(index, other))
      .filter_map(other => layout.placements[other])

    var room = 0, room_below = 0
    for lane in placed.lane + 1..placed.width {
      if others.any(other => other.lane == lane) { break }
      room += 1
    }

    for lane in reverse 0..placed.lane {
      if others.any(other => other.lane <= lane <= other.lane + other.room) { break }
      room_below += 1
    }

    expect placed.room == room and placed.room_below == room_below
  }
}

fn Case.check_old_lanes(self, layout: Layout) {
  left_out = @left_out()
  for index, item in @items {
    if left_out.has(index) { continue }
    old_lane = item.old_lane else continue
    width = layout.clusters[layout.cluster_of[index]].width
    if not (0 <= old_lane < width) { continue }

    // It can only lose the lane to an item that's already there, or that had it too.
    is_lost = @indexes().any(other => {
      other != index
        and layout.placements[other]?.lane == Size(old_lane)
        and @moments(other).has(item.start)
        and (@items[other].start < item.start or @items[other].old_lane == old_lane)
    })

    if not is_lost { expect layout.placements[index]?.lane == Size(old_lane) }
  }
}

// Returns the items in the order that they're dealt. The sort is stable, so of those that tie, the
// one that was given first goes first.
fn Case.dealing_order(self) -> List<Size> {
  @indexes().sorted_by(index => {
    Item { start, end, old_lane, .. } = @items[index]
    is_allowed = old_lane is some(lane) and 0 <= lane < (@limit else lane + 1)
    (start, not is_allowed, start - end)
  })
}

// Returns the lanes that this item could have, given the lanes that have been dealt so far.
fn Case.free_lanes(self, lanes: [Int?], index: Size) -> List<Int> {
  needed = @busiest(@linked(index))
  in_its_way = @indexes().filter(other => @overlap(index, other)).filter_map(other => lanes[other])
  List
    .filled_by(min(needed, @limit else needed), lane => lane)
    .filter(lane => not in_its_way.has(lane))
}

// Deals the lanes as README.md and NOTES.md say.
fn Case.expected_lanes(self) -> List<Int?> {
  left_out = @left_out()
  order = @dealing_order().filter(index => not left_out.has(index))
  var lanes = List<Int?>.filled(@items.size, none)
  for together in order.chunks_by(index => @items[index].start) {
    for index in together {
      if @items[index].old_lane is some(lane) and @free_lanes(lanes, index).has(lane) {
        lanes[index] = lane
      }
    }

    for index in together {
      if lanes[index] is not none { continue }
      wanted = order
        .filter(other => @items[other].start > @items[index].start and @overlap(index, other))
        .filter_map(other => @items[other].old_lane)

      free = @free_lanes(lanes, index)
      unwanted = free.first_where(lane => not wanted.has(lane))
      lanes[index] = unwanted else free.max_by(lane => wanted.find(lane) else wanted.size)
    }
  }

  lanes
}

fn lanes_of(layout: Layout) -> List<Int?> {
  layout.placements.map(placement => placement.map(placed => Int(placed.lane)))
}

// Returns where each item goes if they're given in this order.
fn Case.placements_in(self, order: [Size]) -> List<Placement?> {
  layout = arrange(order.map(index => @items[index]), @gap, @limit)
  var placements = List<Placement?>.filled(order.size, none)
  for at, index in order { placements[index] = layout.placements[at] }
  placements
}

// The proofs about two layouts keep the items in one order, but a caller needn't. This returns the
// placements with the items reversed, and with them shuffled.
fn Case.placements_if_reordered(self) -> List<List<Placement?>> {
  var rng = random.new(u64.wrap(@items.sum(item => item.end))), shuffled = @indexes()
  rng.shuffle(edit shuffled)
  [@placements_in(@indexes().reversed()), @placements_in(shuffled)]
}

// Returns the same items, each with its lane in this layout as its old lane.
fn Case.after(self, layout: Layout) -> Case {
  var next = copy self
  for index, lane in lanes_of(layout) { next.items[index].old_lane = lane }
  next
}

// Lays the items out, and then again with one more, and checks which of them stayed where they
// were.
fn Case.check_adding(self, start: Int, end: Int, priority: Int = 0) {
  before = @layout()
  var next = @after(before)
  next.items.push(Item { start, end, priority })
  after = next.layout()
  outcomes = [after.placements] + next.placements_if_reordered()

  added = @items.size
  in_its_way = @indexes()
    .filter(index => next.overlap(index, added))
    .filter_map(index => before.placements[index]?.lane)

  has_free_lane = Set.of(in_its_way).size < after.clusters[after.cluster_of[added]].width
  linked = next.linked(added)
  outranks = @limit is not none and linked.any(index => next.items[index].priority < priority)
  for placements in outcomes {
    if has_free_lane { expect placements[added] is not none }
    for index, item in @items {
      if has_free_lane or (item.start <= start and not outranks) or not linked.has(index) {
        expect placements[index]?.lane == before.placements[index]?.lane
      }

      if item.priority > priority {
        expect (placements[index] is none) == (before.placements[index] is none)
      }
    }
  }
}

fn Case.check(self) {
  layout = @layout()
  @check_clusters(layout)
  @check_lanes(layout)
  @check_groups(layout)
  @check_widening(layout)
  @check_rooms(layout)
  @check_old_lanes(layout)
  expect lanes_of(layout) == @expected_lanes()
  expect layout.clusters.flat_map(cluster => cluster.items) == @dealing_order()

  // Priorities never change the clusters, and change nothing at all unless one is ranked.
  plain = @with_priorities(_ => 0).layout()
  expect layout.clusters == plain.clusters and layout.cluster_of == plain.cluster_of
  for index, placement in layout.placements {
    expect placement == plain.placements[index] or @is_ranked(index)
  }

  // Passing the lanes back in moves nothing.
  expect @after(layout).layout().placements == layout.placements
  for placements in @after(layout).placements_if_reordered() {
    expect placements == layout.placements
  }
}

test "every layout follows the rules" (drawn: List<Drawn>, gap: Gap, limit: Limit?) {
  Case(drawn, gap, limit).check()
}

test "every layout of four items in a short day follows the rules" {
  spans = [(0, 0), (0, 1), (0, 3), (1, 2), (1, 3), (2, 3)]
  limit: Int? = each(none, 2)
  var choices = List<Item>()
  for (start, end) in spans {
    choices.extend([
      Item { start, end },
      Item { start, end, old_lane: 0 },
      Item { start, end, old_lane: 1 },
    ])
  }

  // Each choice of items is tried in just one order.
  for a in 0..choices.size {
    for b in a..choices.size {
      for c in b..choices.size {
        for d in c..choices.size {
          Case { items: [choices[c], choices[a], choices[d], choices[b]], gap: 0, limit }.check()
        }
      }
    }
  }
}

test "a new item moves only later ones in its cluster, and none if a lane is free all along it" (
  drawn: List<Drawn>,
  extra: Drawn,
  gap: Gap,
  limit: Limit?,
) {
  Case(drawn, gap, limit).check_adding(extra.start, extra.start + extra.length)
}

test "with priorities, a layout follows the rules, and a new item disturbs no more than it may" (
  drawn: List<(Drawn, Priority)>,
  extra: Drawn,
  priority: Priority,
  gap: Gap,
  limit: Limit?,
) {
  day = Case.of_ranked(drawn, gap, limit)
  day.check()
  day.check_adding(extra.start, extra.start + extra.length, priority)
}

// Generated lists are mostly short, and seldom have several items that start together and want the
// same lanes.
fn check_crowded_day(edit rng: random.Rng) {
  items = List.filled_by(4 + rng.below(12), _ => {
    start = rng.below(7)
    old_lane = if rng.below(3) == 0 { none } else { some(rng.below(7) - 1) }
    Item { start, end: start + rng.below(4), old_lane }
  })

  limit = if rng.below(3) == 0 { none } else { some(1 + rng.below(6)) }
  day = Case { items, gap: rng.below(2), limit }
  day.check()
  start = rng.below(8) - 1
  day.check_adding(start, start + rng.below(5))

  // The new item may bring a cluster its first other priority, or join one that has several.
  day.check_adding(start, start + rng.below(5), rng.below(3) - 1)
  levels = 2 + rng.below(4)
  ranked = day.with_priorities(_ => rng.below(levels))
  ranked.check()
  ranked.check_adding(start, start + rng.below(5), rng.below(levels + 2) - 1)
}

test "crowded days follow the rules, and stay put as items are added" {
  var rng = random.new(each(0..20))
  for _ in 0..25 { check_crowded_day(edit rng) }
}

// Those days are the same in every run. With this seed, `stet test --for` keeps drawing new ones.
test "a crowded day from any seed does too" (seed: u64) {
  var rng = random.new(seed)
  check_crowded_day(edit rng)
}
