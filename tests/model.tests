// Works out the rules in NOTES.md and README.md in the slowest and plainest way. It goes through
// time a unit at a time, and shares no code with the package.

import spanlanes { Item }

pub data Case { items: List<Item>, gap: Int, limit: Int? }

pub fn Case.with_priorities(self, priority_of: fn(Size) -> Int) -> Case {
  var next = copy self
  for index in @indexes() { next.items[index].priority = priority_of(index) }
  next
}

pub fn Case.indexes(self) -> List<Size> { List.filled_by(@items.size, index => Size(index)) }

pub fn Case.moments(self, index: Size) -> List<Int> {
  item = @items[index]
  List.filled_by(max(item.end + @gap - item.start, 1), offset => item.start + offset)
}

pub fn Case.overlap(self, a: Size, b: Size) -> Bool {
  others = @moments(b)
  @moments(a).any(moment => others.has(moment))
}

pub fn Case.linked(self, index: Size) -> List<Size> { @linked_among(@indexes(), index) }

// Returns the items that a chain of overlaps among these links to this one, including itself.
pub fn Case.linked_among(self, others: [Size], index: Size) -> List<Size> {
  var found: List<Size> = [index], done = 0
  while done < found.size {
    for other in others {
      if not found.has(other) and @overlap(found[done], other) { found.push(other) }
    }

    done += 1
  }

  found.sorted()
}

pub fn Case.busiest(self, group: [Size]) -> Int {
  moments = group.flat_map(index => @moments(index))
  moments.map(moment => moments.count(other => other == moment)).max() else 0
}

pub fn Case.is_ranked(self, index: Size) -> Bool {
  if @items.all(item => item.priority == @items[index].priority) { return false }
  cluster = @linked(index)
  @limit is some(limit)
    and @busiest(cluster) > limit
    and cluster.any(other => @items[other].priority != @items[index].priority)
}

// Returns the items of ranked clusters that aren't chosen to be shown.
pub fn Case.left_out(self) -> List<Size> {
  var chosen = List<Size>(), left_out = List<Size>()
  for index in @dealing_order().sorted_by(index => -@items[index].priority) {
    if not @is_ranked(index) { continue }
    taken = chosen.flat_map(other => @moments(other))
    is_full = @moments(index).any(moment => taken.count(other => other == moment) == @limit)
    if is_full { left_out.push(index) } else { chosen.push(index) }
  }

  left_out
}

// Returns the items in the order that they're dealt. The sort is stable, so of those that tie, the
// one that was given first goes first.
pub fn Case.dealing_order(self) -> List<Size> {
  @indexes().sorted_by(index => {
    Item { start, end, old_lane, .. } = @items[index]
    is_allowed = old_lane is some(lane) and 0 <= lane < (@limit else lane + 1)
    (start, not is_allowed, start - end)
  })
}

// Returns the lanes that this item could have, given the lanes that have been dealt so far.
fn Case.free_lanes(self, lanes: [Int?], index: Size) -> List<Int> {
  needed = @busiest(@linked(index))
  in_its_way = @indexes().filter(other => @overlap(index, other)).filter_map(other => lanes[other])
  List
    .filled_by(min(needed, @limit else needed), lane => lane)
    .filter(lane => not in_its_way.has(lane))
}

// Deals the lanes as README.md and NOTES.md say.
pub fn Case.expected_lanes(self) -> List<Int?> {
  left_out = @left_out()
  order = @dealing_order().filter(index => not left_out.has(index))
  var lanes = List<Int?>.filled(@items.size, none)
  for together in order.chunks_by(index => @items[index].start) {
    for index in together {
      if @items[index].old_lane is some(lane) and @free_lanes(lanes, index).has(lane) {
        lanes[index] = lane
      }
    }

    for index in together {
      if lanes[index] is not none { continue }
      wanted = order
        .filter(other => @items[other].start > @items[index].start and @overlap(index, other))
        .filter_map(other => @items[other].old_lane)

      free = @free_lanes(lanes, index)
      unwanted = free.first_where(lane => not wanted.has(lane))
      lanes[index] = unwanted else free.max_by(lane => wanted.find(lane) else wanted.size)
    }
  }

  lanes
}
