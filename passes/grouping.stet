// Groups the turns that have no lane, so that each group is one whole chain of their overlaps.

import ../spanlanes { OverflowGroup, spans_items }
import ./sweep { Item, is_order, is_reach, turn_in }

pub fn group_overflow(
  items: [Item],
  order: [Size],
  reach: [Size],
  cluster_of: [Size],
  lanes: [Size?],
) -> List<OverflowGroup> {
  spec overflow = Overflow { items, order, reach, cluster_of, lanes }

  proved require overflow.is_valid()
  claim overflow.is_grouped(result, order.size)

  // group_reach is the first turn that no item of the last group overlaps.
  var groups = List<OverflowGroup>(), group_reach = 0
  for turn, index in order {
    invariant overflow.is_grouped(groups, turn)
    invariant overflow.is_open_until(groups, turn, group_reach)

    prove overflow.turn(index) == turn
    if lanes[turn] is not none { continue }

    Item { start, end, .. } = items[index]
    if turn >= group_reach {
      groups.push(OverflowGroup { start, end, cluster: cluster_of[turn], items: [] })
    }

    edit group = groups[groups.size - 1]
    group.end = max(group.end, end)
    group.items.push(index)
    group_reach = max(group_reach, reach[turn])
  }

  groups
}

// What grouping looks at.
pub spec data Overflow {
  items: [Item],
  order: [Size],
  reach: [Size],
  cluster_of: [Size],
  lanes: [Size?],
}

pub spec fn Overflow.is_valid(self) -> Bool {
  @order.size == @items.size
    and @reach.size == @items.size
    and @cluster_of.size == @items.size
    and @lanes.size == @items.size
    and is_order(@order)
    and is_reach(@reach)
    and every b in 0..@order.size {
      every a in 0..b {
        @items[@order[a]].start <= @items[@order[b]].start
          and (@reach[a] <= b or @cluster_of[a] == @cluster_of[b])
      }
    }
}

pub spec fn Overflow.turn(self, index: Int) -> Int {
  require @is_valid()

  turn_in(@order, index)
}

pub spec fn Overflow.reach_of(self, index: Int) -> Int {
  require @is_valid()

  if @turn(index) < 0 { 0 } else { @reach[@turn(index)] }
}

// Says whether the group is a chain of turns before `done` that have no lane.
spec fn Overflow.is_chain(self, group: OverflowGroup, done: Int) -> Bool {
  require @is_valid()

  (every index in group.items {
    0 <= @turn(index) < done
      and @lanes[@turn(index)] is none
      and @cluster_of[@turn(index)] == group.cluster
  })
    and (every b in 0..group.items.size {
      every a in 0..b { @turn(group.items[a]) < @turn(group.items[b]) }
    })
    and every b in 1..group.items.size {
      any a in 0..b { @turn(group.items[b]) < @reach_of(group.items[a]) }
    }
}

// Says whether the first `done` turns are grouped.
pub spec fn Overflow.is_grouped(self, groups: [OverflowGroup], done: Int) -> Bool {
  require @is_valid() and done <= @order.size

  (every group in groups { @is_chain(group, done) and spans_items(@items, group) })
    and (every turn in 0..done {
      @lanes[turn] is not none or any group in groups { group.items.has(@order[turn]) }
    })
    and every b in 0..groups.size {
      every a in 0..b {
        every first in groups[a].items {
          every second in groups[b].items { @reach_of(first) <= @turn(second) }
        }
      }
    }
}

// Says whether only the last group reaches past `done`, and it reaches just as far as `until`.
spec fn Overflow.is_open_until(self, groups: [OverflowGroup], done: Int, until: Int) -> Bool {
  require @is_valid()

  if groups.size == 0 { return until == 0 }
  last = groups[groups.size - 1]
  (every number in 0..groups.size - 1 {
    every index in groups[number].items { @reach_of(index) <= done }
  })
    and (every index in last.items { @reach_of(index) <= until })
    and any index in last.items { @reach_of(index) == until }
}
