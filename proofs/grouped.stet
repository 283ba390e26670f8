// Shows that each overflow group is one whole chain of the turns that have no lane.

part of spanlanes

// What grouping looks at.
spec data Overflow {
  items: [Item],
  order: [Size],
  reach: [Size],
  cluster_of: [Size],
  lanes: [Size?],
}

spec fn Overflow.is_valid(self) -> Bool {
  @order.size == @items.size
    and @reach.size == @items.size
    and @cluster_of.size == @items.size
    and @lanes.size == @items.size
    and is_order(@order)
    and is_reach(@reach)
    and every b in 0..@order.size {
      every a in 0..b {
        @items[@order[a]].start <= @items[@order[b]].start
          and (@reach[a] <= b or @cluster_of[a] == @cluster_of[b])
      }
    }
}

spec fn Overflow.turn(self, index: Int) -> Int {
  require @is_valid()

  turn_in(@order, index)
}

spec fn Overflow.reach_of(self, index: Int) -> Int {
  require @is_valid()

  if @turn(index) < 0 { 0 } else { @reach[@turn(index)] }
}

// Says whether the group is a chain of turns before `done` that have no lane.
spec fn Overflow.is_chain(self, group: OverflowGroup, done: Int) -> Bool {
  require @is_valid()

  (every index in group.items {
    0 <= @turn(index) < done
      and @lanes[@turn(index)] is none
      and @cluster_of[@turn(index)] == group.cluster
  })
    and (every b in 0..group.items.size {
      every a in 0..b { @turn(group.items[a]) < @turn(group.items[b]) }
    })
    and every b in 1..group.items.size {
      any a in 0..b { @turn(group.items[b]) < @reach_of(group.items[a]) }
    }
}

// Says whether the first `done` turns are grouped.
spec fn Overflow.is_grouped(self, groups: [OverflowGroup], done: Int) -> Bool {
  require @is_valid() and done <= @order.size

  (every group in groups { @is_chain(group, done) and spans_items(@items, group) })
    and (every turn in 0..done {
      @lanes[turn] is not none or any group in groups { group.items.has(@order[turn]) }
    })
    and every b in 0..groups.size {
      every a in 0..b {
        every first in groups[a].items {
          every second in groups[b].items { @reach_of(first) <= @turn(second) }
        }
      }
    }
}

// Says whether only the last group reaches past `done`, and it reaches just as far as `until`.
spec fn Overflow.is_open_until(self, groups: [OverflowGroup], done: Int, until: Int) -> Bool {
  require @is_valid()

  if groups.size == 0 { return until == 0 }
  last = groups[groups.size - 1]
  (every number in 0..groups.size - 1 {
    every index in groups[number].items { @reach_of(index) <= done }
  })
    and (every index in last.items { @reach_of(index) <= until })
    and any index in last.items { @reach_of(index) == until }
}

proof fn grouped_overflow(
  items: [Item],
  gap: Int,
  max_lanes: Int?,
  passes: Passes,
  clustering: Clustering,
  layout: Layout,
) {
  spec overflow = Overflow {
    items,
    order: passes.order,
    reach: passes.turns.reach,
    cluster_of: clustering.cluster_of,
    lanes: passes.lanes,
  }

  spec groups = layout.overflow_groups

  require is_assembled(items, gap, passes, layout),
    has_clusters(items, gap, passes, clustering, layout)
  require is_dealing_order(items, max_lanes, passes.order)
  require overflow.is_valid(), overflow.is_grouped(groups, items.size)

  claim groups_list_overflow(items, max_lanes, layout)
  claim groups_are_linked(items, gap, groups)
  claim groups_are_apart(gap, groups)

  prove every group in groups {
    every index in group.items { index < items.size }
  }

  // Stating this for any two items saves a long search.
  prove every first in 0..items.size {
    every second in 0..items.size {
      if overflow.reach_of(first) <= overflow.turn(second) {
        items[first].start < items[second].start and items[first].end + gap <= items[second].start
      }
    }
  }

  prove every b in 0..groups.size {
    every a in 0..b {
      every first in groups[a].items {
        every second in groups[b].items {
          items[first].start < items[second].start and items[first].end + gap <= items[second].start
        }
      }
    }
  }
}
