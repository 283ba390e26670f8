// The rules for the groups that the overflow is listed in.

part of spanlanes

// Each item that overflows is in exactly one group, and no other item is in any. A group names the
// cluster of its items, and lists each of them once, in the order that the cluster does.
pub spec fn groups_list_overflow(items: [Item], max_lanes: Int?, layout: Layout) -> Bool {
  require is_well_formed(items, layout)

  groups = layout.overflow_groups
  (every index in 0..items.size {
    layout.placements[index] is not none or any group in groups { group.items.has(index) }
  })
    and (every b in 0..groups.size {
      every a in 0..b {
        every index in groups[a].items { not groups[b].items.has(index) }
      }
    })
    and every group in groups {
      (every index in group.items {
        index < items.size
          and layout.placements[index] is none
          and layout.cluster_of[index] == group.cluster
      })
        and every b in 0..group.items.size {
          every a in 0..b {
            goes_before(items, max_lanes, group.items[a], group.items[b])
          }
        }
    }
}

// Each item of a group, after its first, overlaps an earlier one of that group. No item overlaps
// one of another group.
pub spec fn groups_are_linked(items: [Item], gap: Int, groups: [OverflowGroup]) -> Bool {
  (every group in groups {
    (every index in group.items { index < items.size }) and every b in 1..group.items.size {
      any a in 0..b { overlap(items[group.items[a]], items[group.items[b]], gap) }
    }
  })
    and every b in 0..groups.size {
      every a in 0..b {
        every first in groups[a].items {
          every second in groups[b].items { not overlap(items[first], items[second], gap) }
        }
      }
    }
}

// A group has items, and runs from their earliest start to their latest end.
pub spec fn spans_items(items: [Item], group: OverflowGroup) -> Bool {
  (every index in group.items {
    index < items.size and group.start <= items[index].start and items[index].end <= group.end
  })
    and (any index in group.items { items[index].start == group.start })
    and any index in group.items { items[index].end == group.end }
}

// One group's marker never covers another's.
pub spec fn groups_are_apart(gap: Int, groups: [OverflowGroup]) -> Bool {
  are_apart(gap, groups.map(group => (group.start, group.end)))
}
