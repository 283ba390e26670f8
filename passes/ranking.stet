// Decides by priority which turns are shown, before any of them is given a lane.
//
// The number of items that are running only rises when one starts. So it's enough to count them at
// each turn, where an item counts from its own turn up to its reach.

import ../spanlanes { Cluster, Layout, is_ranked, is_well_formed }
import ./coverage { Coverage }
import ./describing { lists_turns }
import ./sweep { Item, is_order, is_reach }

// Says whether turn a is considered before turn b: it has a higher priority, or has the same and is
// the earlier turn.
pub spec fn turn_ranks_before(priorities: [Int?], a: Int, b: Int) -> Bool {
  require 0 <= a < priorities.size and 0 <= b < priorities.size

  priorities[a] is some(first)
    and priorities[b] is some(second)
    and (first > second or (first == second and a < b))
}

// Which turns are left out, along with all that the choice depends on.
pub spec data Choice { reach: [Size], priorities: [Int?], limit: Int, left_out: [Bool] }

// Says whether this turn was chosen to be shown, and is running at the turn `at`.
pub spec fn Choice.covers(self, turn: Int, at: Int) -> Bool {
  0 <= turn < min(@reach.size, min(@priorities.size, @left_out.size))
    and @priorities[turn] is not none
    and not @left_out[turn]
    and turn <= at < @reach[turn]
}

pub spec fn Choice.load(self, at: Int) -> Int {
  range_list(0, @reach.size).count(turn => @covers(turn, at))
}

// Says whether the limit is filled at the turn `at`, all by turns that rank before this one.
pub spec fn Choice.is_full_for(self, turn: Int, at: Int) -> Bool {
  require 0 <= turn < @priorities.size

  @load(at) == @limit and every other in 0..@priorities.size {
    if @covers(other, at) { turn_ranks_before(@priorities, other, turn) }
  }
}

// The turns that are shown never exceed the limit, and each that's left out found it filled.
pub spec fn Choice.is_valid(self) -> Bool {
  @priorities.size == @reach.size
    and @left_out.size == @reach.size
    and (every at in 0..@reach.size { @load(at) <= @limit })
    and every turn in 0..@reach.size {
      if @left_out[turn] {
        @priorities[turn] is not none and any at in turn..@reach[turn] { @is_full_for(turn, at) }
      }
    }
}

// Says whether just the turns of ranked clusters have priorities, which are those of their items.
pub spec fn has_priorities(
  items: [Item],
  order: [Size],
  layout: Layout,
  priorities: [Int?],
) -> Bool {
  require is_well_formed(items, layout), order.size == items.size, is_order(order)

  priorities.size == items.size and every turn in 0..items.size {
    if is_ranked(items, layout, order[turn]) {
      priorities[turn] == items[order[turn]].priority
    } else {
      priorities[turn] is none
    }
  }
}

// Says whether the layout has these clusters, and puts each turn's item in that turn's cluster.
spec fn shares_clusters(
  layout: Layout,
  order: [Size],
  cluster_of: [Size],
  clusters: [Cluster],
) -> Bool {
  require layout.cluster_of.size == order.size, cluster_of.size == order.size, is_order(order)

  layout.clusters == clusters
    and every turn in 0..order.size { layout.cluster_of[order[turn]] == cluster_of[turn] }
}

// Returns each turn's priority, or none unless its cluster is ranked.
pub fn ranked_priorities(
  items: [Item],
  order: [Size],
  cluster_of: [Size],
  clusters: [Cluster],
) -> List<Int?> {
  proved require order.size == items.size and is_order(order) and cluster_of.size == items.size
  proved require lists_turns(order, cluster_of, clusters)
  claim result.size == items.size

  // The rules say which clusters are ranked in terms of a layout, which isn't made until later.
  claim every layout: Layout {
    if is_well_formed(items, layout) and shares_clusters(layout, order, cluster_of, clusters) {
      has_priorities(items, order, layout, result)
    }
  }

  ranked = clusters.map(cluster => needs_ranking(items, cluster))
  List.filled_by(order.size, turn => {
    if ranked[cluster_of[turn]] { some(items[order[turn]].priority) } else { none }
  })
}

fn needs_ranking(items: [Item], cluster: Cluster) -> Bool {
  proved require every index in cluster.items { index < items.size }

  cluster.width < cluster.lanes_needed
    and cluster.items.any(index => items[index].priority != items[cluster.items[0]].priority)
}

// Returns, for each turn, whether it's left out. Only the turns of ranked clusters have priorities
// here. The others take no part, and are never left out.
pub fn find_left_out(reach: [Size], priorities: [Int?], limit: Size) -> List<Bool> {
  proved require is_reach(reach) and priorities.size == reach.size
  claim Choice { reach, priorities, limit, left_out: result }.is_valid()

  var left_out = priorities.map(priority => priority is not none)
  ranking = highest_first(priorities)
  if ranking.is_empty() { return left_out }

  var shown = Coverage(reach.size)
  for done, turn in ranking {
    spec choice = Choice { reach, priorities, limit, left_out }

    invariant every at in 0..reach.size { shown.count(at) == choice.load(at) <= limit }

    // A turn counts as left out until it has been considered.
    invariant every later in done..ranking.size { left_out[ranking[later]] }
    invariant every earlier in 0..done {
      if left_out[ranking[earlier]] {
        any at in ranking[earlier]..reach[ranking[earlier]] {
          choice.is_full_for(ranking[earlier], at)
        }
      }
    }

    // All that are shown so far rank before this turn, so it never gives way to a lower one.
    prove every other in 0..reach.size {
      if priorities[other] is not none and not left_out[other] {
        turn_ranks_before(priorities, other, turn)
      }
    }

    if shown.reaches(turn, reach[turn], limit) { continue }
    shown.add(turn, reach[turn])
    left_out[turn] = false
    proof showing_adds_one(choice, Choice { reach, priorities, limit, left_out }, turn)
  }

  left_out
}

// Returns the turns that have a priority. The sort is stable, so ties are left in dealing order.
fn highest_first(priorities: [Int?]) -> List<Size> {
  claim every turn in result { turn < priorities.size and priorities[turn] is not none }
  claim every turn in 0..priorities.size { priorities[turn] is none or result.has(turn) }
  claim every b in 0..result.size {
    every a in 0..b { turn_ranks_before(priorities, result[a], result[b]) }
  }

  var ranked = List<(Int, Size)>()
  for turn, priority in priorities {
    invariant every done in 0..turn {
      if priorities[done] is some(value) { ranked.has((value, done)) }
    }

    invariant every b in 0..ranked.size {
      every a in 0..b { ranked[a].1 < ranked[b].1 }
    }

    if priority is some(value) { ranked.push((value, turn)) }
  }

  // This reverses the order as negating would, but can't overflow.
  ranked.sort_by_int(((priority, _)) => -1 - priority)
  ranked.map(((_, turn)) => turn)
}

proof fn showing_adds_one(before: Choice, after: Choice, turn: Int) {
  require before.priorities.size == before.reach.size, before.left_out.size == before.reach.size
  require 0 <= turn < before.reach.size, before.priorities[turn] is not none, before.left_out[turn]
  require after == Choice { ..before, left_out: before.left_out.with_item_at(turn, false) }
  claim every at in 0..before.reach.size {
    after.load(at) == before.load(at) + Int(turn <= at < before.reach[turn])
  } by {
    count_differs_at(
      range_list(0, before.reach.size),
      turn,
      other => before.covers(other, at),
      other => after.covers(other, at),
    )
  }
}
