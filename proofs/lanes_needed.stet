// Proves needs_are_exact, by comparing the items that run at a moment with those counted at a turn.

part of spanlanes

// Counts the running items among the first `turns` turns.
spec fn count_dealt(items: [Item], gap: Int, order: [Size], turns: Int, moment: Int) -> Int {
  require order.size == items.size and is_order(order) and 0 <= turns <= order.size

  order[..turns].count(index => index < items.size and is_running(items[index], gap, moment))
}

proof fn counts_all(items: [Item], gap: Int, order: [Size], moment: Int) {
  require order.size == items.size, is_order(order)
  claim count_dealt(items, gap, order, order.size, moment) == count_running(items, gap, moment)

  indexes = order.map(index => Int(index))
  prove count_dealt(items, gap, order, order.size, moment)
    == indexes.count(index => items.get(index) is some(item) and is_running(item, gap, moment))
}

// At its own start, a turn finds running all that it counted, and perhaps later turns too.
proof fn counts_at_least(
  items: [Item],
  gap: Int,
  order: [Size],
  reach: [Size],
  turn: Int,
  turns: Int,
) {
  require is_sweep(items, gap, order, reach), 0 <= turn < items.size, 0 <= turns <= items.size
  decreases turns
  claim reach[..min(turns, turn + 1)].count(until => until > turn)
    <= count_dealt(items, gap, order, turns, items[order[turn]].start)

  if turns > 0 { counts_at_least(items, gap, order, reach, turn, turns - 1) }
}

// All that's running at a moment was counted by the last turn that starts by then.
proof fn counts_at_most(
  items: [Item],
  gap: Int,
  order: [Size],
  reach: [Size],
  last: Int,
  turns: Int,
  moment: Int,
) {
  require is_sweep(items, gap, order, reach), 0 <= last < items.size, 0 <= turns <= items.size
  require items[order[last]].start <= moment,
    last + 1 == items.size or moment < items[order[last + 1]].start
  decreases turns
  claim count_dealt(items, gap, order, turns, moment)
    <= reach[..min(turns, last + 1)].count(until => until > last)

  if turns > 0 {
    counts_at_most(items, gap, order, reach, last, turns - 1, moment)
  }
}

spec fn last_started(items: [Item], order: [Size], from: Int, moment: Int) -> Int {
  require order.size == items.size and is_order(order) and 0 <= from < order.size
  require items[order[from]].start <= moment
  decreases order.size - from
  claim from <= result < order.size and items[order[result]].start <= moment
  claim result + 1 == order.size or moment < items[order[result + 1]].start

  if from + 1 < order.size and items[order[from + 1]].start <= moment {
    last_started(items, order, from + 1, moment)
  } else {
    from
  }
}

proof fn peak_covers(
  items: [Item],
  gap: Int,
  passes: Passes,
  layout: Layout,
  turn: Int,
  moment: Int,
) {
  spec clustering = passes.clustering

  require has_clusters(items, gap, passes, layout), 0 <= turn < items.size
  require is_running(items[passes.order[turn]], gap, moment)

  claim count_running(items, gap, moment) <= clustering.peaks[clustering.cluster_of[turn]]

  (order, reach) = (passes.order, passes.turns.reach)
  last = last_started(items, order, turn, moment)
  counts_at_most(items, gap, order, reach, last, items.size, moment)
  counts_all(items, gap, order, moment)
}

proof fn exact_needs(items: [Item], gap: Int, passes: Passes, layout: Layout) {
  require has_clusters(items, gap, passes, layout)
  claim needs_are_exact(items, gap, layout)

  (order, turn_of, reach) = (passes.order, passes.turn_of, passes.turns.reach)
  prove every index in 0..items.size {
    every moment: Int {
      if is_running(items[index], gap, moment) {
        count_running(items, gap, moment) <= layout.clusters[layout.cluster_of[index]].lanes_needed
      }
    }
  } by {
    peak_covers(items, gap, passes, layout, turn_of[index], moment)
  }

  prove every turn in 0..items.size {
    running_at(reach, turn)
      <= count_running(items, gap, items[order[turn]].start)
      <= passes.clustering.peaks[passes.clustering.cluster_of[turn]]
  } by {
    counts_at_least(items, gap, order, reach, turn, items.size)
    counts_all(items, gap, order, items[order[turn]].start)
  }
}
