// Shows that adding items never makes a cluster narrower.

part of spanlanes

// The chain of overlaps from an item back to the first of its cluster is still there afterward.
proof fn stays_linked(redraw: Redraw, first: Int, index: Int) {
  spec items = redraw.items
  spec before = redraw.before

  require redraw.is_valid(), 0 <= first < items.size, 0 <= index < items.size
  require before.cluster_of[first] == before.cluster_of[index]
  require items[first].start == before.clusters[before.cluster_of[index]].start
  decreases items[index].start - items[first].start

  claim redraw.after.cluster_of[first] == redraw.after.cluster_of[index]

  start = items[index].start
  if items.find_where(link => link.start < start and is_running(link, redraw.gap, start))
      is some(link) {
    stays_linked(redraw, first, link)
  }
}

proof fn counts_only_grow(items: [Item], next: [Item], gap: Int, moment: Int, count: Int) {
  require has_same_spans(items, next), 0 <= count <= items.size
  decreases count
  claim count_running(items[..count], gap, moment) == count_running(next[..count], gap, moment)
  claim count_running(next[..count], gap, moment) <= count_running(next, gap, moment)

  if count > 0 { counts_only_grow(items, next, gap, moment, count - 1) }
}

// A cluster's busiest moment is still in it afterward, and is no less busy.
proof fn widths_only_grow(redraw: Redraw, index: Int) {
  require redraw.is_valid(), 0 <= index < redraw.items.size
  claim width_in(redraw.before, index) <= width_in(redraw.after, index)
  claim needed_in(redraw.before, index) <= needed_in(redraw.after, index)

  Redraw { items, next, gap, before, after, .. } = redraw
  number = before.cluster_of[index]
  prove every first in 0..items.size {
    every busiest in 0..items.size {
      if before.cluster_of[first] == number
          and items[first].start == before.clusters[number].start
          and before.cluster_of[busiest] == number {
        count_running(items, gap, items[busiest].start)
          <= after.clusters[after.cluster_of[index]].lanes_needed
      }
    }
  } by {
    stays_linked(redraw, first, index)
    stays_linked(redraw, first, busiest)
    counts_only_grow(items, next, gap, items[busiest].start, items.size)
  }
}
