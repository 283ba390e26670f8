// The rule for what a refused call reports.

part of spanlanes

// The input has the problem that's reported, and an item that's named is the first bad one.
pub spec fn is_true_of(problem: Problem, items: [Item], gap: Int, max_lanes: Int?) -> Bool {
  match problem {
    :negative_gap => gap < 0
    :negative_max_lanes => max_lanes is some(limit) and limit < 0
    :ends_before_start(index) => index < items.size
      and items[index].end < items[index].start
      and every earlier in items[..index] { earlier.start <= earlier.end }
  }
}
