// Decides by priority which turns are shown, before any of them is given a lane.
//
// The number of items that are running only rises when one starts. So it's enough to count them at
// each turn, where an item counts from its own turn up to its reach.

import ./coverage { Coverage }

// Returns, for each turn, whether it's left out. A turn has no priority here unless its cluster is
// ranked, and then it takes no part.
pub fn find_left_out(reach: [Size], priorities: [Int?], limit: Size) -> List<Bool> {
  var left_out = priorities.map(priority => priority is not none)
  ranking = highest_first(priorities)
  if ranking.is_empty() { return left_out }

  var shown = Coverage(reach.size)
  for turn in ranking {
    if shown.reaches(turn, reach[turn], limit) { continue }
    shown.add(turn, reach[turn])
    left_out[turn] = false
  }

  left_out
}

// Returns the turns that have a priority. The sort is stable, so ties are left in dealing order.
fn highest_first(priorities: [Int?]) -> List<Size> {
  var ranked = List<(Int, Size)>()
  for turn, priority in priorities {
    if priority is some(value) { ranked.push((value, turn)) }
  }

  // This reverses the order as negating would, but can't overflow.
  ranked.sort_by_int(((priority, _)) => -1 - priority)
  ranked.map(((_, turn)) => turn)
}
