// Deals overlapping spans into the fewest parallel lanes, for calendars and timelines.

pub module

part rules
part rules/clusters
part rules/groups
part rules/lanes
part rules/overflow
part rules/refusals
part rules/terms
part rules/widening
part stability
part proofs/clusters
part proofs/counting
part proofs/every_lane_used
part proofs/every_rule
part proofs/groups
part proofs/lane_choice
part proofs/lanes_needed
part proofs/overflow
part proofs/terms
part proofs/widening
part proofs/stability/redraw
part proofs/stability/same_items_shown
part proofs/stability/same_lanes
part proofs/stability/same_room
part proofs/stability/widths_only_grow

import ./passes/assembly { assemble, place_items }
import ./passes/clustering { Clustering, are_peaks, is_numbered, is_split, running_at }
import ./passes/dealing { Turns, deal, old_lanes_by_turn, widths_by_turn }
import ./passes/describing { describe_clusters, lists_turns, spans_turns }
import ./passes/grouping { Overflow, group_overflow }
import ./passes/ranking { Choice, find_left_out, has_priorities, ranked_priorities }
import ./passes/sweep {
  Sweep, ends_batches, goes_before, is_dealing_order, is_inverse, is_order, is_running, is_sweep,
  old_lane_is_allowed, turns_by_item,
}
import ./passes/widening { find_floors, find_stops, is_floor, is_stop }

pub type Item = sweep.Item

// Where an item goes. Widened, it covers `room_below + 1 + room` of `width` equal lanes, starting
// at `lane - room_below`.
pub data Placement {
  lane: Size,            // Counted from 0.
  room: Size,            // How many of the next higher lanes it can widen into.
  width: Size,           // How many lanes its cluster uses.
  room_below: Size = 0,  // How many of the next lower lanes it can widen into.
}

// A group of items that are linked by overlaps, counting the gap.
pub data Cluster {
  start: Int,          // The earliest start of its items.
  end: Int,            // The latest end of its items, without the gap.
  width: Size,         // How many lanes it uses, which is lanes_needed unless max_lanes is less.
  lanes_needed: Size,  // How many items run at its busiest moment.
  items: List<Size>,   // The indexes of its items, in order of their starts.
}

// Overflow items that are linked by overlaps among themselves, counting the gap. It stands for one
// "+N more" marker.
pub data OverflowGroup {
  start: Int,         // The earliest start of its items.
  end: Int,           // The latest end of its items, without the gap.
  cluster: Size,      // The index of the cluster that they're in.
  items: List<Size>,  // The indexes of its items, in the order that the cluster lists them.
}

// An index is an item's position in the list that was arranged.
pub data Layout {
  placements: List<Placement?>,  // For each item, where it goes, or none if it overflowed.
  overflow: List<Size>,  // The indexes of the items that found no lane, from lowest to highest.
  clusters: List<Cluster>,  // In order of time.
  cluster_of: List<Size>,  // For each item, its index in clusters.
  overflow_groups: List<OverflowGroup> = [],  // In order of time.
}

// ends_before_start holds the index of the first such item.
pub type Problem = ends_before_start(Size) | negative_gap | negative_max_lanes

Problem is Shown {
  fn text(self) -> Text {
    match self {
      :ends_before_start(index) => "item {index} ends before it starts"
      :negative_gap => "the gap is negative"
      :negative_max_lanes => "max_lanes is negative"
    }
  }
}

// Lays out items, which may be in any order. gap is the breathing room: the least distance from
// one item's end to the next one's start in the same lane. An item overflows only if, at some
// moment along it, max_lanes lanes all hold items of its own priority or higher.
pub fn arrange(items: [Item], gap: Int = 0, max_lanes: Int? = none) -> Layout fails Problem {
  claim fails == (gap < 0 or (max_lanes else 0) < 0 or any item in items { item.end < item.start })
  claim if fails Problem(problem) { is_true_of(problem, items, gap, max_lanes) }
  claim terminates
  claim never panics except ["deep recursion"]
  claim if succeeds { is_well_formed(items, result) }
  claim if succeeds { follows_lane_rules(items, gap, max_lanes, result) }
  claim if succeeds { follows_widening_rules(items, gap, result) }
  claim if succeeds { follows_cluster_rules(items, gap, max_lanes, result) }
  claim if succeeds { follows_overflow_rules(items, gap, max_lanes, result) }
  claim if succeeds { follows_group_rules(items, gap, max_lanes, result) }

  refuse_bad_input(items, gap, max_lanes)

  // No layout needs more lanes than it has items.
  limit = Size(min(max_lanes else items.size, items.size))
  Sweep { order, reach, batch_ends } = Sweep(items, gap, max_lanes)
  clustering = Clustering(reach)
  clusters = describe_clusters(items, order, clustering, limit)

  priorities = ranked_priorities(items, order, clustering.cluster_of, clusters)
  left_out = find_left_out(reach, priorities, limit)

  widths = widths_by_turn(clustering.cluster_of, clusters, left_out)
  old_lanes = old_lanes_by_turn(items, order, widths)
  turns = Turns { reach, batch_ends, widths, old_lanes }
  lanes = deal(turns)

  stops = find_stops(reach, widths, lanes)
  floors = find_floors(reach, widths, lanes, stops)

  turn_of = turns_by_item(order)
  placements = place_items(turn_of, widths, lanes, stops, floors)
  groups = group_overflow(items, order, reach, clustering.cluster_of, lanes)
  layout = assemble(placements, turn_of, clustering.cluster_of, clusters, groups)

  spec choice = Choice { reach, priorities, limit, left_out }
  spec passes = Passes { order, turn_of, clustering, choice, turns, lanes, stops, floors }
  prove is_well_formed(items, layout)  // Stating this first saves a long search.
  proof every_rule_holds(items, gap, max_lanes, passes, layout)
  layout
}

fn refuse_bad_input(items: [Item], gap: Int, max_lanes: Int?) fails Problem {
  claim if succeeds and max_lanes is some(limit) { limit >= 0 }

  if gap < 0 { fail :negative_gap }
  if max_lanes is some(limit) and limit < 0 { fail :negative_max_lanes }
  if items.find_where(item => item.end < item.start) is some(index) {
    fail :ends_before_start(index)
  }
}
