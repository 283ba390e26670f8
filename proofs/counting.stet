// Relates how many items run at once to the lanes that they hold. The items are the numbers up to
// `size` that pass a test, so that this serves for turns and for indexes alike.

part of spanlanes

spec fn holds_lane(size: Int, runs: fn(Int) -> Bool, lane_of: fn(Int) -> Int, lane: Int) -> Bool {
  any each in 0..size { runs(each) and lane_of(each) == lane }
}

proof fn each_lane_needs_one(
  size: Int,
  runs: fn(Int) -> Bool,
  lane_of: fn(Int) -> Int,
  width: Int,
) {
  require size >= 0, width >= 0, every lane in 0..width { holds_lane(size, runs, lane_of, lane) }
  claim width <= range_list(0, size).count(runs)

  held = range_list(0, size).filter(runs).map(lane_of)
  prove every lane in 0..width { held.has(lane) }
  pigeonhole(range_list(0, width), lane => lane, held)
}

proof fn each_needs_a_lane(size: Int, runs: fn(Int) -> Bool, lane_of: fn(Int) -> Int, width: Int) {
  require size >= 0, width >= 0
  require every b in 0..size {
    if runs(b) {
      0 <= lane_of(b) < width and every a in 0..b { not runs(a) or lane_of(a) != lane_of(b) }
    }
  }

  claim range_list(0, size).count(runs) <= width
  claim if range_list(0, size).count(runs) == width {
    every lane in 0..width { holds_lane(size, runs, lane_of, lane) }
  }

  running = range_list(0, size).filter(runs)
  pigeonhole_in_range(running, lane_of, 0, width)
}

// If other items fill every lane, then with this one, more are running than there are lanes.
proof fn one_more_than_lanes(
  size: Int,
  runs: fn(Int) -> Bool,
  lane_of: fn(Int) -> Int,
  extra: Int,
  width: Int,
) {
  require 0 <= extra < size, runs(extra), width >= 0
  require every lane in 0..width {
    any other in 0..size { other != extra and runs(other) and lane_of(other) == lane }
  }

  claim width < range_list(0, size).count(runs)

  each_lane_needs_one(
    size,
    runs,
    other => if other == extra { width } else { lane_of(other) },
    width + 1,
  )
}

// So there's no way to deal all of them into those lanes.
proof fn one_too_many(
  size: Int,
  runs: fn(Int) -> Bool,
  filling: fn(Int) -> Int,
  dealt: fn(Int) -> Int,
  index: Int,
  limit: Int,
) {
  require 0 <= index < size, limit >= 0, runs(index)
  require every b in 0..size {
    if runs(b) {
      0 <= dealt(b) < limit and every a in 0..b { not runs(a) or dealt(a) != dealt(b) }
    }
  }

  claim any lane in 0..limit {
    every other in 0..size { other == index or not runs(other) or filling(other) != lane }
  }

  each_needs_a_lane(size, runs, dealt, limit)
  if range_list(0, limit)
      .all(lane => holds_lane(size, other => other != index and runs(other), filling, lane)) {
    one_more_than_lanes(size, runs, filling, index, limit)
  }
}

spec fn reaches_past(reach: [Size], turn: Int, at: Int) -> Bool {
  0 <= turn < reach.size and at < reach[turn]
}

// Puts the count in running_at into the form that the lemmas above use.
proof fn counts_by_turn(reach: [Size], at: Int, size: Int) {
  require 0 <= size <= reach.size
  decreases size
  claim reach[..size].count(until => until > at)
    == range_list(0, size).count(turn => reaches_past(reach, turn, at))

  if size > 0 { counts_by_turn(reach, at, size - 1) }
}
