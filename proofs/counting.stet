// Relates how many items run at once to the lanes that they hold. The items are the numbers up to
// `size` that pass a test, so that this serves for turns and for indexes alike.

part of spanlanes

spec fn holds_lane(size: Int, runs: fn(Int) -> Bool, lane_of: fn(Int) -> Int, lane: Int) -> Bool {
  any each in 0..size { runs(each) and lane_of(each) == lane }
}

proof fn each_lane_needs_one(
  size: Int,
  runs: fn(Int) -> Bool,
  lane_of: fn(Int) -> Int,
  width: Int,
) {
  require size >= 0, width >= 0, every lane in 0..width { holds_lane(size, runs, lane_of, lane) }
  claim width <= range_list(0, size).count(runs)

  held = range_list(0, size).filter(runs).map(lane_of)
  prove every lane in 0..width { held.has(lane) }
  pigeonhole(range_list(0, width), lane => lane, held)
}

proof fn each_needs_a_lane(size: Int, runs: fn(Int) -> Bool, lane_of: fn(Int) -> Int, width: Int) {
  require size >= 0, width >= 0
  require every b in 0..size {
    if runs(b) {
      0 <= lane_of(b) < width and every a in 0..b { not runs(a) or lane_of(a) != lane_of(b) }
    }
  }

  claim range_list(0, size).count(runs) <= width
  claim if range_list(0, size).count(runs) == width {
    every lane in 0..width { holds_lane(size, runs, lane_of, lane) }
  }

  running = range_list(0, size).filter(runs)
  pigeonhole_in_range(running, lane_of, 0, width)
}
