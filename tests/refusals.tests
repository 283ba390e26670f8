// The input that's refused, and what the caller is told.

import spanlanes { Problem, arrange }
import ./helpers { span }

test "bad input is refused" {
  expect arrange([span(0, 1), span(5, 4), span(3, 2)]) fails :ends_before_start(1)
  expect arrange([span(0, 1)], gap: -1) fails :negative_gap
  expect arrange([span(0, 1)], max_lanes: -1) fails :negative_max_lanes
}

test "a bad gap is reported first, then a bad limit, and then a bad item" {
  expect arrange([span(5, 4)], gap: -1, max_lanes: -1) fails :negative_gap
  expect arrange([span(5, 4)], max_lanes: -1) fails :negative_max_lanes
}

test "a problem says what's wrong" {
  expect "{Problem.ends_before_start(3)}" == "item 3 ends before it starts"
  expect "{Problem.negative_gap}" == "the gap is negative"
  expect "{Problem.negative_max_lanes}" == "max_lanes is negative"
}
