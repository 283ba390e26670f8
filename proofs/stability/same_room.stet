// Finishes redrawing_moves_nothing: if every item has the same lane, it has the same room both
// ways.

part of spanlanes

// Whatever stopped an item from widening is still in its way.
proof fn room_does_not_grow(redraw: Redraw, index: Int) {
  require redraw.is_valid(), 0 <= index < redraw.items.size
  require every other in 0..redraw.items.size { redraw.stays(other) }
  require width_in(redraw.before, index) == width_in(redraw.after, index)
  claim if redraw.before.placements[index] is some(was)
      and redraw.after.placements[index] is some(now) {
    now.room <= was.room
  }
}

// Whatever stopped it from widening toward the lower lanes is too, if that has the same room.
proof fn room_below_does_not_grow(redraw: Redraw, index: Int) {
  spec before = redraw.before.placements
  spec after = redraw.after.placements

  require redraw.is_valid(), 0 <= index < redraw.items.size
  require every other in 0..redraw.items.size {
    redraw.stays(other) and after[other]?.room == before[other]?.room
  }

  claim if before[index] is some(was) and after[index] is some(now) {
    now.room_below <= was.room_below
  }
}

// With the same spans, either layout can be taken as the earlier, so what can't grow is equal.
proof fn same_placements(redraw: Redraw) {
  require redraw.is_passed_back(), redraw.next.size == redraw.items.size
  claim redraw.after.placements == redraw.before.placements

  Redraw { items, next, gap, max_lanes, before, after } = redraw
  backward = Redraw { items: next, next: items, gap, max_lanes, before: after, after: before }
  all_stay_before(redraw, Int.max_value() + 1)
  prove every index in 0..items.size {
    width_in(after, index) == width_in(before, index)
      and after.placements[index]?.room == before.placements[index]?.room
  } by {
    widths_only_grow(redraw, index)  // With the next line, this shows that the widths are equal.
    widths_only_grow(backward, index)
    room_does_not_grow(redraw, index)
    room_does_not_grow(backward, index)
  }

  prove every index in 0..items.size { after.placements[index] == before.placements[index] } by {
    room_below_does_not_grow(redraw, index)
    room_below_does_not_grow(backward, index)
  }
}
