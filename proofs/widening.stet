// Proves has_no_collision, widens_fully and widens_fully_below.

part of spanlanes

proof fn no_collision(items: [Item], gap: Int, passes: Passes, layout: Layout) {
  require is_assembled(items, gap, passes, layout)
  claim has_no_collision(items, gap, layout)
}

proof fn full_widening(items: [Item], gap: Int, passes: Passes, layout: Layout) {
  require is_assembled(items, gap, passes, layout)
  claim widens_fully(items, gap, layout)
  claim widens_fully_below(items, gap, layout)
}
