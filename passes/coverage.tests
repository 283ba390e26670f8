type Count = Int where 0 <= it <= 21

test "coverage agrees with a plain list" (size: Count, ranges: List<(u8, u8)>) {
  var coverage = Coverage(size), counts = List.filled(size, 0)
  for (a, b) in ranges {
    (from, to) = (min(a % (size + 1), b % (size + 1)), max(a % (size + 1), b % (size + 1)))
    coverage.add(from, to)
    for at in from..to { counts[at] += 1 }
  }

  for to in 0..=size {
    for from in 0..=to {
      highest = counts[from..to].max()
      expect coverage.reaches(from, to, highest else 0) == (from < to)
      expect not coverage.reaches(from, to, (highest else 0) + 1)
    }
  }
}
