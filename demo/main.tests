import system { FakeStdout }

test "the demo draws meetings side by side, widened and overflowing" {
  var stdout = FakeStdout.new()
  code = with Console = edit stdout { main() }
  expect code == 0
  text = stdout.out.utf8_lossy()
  expect text.lines().has("09:00 + Workshop --+ + Standup ---+                |            |")
  expect text.lines().has("10:15 |                 | + Review -----------------------------+")

  // There's a marker for each group, beside its start. The last two are in one cluster.
  marked = text.lines().filter(line => line.contains(" more "))
  expect marked.map(line => "{line[..6]}{line[66..]}") == [
    "09:15 +1 more until 10:00: Dentist",
    "08:45 +3 more until 10:00: Call, Standup, Dentist",
    "10:15 +1 more until 11:15: Review",
  ]
}

test "the demo's budget review widens into the lane below it, which makes room for its title" {
  var stdout = FakeStdout.new()
  code = with Console = edit stdout { main() }
  expect code == 0
  text = stdout.out.utf8_lossy()
  expect text.lines().filter(line => line.starts_with("14:00")) == [
    "14:00 |                 | |                 | + Quarterly budget+",
    "14:00 |                 | + Quarterly budget review ------------+",
  ]
}
