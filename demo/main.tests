import system { FakeStdout }

test "the demo draws meetings side by side, widened and overflowing" {
  var stdout = FakeStdout.new()
  code = with Console = edit stdout { main() }
  expect code == 0
  text = stdout.out.utf8_lossy()
  expect text.lines().has("09:00 + Workshop --+ + Standup ---+                |            |")
  expect text.lines().has("10:15 |                 | + Review -----------------------------+")
  expect text.lines().has("      +1 more: Dentist")
}
