import system { FakeStdout }

test "the demo's seed gives the same chests on every run" {
  var stdout = FakeStdout.new()
  code = with Console = edit stdout { main() }
  expect code == 0
  expect stdout.out.utf8_lossy().lines() == [
    "copper coin: found 69865, expected 70000",
    "potion: found 25058, expected 25000",
    "magic sword: found 4988, expected 4900",
    "dragon egg: found 89, expected 100",
    "holiday hat: found 0, expected 0",
  ]
}
