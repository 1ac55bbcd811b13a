import system { FakeStdout }

test "the demo refuses a clash, swaps two emails and ranks a team" {
  var stdout = FakeStdout.new()
  code = with Console = edit stdout { main() }
  expect code == 0
  expect stdout.out.utf8_lossy().lines() == [
    "Cy can't have Bo's email",
    "After a swap, help@example.com goes to Ann",
    "Once Ann is inactive, it can go to Cy",
    "At least 20 points: Cy, Bo",
    "The red team, best first: Bo, Ann",
  ]
}
