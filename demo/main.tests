import system { FakeLog, FakeStdout }

test "a lone smith trades for the axe head, a team forges it, and neither has a hide" {
  var stdout = FakeStdout.new()
  code = with Console = edit stdout, Log = FakeLog.new() { main() }
  expect code == 0
  expect stdout.out.utf8_lossy().lines() == [
    "An axe, working alone:",
    "  saw plank (4 minutes in all)",
    "  trade for axe head (45 minutes in all)",
    "  fit axe (51 minutes in all)",
    "An axe, with many hands:",
    "  saw plank (4 minutes in all)",
    "  char charcoal (10 minutes in all)",
    "  smelt bar (25 minutes in all)",
    "  forge axe head (33 minutes in all)",
    "  fit axe (35 minutes in all)",
    "A shield:",
    "  can't bind shield without leather",
    "  can't tan leather without hide",
    "  nothing makes hide",
    "Three axes and two spare planks:",
    "  take log: 5",
    "  saw plank: 5",
    "  trade for axe head: 3",
    "  fit axe: 3",
    "Ways to get an axe head:",
    "  trade for axe head: 45 minutes",
    "  forge axe head: 58 minutes",
  ]
}
