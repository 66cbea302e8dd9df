import system { FakeLog, FakeStdout }

test "the demo shows a collision, a longer hash and a conversation that outlasts newcomers" {
  var stdout = FakeStdout.new()
  code = with Console = edit stdout, Log = FakeLog.new() { main() }
  expect code == 0
  expect stdout.out.utf8_lossy().lines() == [
    "send K1ABC in full",
    "send K1ABC as 136 in 10 bits",
    "heard G4AHA",
    "received 136 in 10 bits, which is one of K1ABC, G4AHA",
    "received 547 in 12 bits, which is G4AHA",
    "send K1ABC as 544 in 12 bits",
    "send W9XYZ in full",
    "talking with W9XYZ",
    "send W9XYZ as 938 in 10 bits",
    "heard PJ4/K1ABC",
    "  G4AHA is dropped to make room",
    "heard ZS6A",
    "  PJ4/K1ABC is dropped to make room",
    "received 938 in 10 bits, which is W9XYZ",
    "received 547 in 12 bits, which is nobody that we know",
  ]
}
