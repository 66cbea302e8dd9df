import system { FakeLog, FakeStdout }

fn transcript() -> Text {
  var stdout = FakeStdout.new()
  code = with Console = edit stdout, Log = FakeLog.new() { main() }
  expect code == 0
  stdout.out.utf8_lossy()
}

// A listener can only resolve the hash of a call sign that it has heard.
test "no call sign is sent as a hash before it has been on the air in full" {
  var on_the_air = Set<Text>(), hashes_sent = 0
  for line in transcript().lines() {
    match line.words().list() {
      ["heard", call] | ["send", call, "in", "full"] => on_the_air.add(call)
      ["send", call, "as", ..] => {
        expect on_the_air.has(call)
        hashes_sent += 1
      }
      else => {}
    }
  }

  expect hashes_sent > 0
}

test "the demo shows a collision, a longer hash and a conversation that outlasts newcomers" {
  expect transcript().lines() == [
    "send K1ABC in full",
    "send K1ABC as 136 in 10 bits",
    "heard G4AHA",
    "received 136 in 10 bits, which is one of K1ABC, G4AHA",
    "received 547 in 12 bits, which is G4AHA",
    "send K1ABC as 544 in 12 bits",
    "send W9XYZ in full",
    "talking with W9XYZ",
    "send W9XYZ as 938 in 10 bits",
    "heard PJ4/K1ABC",
    "  G4AHA is dropped to make room",
    "heard ZS6A",
    "  PJ4/K1ABC is dropped to make room",
    "received 938 in 10 bits, which is W9XYZ",
    "received 547 in 12 bits, which is nobody that we know",
  ]
}

test "the demo doesn't report its own call sign when someone else sends it" {
  me = CallSign.parse("K1ABC")
  var table = Table(3, [10])
  with Console = FakeStdout.new() { hear(edit table, "k1abc", me) }
  expect table.last_heard_in_full(me) is none
}
