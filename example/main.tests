// Users copy README.md's example, so it's tested like the rest of the package.
import system { FakeLog, FakeStdout }
import /tests/helpers { call, stations }

const readme: [u8] = embed "../README.md"
const source: [u8] = embed "main.stet"

with Console = FakeStdout.new(), Log = FakeLog.new()

test "README.md shows this program, and what it prints" {
  expect main() == 0
  as_imported_by_a_user = source.replace("import callsigns", "import radio/callsigns")
  expect readme.contains(concat(["```stet\n", as_imported_by_a_user, "```\n"]))
  expect readme.contains(concat(["```text\n", Console.out, "```\n"]))
}

// What the example has printed since this was last called, without the times.
fn take_printed() -> List<Text> {
  printed = replace(edit Console.out, []).utf8_lossy()
  printed.lines().map(line => line.cut(' ').1 else panic("each line begins with its time"))
}

// An operator who uses a table as the example does.
type Operator { me: CallSign, table: Table }

fn Operator.new(me: CallSign) -> Operator {
  Operator { me, table: Table(3, [10, 12, 22], lifetime: 1800, repeat_interval: 600) }
}

// Returns the line that says what was sent.
fn Operator.sends(edit self, now: Int) -> Text {
  send(edit @table, now, @me)
  take_printed().join("\n")
}

fn Operator.receives_in_full(edit self, now: Int, station: CallSign) {
  receive_in_full(edit @table, now, station, @me)
}

// Returns the lines that say who it is.
fn Operator.receives(edit self, now: Int, bits: u64) -> List<Text> {
  receive(edit @table, now, bits)
  take_printed()
}

test "being called in full by a third station doesn't stop my call sign from going in full" {
  var sender = Operator(call("K1ABC")), listener = Operator(call("W9XYZ"))
  _ = sender.table.begin_conversation(sender.me)
  var times_in_full = List<Int>(), hashes_sent = 0
  for now in 0..=7170 by 30 {
    if now % 300 == 0 { listener.receives_in_full(now, call("G4AHA")) }

    sent = sender.sends(now)
    if sent == "send K1ABC in full" {
      times_in_full.push(now)
      listener.receives_in_full(now, sender.me)
    } else {
      hashes_sent += 1
      expect sent == "send 136 in 10 bits"
      expect listener.receives(now, 136) == ["it may be K1ABC", "it may be G4AHA"]
    }

    if now % 300 == 0 { sender.receives_in_full(now, sender.me) }
  }

  expect times_in_full == List.filled_by(12, n => 600 * n) and hashes_sent == 228
}

type Pick = Int where 0 <= it < 3
type Wait = Int where 0 <= it <= 700
type Step = send | sender_hears(Pick) | listener_hears(Pick) | begin(Pick) | end(Pick) | change_band

// The listener gets all that the sender sends, and follows it from band to band. Each also hears
// stations that the other can't, and those may send any call sign.
test "a listener who missed none of my messages knows each hash, whatever else we hear" (
  steps: List<(Wait, Step)>,
) {
  calls = [call("K1ABC"), call("G4AHA"), call("ZS6A")]
  var sender = Operator(calls[0]), listener = Operator(call("W9XYZ"))
  var now = 0, sent_in_full_on_this_band: Int? = none
  for (wait, step) in steps + [(0, :send)] {
    now += wait
    match step {
      :send => {
        sent = sender.sends(now)
        is_fresh = sent_in_full_on_this_band is some(then) and now - then < 600
        expect (sent != "send K1ABC in full") == is_fresh
        if sent.words().list() is ["send", value, "in", length, "bits"] {
          hash = ShortHash.of(sender.me, length.to_int() else panic("the length is a number"))
          expect value == "{hash.value}"
          _ = listener.table.set_time(now)
          expect stations(listener.table, hash.value, hash.length).has(sender.me)
        } else {
          sent_in_full_on_this_band = now
          listener.receives_in_full(now, sender.me)
        }
      }
      :sender_hears(pick) => sender.receives_in_full(now, calls[pick])
      :listener_hears(pick) => listener.receives_in_full(now, calls[pick])
      :begin(pick) => _ = sender.table.begin_conversation(calls[pick])
      :end(pick) => if sender.table.conversations(calls[pick]) > 0 {
        sender.table.end_conversation(calls[pick])
      }
      :change_band => {
        _ = (sender.table.change_band(), listener.table.change_band())
        sent_in_full_on_this_band = none
      }
    }
  }
}
