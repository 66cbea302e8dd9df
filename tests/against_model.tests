// Makes the same calls on a table and on the model, with call signs that were chosen to collide.
import callsigns {
  CallSign, EarlierTime, Full, HashLength, NotInConversation, Period, Recommendation, ShortHash,
  Table,
}
import random
import ./helpers { Pick, crowded_calls, stations }
import ./model { Model, hash_value }

fn expect_same_recommendation(table: Table, model: Model, station: CallSign) {
  expected: Recommendation = if not model.stations.has(station) {
    :in_full(:not_remembered)
  } else if model.is_due(station) {
    :in_full(:due)
  } else if model.shortest_unique_length(station) is some(length) {
    :hash(ShortHash { length, value: hash_value(station, length) })
  } else {
    :in_full(:ambiguous_at_every_length)
  }

  expect table.recommend(station) == expected
}

fn expect_same_matches(table: Table, model: Model, length: HashLength, value: u64) {
  expected = model.matches(length, value).sorted_by(station => hash_value(station, 64))
  received = ShortHash.from_bits(length, value) else panic("the value fits its length")
  expect stations(table, received.value, received.length) == expected
}

// A negative wait tries to turn the time back.
type Wait = Int where -2 <= it <= 12
type Step = hear(Pick) | begin(Pick) | end(Pick) | wait(Wait) | change_band

fn take_step(edit table: Table, edit model: Model, calls: [CallSign], step: Step) {
  match step {
    :hear(pick) => if model.has_room_for(calls[pick]) {
      expect table.hear(calls[pick]) == model.hear(calls[pick])
    } else {
      expect table.hear(calls[pick]) fails Full {}
    }
    :begin(pick) => if model.has_room_for(calls[pick]) {
      expect table.begin_conversation(calls[pick]) == model.begin_conversation(calls[pick])
    } else {
      expect table.begin_conversation(calls[pick]) fails Full {}
    }
    :end(pick) => if model.end_conversation(calls[pick]) {
      table.end_conversation(calls[pick])
    } else {
      expect table.end_conversation(calls[pick]) fails NotInConversation { .. }
    }
    :wait(seconds) => {
      now = model.now + seconds
      if model.set_time(now) is some(forgotten) {
        expect table.set_time(now) == forgotten
      } else {
        expect table.set_time(now) fails EarlierTime { .. }
      }
    }
    :change_band => expect table.change_band() == model.change_band()
  }

  expect table.size() == model.stations.size
  expect model.talking.all(station => table.remembers(station))
  for station in calls {
    expect table.remembers(station) == model.stations.has(station)
    expect table.conversations(station) == model.talking.count(other => other == station)
    expect table.last_heard_in_full(station) == model.heard_in_full.get(station)
  }
}

type SmallCapacity = Int where 1 <= it <= 20
type ShortPeriod = Int where 1 <= it <= 30
type SomeLengths = List<HashLength> where not it.is_empty()

test "the table agrees with a plain list" (
  capacity: SmallCapacity,
  lengths: SomeLengths,
  lifetime: ShortPeriod?,
  repeat_interval: ShortPeriod?,
  changes_band: Bool,
  steps: List<Step>,
) {
  calls = crowded_calls()
  var table = Table(capacity, lengths, lifetime, repeat_interval)
  var model = Model { capacity, lengths: lengths.map(n => Int(n)), lifetime, repeat_interval }
  for step in steps {
    // Some runs stay on one band, or the table would seldom fill.
    if changes_band or step is not :change_band { take_step(edit table, edit model, calls, step) }
  }

  for station in calls {
    expect_same_recommendation(table, model, station)
    for length in 1..=64 {
      expect_same_matches(table, model, length, hash_value(station, length))
    }
  }
}

// Generated lists are too short to turn a table over many times.
test "the table still agrees after a long run" {
  capacity = each(1, 2, 3, 8, 9, 20)
  lifetime: Period? = each(none, some(25))
  repeat_interval: Period? = each(none, some(15))
  changes_band = each(false, true)
  calls = crowded_calls()
  var table = Table(capacity, [1, 3, 10, 13, 22], lifetime, repeat_interval)
  var model = Model { capacity, lengths: [1, 3, 10, 13, 22], lifetime, repeat_interval }
  var rng = random.new(u64(capacity))
  for _ in 0..2400 {
    pick = rng.below(calls.size)
    step: Step = match rng.below(12) {
      0 => :begin(pick)
      1..=4 => :end(pick)
      5 | 6 => :wait(rng.below(15) - 2)
      else => :hear(pick)
    }

    take_step(edit table, edit model, calls, step)
    if changes_band and rng.below(40) == 0 {
      take_step(edit table, edit model, calls, :change_band)
    }

    station = calls[rng.below(calls.size)]
    length = 1 + rng.below(24)
    expect_same_recommendation(table, model, station)
    expect_same_matches(table, model, length, hash_value(station, length))
    expect_same_matches(table, model, length, u64(rng.below(1 << length)))
  }
}
