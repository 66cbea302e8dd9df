fn packed(text: Str) -> u64 { CallSign.parse(text).packed }

// Stations have to agree on these numbers, since hashes are made from them.
test packed {
  "0"            => 1
  "A"            => 11
  "/"            => 37
  "00"           => 38
  "K1ABC"        => 39_474_203
  "////////////" => max_packed
}

test "each character has the number that README.md gives it" {
  for at, character in "0123456789ABCDEFGHIJKLMNOPQRSTUVWXYZ/".bytes {
    expect CallSign.parse([character]).packed == u64(at + 1)
  }
}

test "a call sign reads back in capitals" {
  text = each("K1ABC", "pj4/K1abc", "VP2E/W1ABC/P", "RAEM", "0", "000000000000")
  expect CallSign.parse(text).text() == text.upper_ascii()
}

test "what isn't a call sign is refused, with the reason" {
  expect CallSign.parse("") fails :empty
  expect CallSign.parse("VP2E/W1ABC/MM") fails :too_long
  expect CallSign.parse(" K1ABC") fails :bad_character(0)
  expect CallSign.parse("K1ABC-7") fails :bad_character(5)
  expect CallSign.parse("DØX") fails :bad_character(1)
}

// Operators often write a zero as Ø, which takes two bytes.
test "twelve characters aren't called too long, whichever they are" {
  expect CallSign.parse("VP2E/WØABC/P") fails :bad_character(6)
}

test "a refusal says what's wrong" {
  expect "{InvalidCallSign.empty}" == "the call sign is empty"
  expect "{InvalidCallSign.too_long}" == "the call sign has more than 12 characters"
  expect "{InvalidCallSign.bad_character(5)}"
    == "byte 5 of the call sign isn't a letter, a digit or a slash"
}

test "every packed number is one call sign" (call: CallSign) {
  expect CallSign.parse(call.text()) == call
  expect CallSign.from_packed(call.packed) == call
}

test "a number outside the range is no call sign" {
  expect CallSign.from_packed(each(0, max_packed + 1, u64.max_value())) is none
}
