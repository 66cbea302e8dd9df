// Call signs, packed into integers.
//
// A call sign is read as a number in base 37 whose digits run from 1 to 37. With no digit for zero,
// there's no padding, and each number from 1 to max_packed is exactly one call sign.

// Thirteen characters wouldn't fit in 64 bits.
pub const max_characters = 12

const alphabet = "0123456789ABCDEFGHIJKLMNOPQRSTUVWXYZ/"
const radix = 37

// This is twelve slashes.
pub const max_packed = 6_765_811_783_780_036_260

pub data CallSign { packed: u64 } where 1 <= packed <= max_packed

pub type InvalidCallSign = empty | too_long | bad_character(Int)

InvalidCallSign is Shown {
  fn text(self) -> Text {
    match self {
      :empty => "the call sign is empty"
      :too_long => "the call sign has more than {max_characters} characters"
      :bad_character(at) => "byte {at} of the call sign isn't a letter, a digit or a slash"
    }
  }
}

// Reads a call sign such as "K1ABC" or "pj4/k1abc". Small letters count as capitals.
pub fn CallSign.parse(text: [u8]) -> CallSign fails InvalidCallSign {
  claim succeeds == (1 <= text.size <= 12 and text.all(c => is_allowed(c)))
  claim if succeeds { spelling(result.packed) == text.map(c => c.upper_ascii()) }

  // The reason for a refusal is true. Other characters may take several bytes, so they can't count
  // toward the length.
  claim if fails :empty { text.is_empty() }
  claim if fails :too_long { text.count(c => is_allowed(c)) > 12 }
  claim if fails :bad_character(at) { text.find_where(c => not is_allowed(c)) == at }

  claim never allocates
  claim never panics
  claim terminates

  if text.is_empty() { fail :empty }

  var packed: u64 = 0
  for at, character in text {
    digit = digit_of(character) else fail :bad_character(at)
    if at == max_characters { fail :too_long }
    packed = packed * radix + u64(digit)
  }

  CallSign { packed }
}

// Returns the call sign that packs to this number, or none if no call sign does.
pub fn CallSign.from_packed(packed: u64) -> CallSign? {
  claim (result is not none) == (1 <= spelling(packed).size <= 12)
  claim if result is some(call) { call.packed == packed }
  claim never panics

  if 1 <= packed <= max_packed { CallSign { packed } } else { none }
}

pub CallSign is Shown {
  fn text(self) -> Text {
    claim result.bytes == spelling(@packed)
    claim never panics
    claim terminates

    var characters = List<u8>(), rest = @packed
    while rest > 0 {
      invariant spelling(rest) + characters == spelling(@packed)

      characters.insert(0, alphabet[Int((rest - 1) % radix)])
      rest = (rest - 1) / radix
    }

    characters.into_text() else panic("the alphabet is ASCII")
  }
}

fn digit_of(character: u8) -> u8? {
  match character {
    '0'..='9' => character - '0' + 1
    'A'..='Z' => character - 'A' + 11
    'a'..='z' => character - 'a' + 11
    '/' => 37
    else => none
  }
}

spec fn is_allowed(character: u8) -> Bool {
  character.is_letter() or character.is_digit() or character == '/'
}

// The characters that a packed number stands for, as README.md defines them. This shares no
// constant with the code, so that it can't change with it.
pub spec fn spelling(packed: Int) -> [u8] {
  if packed <= 0 {
    []
  } else {
    spelling((packed - 1) / 37) + ["0123456789ABCDEFGHIJKLMNOPQRSTUVWXYZ/"[(packed - 1) % 37]]
  }
}
