// Reads a number from its tokens, whether it's in figures, in words or in both.
import ./allowance { Count }

pub const small_numbers: List<Text> = [
  "zero", "one", "two", "three", "four", "five", "six", "seven", "eight", "nine", "ten", "eleven",
  "twelve", "thirteen", "fourteen", "fifteen", "sixteen", "seventeen", "eighteen", "nineteen",
]

pub const tens: List<Text> = [
  "twenty", "thirty", "forty", "fifty", "sixty", "seventy", "eighty", "ninety",
]

const other_numbers: List<Text> = ["hundred", "thousand", "half"]
const words_in_numbers = small_numbers + tens + other_numbers + [Text("and")]

fn value_of(token: Str) -> Int? {
  small_numbers.find(token) else (20 + 10 * try tens.find(token))
}

pub fn is_figure(token: Str) -> Bool { token.bytes.first() is some('0'..='9') }

pub fn is_number_word(token: Str) -> Bool {
  value_of(token) is not none or other_numbers.has(token)
}

pub fn is_numeric(token: Str) -> Bool { is_figure(token) or is_number_word(token) }

// Whether some letters are all or the start of a word that a number may have, as "twen" is.
pub fn begins_number_word(letters: Str) -> Bool {
  words_in_numbers.any(word => word.starts_with(letters))
}

fn spelled_number(tokens: [Text]) -> Int? {
  if tokens.get(1) == "hundred" {
    rest = if tokens.size == 2 { 0 } else { try spelled_number(tokens[2..]) }
    return 100 * (try value_of(tokens[0])) + rest
  }

  match tokens {
    [only] => value_of(only)
    [first, second] if tens.has(first) and value_of(second) is some(1..=9) =>
      (try value_of(first)) + (try value_of(second))
    else => none
  }
}

// Contracts often give a number twice, as in "ten (10)". If the two differ, neither is believed.
pub fn read(tokens: [Text]) -> Count? {
  var readings = tokens.filter(token => is_figure(token)).map(token => token.to_int())
  spelled = tokens.filter(token => not is_figure(token) and token != "and")
  if not spelled.is_empty() { readings.push(spelled_number(spelled)) }
  number = try (try readings.first())
  if readings.all(other => other == number) { Count.of(number) } else { none }
}
