// The codes that players come back with.
import clock
import sha256
import unicode

const length = 8

// It leaves out 0 and 1, and each letter that could be read as a digit or as another letter.
const alphabet = "23456789ACDEFHJKMNPRTVWXY"

// The field is private, so a code can't be printed or logged by accident.
pub type Code { letters: List<u8> }

// It comes from the system, and never from the seed.
pub fn Code.draw() -> Code {
  Code { letters: List.filled_by(length, _ => alphabet[clock.random_id(alphabet.size)]) }
}

// Reads any word that could be a code, in either case.
pub fn parse(word: Str) -> Code? {
  if word.size != length or not word.bytes.all(c => alphabet.has(c.upper_ascii())) { return none }
  Code { letters: word.bytes.upper_ascii() }
}

// Splits off the end of a text, if it could be a code.
pub fn cut_last(text: Str) -> (Str, Code)? {
  typed = unicode.trim(text)
  ending = typed.last_bytes(length)
  (typed.trim_suffix(ending), try parse(ending))
}

// Every part of a text that could be a code.
pub fn all_in(text: Str) -> List<Code> {
  List.filled_by(text.size, at => at).filter_map(at => parse(try text.slice(at, at + length)))
}

// It takes as long however much of a guess is right.
pub fn Code.matches(self, guess: Code) -> Bool {
  claim result == (self == guess)

  sha256.constant_time_eq(@letters, guess.letters)
}

pub fn Code.expose(self) -> Text { @letters.utf8_lossy() }

expect parse("k7dM3xwa")?.expose() == "K7DM3XWA"
expect parse(each("", "K7DM3XW", "K7DM3XWAA", "K7DM XWA", "K7DM3Xé", "atlantic")) is none

expect cut_last("zoë k7dm3xwa ") is some((rest, code))
  and rest == "zoë "
  and code.expose() == "K7DM3XWA"

expect cut_last(each("", "K7DM3XW", "bob atlantic", "鯨鯨鯨")) is none
expect all_in("éK7DM3XWA2").map(code => code.expose()) == ["K7DM3XWA", "7DM3XWA2"]

test "codes are eight characters that can't be mixed up, and each position takes them all" {
  drawn = List.filled_by(1000, _ => Code.draw().expose())
  expect Set.of(drawn).size == 1000 and drawn.all(code => code.size == 8)
  for at in 0..8 {
    seen = Set.of(drawn.map(code => code[at]))
    expect seen.size == 25 and seen.all(c => c is '0'..='9' | 'A'..='Z')
    for alike in ["0ODQ", "1IL", "2Z", "5S", "6G", "8B", "UV"] {
      expect alike.bytes.count(c => seen.has(c)) <= 1
    }
  }
}
