// The names of players and pods.
import unicode

pub const max_length = 16
pub const main_pod = "main"

// Who a player asks to be, and where.
pub data Identity { name: Text, pod: Text }

// A few letters are blank or take no room, and one of those would let a name pass for another.
fn is_visible(c: Char) -> Bool {
  unicode.char_width(c) > 0 and not unicode.is_default_ignorable(c)
}

// Everyone sees a name, so it can't hold anything that would pass for the game's own words.
fn is_name(text: Str) -> Bool {
  1 <= text.char_count() <= max_length
    and text.char_list().all(c => (unicode.is_letter(c) or unicode.is_digit(c)) and is_visible(c))
}

// What every spelling of a name has in common.
pub fn key(name: Str) -> Text { unicode.name_key(name) }

pub fn are_same(a: Str, b: Str) -> Bool { key(a) == key(b) }

// The pod that a line such as `ann@reef` asks for, whether or not the name will do. Players are
// shown it to type again, so it's in lower case only if it's still a name that way: `İzmir` isn't.
pub fn parse_pod(line: Str) -> Text? {
  pod = unicode.nfc(unicode.trim(try line.cut('@').1))
  if not is_name(pod) { return none }
  if is_name(key(pod)) { key(pod) } else { pod }
}

// Reads `ann`, or `ann@reef` for a pod other than the usual one.
pub fn parse_identity(line: Str, usual_pod: Str = main_pod) -> Identity? {
  (before, after) = line.cut('@')
  name = unicode.nfc(unicode.trim(before))
  if not is_name(name) { return none }
  Identity { name, pod: if after is none { usual_pod } else { try parse_pod(line) } }
}

// Splits `ann@reef CODE` after the pod's name. A line without `@` has no code.
pub fn cut_code(line: Str) -> (Str, Str) {
  typed = unicode.trim(line)
  after = unicode.trim(typed.cut('@').1 else "")
  rest = after.trim_prefix(unicode.words(after).first() else "")
  (typed.trim_suffix(rest), unicode.trim(rest))
}

expect cut_code("ann @ reef \t K7DM3XWA ") == ("ann @ reef", "K7DM3XWA")
expect cut_code("Mary Caroline") == ("Mary Caroline", "") and cut_code("ann@ ") == ("ann@", "")

expect parse_identity(" Ann ") == Identity { name: "Ann", pod: "main" }
expect parse_identity("Jose\u{301} @ Reef") == Identity { name: "José", pod: "reef" }
expect parse_identity("a".repeat(16)) is not none

// Korean that's typed a sound at a time joins up into syllables, which can be seen.
expect parse_identity("\u{1100}\u{1169}")?.name == "고"

expect parse_identity(each("", "@reef", "ann@", "a b", "a@b@c", "\u{1b}[2J", "a".repeat(17)))
  is none

expect are_same("JOSÉ", "josé") and not are_same("ann", "anna")

test "every character that a name may hold can be seen" {
  for code in 0..0x11_0000 {
    c = Char.of(u32(code)) else continue
    if not is_name("7{c}") { continue }
    expect unicode.display_width("7{c}") > 1 and not unicode.is_default_ignorable(c)
  }
}

expect parse_identity(each("Zoë", "鯨", "고래", "Кит", "حوت", "R2D2")) is not none

test "a pod's name, typed as it's shown, leads to the same pod" {
  for code in 0..0x11_0000 {
    c = Char.of(u32(code)) else continue
    typed = "{c}".repeat(if code < 0x2000 { max_length } else { 1 })
    shown = parse_pod("@{typed}") else continue
    expect are_same(shown, unicode.nfc(typed)) and parse_pod("@{shown}") == shown
  }
}
