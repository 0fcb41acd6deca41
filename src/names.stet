// The names of players and pods.
import unicode

pub const max_length = 16
pub const main_pod = "main"

// Who a player asks to be, and where.
pub data Identity { name: Text, pod_name: Text }

// A pod's name is one spelling, to show to players. Its key is the same however it's spelled.
pub fn Identity.pod_key(self) -> Text { key(@pod_name) }

// A few letters are blank or take no room, and one of those would let a name pass for another.
fn is_visible(c: Char) -> Bool {
  unicode.char_width(c) > 0 and not unicode.is_default_ignorable(c)
}

// Everyone sees a name, so it can't hold anything that would pass for the game's own words.
fn is_name(text: Str) -> Bool {
  1 <= text.char_count() <= max_length
    and text.char_list().all(c => (unicode.is_letter(c) or unicode.is_digit(c)) and is_visible(c))
}

// What every spelling of a name has in common. Turkish pairs I with ı and İ with i, where other
// languages pair I with i, so all four are one letter. `name_key` leaves İ as an i and a dot.
pub fn key(name: Str) -> Text {
  unicode.name_key(name).replace("i\u{307}", "i").replace("ı", "i")
}

pub fn are_same(a: Str, b: Str) -> Bool { key(a) == key(b) }

pub fn parse(typed: Str) -> Text? {
  name = unicode.nfc(unicode.trim(typed))
  if is_name(name) { name } else { none }
}

// Players are shown their pod to type again, so it's in lower case only if it's still a name that
// way: `İzmir` isn't.
pub fn parse_pod(typed: Str) -> Text? {
  pod = try parse(typed)
  lower = unicode.name_key(pod)
  if is_name(lower) { lower } else { pod }
}

expect parse("a".repeat(16)) is not none

// Korean that's typed a sound at a time joins up into syllables, which can be seen.
expect parse("\u{1100}\u{1169}") == "고"

expect parse(each("", "a b", "\u{1b}[2J", "a".repeat(17))) is none

expect are_same("JOSÉ", "josé") and not are_same("ann", "anna")

expect are_same(each("I", "i", "İ", "ı"), each("I", "i", "İ", "ı", "I\u{307}"))
expect not are_same("i", each("í", "Ï", "î", "į", "ị", "l")) and not are_same("z", "ż")

test "every letter that a name may hold is the same in each of its cases" {
  for code in 0..0x11_0000 {
    c = Char.of(u32(code)) else continue
    name = parse("{c}") else continue
    for other in [unicode.upper(name), unicode.lower(name), "{unicode.title_char(c)}"] {
      expect key(other) == key(name)
    }
  }
}

test "every character that a name may hold can be seen" {
  for code in 0..0x11_0000 {
    c = Char.of(u32(code)) else continue
    if not is_name("7{c}") { continue }
    expect unicode.display_width("7{c}") > 1 and not unicode.is_default_ignorable(c)
  }
}

expect parse(each("Zoë", "鯨", "고래", "Кит", "حوت", "R2D2")) is not none

test "a pod's name, typed as it's shown, leads to the same pod" {
  for code in 0..0x11_0000 {
    c = Char.of(u32(code)) else continue
    typed = "{c}".repeat(if code < 0x2000 { max_length } else { 1 })
    shown = parse_pod(typed) else continue
    expect are_same(shown, unicode.nfc(typed)) and parse_pod(shown) == shown
  }
}
