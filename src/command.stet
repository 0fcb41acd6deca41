// Reads what a player types. There's little time to type, so a choice has several short forms.
import unicode
import ./nap { Side }

pub type Command = blow(bubbles: u64, side: Side) | start | look | help | quit | blank | unknown

pub const help = """
  You're a sperm whale, asleep on your tail. Each turn, everyone drifts up a step.
  The shallower you doze, the more you dream. But touch the air and you wake,
  losing half of this nap's dreams. The last whale asleep keeps them all.
  Each bubble that you blow sinks you a step, and lifts that neighbor a step.
  You get {nap.full_breath} bubbles a nap. The most dreams after three naps wins.
    l2, r1, ...     secretly blow that many bubbles to the left or right
    0               hold your breath (so does saying nothing)
    start, look, help, quit
  """

pub const hint = "Eh? Try l2, r1, 0 or help."

table side_named(word: Str) -> Side? {
  "l" or "left"  => :left
  "r" or "right" => :right
  else           => none
}

// Reads `l2`, `2l`, `left 2` or `2 left`. A side by itself means one bubble.
fn parse_blow(text: Str) -> Command? {
  word = unicode.trim_where(text, c => c.is_digit() or c.is_space())
  side = try side_named(word)
  count = (try (text.strip_prefix(word) else text.strip_suffix(word))).trim()
  :blow(if count.is_empty() { 1 } else { try count.to_u64() }, side)
}

pub fn parse(line: Str) -> Command {
  text = line.trim().lower_ascii()
  match text {
    "" => :blank
    "0" | "hold" => :blow(0, :left)
    "start" => :start
    "look" => :look
    "help" | "?" => :help
    "quit" => :quit
    else => parse_blow(text) else :unknown
  }
}

expect parse(each("l2", "2l", "L 2", " left 2 ", "2 left", "left2")) == :blow(2, :left)
expect parse(each("r", "r1", "1 RIGHT")) == :blow(1, :right)
expect parse(each("0", "hold", "l0")) == :blow(0, :left)
expect parse("r99") == :blow(99, :right)
expect parse(each("2", "l-1", "1l1", "l 1 1", "lr", "l2x", "l" + "9".repeat(30))) == :unknown
expect parse(" Start") == :start and parse("  ") == :blank

test "any line can be read" (line: Text) { _ = parse(line) }
