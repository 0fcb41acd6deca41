// Reads what a player types. There's little time to type, so a choice has several short forms.
import unicode
import ./nap { Side }

// Who an offer is for.
pub type Whom = beside(Side) | named(Text)

pub type Command =
  | blow(bubbles: u64, side: Side)
  | offer(Whom)
  | bet(on: Text)
  | say(Text)
  | tell(listener: Text, message: Text)
  | start
  | look
  | help
  | quit
  | blank
  | unknown

pub const help = """
  You're a sperm whale, asleep on your tail. Each turn, everyone drifts up a step.
  The shallower you doze, the more you dream. But touch the air and you wake,
  losing half of this nap's dreams. The last whale asleep keeps them all.
  Each bubble that you blow sinks you a step, and lifts that neighbor a step.
  You get {nap.full_breath} bubbles a nap. The most dreams after three naps wins.
  Neighbors who both offer a truce, in one turn or the next, have one from the
  turn after. Blow beneath a partner, and you pay them a quarter of this nap's
  dreams. A truce ends then, or when either wakes, or with only two asleep.
  Once you've woken, you can bet on the last whale asleep, just for glory.
    l2, r1, ...     secretly blow that many bubbles to the left or right
    0               hold your breath (so does saying nothing)
    tl, tr          offer a truce to the left or right (or: truce NAME)
    bet NAME        pick the last whale asleep, or change your pick
    say TEXT        plead with the pod
    tell NAME TEXT  whisper to one player
    start, look, help, quit
  """

pub const hint = "Eh? Try l2, r1, 0, say TEXT or help."

table side_named(word: Str) -> Side? {
  "l" or "left"  => :left
  "r" or "right" => :right
  else           => none
}

// Reads `l2`, `2l`, `left 2` or `2 left`. A side by itself means one bubble.
fn parse_blow(text: Str) -> Command? {
  word = unicode.trim_where(text, c => c.is_digit() or c.is_space())
  side = try side_named(word)
  count = (try (text.strip_prefix(word) else text.strip_suffix(word))).trim()
  :blow(if count.is_empty() { 1 } else { try count.to_u64() }, side)
}

// With a control character, a message could redraw someone's screen or pass for the game's words.
fn printable(line: Str) -> Text {
  var text = ""
  for c in line.chars {
    text.push_char(if c.is_unsafe_to_print() { ' ' } else { c })
  }

  text
}

// Returns the first word and the rest. `printable` has made a space of any tab, but a full-width
// space doesn't end a word here, as it does at the name prompt.
fn cut_at_plain_space(text: Str) -> (Str, Str) {
  (word, rest) = text.cut(' ')
  (word, (rest else "").trim())
}

// Only a line that begins with `say` or `tell` is passed on, so a mistyped choice stays secret.
fn parse_chat(line: Str) -> Command? {
  (verb, rest) = cut_at_plain_space(line)
  (listener, message) = cut_at_plain_space(rest)
  match verb.lower_ascii() {
    "say" if not rest.is_empty() => :say(rest)
    "tell" if not message.is_empty() => :tell(listener, message)
    else => none
  }
}

pub fn parse(line: Str) -> Command {
  safe = printable(line)
  if parse_chat(safe.trim()) is some(chat) { return chat }
  text = safe.trim().lower_ascii()
  (verb, name) = cut_at_plain_space(text)
  if verb == "truce" and not name.is_empty() { return :offer(:named(name)) }
  if verb == "bet" and not name.is_empty() { return :bet(name) }
  match text {
    "" => :blank
    "0" | "hold" => :blow(0, :left)
    "tl" => :offer(:beside(:left))
    "tr" => :offer(:beside(:right))
    "start" => :start
    "look" => :look
    "help" | "?" => :help
    "quit" => :quit
    else => parse_blow(text) else :unknown
  }
}

expect help.contains(each("truce NAME", "bet NAME"))
expect help.lines().all(line => line.size <= 80)

expect parse(each("l2", "2l", "L 2", " left 2 ", "2 left", "left2")) == :blow(2, :left)
expect parse(each("r", "r1", "1 RIGHT")) == :blow(1, :right)
expect parse(each("0", "hold", "l0")) == :blow(0, :left)
expect parse("r99") == :blow(99, :right)
expect parse(each("2", "l-1", "1l1", "l 1 1", "lr", "l2x", "l" + "9".repeat(30))) == :unknown
expect parse("tl") == :offer(:beside(:left)) and parse(" TR ") == :offer(:beside(:right))
expect parse("Truce  BOB ") == :offer(:named("bob")) and parse("truce l") == :offer(:named("l"))
expect parse(each("truce", "truce \t", "trucebob", "tl 2", "t")) == :unknown
expect parse(" Bet  BOB ") == :bet("bob") and parse(each("bet", "bet \t", "betbob")) == :unknown
expect parse(" Start") == :start and parse("  ") == :blank
expect parse("Say  Not me, Bob! ") == :say("Not me, Bob!")
expect parse("tell Bob  l2, on three") == :tell("Bob", "l2, on three")
expect parse("say hi\r\u{1b}[2Jbob: bye") == :say("hi  [2Jbob: bye")
expect parse(each("say", "say \t", "tell bob", "saying l2")) == :unknown

test "any line can be read, and what's passed on is safe to print" (line: Text) {
  _ = parse(line)
  if parse("say {line}") is :say(message) {
    expect not message.char_list().any(c => c.is_unsafe_to_print())
  }
}
