// What the tests of a pod's parts share, and the few tests that belong to no one part.
import codec
import sha256

const four: List<Text> = ["ann", "bob", "cy", "di"]
const how_to_bet = "Type bet NAME to pick the last whale asleep.\n"

fn code_for(name: Str) -> Code {
  letters = name.bytes.map(byte => "23456789ACDEFHJK"[byte % 16]).utf8_lossy()
  codes.parse(letters.pad_end(8, 'X')) else panic("{name} is too long")
}

fn Pod.read(edit self, name: Str) -> Text { @roster.take_outbox(name).text }

fn Pod.game(self) -> Game { (@play else panic("there's no game")).game }

fn Pod.arrive(edit self, name: Str, now: MonotonicTime) {
  @join(name, code_for(name), ConnectionId(0), now)
  expect @try_greet(name, now)
}

// Lets time pass until the next phase begins, and returns when that is.
fn Pod.wait(edit self, now: MonotonicTime) -> MonotonicTime {
  later = max(now, @due_at() else panic("there's no game"))
  @advance(later)
  later
}

fn Pod.wait_for_dawn(edit self, edit now: MonotonicTime) {
  while @is_playing() { now = @wait(now) }
}

// A pod whose first turn has just begun, with nothing left to read.
fn first_turn(players: [Text], seed: Int) -> (Pod, MonotonicTime) {
  var pod = Pod.new("reef", 10s)
  for name in players { pod.arrive(name, Clock.monotonic()) }
  pod.start(players[0], random.new(seed), Clock.monotonic())
  now = pod.wait(Clock.monotonic())
  for name in players { _ = pod.read(name) }
  (pod, now)
}

// The seats are dan, bob, ann and cat, at depths 4, 5, 5 and 6.
fn foursome() -> (Pod, MonotonicTime) {
  (pod, now) = first_turn(["ann", "bob", "cat", "dan"], 7)
  expect pod.game().names() == ["dan", "bob", "ann", "cat"]
  expect pod.game().night.whales.map(whale => whale.depth) == [4, 5, 5, 6]
  (pod, now)
}

// Obeys each line, such as `ann l2` or `bob tr`.
fn Pod.type_lines(edit self, lines: [Str]) {
  for line in lines {
    (name, typed) = line.cut(' ')
    match command.parse(typed else "") {
      :blow(bubbles, side) => @choose(name, bubbles, side)
      :offer(whom) => @offer(name, whom)
      :bet(on) => @bet(name, on, Clock.monotonic())
      else => panic("{line} isn't a choice, an offer or a bet")
    }
  }
}

// Plays a turn with these lines in it, and returns what the reader is sent from the reveal on.
fn Pod.turn_with(edit self, edit now: MonotonicTime, lines: [Str], reader: Str = "ann") -> Text {
  @type_lines(lines)
  _ = @read(reader)
  for _ in 0..2 { now = @wait(now) }
  @read(reader)
}

type Player = ann | bob | cy | di | ed

type Step =
  | join(Player)
  | leave(Player)
  | start(Player)
  | look(Player)
  | say(Player)
  | whisper(Player, Player)
  | blow(Player, Blow)
  | offer(Player, Side)
  | bet(Player, Player)
  | wait

// Returns the time afterward.
fn Pod.take_step(edit self, step: Step, seed: Int, now: MonotonicTime) -> MonotonicTime {
  match step {
    :join(player) if @places.find(player.name) is none => @arrive(player.name, now)
    :join(player) => {
      @come_back(player.name, code_for(player.name), ConnectionId(1))
      _ = @try_greet(player.name, now)
    }
    :leave(player) => @leave(player.name)
    :start(player) => if @roster.find(player.name) is not none {
      @start(player.name, random.new(seed), now)
    }
    :look(player) => @look(player.name, now)
    :say(player) => @say(player.name, "not me!")
    :whisper(player, to) => @whisper(player.name, to.name, "get her")
    :blow(player, blow) => @choose(player.name, u64(blow.bubbles), blow.side)
    :offer(player, side) => @offer(player.name, :beside(side))
    :bet(player, on) => @bet(player.name, on.name, now)
    :wait => if @is_playing() { return @wait(now) }
  }

  now
}

// The choices, pleas and scores of a night in which the players blow at random, and never offer.
fn night_without_offers(players: [Text], seed: Int) -> Text {
  var (pod, now) = first_turn(players, seed)
  var rng = random.new(seed)
  while pod.is_playing() {
    for name in players { pod.choose(name, u64(rng.below(3)), Side.all[rng.below(2)]) }
    now = pod.wait(now)
  }

  pod.read(players[0])
    .lines()
    .filter(line => ["  ", "<", "dreams ", "total "].any(start => line.starts_with(start)))
    .join("\n")
}

// The digest was recorded before there were truces.
test "if no player offers a truce, a seed gives the night that it always has" {
  nights = List.filled_by(120, seed => night_without_offers(four[..1 + seed % 4], seed))
  expect codec.hex(sha256.sha256(nights.join("\n")))
    == "842006c7e14947925458b3aca5664eed99855a374c964ec0de40fd5d3f4ede70"
}

test "with short names, every line of a night fits in 80 columns" {
  var (pod, now) = first_turn(["Annabel"], each(0..30))
  pod.wait_for_dawn(edit now)
  for line in pod.read("Annabel").lines() { expect line.size <= 80 }
}

test "an offer or a bet can name anyone, however the name is typed" {
  (name, typed) =
    each(("José", "JOSE\u{301}"), ("İpek", "İPEK"), ("鯨", "鯨"), ("left", "Left"), ("bet", "Bet"))
  var (pod, now) = first_turn(["Ann", name], 7)
  expect pod.game().names()[..2] == ["Ann", name]
  pod.type_lines(["Ann truce {typed}"])
  expect pod.read("Ann") == "Ann offers {name} a truce.\n"

  pod.choose(name, 5, :left)
  now = pod.wait(now)
  pod.type_lines(["Ann bet {typed}"])
  expect pod.read("Ann").ends_with("\nAnn bets on {name}.\n")
}
