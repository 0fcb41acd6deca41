// What the scenes share: how a player connects, types and reads, and the answers that they expect.
import server/scenarios { wait, write_bytes, write_bytes_until }

pub const add_your_code = "That name is taken. If it's yours, add your code. Another?\n"

pub const name_rule =
  "A name is one word of up to 16 letters or digits, and so is a pod's. Yours?\n"

pub const pod_rule =
  "A pod's name is one word of up to 16 letters or digits. Try again, as in: ann@reef\n"

pub const thats_a_code = "That's a code. Put it after your name and pod, as in: ann@reef CODE\n"
pub const goodbye = "You've come back on another line. Goodbye.\n"
pub const reminder = "If you're cut off, come back as: "
pub const not_now = "Not now. Wait until you're asked.\n"

// With the seed 7, the seats are dan, bob, ann and cat, at depths 4, 5, 5 and 6.
pub const foursome: List<Text> = ["ann", "bob", "cat", "dan"]

// Pods for a test to draw from.
pub type Reef = kelp | coral | main

// Sends text on the named connection, which stays open, and returns what arrives at once.
pub fn send(connection: Str, text: Str) -> Text {
  write_bytes(connection, text, 100ms).bytes().utf8_lossy()
}

pub fn receive(connection: Str) -> Text { send(connection, "") }

// Sends text, and reads until `wanted` has arrived.
pub fn send_until(connection: Str, text: Str, wanted: Str) -> Text {
  reply = write_bytes_until(connection, text, 10m, so_far => so_far.contains(wanted))
  expect reply.contains(wanted)
  reply.bytes().utf8_lossy()
}

// Sends a line, and leaves what comes back unread.
pub fn type_line(name: Str, line: Str) {
  _ = write_bytes_until(name, "{line}\n", 0s, _ => true)
  wait(10ms)
}

// Has each player read on to `wanted`, and returns what each of them read.
pub fn all_read_to(wanted: Str, players: [Text] = foursome) -> Map<Text, Text> {
  Map.of(players, name => (name, send_until(name, "", wanted)))
}

// Has each of the four read what has arrived, which has to be just `text`.
pub fn expect_all_read(text: Str) {
  for name in foursome { expect receive(name) == text }
}

// The line that this text says to come back with, such as `bob@reef K7DM3XWA`.
pub fn way_back(text: Str) -> Text {
  rest = text.cut_text(reminder).1 else panic("there's no code in {text}")
  "{rest.cut('\n').0}"
}

pub fn code_in(line: Str) -> Text { "{line.cut(' ').1 else panic("there's no code in {line}")}" }

pub fn without_codes(text: Str) -> Text {
  text.lines()
    .map(line => if line.starts_with(reminder) { line.cut_last(' ').0 } else { line })
    .join("\n")
}

pub fn ask_way_back(name: Str) -> Text { way_back(send(name, "help\n")) }

// Players who have joined one pod, each on a connection of their own name, and what each has read.
pub data Party { heard: Map<Text, Text> }

pub fn Party.way_back(self, name: Str) -> Text { way_back(@heard[name]) }

pub fn Party.code(self, name: Str) -> Text { code_in(@way_back(name)) }

// Connects, and gives the connection's own name as the player's.
pub fn join(name: Str) -> Text { send(name, "{name}\n") }

// Joins these players, and leaves them nothing to read.
pub fn gather(players: [Text], pod: Str = "main") -> Party {
  var heard = Map.of(players, name => (name, send(name, "{name}@{pod}\n")))
  for name in players { heard[name].add(receive(name)) }
  Party { heard }
}

// Ann and bob have joined reef, and have all of their chat allowance.
pub fn settle_in_reef() {
  _ = gather(["ann", "bob"], "reef")
  wait(2s)
}

// Gathers these players, and returns once each has been asked for a first choice.
pub fn begin_night(players: [Text], pod: Str = "main") -> Party {
  var party = gather(players, pod)
  type_line(players[0], "start")
  for name, text in all_read_to("or 0? (10s)\n", players) { party.heard[name].add(text) }
  party
}
