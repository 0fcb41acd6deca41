// Pleas and whispers, and the allowance that keeps them from flooding a pod.
import tasks
import server/scenarios { checkpoint, close, wait, write_bytes }
import ../main { with_server }
import ./client {
  add_your_code, begin_night, gather, join, receive, reminder, send, settle_in_reef, way_back,
}

const hush = "Shh, whales are sleeping. Nobody heard that.\n"

type Exit = stay | quit | hang_up

// A byte that isn't text is passed on as three, so it makes the largest messages.
data Visit {
  visitor: Int where 0 <= it < 10,
  messages: Int where 0 <= it <= 12,
  size: Int where 1 <= it <= 1000,
  is_text: Bool,
  is_whisper: Bool,
  uses_code: Bool,
  exit: Exit,
}

fn Visit.pay(self, edit ways_back: Map<Text, Text>) {
  name = "v{@visitor}"
  words = List.filled(@size, if @is_text { u8('z') } else { u8(0xff) })
  greeting = if @uses_code { ways_back.get(name) else name } else { name }
  var typed = copy "{greeting}\n".bytes
  for _ in 0..@messages {
    typed.append(concat([if @is_whisper { "tell ann " } else { "say " }, words, "\n"]))
  }

  if @exit is :quit { typed.extend("quit\n") }
  reply = write_bytes(name, typed, 100ms).bytes().utf8_lossy()
  if reply.contains(reminder) { ways_back[name] = way_back(reply) }
  if @exit is not :stay { close(name) }
}

test "a plea reaches the pod, and a whisper only its listener" with scenarios {
  with_server(() => {
    _ = join("far@reef")
    _ = begin_night(["ann", "bob", "cy"])
    expect send("ann", "say not me!\n") == "<ann> not me!\n"
    expect send("bob", "tell CY get her\n") == "<ann> not me!\n<bob whispers to cy> get her\n"
    expect receive("cy") == "<ann> not me!\n<bob whispers to cy> get her\n"
    expect send("ann", "tell far help\ntell Moby please\n")
      == "far isn't here.\nMoby only snores.\n"
    expect receive("far@reef") == ""
  })
}

test "a whisper to oneself is told once, and one to nobody still counts as a message"
    with scenarios {
  with_server(() => {
    settle_in_reef()
    expect send("ann", "tell ANN hi\n") == "<ann whispers to ann> hi\n"
    wait(2s)
    expect send("ann", "tell zed hi\n".repeat(10) + "say hi\n")
      == "zed isn't here.\n".repeat(10) + hush
    expect receive("bob") == ""
  })
}

test "a whole pod can arrive at once, and each can say the longest line" with scenarios {
  with_server(() => {
    words = "z".repeat(1020)
    replies = tasks.map_index(8, i => send("p{i}", "p{i}\nsay {words}\n"))
    for i, reply in replies { expect reply.contains("<p{i}> {words}\n") }
  })
}

test "a flood of chat is cut short, and the player can still choose" with scenarios {
  with_server(() => {
    _ = begin_night(["ann", "bob"])
    expect send("ann", "say spam\n".repeat(200) + "r1\n").contains("(Secretly: 1 bubble right")
    expect receive("bob") == "<ann> spam\n".repeat(10)
    wait(1s)
    expect send("ann", "say sorry\n") == "<ann> sorry\n"
  })
}

test "each 400 bytes of a message count as one, and only its speaker hears of a refusal"
    with scenarios {
  (size, heard_count) = each((400, 10), (401, 5), (801, 3))
  with_server(() => {
    settle_in_reef()
    words = "z".repeat(size)
    heard = "<ann> {words}\n".repeat(heard_count)
    expect send("ann", "say {words}\n".repeat(11)) == heard + hush.repeat(11 - heard_count)
    expect receive("bob") == heard
  })
}

test "a stranger who keeps reconnecting can't flood a player out of the game" with scenarios {
  with_server(() => {
    _ = begin_night(["ann"])
    for _ in 0..20 {
      _ = send("pest", "pest\n" + "say {"z".repeat(1000)}\n".repeat(10))
      close("pest")
    }

    // Ann's link is slow, and she has read nothing for those two seconds.
    expect send("ann", "r1\n").contains("(Secretly: 1 bubble right")
  })
}

test "someone who floods and hangs up can come back once their allowance has a message"
    with scenarios {
  with_server(() => {
    bob = begin_night(["ann", "bob"]).way_back("bob")
    _ = send("bob", "say spam\n".repeat(10))
    close("bob")
    _ = receive("ann")
    expect join("bob").ends_with(add_your_code)
    expect send("bob", "{bob}\nsay back\n") == "" and receive("ann") == ""
    wait(600ms)
    welcome = receive("bob")
    expect welcome.contains("Your whale is yours again.") and welcome.ends_with("heard that.\n")
    expect receive("ann") == "bob swims in. Here now: ann, bob.\n"
  })
}

test "the name of someone who floods and hangs up is free in ten seconds" with scenarios {
  with_server(() => {
    _ = gather(["ann", "bob"])
    _ = send("bob", "say spam\n".repeat(9))
    close("bob")
    wait(9s)
    expect join("bob").ends_with(add_your_code)
    wait(1s)
    expect join("bob").contains("bob swims in")
  })
}

test "however others come, go and chat, a player is sent only a trickle" (visits: [Visit; 4])
    with scenarios {
  with_server(() => {
    _ = join("ann")
    began = checkpoint().at
    var heard = "", ways_back = Map<Text, Text>()
    for round in 0..12 {
      for visit in visits {
        Visit { ..visit, visitor: (visit.visitor + round) % 10 }.pay(edit ways_back)
      }

      heard.add(receive("ann"))

      // That's what seven others could type, and a burst that's well short of a full outbox.
      ms = checkpoint().at - began
      expect heard.count("\n") <= 7 * (11 + 2 * ms / 1000)
      expect heard.size <= 40_000 + 6 * ms
    }
  })
}
