// Offers, truces and betrayal, as players read of them.
import tasks
import server/scenarios { close, wait }
import ../main { restart_server, with_server }
import ./client {
  all_read_to, ask_way_back, begin_night, expect_all_read, foursome, receive, send, send_until,
  type_line,
}

// Plays a first turn in which ann and bob make a truce, and returns what ann reads after the
// offers.
fn make_truce(is_ann_first: Bool = true) -> Text {
  _ = begin_night(foursome)
  offers: [(Str, Str)] = [("ann", "truce BOB"), ("bob", "tr")]
  for (name, line) in if is_ann_first { copy offers } else { offers.reversed() } {
    type_line(name, line)
  }

  _ = all_read_to(" a truce.\n")
  wait(8s)
  expect_all_read("")
  all_read_to("Nap 1, turn 2.")["ann"]
}

test "an offer is told to all, and shown to its whale until it's answered" with scenarios {
  with_server(() => {
    bob = begin_night(foursome).way_back("bob")
    type_line("ann", "truce BOB")
    expect_all_read("ann offers bob a truce.\n")
    asked = "\nann has offered a truce. Type tr to agree.\nNap 1, turn 1. You're at depth 5, bob.\n"
    expect send("bob", "look\n").contains(asked)
    expect not send(each("ann", "cat", "dan"), "look\n").contains("has offered")

    close("bob")
    expect send("bob", "{bob}\n").contains(asked)
    expect send("bob", "tr\n") == "bob offers ann a truce.\n"
    expect not (send("bob", "look\n") + send("ann", "look\n")).contains("has offered")
  })
}

test "a refused offer is private, and offers cost no chat" with scenarios {
  with_server(() => {
    expect send("early", "early@reef\ntl\n").contains("\nNobody's asleep yet. Type start")
    _ = begin_night(foursome)
    expect send("ann", "truce dan\ntruce ann\ntruce nobody\n")
      == "That isn't a neighbor.\n".repeat(3)
    expect send("ann", "tl\n".repeat(50) + "say hi\n")
      == "ann offers bob a truce.\n" + "You've already offered.\n".repeat(49) + "<ann> hi\n"
    for name in foursome[1..] {
      expect receive(name) == "ann offers bob a truce.\n<ann> hi\n"
    }

    _ = all_read_to("The bubbles rise")
    expect send("bob", "tr\n") == "Not now. Wait until you're asked.\n"
    expect send("eve", "eve\ntr\n").ends_with("\nYou're only watching tonight.\n")
    expect receive("ann") == "eve swims in. Here now: ann, bob, cat, dan, eve.\n"
  })
}

test "two offers make a truce as the turn ends, whoever offered first" with scenarios {
  with_server(() => {
    heard = [true, false].map(is_ann_first => {
      restart_server()
      text = make_truce(is_ann_first)
      expect send("ann", "tl\n") == "You already have a truce.\n"
      night = text + send_until("ann", "", "another night.\n")
      for name in foursome { close(name) }
      night
    })

    expect heard[0].contains("  cat  drifts\nbob and ann make a truce.\n\n~~~")
    expect heard[0].contains("OOOOO\ntruce               >        <\ndreams ")
    expect heard[0].contains("\nYour bubbles: l1..l5 BETRAYS bob, r1..r5 lifts cat, or 0? (10s)\n")
    expect heard[0].count("make a truce") == 1 and heard[0] == heard[1]
  })
}

test "a traitor is warned, and their victim is told nothing until the reveal" with scenarios {
  with_server(() => {
    _ = make_truce()
    bob = ask_way_back("bob")
    before = send("bob", "look\n")
    expect send("ann", "r1\nl0\nl1\n").lines() == [
      "(Secretly: 1 bubble right, beneath cat.)",
      "(Secretly: you'll hold your breath.)",
      "(Secretly: 1 bubble left, beneath bob. That breaks your truce.)",
    ]

    expect_all_read("")
    close("bob")
    welcome = send("bob", "{bob}\n")
    expect welcome.contains(before.cut_last('(').0) and welcome.contains("\ntruce ")
    expect welcome.contains("l1..l5 lifts dan, r1..r5 BETRAYS ann, or 0?")
    expect send("bob", "tr\n") == "You already have a truce.\n"

    story = all_read_to("Nap 1, turn 3.")["ann"]
    expect story.contains("\nBETRAYAL! ann breaks a truce with bob, and pays 4 dreams.\n")
    expect story.contains("l1..l4 lifts bob") and not story.contains("\ntruce ")
  })
}

test "when everyone offers at once, each offer is told once, and the whole ring is bound"
    with scenarios {
  with_server(() => {
    _ = begin_night(foursome)
    replies = simulate(only: [], () => {
      tasks.map(foursome, name => send_until(name, "tl\ntr\ntl\n", "Nap 1, turn 2."))
    })

    made = ["dan and bob", "dan and cat", "bob and ann", "ann and cat"]
    for reply in replies {
      expect reply.count(" offers ") == 8 and reply.count("You've already offered.") == 1
      expect reply.contains(made.map(pair => "{pair} make a truce.\n").join(""))
      expect reply.contains("\ntruce     <>       <>       <>       <>\n")
    }
  })
}

test "computer whales answer at the reveal, which waits for a lone player's choice" with scenarios {
  with_server(() => {
    _ = begin_night(["ann"])
    expect send("ann", "tl\ntr\n") == "ann offers Moby a truce.\nann offers Mildred a truce.\n"
    wait(5s)
    expect receive("ann") == ""
    expect send("ann", "0\n").ends_with("\nann and Mildred make a truce.\nMoby turns ann down.\n")
  })
}
