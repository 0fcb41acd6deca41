// Bets: placing and changing one, who called it, and the limit on changes.
import tasks
import server/scenarios { checkpoint, close, wait, write_bytes }
import ../main { restart_server, with_server }
import ./client {
  all_read_to, ask_way_back, begin_night, expect_all_read, foursome, gather, not_now, receive, send,
  send_until, type_line,
}

const how_to_bet = "Type bet NAME to pick the last whale asleep.\n"
const too_many_bets = "Too many bets at once, so that didn't count.\n"

// Plays a first turn in which bob wakes dan, and returns in the pause after it. If all stay silent,
// ann wakes in turn 5 and cat in turn 6, which leaves bob.
fn wake_dan() {
  _ = begin_night(foursome)
  type_line("bob", "l3")
  _ = all_read_to("SNORT! dan")
}

// Has a player bet, which has to be all that the four read.
fn place_bet(name: Str, on: Str) {
  type_line(name, "bet {on}")
  expect_all_read("{name} bets on {on.lower_ascii()}.\n")
}

// The lines that follow those about the last whale asleep, in text that ends with the nap.
fn after_winner(text: Str) -> Text {
  dream = text.cut_text("\n  including one of ").1 else panic("no whale is left in {text}")
  "{dream.cut('\n').1 else ""}"
}

test "a woken player is asked for a bet, which all read, and their prompt shows it" with scenarios {
  with_server(() => {
    wake_dan()
    expect all_read_to("Nap 1, turn 2.")["dan"]
      .ends_with("\nNap 1, turn 2. You're awake until the next nap.\n{how_to_bet}")
    place_bet("dan", "BOB")
    expect send("dan", "look\n").ends_with("until the next nap.\nYour bet is on bob.\n")
    expect not send("bob", "look\n").contains("bet")
    place_bet("dan", "cat")
    expect all_read_to("Nap 1, turn 3.")["dan"].ends_with("\nYour bet is on cat.\n")
  })
}

test "a refused bet is private, and changes nothing" with scenarios {
  with_server(() => {
    _ = gather(foursome)
    expect send("ann", "bet bob\n")
      == "Nobody's asleep yet. Type start when everyone's here. Computer whales fill the gaps.\n"
    expect_all_read("")

    type_line("ann", "start")
    _ = all_read_to("It's a ring")
    expect send("dan", "bet bob\n") == not_now
    expect_all_read("")

    _ = all_read_to("Nap 1, turn 1.")
    type_line("bob", "l3")
    _ = all_read_to("Nap 1, turn 2.")
    expect send("ann", "bet nobody\nbet bob\n") == "Only the woken may bet.\n".repeat(2)
    expect send("eve", "eve\nbet bob\n").ends_with("\nYou're only watching tonight.\n")
    expect_all_read("eve swims in. Here now: ann, bob, cat, dan, eve.\n")
    place_bet("dan", "bob")
    expect send("dan", "bet dan\nbet nobody\nbet eve\nbet Bob\n")
      == "That isn't a sleeping whale.\n".repeat(3) + "That's already your bet.\n"
    expect_all_read("")
    expect receive("eve") == "dan bets on bob.\n"

    expect all_read_to("Nap 1, turn 6.")["dan"].ends_with("\nYour bet is on bob.\n")
    _ = all_read_to("SNORT! cat")
    for name in foursome { expect send(name, "bet bob\n") == not_now }
    expect send("eve", "bet bob\n").ends_with("\nYou're only watching tonight.\n")
    expect_all_read("")

    _ = all_read_to("LAST WHALE ASLEEP")
    expect send("cat", "bet bob\n") == not_now
    expect_all_read("")
  })
}

test "a bet that's right is named as the nap ends, and changes nothing else" with scenarios {
  with_server(() => {
    heard = [true, false].map(does_bet => {
      restart_server()
      wake_dan()
      _ = send_until("ann", "", "Nap 1, turn 2.")
      began = checkpoint().at
      if does_bet {
        expect send("dan", "bet BOB\n").ends_with("\ndan bets on bob.\n")
      }

      text = send_until("ann", "", "LAST WHALE ASLEEP")

      // Five full turns have passed, each with its pause.
      expect 64_900 < checkpoint().at - began < 65_100
      for name in foursome { close(name) }
      text
    })

    expect heard[1].contains("\ndreams     0       55       40       43\n")
    expect heard[1].contains("\nbob is the LAST WHALE ASLEEP") and after_winner(heard[1]) == ""
    expect heard[0] == "dan bets on bob.\n{heard[1]}Called it: dan (turn 2).\n"
  })
}

test "a player's last bet counts, and one in a pause is for the next turn" with scenarios {
  with_server(() => {
    wake_dan()
    place_bet("dan", "bob")
    _ = all_read_to("Nap 1, turn 3.")
    place_bet("dan", "cat")
    _ = all_read_to("Nap 1, turn 4.")
    place_bet("dan", "bob")
    _ = all_read_to("SNORT! ann")
    place_bet("ann", "bob")
    expect after_winner(all_read_to("LAST WHALE ASLEEP")["ann"])
      == "Called it: dan (turn 4) and ann (turn 6).\n"
  })
}

test "a bet ends silently when its whale wakes" with scenarios {
  with_server(() => {
    wake_dan()
    _ = all_read_to("Nap 1, turn 2.")
    place_bet("dan", "ann")
    expect all_read_to("Nap 1, turn 5.")["dan"].ends_with("\nYour bet is on ann.\n")
    text = all_read_to("Nap 1, turn 6.")["dan"]
    expect text.ends_with("\n{how_to_bet}") and text.count("bet") == 1
    expect send("dan", "bet ann\n") == "That isn't a sleeping whale.\n"
    expect after_winner(all_read_to("LAST WHALE ASLEEP")["ann"]) == ""
  })
}

test "nobody called it if the last two wake together" with scenarios {
  with_server(() => {
    wake_dan()
    _ = all_read_to("Nap 1, turn 2.")
    place_bet("dan", "bob")
    _ = all_read_to("Nap 1, turn 6.")
    type_line("cat", "l1")
    expect all_read_to("Nap 1, turn 7.")["dan"].ends_with("\nYour bet is on bob.\n")
    expect all_read_to("Nobody is left asleep.")["ann"].ends_with(" awkward silence.\n")
  })
}

test "a bet keeps its turn if it's repeated, and outlasts a hang-up" with scenarios {
  comes_back = each(true, false)
  with_server(() => {
    wake_dan()
    dan = ask_way_back("dan")
    _ = all_read_to("Nap 1, turn 2.")
    place_bet("dan", "bob")
    _ = all_read_to("Nap 1, turn 3.")
    expect send("dan", "bet bob\n") == "That's already your bet.\n"
    _ = all_read_to("Nap 1, turn 4.")
    close("dan")
    _ = send_until("ann", "", "Nap 1, turn 5.")
    if comes_back {
      expect send("dan", "{dan}\n").ends_with("\nYour bet is on bob.\n")
    }

    expect after_winner(send_until("ann", "", "LAST WHALE ASLEEP")) == "Called it: dan (turn 2).\n"
  })
}

test "a bet isn't carried into the next nap" with scenarios {
  with_server(() => {
    wake_dan()
    _ = all_read_to("Nap 1, turn 2.")
    place_bet("dan", "bob")
    _ = all_read_to("Nap 2, turn 1.")
    type_line("cat", "r4")
    expect all_read_to("Nap 2, turn 2.")["dan"].ends_with("\n{how_to_bet}")
    expect send("bob", "look\n").contains("Nap 2, turn 2. You're at depth ")
    expect not all_read_to("=== Nap 3")["ann"].contains("Called it")
  })
}

test "a lone player can bet on a computer whale, and the turns still end at once" with scenarios {
  with_server(() => {
    heard = [true, false].map(does_bet => {
      restart_server()
      _ = begin_night(["ann"])
      for turn in 2..=4 { _ = send_until("ann", "0\n", "Nap 1, turn {turn}.") }
      expect send("ann", "0\n").contains("SNORT! ann is launched by Gnash.")
      began = checkpoint().at
      if does_bet {
        expect send("ann", "bet mildred\n") == "ann bets on Mildred.\n"
      }

      text = send_until("ann", "", "LAST WHALE ASLEEP")

      // Only the pauses after turns 4, 5 and 6 have passed.
      expect 8900 < checkpoint().at - began < 9100
      close("ann")
      text
    })

    expect heard[1].contains("\nMildred is the LAST WHALE ASLEEP, and keeps all 70 dreams,\n")
    expect heard[0]
      == heard[1].replace(how_to_bet, "Your bet is on Mildred.\n") + "Called it: ann (turn 5).\n"
  })
}

test "two who change their bets at once are told to all in one order" with scenarios {
  with_server(() => {
    wake_dan()
    _ = all_read_to("Nap 1, turn 6.")
    replies = simulate(only: [], () => {
      tasks.map(foursome, name => send_until(name, "bet cat\nbet bob\n".repeat(2), "LAST WHALE"))
    })

    told = replies.map(reply => reply.lines().filter(line => line.contains(" bets on ")).join("\n"))
    expect told.all(text => text == told[0]) and told[0].lines().size == 8
    for reply in replies {
      expect after_winner(reply) == "Called it: dan (turn 6) and ann (turn 6).\n"
    }
  })
}

test "a player who keeps changing their bet can't flood another out of the game" with scenarios {
  with_server(() => {
    wake_dan()
    _ = all_read_to("Nap 1, turn 2.")
    for _ in 0..30 { _ = send("dan", "bet bob\nbet cat\n".repeat(200)) }

    // Ann's link is slow, and she has read nothing for those three seconds.
    heard = send("ann", "r1\n")
    expect heard.contains("(Secretly: 1 bubble right") and heard.count("dan bets on") <= 15
  })
}

test "changes of bet and chat don't use each other up, and coming back gives no more"
    with scenarios {
  is_chat_first = each(true, false)
  with_server(() => {
    wake_dan()
    dan = ask_way_back("dan")
    _ = all_read_to("Nap 1, turn 2.")
    if is_chat_first { _ = send("dan", "say hi\n".repeat(9)) }
    announced = "dan bets on bob.\ndan bets on cat.\n".repeat(5) + "dan bets on bob.\n"
    expect send("dan", "bet bob\nbet cat\n".repeat(6) + "bet bob\nbet dan\n")
      == "{announced}{too_many_bets}That's already your bet.\nThat isn't a sleeping whale.\n"
    if not is_chat_first { _ = send("dan", "say hi\n".repeat(9)) }

    expect send("new", "{dan}\nbet cat\n").ends_with("\nYour bet is on bob.\n{too_many_bets}")
    heard = receive("ann")
    expect heard.count("dan bets on") == 11 and heard.count("<dan> hi") == 9
    wait(1s)
    expect send("new", "bet cat\nbet ann\n") == "dan bets on cat.\n{too_many_bets}"
  })
}

test "a full pod's largest burst of bets and chat fits in an outbox" with scenarios {
  // This seed leaves just two asleep in turn 6, so that six can bet.
  with_server(seed: 3, () => {
    // Each of these letters takes four bytes.
    players = List.filled_by(8, i => "{"\u{20000}".repeat(15)}{i}")
    _ = begin_night(players)
    _ = all_read_to("Nap 1, turn 6.", players)
    asleep = players.filter(name => send(name, "look\n").contains("You're at depth"))
    expect asleep.size == 2

    // A byte that isn't text is passed on as three.
    chat = concat(["say ", List.filled(133, u8(0xff)), "\n"])
    swaps = "bet {asleep[0]}\nbet {asleep[1]}\n".repeat(20)
    for name in players.filter(each => each != asleep[0]) {
      _ = write_bytes(name, concat([swaps, List.filled(20, chat).join("")]), 10ms)
    }

    heard = receive(asleep[0])
    expect heard.count(" bets on ") == 6 * 11 and heard.count("> ") == 7 * 10
    expect heard.size < 48 << 10
  })
}
