// Coming back: what a player finds, and what becomes of their old connection.
import tasks
import server/scenarios { checkpoint, close, wait, write_bytes, write_bytes_until }
import ../main { with_server }
import ../referee { Choice }
import ./client {
  add_your_code, ask_way_back, begin_night, goodbye, join, receive, send, send_until, way_back,
}

// What becomes of a connection before its player comes back on another.
type Fate = goes_quiet | stops_in_mid_line | stops_reading | hangs_up | quits

data Stint { bubbles: Int where 1 <= it <= 4, spends_allowance: Bool, fate: Fate }

// What's typed after the fate has struck is `r5` and `stale`, and neither should ever count.
fn Stint.play(self, connection: Str) {
  expect send(connection, "l{@bubbles}\n").starts_with("(Secretly: {@bubbles} bubble")
  if @spends_allowance { _ = send(connection, "say spam\n".repeat(10)) }
  match @fate {
    :goes_quiet => {}
    :stops_in_mid_line => _ = send(connection, "r5")
    :stops_reading => {
      _ = write_bytes_until(
        connection,
        "look\n".repeat(400) + "r5\nsay stale\nquit\n",
        0s,
        _ => true,
      )
      wait(100ms)
    }
    :hangs_up => close(connection)
    :quits => _ = send(connection, "quit\n")
  }
}

test "a player whose connection drops comes back to the same whale" with scenarios {
  with_server(() => {
    bob = begin_night(["ann", "bob"]).way_back("bob")
    close("bob")
    wait(1s)
    expect send("bob", "{bob}\n").contains("Your whale is yours again.")
    expect send("bob", "r2\n").starts_with("(Secretly: 2 bubbles right")
    expect send_until("ann", "0\n", "The bubbles rise").contains("blows 2 bubbles right")
  })
}

test "a player who has hung up comes back with their code, and can change their choice"
    with scenarios {
  with_server(() => {
    reef = begin_night(["ann", "bob"], "reef")
    _ = send("bob", "l1\n")
    close("bob")
    for guess in ["", reef.code("ann"), "oops", reef.code("bob")[..7], "{reef.code("bob")} x"] {
      expect send("rival", "bob@reef {guess}\n").ends_with(add_your_code)
    }

    expect send("bob", "{reef.way_back("bob")}\nr2\n").contains("Your whale is yours again.")
    story = send_until("ann", "", "The bubbles rise")
    expect story.contains("bob      blows 2 bubbles right, beneath Mildred\n")
    expect ask_way_back("bob") == reef.way_back("bob")
    expect not (reef.heard["ann"] + story).upper_ascii().contains(reef.code("bob"))
  })
}

test "leaving and coming back brings no breath back, but the next nap does" with scenarios {
  with_server(() => {
    bob = begin_night(["ann", "bob"]).way_back("bob")
    _ = send("bob", "r3\n")
    _ = send_until("ann", "0\n", "blows 3 bubbles right")
    close("bob")
    _ = send_until("ann", "", "Nap 1, turn 2.")
    expect send("again", "{bob.upper_ascii()}\n").contains("l1..l2 lifts")
    expect send("again", "start\nr3\n")
      == "A night is already under way.\nYou have only 2 bubbles left, so that didn't count.\n"
    expect send_until("again", "", "Nap 2, turn 1.").cut_text("Nap 2, turn 1.").1 is some(prompt)
      and prompt.contains("l1..l5 lifts")
  })
}

test "a player whose link has gone quiet takes their whale over from it" with scenarios {
  with_server(() => {
    reef = begin_night(["ann", "bob"], "reef")
    began = checkpoint().at - 200  // Ann and bob each took 100ms to read the prompt.
    _ = send("bob", "l1\n")
    wait(2s)
    welcome = send("new", "BOB@reef {reef.code("bob").lower_ascii()}\n")
    expect welcome.contains("Your whale is yours again.") and welcome.contains("\nbreath ")
    expect welcome.contains("You're at depth 5, bob.") and welcome.ends_with("or 0? (8s)\n")

    last_words = write_bytes("bob", "", 100ms)
    expect last_words.bytes().utf8_lossy() == goodbye and last_words.is_closed()
    close("bob")
    story = send_until("ann", "", "The bubbles rise")
    expect 10_000 < checkpoint().at - began < 10_200
    expect story.starts_with("bob swims in. Here now: ann, bob.\n\nThe bubbles rise")
    expect story.contains("bob      blows 1 bubble left, beneath ann\n")

    picture = send_until("ann", "", "Nap 1, turn 2.")
    breath = picture.lines().first_where(line => line.starts_with("breath"))
    expect breath?.words().get(2) == "OOOO." and not picture.contains("swims off")
  })
}

test "a player can come back to a full pod, between nights" with scenarios {
  with_server(() => {
    _ = join("ann@reef")
    bob = way_back(send("bob", "bob@reef\n"))
    for i in 0..6 { _ = join("p{i}@reef") }
    _ = receive("bob")
    everyone = "Here now: ann, bob, p0, p1, p2, p3, p4, p5."
    expect send("new", "{bob}\n").contains("bob swims in. {everyone}\n")
    expect write_bytes("bob", "", 100ms).is_closed()
    expect send("new", "look\n").starts_with(everyone)
    expect join("late@reef").contains("That pod is full")
  })
}

test "a watcher can come back, but their place isn't kept once they've left" with scenarios {
  with_server(() => {
    _ = begin_night(["ann"])
    cy = way_back(join("cy"))
    welcome = send("new", "{cy}\n")
    expect way_back(welcome) == cy and welcome.ends_with("You're watching until the next night.\n")
    expect receive("cy") == goodbye
    close("new")
    wait(2s)
    expect way_back(send("later", "{cy}\n")) != cy
  })
}

test "at dawn a leaver's name is free, and their code is forgotten" with scenarios {
  gives_code = each(true, false)
  with_server(() => {
    reef = begin_night(["ann", "bob"], "reef")
    close("bob")
    _ = send_until("ann", "", "another night.\n")
    welcome = send("new", if gives_code { "{reef.way_back("bob")}\n" } else { "bob@reef\n" })
    expect way_back(welcome).starts_with("bob@reef ") and way_back(welcome) != reef.way_back("bob")
    expect ask_way_back("ann") == reef.way_back("ann")
  })
}

test "coming back over and over gives no extra chat" with scenarios {
  waits_for_welcome = each(true, false)
  with_server(() => {
    reef = begin_night(["ann", "bob"], "reef")
    began = checkpoint().at
    var tries = 0
    while checkpoint().at - began < 5000 {
      typed = "{reef.way_back("bob")}\n" + "say hi\n".repeat(10)
      _ = send_until("new{tries}", typed, if waits_for_welcome { "yours again" } else { "" })
      tries += 1
    }

    heard = receive("ann")
    expect heard.count("bob swims in") + heard.count("<bob> hi") == 15
    expect heard.lines().size == 15
  })
}

test "an old connection can't keep a return waiting by spending the allowance" with scenarios {
  with_server(() => {
    reef = begin_night(["ann", "bob"], "reef")
    _ = send("bob", "say spam\n".repeat(10))
    expect not send("new", "{reef.way_back("bob")}\n").contains("swims in")
    expect write_bytes("bob", "say spam\n", 100ms).is_closed()
    wait(800ms)
    expect receive("new").contains("Your whale is yours again.")
  })
}

test "of three who come back at once, one is left, and a rival gets nothing" with scenarios {
  is_spent = each(true, false)
  with_server(() => {
    reef = begin_night(["ann", "bob"], "reef")
    if is_spent { _ = send("bob", "say spam\n".repeat(10)) }
    lines = [
      reef.way_back("bob"),
      reef.way_back("bob"),
      reef.way_back("bob"),
      "bob@reef {reef.code("ann")}",
    ]
    replies = simulate(only: [], () => {
      tasks.map_index(4, i => {
        write_bytes_until("new{i}", "{lines[i]}\nl {i + 1}\n", 2s, reply => reply.is_closed())
      })
    })

    expect replies[3].contains(add_your_code) and not replies[3].contains("swims")
    expect replies[..3].count(reply => reply.is_closed() and reply.bytes().ends_with(goodbye)) == 2
    newest = replies.find_where(reply => not reply.is_closed()) else panic("all were closed")
    story = send_until("ann", "", "The bubbles rise")
    expect referee.revealed(story, "bob").bubbles == newest + 1 and not story.contains("swims off")
  })
}

test "a connection that was replaced has no say in a later pod of the same name" with scenarios {
  with_server(() => {
    bob = way_back(join("bob"))
    _ = write_bytes_until("bob", "help\n".repeat(400) + "start\nsay stale\n", 0s, _ => true)
    wait(100ms)
    _ = send("new", "{bob}\nquit\n")
    wait(2s)
    expect way_back(send("other", "bob\n")) != bob

    last_words = write_bytes_until("bob", "", 1s, reply => reply.is_closed())
    expect last_words.bytes().ends_with(goodbye)
    close("bob")
    expect send("other", "look\n").starts_with("Here now: bob. Type start")
  })
}

test "whatever became of a player's connections, the newest gets in, and it alone acts" (
  stints: [Stint; 3],
) with scenarios {
  with_server(() => {
    reef = begin_night(["ann", "bob"], "reef")
    var connection = "bob"
    for at, stint in stints {
      stint.play(connection)
      older = replace(edit connection, "new{at}")
      asked = checkpoint().at
      expect way_back(
        send_until(connection, "{reef.way_back("bob")}\n", "Your whale is yours again.")
      ) == reef.way_back("bob")
      expect checkpoint().at - asked < 1200

      if stint.fate is not :hangs_up | :quits {
        last_words = write_bytes_until(older, "\n", 1s, reply => reply.is_closed())
        expect last_words.is_closed() and last_words.bytes().ends_with(goodbye)
      }

      if stint.fate is not :hangs_up { close(older) }
    }

    heard = send_until("ann", "", "The bubbles rise")
    expect referee.revealed(heard, "bob") == Choice { bubbles: stints[2].bubbles, side: "left" }
    expect not heard.contains("stale") and heard.count("bob swims in") == 3
    expect heard.count("bob swims off") <= stints.count(stint => stint.fate is :hangs_up | :quits)

    wait(10s)
    _ = send(connection, "say still here\n")
    expect receive("ann").ends_with("<bob> still here\n")
  })
}
