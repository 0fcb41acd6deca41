// Starting a night, the prompt, and choosing against the clock.
import tasks
import server/scenarios { close, wait, write_bytes }
import ../main { restart_server, with_server }
import ../referee { Choice }
import ./client {
  all_read_to, begin_night, gather, join, receive, send, send_until, settle_in_reef, without_codes,
}

test "of two who type start at once, one starts the night" with scenarios {
  with_server(() => {
    _ = gather(["ann", "bob"])
    replies = simulate(only: [], () => {
      tasks.map(["ann", "bob"], name => send_until(name, "start\n", "or 0? (10s)\n"))
    })

    expect replies.all(reply => reply.count("yawns") == 1)
    expect replies.count(reply => reply.contains("already under way")) == 1
  })
}

test "a silent player drifts through to dawn, and the next night is a new one" with scenarios {
  with_server(() => {
    _ = join("ann")
    first = send_until("ann", "start\n", "another night.\n")
    expect first.count("SNORT! ann") == 3 and not first.contains("ann      blows")
    expect send_until("ann", "start\n", "another night.\n") != first
  })
}

test "a pod that empties ends its night" with scenarios {
  with_server(() => {
    _ = begin_night(["ann"])
    expect write_bytes("ann", "quit\n", 1s).is_closed()
    expect join("bob").contains("Type start")
    wait(30s)
    expect receive("bob") == ""
  })
}

test "the prompt offers a last bubble as just l1 or r1, and then none" with scenarios {
  with_server(() => {
    settle_in_reef()
    _ = send("ann", "start\n") + send_until("bob", "", "Nap 1, turn 1.")
    expect send_until("bob", "r4\n", "Nap 1, turn 2.")
      .ends_with("\nYour bubbles: l1 lifts ann, r1 lifts Mildred, or 0? (10s)\n")
    expect send_until("bob", "r1\n", "Nap 1, turn 3.")
      .ends_with("\nYou're out of breath. Plead, or type 0. (10s)\n")
  })
}

test "the prompt warns only a whale at depth 1 of the air" with scenarios {
  with_server(() => {
    settle_in_reef()
    expect send_until("ann", "start\n", "Nap 1, turn 4.")
      .contains("\nNap 1, turn 4. You're at depth 1, ann. The air is one step away!\n")
    expect send_until("bob", "", "Nap 1, turn 4.")
      .contains("\nNap 1, turn 4. You're at depth 2, bob.\n")
  })
}

test "a whale that's launched in the first turn loses no dreams" with scenarios {
  with_server(() => {
    _ = begin_night(["ann", "bob"])
    expect send_until("ann", "l5\n", "The bubbles rise")
      .contains("SNORT! Gnash is launched by ann. (no dreams lost)\n")
  })
}

test "a choice is secret until the turn's time is up" with scenarios {
  with_server(() => {
    _ = begin_night(["ann", "bob"])
    expect send("ann", "l2\n").starts_with("(Secretly: 2 bubbles left, beneath ")
    expect send("ann", "l2x\n").starts_with("Eh?")
    expect send("ann", "start\n") == "A night is already under way.\n"
    wait(8s)
    expect receive("bob") == ""
    wait(1500ms)
    expect receive("bob").contains("blows 2 bubbles left")
  })
}

test "until a turn ends, the others are sent the same bytes whatever ann types" with scenarios {
  with_server(() => {
    heard = ["", "0\n", "l5\n", "r2\nr9\n", "l 2 x\n", "r1\nlook\ntell ann r1\n"].map(typed => {
      restart_server()
      _ = begin_night(["ann", "bob", "cy"])
      _ = all_read_to("Nap 1, turn 2.", ["ann", "bob", "cy"])
      _ = send("ann", typed)
      text = join("watcher")
        + send("bob", "look\nsay well?\ntell ann well?\nl9\nl1\nstart\n")
        + send("watcher", "look\nr1\n")
        + receive("cy")
      for name in ["ann", "bob", "cy", "watcher"] { close(name) }
      without_codes(text)
    })

    expect heard[0].contains("(Secretly: 1 bubble left") and not heard[0].contains("bubbles rise")
    expect heard.all(text => text == heard[0])
  })
}

test "players who choose at once all see the same turn, with every choice in it" with scenarios {
  with_server(() => {
    players: List<Text> = ["p0", "p1", "p2", "p3"]
    _ = begin_night(players)
    replies = simulate(only: [], () => {
      tasks.map(players, name => send_until(name, "r1\n", "The bubbles rise"))
    })

    stories = replies.map(reply => "{reply.cut('\n').1 else ""}")
    expect stories.all(text => text == stories[0] and text.count("blows 1 bubble right") == 4)
  })
}

test "a player can correct a choice, whether they typed first or last" with scenarios {
  is_ann_first = each(true, false)
  with_server(() => {
    _ = begin_night(["ann", "bob"])
    if not is_ann_first { _ = send("bob", "0\n") }
    _ = send("ann", "l3\n")
    _ = send("ann", "l1\n")
    story = send_until("bob", if is_ann_first { "0\n" } else { "" }, "The bubbles rise")
    expect referee.revealed(story, "ann") == Choice { bubbles: 1, side: "left" }
  })
}

test "a quick choice doesn't take the turn from a player who is reconnecting" with scenarios {
  with_server(() => {
    bob = begin_night(["ann", "bob"]).way_back("bob")
    close("bob")
    _ = send("ann", "0\n")
    wait(1s)
    _ = send("bob", "{bob}\n")
    expect send("bob", "r2\n").starts_with("(Secretly: 2 bubbles right")
  })
}

test "a choice that races the clock is played just if it was accepted" with scenarios {
  // The turn ends 13 seconds after the start, and `send` takes a little over 100ms of that.
  near_end = 12_890ms + 1ms * each(0..10)
  delays = [near_end - 50ms, near_end, near_end, near_end + 50ms]
  with_server(() => {
    _ = gather(["p0", "p1", "p2", "p3", "silent"])
    _ = send("p0", "start\n")
    replies = simulate(only: [], () => {
      tasks.map_index(delays.size, i => {
        _ = tasks.sleep(delays[i])
        send_until("p{i}", "r1\n", "Nap 1, turn 2.")
      })
    })

    expect replies[0].contains("(Secretly") and replies[3].contains("Not now.")
    for i, reply in replies {
      expect reply.contains("(Secretly") != reply.contains("Not now.")
      expect referee.revealed(reply, "p{i}").bubbles == reply.count("(Secretly")
    }

    expect not send_until("p3", "", "The bubbles rise").contains("blows")
  })
}
