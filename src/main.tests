// These tests run the real main on a simulated network and clock, so a wait takes no time and a
// race can be repeated.
import tasks
import server/scenarios { checkpoint, close, send_sigterm, wait, write_bytes, write_bytes_until }

fn with_server(scenario: fn()) {
  scenarios.run(main, settings: ["--listen", "127.0.0.1:8090"], scenario)
}

// Sends text on the named connection, which stays open, and returns what arrives at once.
fn send(connection: Str, text: Str) -> Text {
  write_bytes(connection, text, 100ms).bytes().utf8_lossy()
}

fn receive(connection: Str) -> Text { send(connection, "") }

// Connects, and gives the connection's own name as the player's.
fn join(name: Str) -> Text { send(name, "{name}\n") }

test "friends in a pod see each other come and go, and other pods don't" with scenarios {
  with_server(() => {
    expect receive("ann").contains("What's your name?")
    expect join("ann").contains("ann swims in. Here now: ann.\n")
    expect join("cy@reef").contains("Here now: cy.\n")
    expect send("bob", "bob\r\n").contains("Here now: ann, bob.\n")
    close("bob")
    expect receive("ann") == "bob swims in. Here now: ann, bob.\nbob swims off.\n"
    expect receive("cy@reef") == ""
  })
}

test "a bad name or a taken one is asked for again" with scenarios {
  with_server(() => {
    _ = join("ann")
    expect send("other", "a b\n").contains("A name is one word")
    expect send("other", "ANN\n") == "That name is taken. Another?\n"
    close("ann")
    wait(1s)
    expect send("other", "ANN\n").contains("Here now: ANN.\n")
  })
}

test "of three who ask for a name at once, one gets it" with scenarios {
  with_server(() => {
    replies = simulate(only: [], () => {
      tasks.map_index(3, i => write_bytes_until("client{i}", "ann\n", 5s, is_answered))
    })

    expect replies.count(reply => reply.contains("ann swims in")) == 1
    expect replies.count(reply => reply.contains("That name is taken")) == 2
  })
}

fn is_answered(reply: scenarios.Reply) -> Bool {
  reply.contains("Here now") or reply.contains("taken")
}

test "a ninth player is sent to another pod" with scenarios {
  with_server(() => {
    for i in 0..8 { expect join("p{i}").contains("p{i} swims in") }
    expect join("late").contains("That pod is full")
    expect send("late", "late@two\n").contains("Here now: late.\n")
  })
}

test "a shutdown says goodbye, and doesn't wait for the players" with scenarios {
  with_server(() => {
    _ = join("ann")
    since = checkpoint()
    send_sigterm()
    expect since.exit_codes() == [0]
    expect checkpoint().at - since.at < 1000
    expect receive("ann") == "The server is shutting down. Sleep well.\n"
  })
}
