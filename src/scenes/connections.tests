// Connections that are silent or slow, or send too long a line.
import server/scenarios { wait, write_bytes, write_bytes_until }
import ../main { with_server }
import ./client { begin_night, gather, join, name_rule, receive, send, send_until, settle_in_reef }

type Padding = Int where 0 <= it <= 3000

test "five minutes' silence ends a connection that has no name, but not a player's" with scenarios {
  with_server(() => {
    _ = join("ann")
    _ = receive("shy")
    wait(4m)
    expect send("shy", "\n").starts_with("A name is one word")
    wait(299s)
    expect receive("shy") == ""
    wait(1s)
    expect receive("shy") == "You seem to be asleep already. Goodbye.\n"
    expect send("ann", "say still here\n") == "<ann> still here\n"
  })
}

test "a player who stops reading, or stops in mid-line, holds up nobody" with scenarios {
  with_server(() => {
    _ = begin_night(["ann", "deaf", "halting"])
    _ = send("halting", "l")
    _ = write_bytes_until("deaf", "look\n".repeat(1000), 1s, _ => true)
    _ = send_until("ann", "", "another night.\n")
  })
}

test "at the name prompt, a line that's too long ends the connection" with scenarios {
  with_server(() => {
    settle_in_reef()
    _ = receive("new")
    expect send("new", "{"z".repeat(1024)}\n") == name_rule
    reply = write_bytes("new", "{"z".repeat(1025)}\n", 100ms)
    expect reply.bytes().utf8_lossy() == "That line is too long. Goodbye.\n" and reply.is_closed()
  })
}

test "a line that's too long, or isn't text, is only refused" with scenarios {
  with_server(() => {
    _ = join("ann")
    expect send("ann", "say {"z".repeat(5000)}\nsay hi\n") == "That line was too long.\n<ann> hi\n"
    expect write_bytes("ann", [0xff, 0xf4, 0, 10], 1s).contains("Eh?")
  })
}

test "a paste that's too long doesn't freeze the game until Enter is pressed" with scenarios {
  with_server(() => {
    _ = begin_night(["ann"])
    _ = send("ann", "z".repeat(2000))
    wait(11s)
    expect receive("ann").contains("The bubbles rise")
  })
}

test "news arrives wherever a line is cut, and it counts only if it's short" (
  pieces: [Padding; 2],
  ends_in_crlf: Bool,
) with scenarios {
  // Besides the drawn sizes, the whole line is just at the limit, or just over it.
  paddings = [pieces[0], each(pieces[1], max(1018 - pieces[0], 0), max(1019 - pieces[0], 0))]
  with_server(() => {
    _ = gather(["bob", "ann"])
    for padding in paddings {
      _ = send("ann", " ".repeat(padding))
      _ = send("bob", "say well?\n")
      expect receive("ann") == "<bob> well?\n"
    }

    reply = if paddings.sum() + 6 <= 1024 { "<ann> hi\n" } else { "That line was too long.\n" }
    ending = if ends_in_crlf { "\r\n" } else { "\n" }
    expect send("ann", "say hi{ending}say next\n") == "{reply}<ann> next\n"
  })
}
