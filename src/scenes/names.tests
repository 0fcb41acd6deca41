// Joining: which names and pods are allowed, which are the same, and where a refusal leads.
import tasks
import server/scenarios { close, wait, write_bytes_until }
import ../main { with_server }
import ./client {
  Reef, add_your_code, code_in, gather, join, name_rule, pod_rule, receive, reminder, send,
  send_until, settle_in_reef, way_back,
}

// Each of these spoils a pod's name that it's added to.
table Flaw      | ending: Str {
  hyphen        | "-pod"
  second_at     | "@reef"
  too_long      | "4567890123456"
  invisible     | "\u{3164}"
  second_word   | " bed"
  wide_space    | "\u{3000}bed"
  eight_letters | " atlantic"
  short_code    | " K7DM3XW"
  word_and_code | " bed K7DM3XWA"
  code_and_word | " K7DM3XWA bed"
}

fn Flaw.adds_a_word(self) -> Bool { @ending.starts_with(" ") or self is :wide_space }

// Every pod holds a place for sam.
table Misnomer | typed: Str | answer: Str {
  held         | "Sam"      | add_your_code
  computer     | "Moby"     | "That name is taken. Another?\n"
  two_words    | "mary ann" | name_rule
  blank        | ""         | name_rule
}

type Destination = unnamed | allowed(Reef, has_code: Bool) | spoiled(Reef, Flaw)

fn Destination.typed(self) -> Text {
  match self {
    :unnamed => ""
    :allowed(pod, has_code) => "@{pod.name}" + if has_code { " k7dm3XWA" } else { "" }
    :spoiled(pod, flaw) => "@{pod.name}{flaw.ending}"
  }
}

// The pod that a line with this ending is for, or none if its pod is refused. After a held name and
// its pod, another word is a try at the code.
fn Destination.leads_to(self, last_named: Reef?, is_name_held: Bool) -> Reef? {
  match self {
    :unnamed => last_named
    :allowed(pod, _) => pod
    :spoiled(pod, flaw) => if is_name_held and flaw.adds_a_word() { pod } else { none }
  }
}

fn is_answered(reply: scenarios.Reply) -> Bool {
  reply.contains("Here now") or reply.contains("taken")
}

test "friends in a pod see each other come and go, and other pods don't" with scenarios {
  with_server(() => {
    expect receive("ann").contains("What's your name?")
    expect join("ann").contains("ann swims in. Here now: ann.\n")
    expect join("cy@reef").contains("Here now: cy.\n")
    expect send("bob", "bob\r\n").contains("Here now: ann, bob.\n")
    wait(1s)
    close("bob")
    expect receive("ann") == "bob swims in. Here now: ann, bob.\nbob swims off.\n"
    expect receive("cy@reef") == ""
  })
}

test "a ninth player is sent to another pod" with scenarios {
  with_server(() => {
    for i in 0..8 { expect join("p{i}").contains("p{i} swims in") }
    expect join("late").contains("That pod is full")
    expect send("late", "late@two\n").contains("Here now: late.\n")
  })
}

test "a full pod refuses each name that's tried, and says how to ask for another" with scenarios {
  with_server(() => {
    settle_in_reef()
    for i in 0..6 { _ = join("p{i}@reef") }
    _ = receive("new")
    expect send("new", "Late@reef\n") == "That pod is full. For another, type Late@ and any word.\n"
    expect send("new", "zed\n") == "That pod is full. For another, type zed@ and any word.\n"
  })
}

test "a bad name or a taken one is asked for again" with scenarios {
  with_server(() => {
    _ = join("ann")
    expect send("other", "a b\n").contains("A name is one word")
    expect send("other", "ANN\n") == add_your_code
    expect send("other", "Moby\n") == "That name is taken. Another?\n"
    close("ann")
    wait(1s)
    expect send("other", "ANN\n").contains("Here now: ANN.\n")
  })
}

test "an invisible letter doesn't make a taken name free" with scenarios {
  name = each("ann\u{1160}", "Moby\u{3164}", "\u{3164}")
  with_server(() => {
    _ = join("ann")
    expect send("other", "{name}\n").contains("A name is one word")
    expect receive("ann") == ""
  })
}

test "of three who ask for a name at once, one gets it" with scenarios {
  with_server(() => {
    replies = simulate(only: [], () => {
      tasks.map_index(3, i => write_bytes_until("client{i}", "ann\n", 5s, is_answered))
    })

    expect replies.count(reply => reply.contains("ann swims in")) == 1
    expect replies.count(reply => reply.contains("That name is taken")) == 2
  })
}

test "a name or a pod of two words is refused, and isn't taken for a code" with scenarios {
  (line, rule) = each(
    ("Mary Caroline", name_rule),
    ("mary@coral reef", pod_rule),
    ("mary@reef K7DM3XWA K7DM3XWA", pod_rule),
  )
  with_server(() => { expect send("new", "{line}\n").ends_with(rule) })
}

test "a word after the pod is ignored just if it could be a code" with scenarios {
  with_server(() => {
    for byte in 33..127 {
      c = u8(byte)
      reply = send("new", "zed@pod{byte} K7DM3XW{Char(c)}\n")
      could_be_code = "23456789ACDEFHJKMNPRTVWXY".has(c.upper_ascii())
      expect if could_be_code { reply.contains("zed swims in") } else { reply.ends_with(pod_rule) }
      close("new")
    }
  })
}

test "a second try at a name joins the pod that was asked for" with scenarios {
  with_server(() => {
    _ = join("stranger")
    _ = join("sam@reef")
    expect send("other", "sam@reef\n").ends_with(add_your_code)
    expect send("other", "sammy\n").contains("Here now: sam, sammy.\n")
    expect receive("stranger") == ""
  })
}

test "a good pod outlasts a bad name, and a code after a free name is ignored" with scenarios {
  with_server(() => {
    _ = gather(["ann", "bob"], "reef")
    expect send("mary", "Mary Caroline@reef\n").ends_with(name_rule)
    expect join("mary").contains("Here now: ann, bob, mary.\n")
    welcome = send("yan", "yan@reef k7dm3xwa\n")
    expect welcome.contains("Here now: ann, bob, mary, yan.\n")
    expect code_in(way_back(welcome)) != "K7DM3XWA"
  })
}

test "after a pod is refused, a player is asked for one until they name one that's allowed"
    with scenarios {
  (pod, company) = each(("reef", "ann, bob"), ("main", "zoe"))
  with_server(() => {
    _ = gather(["ann", "bob"], "reef")
    _ = join("zoe") + receive("zed")
    for line in ["zed@my-pod", "zed", "zed@the reef", "zed", "zed@the atlantic", "zed@"] {
      expect send("zed", "{line}\n") == pod_rule
    }

    expect receive("zoe") == "" and receive("ann") == ""
    expect send("zed", "zed@{pod}\n").contains("Here now: {company}, zed.\n")
  })
}

test "whatever was refused, a player joins no pod but the last that they named, as they named it" (
  refused: [(Misnomer, Destination); 3],
  last: Destination,
) with scenarios {
  ending = each(last, :unnamed)
  with_server(() => {
    for reef in Reef.all { _ = send(reef.name, "sam@{reef.name}\n") }
    _ = receive("new")
    var wanted: Reef? = :main
    for (name, to) in refused {
      wanted = to.leads_to(wanted, name is :held)
      expect send("new", "{name.typed}{to.typed()}\n")
        == if wanted is none { pod_rule } else { name.answer }
    }

    wanted = ending.leads_to(wanted, false)
    reply = send("new", "zed{ending.typed()}\n")
    expect if wanted is none { reply == pod_rule } else { reply.contains("zed swims in") }
    for reef in Reef.all {
      expect receive(reef.name)
        == if reef == wanted { "zed swims in. Here now: sam, zed.\n" } else { "" }
    }
  })
}

test "a held name is known in capitals, even if that makes it too long for a new one"
    with scenarios {
  with_server(() => {
    _ = gather(["ann", "bob"], "reef")
    line = way_back(join("Weißwurstkönigin@q"))
    expect send("new", "WEISSWURSTKÖNIGIN@reef\n").ends_with(name_rule)
    expect send("new", "WEISSWURSTKÖNIGIN@Q\n") == add_your_code
    expect way_back(send("new", "WEISSWURSTKÖNIGIN@Q {code_in(line)}\n")) == line
  })
}

test "a pod's name may be too long only in a line that names a held place" with scenarios {
  with_server(() => {
    line = way_back(join("zed@Weißwurstkönigin"))
    expect send("new", "yan@WEISSWURSTKÖNIGIN\n").ends_with(pod_rule)
    expect send("new", "ZED@WEISSWURSTKÖNIGIN {code_in(line)}\n").contains("{reminder}{line}\n")

    // Another try is for the pod as it was spelled, even once that has emptied.
    expect send("yan", "ZED@WEISSWURSTKÖNIGIN\n").ends_with(add_your_code)
    close("new")
    wait(3s)
    welcome = join("yan")
    expect welcome.contains("Here now: yan.\n{reminder}yan@Weißwurstkönigin ")
  })
}

test "a name is known whichever kind of i it's typed with" with scenarios {
  with_server(() => {
    _ = gather(["ann", "bob"], "reef")
    line = way_back(send("Işık", "Işık@reef\n"))
    _ = join("İpek@reef") + send("ann", "start\n")
    _ = send_until("Işık", "", "Nap 1, turn 1.") + send("Işık", "l5\n")
    expect send_until("ann", "", "Nap 1, turn 2.").contains("SNORT! ann")
    expect send("ann", "bet IŞIK\nbet ipek\n") == "ann bets on Işık.\nann bets on İpek.\n"
    _ = send("ann", "tell ışık hi\n")
    expect receive("Işık").ends_with("<ann whispers to Işık> hi\n")

    welcome = send("new", "IŞIK@REEF {code_in(line)}\n")
    expect way_back(welcome) == line and welcome.contains("Your whale is yours again.")
    expect send("other", "ipek@reef\n").ends_with(add_your_code)
    expect send("other", "Mıldred\n") == "That name is taken. Another?\n"
    expect send("other", "Isik@reef\n").contains("You'll play in the next.")
  })
}

test "a pod is known whichever kind of i it's typed with, and is shown with its own"
    with scenarios {
  with_server(() => {
    line = way_back(join("zed@ılık"))
    expect line.starts_with("zed@ılık ")
    expect way_back(send("new", "ZED@ILIK {code_in(line)}\n")) == line
  })
}
