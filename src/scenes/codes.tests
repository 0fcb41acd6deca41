// Codes: who is told one, and the ways of typing one at the name prompt.
import unicode
import server/scenarios { close, wait }
import ../main { with_server }
import ./client {
  Reef, add_your_code, begin_night, code_in, gather, goodbye, join, name_rule, receive, reminder,
  send, send_until, settle_in_reef, thats_a_code, way_back,
}

// In another case, most of these become several letters, a letter and a mark, or a different
// letter.
const awkward_letters = "aßẞﬃŉǰΐᾳςǅİı"

table Gap  | typed: Str {
  no_space | ""
  space    | " "
  several  | " \t "
  wide     | "\u{3000}"
}

// Where a player puts their code, and whether the line names their pod.
type Layout = after_name | before_pod | after_pod | twice

data Return { layout: Layout, gap: Gap, capitals: u32 }

fn Return.typed(self, name: Str, pod: Str, code: Str) -> Text {
  tail = "{@gap.typed}{code}"
  line = match @layout {
    :after_name => "{name}{tail}"
    :before_pod => "{name}{tail}@{pod}"
    :after_pod => "{name}@{pod}{tail}"
    :twice => "{name}{tail}@{pod} {code}"
  }

  in_mixed_case(line, @capitals)
}

// Each bit says whether a character is in capitals.
fn in_mixed_case(text: Str, capitals: u32) -> Text {
  var mixed = ""
  for at, c in text.char_list() {
    is_capital = ((capitals >> (at % 32)) & 1) == 1
    mixed.add(if is_capital { unicode.upper("{c}") } else { unicode.lower("{c}") })
  }

  mixed
}

data Spelling { letters: [u8; 16], size: Int where 1 <= it <= 16 }

fn Spelling.text(self) -> Text {
  choices = awkward_letters.char_list()
  @letters[..@size].map(pick => "{choices[Int(pick) % choices.size]}").join("")
}

test "a player alone is told their code: on joining, as a night starts and after help"
    with scenarios {
  with_server(() => {
    ann_heard = join("ann")
    bob = way_back(join("Bob"))
    expect bob == "Bob@main {code_in(bob)}" and code_in(bob).size == 8
    expect way_back(join("cy@Reef")).starts_with("cy@reef ")

    started = send("ann", "start\n")
    expect way_back(started) == way_back(ann_heard)
    expect way_back(receive("Bob")) == bob
    expect send("Bob", "help\n").ends_with("look, help, quit\n{reminder}{bob}\n")
    expect not (ann_heard + started + receive("ann")).contains(code_in(bob))
  })
}

test "a rival can't play the whale of a player who has hung up" with scenarios {
  with_server(() => {
    reef = begin_night(["ann", "bob"], "reef")
    _ = send("bob", "l1\n")
    close("bob")
    expect receive("ann") == "bob swims off.\n"
    expect send("rival", "bob@reef\n").ends_with(add_your_code)
    expect send("rival", "bob@reef {reef.code("ann")}\n") == add_your_code
    expect receive("ann") == ""
    expect send_until("ann", "", "The bubbles rise").contains("bob      blows 1 bubble left")
  })
}

test "a player who is asked for their code can give it after their name" with scenarios {
  (is_asked, form) = each((true, "bob CODE"), (true, "bobCODE"), (false, "BOBCODE@reef"))
  with_server(() => {
    reef = gather(["ann", "bob"], "reef")
    if is_asked {
      expect send("new", "bob@reef\n").ends_with(add_your_code)
      expect send("new", "bob {reef.code("ann")}\n") == add_your_code
    }

    expect way_back(send("new", "{form.replace("CODE", reef.code("bob"))}\n"))
      == reef.way_back("bob")
    expect receive("bob") == goodbye
    expect not (reef.heard["ann"] + receive("ann")).contains(reef.code("bob"))
  })
}

test "a player who is asked for a code can take another name instead" with scenarios {
  with_server(() => {
    reef = gather(["ann", "bob"], "reef")
    expect send("new", "bob@reef\n").ends_with(add_your_code)
    expect send("new", "{reef.code("bob")}\n") == thats_a_code
    expect send("new", "Mary Caroline\n") == name_rule
    expect send("new", "bobby\n").contains("Here now: ann, bob, bobby.\n")
  })
}

test "a name and code with no pod aren't tried beyond the main pod" with scenarios {
  with_server(() => {
    reef = gather(["ann", "bob"], "reef")
    expect send("new", "bob {reef.code("bob")}\n").ends_with(name_rule)
  })
}

test "after a held name and its pod, a second word is a try at the code" with scenarios {
  with_server(() => {
    settle_in_reef()
    _ = join("zed@the") + receive("new")
    expect send("new", "zed@the reef\n") == add_your_code
    expect send("new", "yan\n").contains("Here now: zed, yan.\n{reminder}yan@the ")
  })
}

test "a full-width space ends a word at the name prompt, but not in a command" with scenarios {
  with_server(() => {
    settle_in_reef()
    expect send("ann", "say\thi\n") == "<ann> hi\n"
    expect send("ann", "say\u{3000}hi\n") == "Eh? Try l2, r1, 0, say TEXT or help.\n"
    _ = receive("new")
    expect send("new", "bob@reef\u{3000}oops\n") == add_your_code
  })
}

test "however a player types their name and code, they get their place, and the pod is told just that" (
  typing: Return,
  pod: Reef,
  has_hung_up: Bool,
) with scenarios {
  with_server(() => {
    bob = way_back(send("bob", "bob@{pod.name}\n"))
    code = code_in(bob)

    // Their names begin as bob's line does.
    others = ["bo", "bob{code[..1]}"].map(name => "{name}@{pod.name}")
    for other in others { _ = join(other) }
    _ = send("bob", "start\n")
    if has_hung_up { close("bob") }
    for other in others { _ = receive(other) }

    if typing.layout is :after_name and pod is not :main {
      expect send("new", "bob@{pod.name}\n").ends_with(add_your_code)
    }

    expect send("new", "{typing.typed("bob", pod.name, code)}\n").contains("{reminder}{bob}\n")
    for other in others {
      heard = receive(other)
      expect heard.starts_with("bob swims in.") and heard.lines().size == 1
      expect not heard.upper_ascii().contains(code)
    }
  })
}

test "the line that's shown brings a player back, however the names are spelled" with scenarios {
  (name, pod) = each(("İpek", "İzmir"), ("Jose\u{301}", "ß".repeat(16)), ("鯨", "MAIN"))
  with_server(() => {
    _ = send("ann", "ann@{pod}\n")
    line = way_back(send("first", "{name}@{pod}\nstart\n"))
    close("first")
    wait(1s)
    expect send("again", "{line}\n").contains("Your whale is yours again.")
  })
}

test "any name and pod that a player can join with bring them back, in any case" (
  name: Spelling,
  pod: Spelling,
  typing: Return,
) with scenarios {
  with_server(() => {
    address = "{name.text()}@{pod.text()}"
    line = way_back(send("first", "{address}\n"))
    expect send("new", "{unicode.upper(address)}\n").ends_with(add_your_code)
    typed = typing.typed(name.text(), pod.text(), code_in(line))
    expect send("new", "{typed}\n").contains("{reminder}{line}\n")
  })
}

test "a code that's typed by itself isn't announced to the pod as a name" with scenarios {
  with_server(() => {
    reef = begin_night(["ann", "bob"], "reef")
    expect send("new", "bob@reef\n").ends_with(add_your_code)
    expect send("new", "{reef.code("bob").lower_ascii()}\n") == thats_a_code
    expect receive("ann") == ""
  })
}

test "whatever else is typed around a code, its pod is told nothing" (capitals: u32)
    with scenarios {
  with_server(() => {
    reef = gather(["ann", "bob"], "reef")
    code = in_mixed_case(reef.code("bob"), capitals)
    expect send("new", "bob@reef\n").ends_with(add_your_code)
    for form in ["bbo#", "ann#", "#bob", "bob#x", "é#é", "##", "bbo#@reef"] {
      expect send("new", "{form.replace("#", code)}\n") == thats_a_code
    }

    for form in [
      "ann #", "bob # x", "bob x #", "bob x#", "bob #x", "bob x@reef #", "bob x #@reef",
    ] {
      expect send("new", "{form.replace("#", code)}\n") == add_your_code
    }

    expect receive("ann") == "" and receive("bob") == ""
  })
}

test "a full pod still knows a code that's typed by itself" with scenarios {
  with_server(() => {
    reef = gather(["ann", "bob"], "reef")
    for i in 0..6 { _ = join("p{i}@reef") }
    expect send("new", "{reef.code("bob")}@reef\n").ends_with(thats_a_code)
  })
}

test "a full pod doesn't say whether a longer name has a code in it" with scenarios {
  with_server(() => {
    reef = gather(["ann", "bob"], "reef")
    for i in 0..6 { _ = join("p{i}@reef") }
    expect send("new", "x{reef.code("bob")}@reef\n").contains("That pod is full")
    expect way_back(send("new", "bob{reef.code("bob")}\n")) == reef.way_back("bob")
  })
}
