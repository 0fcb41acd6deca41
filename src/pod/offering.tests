// Offers and all that follows from them: truces, betrayal, and how the computer whales deal.
import ../referee

// The seats are ann, Mildred, Gnash and Moby, at depths 5, 6, 4 and 4.
fn alone() -> (Pod, MonotonicTime) {
  (pod, now) = first_turn(["ann"], 7)
  expect pod.game().names() == ["ann", "Mildred", "Gnash", "Moby"]
  (pod, now)
}

// Returns all that the player is told of their offer.
fn Pod.answer_to_offer(edit self, name: Str, whom: Whom) -> Text {
  _ = @read(name)
  @offer(name, whom)
  @read(name)
}

// Lets the night run out, and returns the lines that ann is sent after the winner's.
fn Pod.last_words(edit self, edit now: MonotonicTime) -> Text {
  @wait_for_dawn(edit now)
  text = @read("ann")
  after = text.cut_text("at breakfast.\n").1 else panic("there's no winner in {text}")
  after.trim_suffix("Type start for another night.\n")
}

// The words in a row of the last picture in this text, such as "2 2 4 4" for `depth`.
fn row(text: Str, label: Str) -> Text? {
  line = try text.lines().last_where(each => each.starts_with("{label} "))
  line.words().list()[1..].join(" ")
}

// The lines of a reveal that tell of snorts and truces.
fn told(text: Str) -> List<Text> {
  marks: [Str] = ["SNORT! ", "BETRAYAL! ", " make a truce.", " turns "]
  text.lines().filter(line => marks.any(mark => line.contains(mark))).map(line => "{line}")
}

test "an offer stands for its turn and the next, and can't be renewed meanwhile" {
  var (pod, now) = foursome()
  pod.offer("ann", :beside(:right))
  pod.offer("dan", :named("CAT"))
  expect pod.turn_with(edit now, [], reader: "cat").contains(
    "\nann has offered a truce. Type tl to agree.\ndan has offered a truce. Type tr to agree.\nNap"
  )

  expect pod.answer_to_offer("ann", :named("cat")) == "You've already offered.\n"
  expect not pod.turn_with(edit now, [], reader: "cat").contains("has offered")
  expect pod.answer_to_offer("ann", :named("cat")) == "ann offers cat a truce.\n"
}

test "an offer passes over a whale that's awake, which can't make one" {
  var (pod, now) = foursome()
  pod.choose("dan", 4, :right)
  _ = pod.turn_with(edit now, [])
  expect pod.answer_to_offer("bob", :named("ann")) == "You're awake until the next nap.\n"
  expect pod.answer_to_offer("ann", :named("bob")) == "That isn't a neighbor.\n"
  expect pod.answer_to_offer("ann", :beside(:left)) == "ann offers dan a truce.\n"
}

test "an offer isn't a choice, and doesn't move the clock" {
  var (pod, now) = first_turn(four[..each(1, 4)], 1)
  pod.offer("ann", :beside(:left))
  expect pod.read("ann").starts_with("ann offers ") and pod.due_at() == now + 10s
}

test "an answer in the next turn makes a truce, and one in the turn after that doesn't" {
  var (pod, now) = foursome()
  turns_late = each(1, 2)
  pod.offer("ann", :beside(:left))
  for _ in 0..turns_late { _ = pod.turn_with(edit now, []) }
  pod.offer("bob", :beside(:right))
  text = pod.turn_with(edit now, [])
  expect text.contains("bob and ann make a truce.") == (turns_late == 1)
  expect text.contains("\ntruce ") == (turns_late == 1)
  expect text.contains("bob has offered a truce. Type tl to agree.") == (turns_late == 2)
}

test "offers make no truce if either whale wakes, or fewer than three are left asleep" {
  var (pod, now) = foursome()
  pod.offer("ann", :beside(:right))
  pod.offer("cat", :beside(:left))
  match each(0..3) {
    0 => pod.choose("bob", 5, :right)
    1 => pod.choose("dan", 5, :left)
    else => {
      pod.choose("ann", 4, :left)
      pod.choose("cat", 3, :right)
    }
  }

  text = pod.turn_with(edit now, [])
  expect text.contains("SNORT!") and not text.contains("truce")
}

test "leaving ends no offer and no truce, but waking does" {
  var (pod, now) = foursome()
  pod.offer("bob", :beside(:right))
  pod.leave("bob")
  pod.offer("ann", :beside(:left))
  expect pod.turn_with(edit now, []).contains("bob and ann make a truce.")
  expect pod.turn_with(edit now, []).contains("\ntruce ")
  pod.choose("dan", 2, :right)
  text = pod.turn_with(edit now, [])
  expect text.contains("SNORT! bob") and not text.contains("truce")
}

test "a truce doesn't bind in the turn that makes it" {
  var (pod, now) = foursome()
  _ = pod.turn_with(edit now, ["ann tl"])
  text = pod.turn_with(edit now, ["bob tr", "ann l1"])
  expect told(text) == ["bob and ann make a truce."] and row(text, "dreams") == "32 28 16 14"
}

test "a truce is over once only two are asleep" {
  var (pod, now) = foursome()
  _ = pod.turn_with(edit now, ["ann tr", "cat tl"])
  _ = pod.turn_with(edit now, [])
  expect row(pod.turn_with(edit now, ["dan r2"]), "truce") == "> <"
  text = pod.turn_with(edit now, ["cat r2", "ann l1"])
  expect row(text, "depth") == "0 0 2 4" and not text.contains("truce")

  expect pod.answer_to_offer("ann", each(Whom.beside(:right), Whom.named("nobody")))
    == "No truces with only two asleep.\n"
  expect not pod.turn_with(edit now, ["ann r1"]).contains("BETRAYAL")
}

test "a bubble beneath a partner works as usual, ends the truce and costs a quarter" {
  var (pod, now) = foursome()
  _ = pod.turn_with(edit now, ["ann truce BOB", "bob tr"])
  text = pod.turn_with(edit now, ["ann l1"])
  expect text.contains("drifts\nBETRAYAL! ann breaks a truce with bob, and pays 4 dreams.\n\n")
  expect row(text, "depth") == "2 2 4 4" and row(text, "dreams") == "32 32 12 14"
  expect row(text, "truce") is none and row(text, "total") == "32 32 12 14"

  expect not pod.turn_with(edit now, ["ann l1"]).contains("BETRAYAL")
  expect pod.last_words(edit now) == "Most treacherous: ann (1 betrayal).\n"
}

test "a betrayal that's taken back in time is none" {
  var (pod, now) = foursome()
  _ = pod.turn_with(edit now, ["ann tl", "bob tr"])
  text = pod.turn_with(edit now, ["ann l1", each("ann 0", "ann l0")])
  expect row(text, "dreams") == "32 20 20 14" and row(text, "truce") == "> <"
  expect not text.contains("BETRAYAL") and pod.last_words(edit now) == ""
}

test "a victim is paid after waking, and keeps all of the payment" {
  var (pod, now) = foursome()
  _ = pod.turn_with(edit now, ["ann tl", "bob tr"])
  _ = pod.turn_with(edit now, [])
  text = pod.turn_with(edit now, ["ann l2"])
  expect told(text) == [
    "SNORT! bob is nudged awake by ann. (-10 dreams)",
    "BETRAYAL! ann breaks a truce with bob, and pays 7 dreams.",
  ]

  expect row(text, "dreams") == "72 17 21 26"
}

test "two who betray each other both pay, even one who has just woken" {
  var (pod, now) = foursome()
  _ = pod.turn_with(edit now, ["ann tl", "bob tr"])
  _ = pod.turn_with(edit now, [])
  text = pod.turn_with(edit now, ["ann l2", "bob r4"])
  expect told(text) == [
    "SNORT! ann is nudged awake by bob. (-10 dreams)",
    "BETRAYAL! bob breaks a truce with ann, and pays 7 dreams.",
    "BETRAYAL! ann breaks a truce with bob, and pays 2 dreams.",
  ]

  expect row(text, "dreams") == "72 23 15 26"
}

test "a traitor's fine leaves out what it's paid in the same turn" {
  var (pod, now) = foursome()
  made = pod.turn_with(edit now, ["ann tl", "ann tr", "bob tr", "cat tl"])
  expect row(made, "truce") == "> <> <"
  text = pod.turn_with(edit now, ["bob r1", "ann r1"])
  expect told(text) == [
    "BETRAYAL! bob breaks a truce with ann, and pays 4 dreams.",
    "BETRAYAL! ann breaks a truce with cat, and pays 5 dreams.",
  ]

  expect row(text, "dreams") == "32 12 19 23"
  expect pod.last_words(edit now) == "Most treacherous: bob and ann (1 betrayal).\n"
}

test "betraying one partner leaves the truce with the other" {
  var (pod, now) = foursome()
  _ = pod.turn_with(edit now, ["ann tl", "ann tr", "bob tr", "cat tl"])
  text = pod.turn_with(edit now, ["ann l1", "dan tl", "cat tr"])
  expect told(text)
    == ["BETRAYAL! ann breaks a truce with bob, and pays 4 dreams.", "dan and cat make a truce."]
  expect row(text, "truce") == "< > <>"
}

test "a betrayal that leaves only two asleep is still paid for" {
  var (pod, now) = foursome()
  _ = pod.turn_with(edit now, ["ann tl", "bob tr"])
  for _ in 0..2 { _ = pod.turn_with(edit now, []) }

  // Bob wakes with 20 of his 40 dreams, and ann sinks to depth 2 and scores 20 more than her 40.
  text = pod.turn_with(edit now, ["ann l1"])
  expect row(text, "depth") == "0 0 2 2" and row(text, "dreams") == "36 35 45 46"
}

test "betrayals are counted across naps, but not across nights" {
  var (pod, now) = foursome()
  for nap_index in 0..2 {
    while pod.game().night.nap_index < nap_index { now = pod.wait(now) }
    expect pod.turn_with(edit now, ["ann tl", "bob tr"]).contains("make a truce")
    _ = pod.turn_with(edit now, ["ann l1", if nap_index == 0 { "bob r1" } else { "bob 0" }])
  }

  expect pod.last_words(edit now) == "Most treacherous: ann (2 betrayals).\n"
  pod.start("ann", random.new(7), now)
  expect pod.last_words(edit now) == ""
}

test "a refusal ends the offer, and Moby goes by his depth as the turn began" {
  var (pod, now) = alone()
  refused = pod.turn_with(edit now, ["ann truce moby", "ann 0"])
  expect told(refused) == ["Moby turns ann down."] and row(refused, "depth") == "4 5 3 3"

  expect pod.answer_to_offer("ann", :beside(:left)) == "ann offers Moby a truce.\n"
  agreed = pod.turn_with(edit now, ["ann 0"])
  expect told(agreed) == ["ann and Moby make a truce."] and row(agreed, "truce") == "< >"
}

test "a computer whale that wakes gives no answer" {
  var (pod, now) = alone()
  text = pod.turn_with(edit now, each(["ann tl", "ann l5"], ["ann tr", "ann r5"]))
  expect told(text).size == 1 and told(text)[0].starts_with("SNORT! M")
}

test "Mildred keeps her truce, holds a grudge until dawn, and is willing again the next night" {
  var (pod, now) = alone()
  _ = pod.turn_with(edit now, ["ann tl", "ann tr", "ann 0"])
  betrayed = pod.turn_with(edit now, ["ann r1"])
  expect betrayed.contains("BETRAYAL! ann breaks a truce with Mildred, and pays 4 dreams.")
  expect not betrayed.lines().any(line => line.starts_with("  Mildred") and line.ends_with("ann"))

  // The two sit side by side, so they're neighbors whenever both are asleep.
  var text = "", blown = 0
  while pod.is_playing() {
    is_ann_asleep = pod.game().night.whales[0].is_asleep()
    pod.type_lines(["ann truce Mildred"])
    now = pod.wait(now)
    news = pod.read("ann")
    for line in news.lines()
        .filter(each => is_ann_asleep and each.starts_with("  Mildred  blows")) {
      expect line.ends_with("beneath ann")
      blown += 1
    }

    text.add(news)
  }

  expect blown > 0 and text.contains("Mildred turns ann down.")
  expect not text.contains("make a truce") and not text.contains("Mildred offers")

  pod.start("ann", random.new(7), now)
  now = pod.wait(now)
  expect told(pod.turn_with(edit now, ["ann tr"])) == ["ann and Mildred make a truce."]
}

test "the computer whales plead with the players" {
  // It's left to chance, and a silent player is soon awake, so a single night may have no plea.
  var pleas = 0
  for seed in 0..20 {
    var (pod, now) = first_turn(["Zed"], seed)
    pod.wait_for_dawn(edit now)
    pleas += pod.read("Zed").lines().count(line => line.starts_with("<") and line.contains("Zed"))
  }

  expect pleas >= 10
}

test "a plea to a player comes with an offer if one is allowed, and nothing else does" {
  var offers = 0, bare_pleas = 0
  for seed in 0..120 {
    var (pod, now) = first_turn(["ann"], seed)
    var last_offers = List<Text>()
    while pod.is_playing() {
      now = pod.wait(now)
      text = pod.read("ann")
      if pod.play?.phase is not some(:choosing(_)) { continue }

      lines = text.lines()
      is_crowded = pod.game().night.whales.count(whale => whale.is_asleep()) >= 3
      var expected = List<Text>()
      for at, line in lines {
        if not (line.starts_with("<") and line.contains(" ann")) { continue }
        pleader = line[1..].cut('>').0
        offer = "{pleader} offers ann a truce."
        if is_crowded and not last_offers.has(offer) {
          expect lines[at + 1] == offer and text.contains("\n{pleader} has offered a truce.")
          expected.push(offer)
        } else {
          bare_pleas += 1
        }
      }

      expect text.count(" offers ") == expected.size
      offers += expected.size
      last_offers = expected
      pod.choose(
        "ann",
        if pod.game().night.whales.any(whale => whale.depth == 1) { 1 } else { 0 },
        :left,
      )
    }
  }

  expect offers >= 30 and bare_pleas >= 10
}

test "a computer whale's offer binds only if the player answers it" {
  does_answer = each(true, false)
  var truces_made = 0
  for seed in 0..40 {
    var (pod, now) = first_turn(["ann"], seed)
    while pod.is_playing() {
      now = pod.wait(now)
      text = pod.read("ann")
      expect not text.contains("turns ann down")
      truces_made += text.count("make a truce")
      for reply in ["tl", "tr"] {
        if does_answer and text.contains("Type {reply} to agree.") {
          pod.type_lines(["ann {reply}"])
        }
      }
    }
  }

  expect if does_answer { truces_made >= 5 } else { truces_made == 0 }
}

test "in many nights of dealing and betrayal, every turn agrees with the referee" {
  var text = ""
  for seed in 0..600 {
    players = List.filled_by([1, 2, 2, 3, 3, 5][seed % 6], i => "p{i}")
    var (pod, now) = first_turn(players, seed)
    var rng = random.new(seed), whales = referee.begin_nap(pod.game().draw(), [])
    while pod.is_playing() {
      for name in players {
        for side in Side.all {
          if rng.below(3) > 0 { pod.offer(name, :beside(side)) }
        }

        pod.choose(name, u64([0, 0, 0, 1, 1, 1, 2, 5][rng.below(8)]), Side.all[rng.below(2)])
      }

      now = pod.wait(now)
      news = pod.read("p0")
      if news.contains("=== Nap") { whales = referee.begin_nap(pod.game().draw(), whales) }
      referee.hear_offers(edit whales, news)
      if news.contains("The bubbles rise") {
        referee.play_turn(edit whales, news)
        expect referee.rows_under(pod.game().draw()) == referee.expected_rows(whales)
      }

      text.add(news)
    }

    expect text.ends_with("{referee.most_treacherous(whales)}Type start for another night.\n")
  }

  for sign in ["Moby breaks", "Gnash breaks", "Mildred breaks", "Gnash turns", "pays nothing"] {
    expect text.contains(sign)
  }
}
