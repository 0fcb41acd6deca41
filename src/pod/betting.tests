import ../referee

// Has each player try a bet or none, and checks what they and the watcher are told.
fn Pod.bet_at_random(
  edit self,
  edit whales: List<referee.Whale>,
  turn: Int,
  is_open: Bool,
  edit rng: random.Rng,
  now: MonotonicTime,
) {
  for seat in 0..whales.size {
    name = whales[seat].name
    if computer.has_name(name) or rng.below(2) == 0 { continue }
    on = rng.below(whales.size)
    expected: Text = if is_open {
      referee.answer_to_bet(whales, seat, on)
    } else {
      "Not now. Wait until you're asked."
    }

    _ = @read(name)
    @bet(name, whales[on].name.upper_ascii(), now)
    expect @read(name) == "{expected}\n"
    heard = @read("eve")
    expect heard == if expected.contains(" bets on ") { "{expected}\n" } else { "" }
    referee.hear_bets(edit whales, heard, turn)
  }
}

test "a turn's first bet counts, however many came just before it" {
  var (pod, now) = foursome()
  _ = pod.turn_with(edit now, ["bob l3"])
  for at in 0..12 { pod.bet("dan", ["bob", "cat"][at % 2], now) }
  expect pod.read("dan").ends_with("Too many bets at once, so that didn't count.\n")

  // No time has passed for the allowance, as if turns were very short.
  _ = pod.wait(now)
  pod.bet("dan", "ann", now)
  expect pod.read("dan").ends_with("\ndan bets on ann.\n")
}

test "in many nights of betting, the referee agrees, and each goes as it would with no bets" {
  var calls = List<Text>()
  for seed in 0..210 {
    players = List.filled_by(1 + seed % 7, i => "p{i}")
    var (pod, now) = first_turn(players, seed)
    pod.arrive("eve", now)
    _ = pod.read("eve")
    var plain = copy pod, rng = random.new(seed), turn = 1, is_open = true
    var whales = referee.begin_nap(pod.game().draw(), [])
    while pod.is_playing() {
      for name in players {
        (bubbles, side) = (u64([0, 0, 1, 1, 2, 5][rng.below(6)]), Side.all[rng.below(2)])
        pod.choose(name, bubbles, side)
        plain.choose(name, bubbles, side)
        if rng.below(2) == 0 { continue }
        pod.offer(name, :beside(side))
        plain.offer(name, :beside(side))
      }

      offers = pod.read("eve")
      referee.hear_offers(edit whales, offers)
      pod.bet_at_random(edit whales, turn, is_open, edit rng, now)
      expect pod.due_at() == plain.due_at()
      _ = plain.wait(now)
      now = pod.wait(now)

      news = pod.read("eve")
      call = news.lines().first_where(line => line.starts_with("Called it"))
      expect plain.read("eve") == offers + news.replace("{call else "Called it"}\n", "")
      if news.contains("=== Nap") {
        whales = referee.begin_nap(pod.game().draw(), whales)
        turn = 1
      }

      referee.hear_offers(edit whales, news)
      if news.contains("The bubbles rise") {
        referee.play_turn(edit whales, news)
        turn += 1
      }

      has_ended = news.contains("LAST WHALE ASLEEP") or news.contains("Nobody is left asleep")
      expect call == if has_ended { referee.called_it(whales) } else { none }
      if call is some(line) { calls.push(line) }
      is_open = referee.sleepers(whales).size > 1
      for seat, whale in whales {
        if computer.has_name(whale.name) { continue }
        is_asked = whale.depth <= 0 and news.contains("You're watching")
        expect pod.read(whale.name).ends_with("\n{referee.bet_line(whales, seat)}\n") == is_asked
      }
    }
  }

  for sign in ["), p", ") and p", "(turn 2)", "(turn 7)"] {
    expect calls.any(call => call.contains(sign))
  }
}
