// Each player in turn makes a choice and changes it, and the pod moves on as soon as it's due.
fn Pod.play_out_turn(edit self, typed: [(Text, [Blow; 2])], now: MonotonicTime) {
  for (name, blows) in typed {
    for blow in blows {
      @choose(name, u64(blow.bubbles), blow.side)
      @advance(now)
    }
  }

  if @play?.phase is some(:choosing(_)) { _ = @wait(now) }
}

// The lines in which a computer whale speaks, or its choice is revealed.
fn computer_deeds(text: Str) -> List<Text> {
  lines = text.lines().filter(line => {
    computer.Computer.all.any(
      each => line.starts_with("  {each.title} ") or line.starts_with("<{each.title}>")
    )
  })

  lines.map(line => "{line}")
}

test "in no turn does it matter who types first, even if players change their minds" (
  seed: Int,
  has_computers: Bool,
  wishes: [[Blow; 2]; 7],
) {
  players = if has_computers { four[..3] } else { four[..] }
  var (in_order, now) = first_turn(players, seed)
  var shuffled = copy in_order, rng = random.new(seed)
  while in_order.is_playing() {
    typed = players.map(_ => wishes[rng.below(wishes.size)])
    for at, name in players {
      for blow in typed[at] { in_order.choose(name, u64(blow.bubbles), blow.side) }
    }

    // Each player's two choices keep their order, with the others' anywhere among them.
    var order = List.filled_by(2 * players.size, i => i / 2)
    rng.shuffle(edit order)
    for i, at in order {
      blow = typed[at][order[..i].count(earlier => earlier == at)]
      shuffled.choose(players[at], u64(blow.bubbles), blow.side)
    }

    expect shuffled.due_at() == in_order.due_at()
    _ = shuffled.wait(now)
    now = in_order.wait(now)
    for name in players { expect in_order.read(name) == shuffled.read(name) }
  }
}

test "the order of typing changes no whale, even with the clock running between choices" (
  seed: Int,
  wishes: [[Blow; 2]; 7],
) {
  players = four[..each(2, 4)]
  var (forward, now) = first_turn(players, seed)
  var backward = copy forward, rng = random.new(seed)
  while forward.is_playing() {
    if forward.play?.phase is some(:choosing(_)) {
      typed = players.map(name => (name, wishes[rng.below(wishes.size)]))
      forward.play_out_turn(typed, now)
      backward.play_out_turn(typed.reversed(), now)
      expect forward.game().night.whales == backward.game().night.whales
    }

    _ = backward.wait(now)
    now = forward.wait(now)
  }
}

test "all night, nobody else can tell that ann made a choice and then changed it" (
  seed: Int,
  steps: [Step; 4],
  bluff: Blow,
  blow: Blow,
) {
  var (plain, now) = first_turn(["ann", "bob"], seed)
  var bluffed = copy plain
  while plain.is_playing() {
    bluffed.choose("ann", u64(bluff.bubbles), bluff.side)
    for step in [Step.look(:bob), Step.join(:cy)] + steps.filter(each => each is not :wait) {
      _ = plain.take_step(step, seed, now)
      _ = bluffed.take_step(step, seed, now)
    }

    // Holding her breath always counts, so it replaces the bluff even if the next is refused.
    for bubbles in [0, blow.bubbles] {
      plain.choose("ann", u64(bubbles), blow.side)
      bluffed.choose("ann", u64(bubbles), blow.side)
    }

    _ = bluffed.wait(now)
    now = plain.wait(now)
    for name in plain.roster.names() {
      expect plain.read(name) == bluffed.read(name) or name == "ann"
    }
  }
}

test "nobody else can tell that ann means to betray bob, whatever they do" (steps: List<Step>) {
  var (loyal, now) = foursome()
  _ = loyal.turn_with(edit now, ["ann tl", "bob tr"])
  var false_friend = copy loyal
  false_friend.choose("ann", 1, :left)
  for step in steps.filter(each => each is not :wait)
      + [Step.look(:bob), Step.offer(:bob, :right)] {
    _ = loyal.take_step(step, 7, now)
    _ = false_friend.take_step(step, 7, now)
  }

  for name in loyal.roster.names() {
    expect loyal.read(name) == false_friend.read(name) or name == "ann"
  }
}

test "the computer whales blow the same in any turn, whatever ann chooses in it" (
  seed: Int,
  blow: Blow,
) {
  var (pod, now) = first_turn(["ann"], seed)
  while pod.is_playing() {
    var tempted = copy pod
    tempted.choose("ann", u64(blow.bubbles), blow.side)
    _ = tempted.wait(now)
    now = pod.wait(now)
    expect computer_deeds(tempted.read("ann")) == computer_deeds(pod.read("ann"))
  }
}
