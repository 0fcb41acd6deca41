import ./night { Night }

// What a computer whale does from the middle of three seats, under a hundred seeds.
fn choices(computer: Computer, depths: [nap.StartDepth]) -> List<Blow> {
  choices_beside(computer, depths.map(depth => Whale.new(depth)), :neutral, :neutral)
}

fn choices_beside(computer: Computer, whales: [Whale], left: Regard, right: Regard) -> List<Blow> {
  List.filled_by(100, seed => {
    var rng = random.new(seed)
    computer.choose(whales, [left, :neutral, right], 1, edit rng)
  })
}

test "none with breath left drifts into the air" {
  expect choices(each(Computer.all), [5, 1, 5]).all(blow => blow.bubbles >= 1)
}

test "none wastes breath in deep water" {
  expect choices(each(Computer.all), [6, 6, 6]).all(blow => blow.bubbles == 0)
}

test "Gnash often launches a shallow neighbor, and Mildred spares one" {
  launches = choices(:spiteful, [6, 5, 2]).count(blow => blow.side is :right and blow.bubbles > 0)
  expect 50 <= launches <= 80
  expect choices(:timid, [6, 2, 2]).all(blow => blow.side is :left)
}

// The totals of a night in which seat 0 stays silent beside the three computer whales.
fn totals_beside_a_drifter(seed: Int) -> List<Int> {
  var rng = random.new(seed), played = Night.new(4, edit rng), order = Computer.all
  rng.shuffle(edit order)
  while not played.is_over() {
    if played.is_nap_over() { played.begin_next_nap() }
    var blows = List.filled(4, nap.no_bubbles)
    for at, computer in order {
      if played.whales[at + 1].is_asleep() {
        blows[at + 1] = computer.choose(played.whales, [Regard.neutral; 4], at + 1, edit rng)
      }
    }

    played.play_turn(blows)
  }

  totals = played.totals()
  var by_temper = List.filled(4, totals[0])
  for at, computer in order { by_temper[Int(computer) + 1] = totals[at + 1] }
  by_temper
}

test "each outscores a whale that only drifts, and each wins its share of nights" {
  nights = List.filled_by(500, seed => totals_beside_a_drifter(seed))
  for at in 1..4 {
    expect nights.sum(totals => totals[at]) > nights.sum(totals => totals[0])
    expect nights.count(totals => totals.max() == totals[at]) >= 50
  }
}

test "one pleads now and then, but only near the air" {
  computer = each(Computer.all)
  var rng = random.new(1), pleas = List<Text>()
  for _ in 0..90 {
    expect computer.banter(Whale.new(3), "ann", edit rng) is none
    if computer.banter(Whale.new(2), "ann", edit rng) is some(plea) { pleas.push(plea) }
  }

  expect 15 <= pleas.size <= 45 and Set.of(pleas).size == 3
  expect pleas.all(plea => plea.contains("ann"))
}

test "all agree to a truce but Moby in deep water, and none with a traitor" {
  (computer, depth) = (each(Computer.all), each(1..=6))
  is_aloof = computer.title == "Moby" and depth >= 4
  expect computer.would_agree(Whale.new(depth), :neutral) == not is_aloof
  expect not computer.would_agree(Whale.new(depth), :traitor)
}

type Depth = Int where 1 <= it <= 5

// Three whales that have each drifted up to these depths, so that the shallower have more dreams.
fn dozing(depths: [Depth]) -> List<Whale> {
  nap.play_turn(depths.map(depth => Whale.new(depth + 1)), [nap.no_bubbles; 3])
}

fn times_blown(blows: [Blow], side: Side) -> Int {
  blows.count(blow => blow.side == side and blow.bubbles > 0)
}

test "Mildred betrays only at depth 1, with a partner on each side" (depths: [Depth; 3]) {
  whales = dozing(depths)
  expect times_blown(choices_beside(:timid, whales, :partner, :neutral), :left) == 0
  expect times_blown(choices_beside(:timid, whales, :neutral, :partner), :right) == 0
  between = choices_beside(:timid, whales, :partner, :partner)
  expect between.all(blow => (blow.bubbles > 0) == (depths[1] == 1))
}

test "Moby sometimes betrays a richer partner, and no other unless he's cornered" (
  depths: [Depth; 3],
) {
  whales = dozing(depths)
  other = each(Regard.neutral, Regard.partner)
  betrayals = times_blown(choices_beside(:greedy, whales, :partner, other), :left)
  is_cornered = depths[1] == 1 and other is :partner
  expect betrayals == 0 or whales[0].dreams > whales[1].dreams or is_cornered
  expect 20 <= times_blown(choices_beside(:greedy, dozing([1, 2, 3]), :partner, other), :left) <= 50
}

test "Gnash often betrays a partner whom he could launch, even beside an easier mark" {
  other = each(Regard.neutral, Regard.partner)
  blows = choices_beside(
    :spiteful,
    dozing([3, 2, if other is :neutral { 1 } else { 5 }]),
    :partner,
    other,
  )
  expect 50 <= times_blown(blows, :left) <= 80
  expect blows.all(blow => blow.side is :right or blow.bubbles is 0 | 3)
  expect times_blown(choices_beside(:spiteful, dozing([4, 2, 5]), :partner, other), :left) == 0
}

test "none drifts into the air to keep a truce" {
  blows = choices_beside(each(Computer.all), dozing([5, 1, 5]), :partner, each(Regard.all))
  expect blows.all(blow => blow.bubbles >= 1)
}

test "every bubble goes beneath a traitor, whoever is on the other side" (depths: [Depth; 3]) {
  (computer, other) = (each(Computer.all), each(Regard.neutral, Regard.partner))
  expect times_blown(choices_beside(computer, dozing(depths), :traitor, other), :right) == 0
  expect times_blown(choices_beside(computer, dozing(depths), other, :traitor), :left) == 0
}
