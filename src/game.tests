fn players(count: Size) -> List<Text> { List.filled_by(count, i => "p{i}") }

// Everything that a game of silent players shows.
fn transcript(joined: [Text], seed: Int) -> Text {
  var game = Game.new(joined, random.new(seed)), text = ""
  while not game.night.is_over() {
    if game.night.is_nap_over() { game.begin_next_nap() }
    choices = game.begin_turn()
    text.add(game.end_turn(choices) + game.draw())
  }

  text + game.dawn()
}

test "computer whales fill a pod to four, and stay out of a larger one" (seed: Int) {
  for count in 1..=8 {
    game = Game.new(players(count), random.new(seed))
    expect game.seats.size == max(count, 4)
    expect Set.of(game.names()).size == game.seats.size
    expect game.seats.filter(seat => seat.computer is none).map(seat => seat.name).sorted()
      == players(count)
    expect Set.of(game.dreams).size == 3 * game.seats.size
  }
}

test "the seed decides the game, and the order of joining doesn't" {
  seed = each(0..20)
  expect transcript(["ann", "bob"], seed) == transcript(["bob", "ann"], seed)
  expect transcript(["ann", "bob"], seed) != transcript(["ann", "bob"], seed + 1)
}

test "the computer whales have chosen before any player can" {
  var game = Game.new(["ann"], random.new(each(0..10)))
  choices = game.begin_turn()
  for at, seat in game.seats { expect choices.has_chosen(at) == (seat.name != "ann") }
}

test "a launch is drawn in its own turn only" {
  var game = Game.new(players(4), random.new(1))
  var choices = game.begin_turn()
  choices.cast(0, Blow { bubbles: 5, side: :right })
  expect game.end_turn(choices).contains("SNORT! {game.seats[1].name} ")
  expect game.draw().contains("SNORT!") and game.draw().contains("o x5")

  choices = game.begin_turn()
  _ = game.end_turn(choices)
  expect not game.draw().contains("SNORT!") and game.draw().contains("(o##)=<")
}
