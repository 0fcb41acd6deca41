fn seeded(seed: Int) -> Night {
  var rng = random.new(seed)
  Night.new(4, edit rng)
}

fn Night.depths(self) -> List<Int> { @whales.map(whale => whale.depth) }

fn Night.drift_through_nap(edit self) {
  while not @is_nap_over() { @play_turn([nap.no_bubbles; 4]) }
}

test "a seed always gives the same depths" (seed: Int) {
  expect seeded(seed).starts == seeded(seed).starts
}

test "seeds give every arrangement of depths" {
  expect Set.of(List.filled_by(2000, seed => seeded(seed).depths())).size == 81
}

test "over a night, every whale starts once at each depth" (seed: Int) {
  var night = seeded(seed), starts = List<List<Int>>()
  loop {
    starts.push(night.depths())
    night.drift_through_nap()
    if night.is_over() { break }
    night.begin_next_nap()
  }

  for seat in 0..4 {
    expect starts.map(depths => depths[seat]).sorted() == [4, 5, 6]
  }
}

test "the last whale asleep keeps everything, and the next nap brings breath back" {
  var night = seeded(1)
  night.whales = [Whale.new(4), Whale.new(4), Whale.new(4), Whale.new(4)]
  night.play_turn([
    Blow { bubbles: 1, side: :right },
    nap.no_bubbles,
    nap.no_bubbles,
    nap.no_bubbles,
  ])
  night.drift_through_nap()
  expect night.totals() == [8 + 12 + 20 + 40, 30, 36, 36]
  expect night.whales[0].breath == 4

  night.begin_next_nap()
  expect night.banked == [80, 30, 36, 36]
  expect night.whales.all(whale => whale.breath == 5 and whale.dreams == 0)
}
