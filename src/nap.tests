fn at_depths(depths: [Int]) -> List<Whale> {
  depths.map(depth => Whale { depth, breath: full_breath, dreams: 0 })
}

fn depths_of(whales: [Whale]) -> List<Int> { whales.map(whale => whale.depth) }

fn left(bubbles: Breath) -> Blow { Blow { bubbles, side: :left } }

fn right(bubbles: Breath) -> Blow { Blow { bubbles, side: :right } }

test "silent whales drift, and the shallowest dreams most" {
  after = play_turn(at_depths([2, 4, 6]), [no_bubbles; 3])
  expect depths_of(after) == [1, 3, 5]
  expect after.map(whale => whale.dreams) == [40, 12, 6]
}

test "a greedy dreamer is launched from both sides, and loses the smaller half" {
  var whales = at_depths([4, 2, 4, 4])
  whales[1] = Whale { depth: 2, breath: 5, dreams: 35 }
  after = play_turn(whales, [right(2), no_bubbles, left(1), no_bubbles])
  expect depths_of(after) == [5, -2, 4, 3]
  expect after.map(whale => whale.breath) == [3, 5, 4, 5]
  expect after[1].dreams == 18
}

test "the ring's ends are neighbors" {
  expect depths_of(play_turn(at_depths([5, 5, 5]), [left(2), no_bubbles, right(1)])) == [5, 4, 3]
}

test "bubbles pass a whale that's awake, and leave it alone" {
  after = play_turn(at_depths([4, 0, 4, -1]), [right(1), no_bubbles, right(2), no_bubbles])
  expect depths_of(after) == [2, 0, 4, -1]
}

test "a whale's bubbles count in the turn that wakes it, so the last two can wake together" {
  after = play_turn(at_depths([1, 1]), [left(3), right(3)])
  expect depths_of(after) == [0, 0]
  expect is_over(after)
}

test "the deepest dive still dreams" {
  after = play_turn(at_depths([6, 6]), [left(5), no_bubbles])
  expect after[0] == Whale { depth: 10, breath: 0, dreams: 1 }
}

test "nobody blows without the breath for it, or while awake" {
  expect Whale { depth: 3, breath: 2, dreams: 0 }.can_blow(left(2))
  expect not Whale { depth: 3, breath: 2, dreams: 0 }.can_blow(left(3))
  expect not Whale { depth: 0, breath: 2, dreams: 0 }.can_blow(left(1))
}

// The spec's words, a bubble at a time, on a ring of just the sleepers.
fn model_depths(whales: [Whale], blows: [Blow]) -> List<Int> {
  var depths = depths_of(whales)
  ring = List.filled_by(whales.size, seat => seat).filter(seat => whales[seat].depth > 0)
  for place, seat in ring {
    depths[seat] -= 1
    step = if blows[seat].side is :left { -1 } else { 1 }
    for _ in 0..blows[seat].bubbles {
      depths[seat] += 1
      depths[ring[(place + step).floor_mod(ring.size)]] -= 1
    }
  }

  depths
}

test "a whole nap agrees with a plain model, and ends" (
  starts: [StartDepth; 5],
  wishes: [[Blow; 5]; 12],
) {
  var whales = starts.map(depth => Whale.new(depth))
  for wished in wishes {
    if is_over(whales) { break }
    blows =
      List.filled_by(5, at => if whales[at].can_blow(wished[at]) { wished[at] } else { no_bubbles })
    expected = model_depths(whales, blows)
    whales = play_turn(whales, blows)
    expect depths_of(whales) == expected
  }

  expect is_over(whales)
}

fn with_dreams(amounts: [Int]) -> List<Whale> {
  amounts.map(dreams => Whale { depth: 3, breath: full_breath, dreams })
}

test "every fine is worked out before any is paid" {
  whales = with_dreams([16, 23, 3, 40])
  expect pay_fines(whales, [1, 2, none, none]) == with_dreams([12, 22, 8, 40])
  expect pay_fines(whales, [3, none, 3, 0]) == with_dreams([22, 23, 3, 34])
}
