test "the last choice that counted is the one that's played" {
  var (pod, now) = first_turn(four, 1)
  pod.choose("ann", 3, :left)
  pod.choose("ann", 2, :right)
  pod.choose("ann", 6, :left)
  expect pod.read("ann").ends_with("You have only 5 bubbles left, so that didn't count.\n")
  now = pod.wait(now)
  expect pod.read("bob").contains("ann  blows 2 bubbles right")
}

test "a late choice isn't carried into the next turn, and spent breath stays spent" {
  var (pod, now) = first_turn(four, 1)
  pod.choose("ann", 1, :left)
  now = pod.wait(now)
  pod.choose("ann", 2, :left)
  expect pod.read("ann").ends_with("Not now. Wait until you're asked.\n")

  now = pod.wait(now)
  pod.choose("ann", 5, :left)
  expect pod.read("ann").ends_with("You have only 4 bubbles left, so that didn't count.\n")
  now = pod.wait(now)
  expect pod.read("ann").contains("ann  drifts")
}

test "a whale that's awake can't blow, and its neighbors meet across it" {
  var (pod, now) = first_turn(four, 1)
  seated = pod.game().names()
  pod.choose(seated[0], 5, :right)
  now = pod.wait(now)
  now = pod.wait(now)
  pod.choose(seated[1], 1, :left)
  expect pod.read(seated[1]).ends_with(
    "turn 2. You're awake until the next nap.\n{how_to_bet}You're awake until the next nap.\n"
  )
  expect pod.read(seated[2])
    .contains("l1..l5 lifts {seated[0]}, r1..r5 lifts {seated[3]}, or 0? (10s)")
}
