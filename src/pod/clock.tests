test "a night of silent players reaches dawn" {
  var (pod, now) = first_turn(four[..each(1, 4)], each(0..5))
  for _ in 0..100 {
    if pod.is_playing() { now = pod.wait(now) }
  }

  expect not pod.is_playing()
  text = pod.read("ann")
  expect text.contains("=== Nap 3 of 3 ===") and text.ends_with("for another night.\n")
}

test "whatever the players do, the night ends" (seed: Int, steps: List<Step>) {
  var (pod, now) = first_turn(["ann", "bob"], seed)
  for step in steps { now = pod.take_step(step, seed, now) }

  // No whale can stay under for more than 11 turns, each of which has two phases.
  for _ in 0..3 * (1 + 2 * 11) {
    if pod.is_playing() { now = pod.wait(now) }
  }

  expect not pod.is_playing()
}

test "a turn between two players lasts its full time, whatever they do" {
  var (pod, now) = first_turn(["ann", "bob"], 1)
  pod.choose("ann", 1, :left)
  pod.advance(now + 9999ms)
  expect pod.read("bob") == ""
  expect pod.due_at() == now + 10s

  if each(true, false) { pod.choose("bob", 0, :left) } else { pod.leave("bob") }
  pod.advance(now + 9999ms)
  expect not pod.read("ann").contains("The bubbles rise")
  pod.advance(now + 10s)
  expect pod.read("ann").contains("The bubbles rise")
}

test "the only player still asleep doesn't wait for one who's awake" {
  var (pod, now) = first_turn(["ann", "bob"], 7)
  expect pod.game().names()[..2] == ["ann", "bob"]
  pod.choose("ann", 5, :right)
  now = pod.wait(now)
  now = pod.wait(now)
  expect pod.read("bob").ends_with("turn 2. You're awake until the next nap.\n{how_to_bet}")
  expect pod.due_at() == now + 10s

  pod.choose("ann", 0, :left)
  expect pod.wait(now) == now
}
