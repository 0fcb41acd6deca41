test "nobody can take a computer whale's name" {
  var pod = Pod.new("reef", 10s)
  expect pod.arrive("moby", Clock.monotonic()) fails :name_taken
}

test "a latecomer watches, isn't waited for, and plays in the next night" {
  var (pod, now) = first_turn(["ann"], 1)
  pod.arrive("bob", now)
  expect pod.read("bob").ends_with("turn 1. You're watching until the next night.\n")
  pod.choose("bob", 1, :left)
  expect pod.read("bob") == "You're only watching tonight.\n"
  pod.choose("ann", 0, :left)
  expect pod.wait(now) == now

  pod.wait_for_dawn(edit now)
  pod.start("bob", random.new(2), now)
  expect pod.game().names().has("bob")
}

test "a player who drops out keeps their place, their whale and their secret" {
  var (pod, now) = first_turn(List.filled_by(8, i => "p{i}"), 1)
  pod.choose("p3", 2, :left)
  pod.leave("p3")
  expect pod.arrive("stranger", now) fails :pod_full
  expect pod.arrive("P3", now) fails :name_held
  expect pod.come_back("p3", each(none, code_for("p4")), ConnectionId(1)) fails :name_held

  pod.come_back("p3", code_for("p3"), ConnectionId(1))
  expect pod.try_greet("p3", now + 4s)
  welcome = pod.read("p3")
  expect welcome.contains("Your whale is yours again.") and welcome.ends_with("(6s)\n")
  expect not welcome.contains("2 bubbles")
  now = pod.wait(now)
  expect pod.read("p3").contains("p3  blows 2 bubbles left")
}

test "a player who had fallen too far behind starts afresh on their new connection" {
  var (pod, now) = first_turn(["ann", "bob"], 1)
  for _ in 0..100 { pod.tell("bob", "z".repeat(1000)) }
  pod.come_back("bob", code_for("bob"), ConnectionId(1))
  expect pod.try_greet("bob", now)
  outbox = pod.take_outbox("bob")
  expect not outbox.is_last and outbox.text.starts_with("bob swims in.")
}
