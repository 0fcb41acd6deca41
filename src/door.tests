// Reads a first line, with nobody in any pod.
fn read_first(line: Str) -> Reading {
  with Shared = sea.new(7, 10s) {
    shared_state.read(Shared, state => read(line, names.main_pod, state))
  }
}

expect read_first(" Ann ") == :asks(Identity { name: "Ann", pod_name: "main" }, none)
expect read_first("Jose\u{301} @ Reef") == :asks(Identity { name: "José", pod_name: "reef" }, none)

expect read_first("ann @ reef \t K7DM3XWA ")
  == :asks(Identity { name: "ann", pod_name: "reef" }, none)

expect read_first(each("", "a b", "Mary Caroline")) == :bad_name("main")
expect read_first("@reef") == :bad_name("reef")
expect read_first(each("ann@", "ann@ ", "a@b@c", "a b@c d")) == :bad_pod
