// A scene runs the real main on a simulated network and clock, so a wait takes no time and a race
// can be repeated. Those here start and stop the server, and scenes/ has the rest, by subject.
import server/scenarios { checkpoint, close, run_command, send_sigterm }
import ./scenes/client { join, receive, send, send_until, way_back, without_codes }

const listen_address = "127.0.0.1:8090"

fn arguments(seed: Int) -> List<Text> { ["--listen", listen_address, "--seed", "{seed}"] }

pub fn with_server(seed: Int = 7, scenario: fn()) {
  scenarios.run(main, settings: arguments(seed), scenario)
}

pub fn restart_server(seed: Int = 7) { scenarios.start(arguments(seed)) }

test "a turn can't take no time" with scenarios {
  scenarios.run(main, autostart: false, () => {
    expect run_command("--listen {listen_address} --turn 0s").exit_code == 2
  })
}

test "the same seed gives the same night after a restart, but other codes" with scenarios {
  with_server(() => {
    nights = [7, 7, 8].map(seed => {
      restart_server(seed)
      _ = join("ann")
      night = send_until("ann", "start\n", "another night.\n")
      close("ann")
      night
    })

    expect without_codes(nights[0]) == without_codes(nights[1])
    expect without_codes(nights[0]) != without_codes(nights[2])
    expect way_back(nights[0]) != way_back(nights[1])
  })
}

test "a shutdown says goodbye, and doesn't wait for the players" with scenarios {
  with_server(() => {
    _ = join("ann")
    since = checkpoint()
    send_sigterm()
    expect since.exit_codes() == [0]
    expect checkpoint().at - since.at < 1000
    expect receive("ann") == "The server is shutting down. Sleep well.\n"
  })
}

test "a shutdown doesn't wait for a place that's being held" with scenarios {
  with_server(() => {
    expect send("ann", "ann\n" + "say bye\n".repeat(9) + "quit\n").ends_with("Sleep well.\n")
    since = checkpoint()
    send_sigterm()
    expect since.exit_codes() == [0]
    expect checkpoint().at - since.at < 1100
  })
}
