// These tests run the real main on a simulated network and clock.
import server/scenarios { checkpoint, send_sigterm }
import ./scenes/client { seat, send }

pub fn with_server(scenario: fn()) { with_seed(4, scenario) }

pub fn with_seed(seed: Int, scenario: fn()) {
  scenarios.run(main, settings: ["--listen", "127.0.0.1:8090", "--seed", "{seed}"], scenario)
}

test "a shutdown doesn't wait for an idle player" with scenarios {
  with_server(() => {
    seat(["ann"])
    since = checkpoint()
    send_sigterm()
    expect since.exit_codes() == [0]
    expect checkpoint().at - since.at < 1000
  })
}

test "without a seed, games aren't all dealt the same tray" with scenarios {
  scenarios.run(main, settings: ["--listen", "127.0.0.1:8090"], () => {
    var openings = Set<Text>()
    for i in 0..5 {
      _ = send("client-{i}", "join ann room{i}")
      openings.add(send("client-{i}", "start"))
    }

    expect openings.size > 1
  })
}
