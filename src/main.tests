// Runs the real main on a simulated network and clock. The tests here are of starting and stopping
// it, and those of what players do are in scenes/, with a file for each subject.
import server/scenarios { checkpoint, run_command, send_sigterm }
import ./scenes/client { last_words, receive, seat, send }

pub fn with_server(scenario: fn()) { with_seed(4, scenario) }

pub fn with_seed(seed: Int, scenario: fn()) {
  scenarios.run(main, settings: ["--listen", "127.0.0.1:8090", "--seed", "{seed}"], scenario)
}

test "the program exits with 2 for a bad option, and with 1 for a port that's in use"
    with scenarios {
  with_server(() => {
    expect run_command("").exit_code == 2
    expect run_command("--listen 127.0.0.1:8091 --seed x").exit_code == 2
    expect run_command("--listen 127.0.0.1:8090").exit_code == 1
  })
}

test "a shutdown tells every connection why it's closed, with a seat or without" with scenarios {
  with_server(() => {
    seat(["ann"])
    _ = receive("bob")
    send_sigterm()
    for connection in ["ann", "bob"] {
      expect last_words(connection) == "The server is stopping.\n"
    }
  })
}

test "a shutdown doesn't wait for an idle player" with scenarios {
  with_server(() => {
    seat(["ann"])
    since = checkpoint()
    send_sigterm()
    expect since.exit_codes() == [0]
    expect checkpoint().at - since.at < 1000
  })
}

test "without a seed, games aren't all dealt the same tray" with scenarios {
  scenarios.run(main, settings: ["--listen", "127.0.0.1:8090"], () => {
    var openings = Set<Text>()
    for i in 0..5 {
      _ = send("client-{i}", "join ann room{i}")
      openings.add(send("client-{i}", "start"))
    }

    expect openings.size > 1
  })
}
