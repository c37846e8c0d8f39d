// These tests run the real main on a simulated network and clock.
import tasks
import server/scenarios { checkpoint, close, send_sigterm, wait, write_bytes }

fn with_server(scenario: fn()) {
  scenarios.run(main, settings: ["--listen", "127.0.0.1:8090"], scenario)
}

// Returns what has arrived on the named connection, opening it if need be.
fn receive(connection: Str) -> Text { write_bytes(connection, "", 1s).bytes().utf8_lossy() }

// Sends a line, and returns only what arrives after it.
fn send(connection: Str, line: Str) -> Text {
  _ = receive(connection)
  write_bytes(connection, "{line}\n", 1s).bytes().utf8_lossy()
}

test "a room hears who comes and goes, and other rooms don't" with scenarios {
  with_server(() => {
    expect receive("ann").starts_with("One Hamster, Many Cars.")
    expect send("ann", "join ann") == "ann joins garage. Here: ann.\n"
    expect send("cy", "join ann shed") == "ann joins shed. Here: ann.\n"
    expect send("bob", "join ann") == "No: someone in that room has that name.\n"
    expect send("bob", "join bob\r") == "bob joins garage. Here: ann, bob.\n"
    expect send("bob", "join bob shed") == "No: you're already in a room.\n"
    expect send("bob", "quit") == "Bye.\n"
    expect receive("ann") == "bob joins garage. Here: ann, bob.\nbob leaves.\n"
    expect receive("cy") == ""

    close("ann")
    expect send("di", "join ann") == "ann joins garage. Here: ann.\n"
  })
}

test "of six who join at once, four get seats" with scenarios {
  with_server(() => {
    replies = simulate(only: [], () => tasks.map_index(6, i => send("client-{i}", "join p{i}")))
    expect replies.count(reply => reply.contains(" joins garage.")) == 4
    expect replies.count(reply => reply == "No: that room is full.\n") == 2
  })
}

test "a typo keeps the connection, and an overlong line ends it" with scenarios {
  with_server(() => {
    expect send("ann", "jion ann").starts_with("No: that isn't a command.")
    reply = write_bytes("ann", "{"x".repeat(257)}\n", 1s)
    expect reply.bytes() == "That line was too long.\n"
  })
}

test "only a client who never joins is dropped for silence" with scenarios {
  with_server(() => {
    _ = send("ann", "join ann")
    _ = receive("bob")
    wait(1h)
    expect receive("bob") == "You were silent for too long.\n"
    expect send("ann", "quit") == "Bye.\n"
  })
}

test "a shutdown doesn't wait for an idle player" with scenarios {
  with_server(() => {
    _ = send("ann", "join ann")
    since = checkpoint()
    send_sigterm()
    expect since.exit_codes() == [0]
    expect checkpoint().at - since.at < 1000
  })
}
