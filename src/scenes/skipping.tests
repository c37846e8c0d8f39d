// A turn's two minutes, and skipping a player who has used them up.
import tasks
import server/scenarios { checkpoint, close, wait, write_bytes }
import /src/main { with_server }
import ./client { finish_alone, seat, send, send_all, start_game }

// Starts a game in which bob sleeps through his first pick. It's then ann's, twice, and then his.
// Returns his seat's code.
fn skip_bob() -> Text {
  code = start_game(["ann", "bob"])["bob"]
  wait(2m)
  send_all([("ann", "skip")])
  code
}

test "there's nobody to skip before a game, and half a second to wait is told as one"
    with scenarios {
  with_server(() => {
    seat(["ann", "bob"])
    expect send("ann", "skip") == "No: there's no game on. Type `start` when everyone is here.\n"

    // These lines skip the pause in `send`, so that the clock can be read exactly.
    started_at = checkpoint().since
    _ = write_bytes("ann", "start\n", 1s)
    wait(Duration.from_ms(started_at + 119_500 - checkpoint().since))
    expect write_bytes("ann", "skip\n", 1s).bytes() == "No: they have 1 second left to think.\n"
  })
}

test "a sleeper can be skipped after two minutes, and then at once until they wake" with scenarios {
  with_server(() => {
    start_game(["ann", "bob"])
    wait(110s)
    expect send("ann", "skip").ends_with(" seconds left to think.\n")
    expect send("bob", "skip") == "No: it's your own turn. Use `pass`.\n"
    wait(10s)
    expect send("ann", "skip").starts_with("ann tires of waiting for bob.\nbob passes.\n")
    expect send("bob", "skip").ends_with(" seconds left to think.\n")

    // That line showed that bob was awake, so he has to doze off again.
    send_all([("ann", "pass"), ("ann", "pass")])
    wait(2m)
    send_all([("ann", "skip"), ("ann", "skip"), ("ann", "pass"), ("ann", "pass"), ("ann", "skip")])

    send_all([("ann", "pass"), ("bob", "pass"), ("ann", "pass")])
    expect send("ann", "skip").ends_with(" seconds left to think.\n")
  })
}

test "a sleeper who wakes can't be kept from moving by a skip that follows each move"
    with scenarios {
  with_server(() => {
    _ = skip_bob()
    expect send("bob", "pick 8") == "No: it isn't your turn.\n"
    expect send("ann", "pass\npass\nskip").ends_with("No: they have 120 seconds left to think.\n")
    expect send("bob", "pick 8").starts_with("bob picks gear 8.\n")
  })
}

test "any line from a sleeper, in turn or out of it, gives them their two minutes back"
    with scenarios {
  line = each(
    "",
    "look",
    "help",
    "rules",
    "pass",
    "try pass",
    "hint",
    "say hi",
    "say",
    "skip",
    "start",
    "join bob",
    "jion",
    "x".repeat(257),
  )
  is_own_turn = each(false, true)
  with_server(() => {
    _ = skip_bob()
    if not is_own_turn { _ = send("bob", line) }
    send_all([("ann", "pass"), ("ann", "pass")])
    if is_own_turn { _ = send("bob", line) }
    expect send("ann", "skip").ends_with(" seconds left to think.\n")

    // If they doze off again, it's as it was the first time.
    wait(2m)
    expect send("ann", "skip").starts_with("ann tires of waiting for bob.\n")
  })
}

test "a sleeper who comes back on a new connection has their two minutes" with scenarios {
  was_cut_off = each(false, true)
  with_server(() => {
    code = skip_bob()
    if was_cut_off { close("bob") }
    send_all([("second", "join bob garage {code}"), ("ann", "pass"), ("ann", "pass")])
    expect send("ann", "skip").ends_with(" seconds left to think.\n")
  })
}

test "someone who slept through one game has their two minutes in the next" with scenarios {
  with_server(() => {
    _ = skip_bob()
    expect finish_alone("ann").contains("Game over.")
    expect send("ann", "start\nskip").ends_with("No: they have 120 seconds left to think.\n")
  })
}

test "a player can't win back time by trying moves, being refused or looking" with scenarios {
  with_server(() => {
    start_game(["ann", "bob"])
    wait(110s)
    for line in [
      "try pick 8", "pick 16", "hint", "standin off", "look", "skip", "start", "join bob",
    ] {
      _ = send("bob", line)
    }

    wait(10s)
    expect send("ann", "skip").starts_with("ann tires of waiting for bob.\nbob passes.\n")
  })
}

test "a player who leaves and comes back wins a sleeper no time" with scenarios {
  with_server(() => {
    code = start_game(["ann", "bob", "cy"])["bob"]
    wait(110s)
    send_all([("bob", "quit"), ("bob-again", "join bob garage {code}")])
    wait(10s)
    expect send("ann", "skip").starts_with("ann tires of waiting for cy.\n")
  })
}

test "a player who leaves late in their turn hands the next a full two minutes" with scenarios {
  with_server(() => {
    start_game(["ann", "bob", "cy"])
    wait(110s)
    close("cy")
    wait(110s)
    expect send("ann", "skip").ends_with(" seconds left to think.\n")
    wait(10s)
    expect send("ann", "skip").starts_with("ann tires of waiting for bob.\n")
  })
}

test "two who skip at once cost the sleeper one turn, and the next player none" with scenarios {
  with_server(() => {
    start_game(["ann", "bob", "cy"])
    wait(2m)
    _ = simulate(only: [], () => tasks.map(["ann", "bob"], player => send(player, "skip")))
    expect send("ann", "look").ends_with("Round 1/3, draft 1/3: bob to move.\n")
  })
}

test "a player who drops out as another skips them costs nobody else a turn" with scenarios {
  with_server(() => {
    start_game(["ann", "bob"])
    wait(2m)
    _ = simulate(only: [], () => tasks.map_index(2, i => {
      if i == 0 { close("bob") } else { _ = send("ann", "skip") }
    }))

    expect send("ann", "look").ends_with("Round 1/3, draft 1/3: ann to move.\n")
  })
}
