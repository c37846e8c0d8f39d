// Seats, the codes that take them back, and keeping those codes out of names.
import tasks
import server/scenarios { close, wait, write_bytes }
import /src/main { with_server }
import ./client {
  code_in, code_line, how_to_start, join, last_words, name_taken, receive, seat, send, send_all,
  start_game, taken_back, try_another,
}

test "each seat has a code of its own, which the seed doesn't decide" with scenarios {
  with_server(() => {
    reply = send("ann", "join ann")
    code = code_in(reply)
    expect reply
      == "ann joins garage. Here: ann. {how_to_start}\n{code_line("ann", "garage", code)}"
    expect code_in(send("bob", "join bob")) != code
    expect receive("ann") == "bob joins garage. Here: ann, bob. {how_to_start}\n"

    scenarios.start([])
    expect code_in(send("ann-again", "join ann")) != code
  })
}

test "a player who drops out passes, and can come back to their seat" with scenarios {
  with_server(() => {
    code = start_game(["ann", "bob"])["bob"]
    send_all([("bob", "pick 40"), ("ann", "pick 24"), ("ann", "pick 12")])
    close("bob")
    expect receive("ann").contains(
      "bob leaves, and will pass each turn until they join again.\nbob passes.\nbob passes.\n"
    )

    expect send("bob", "join ann") == name_taken
    seen = send("bob", "join bob garage {code}")
    expect seen.starts_with("bob is back.\n") and seen.contains("bob: score 0, hand 40\n")
    send_all([("ann", "pick 8"), ("ann", "pass"), ("bob", "gear 40 c4")])
  })
}

test "an opponent can't take the seat of a player who was cut off" with scenarios {
  with_server(() => {
    start_game(["ann", "bob"])
    close("ann")
    expect send("bob-again", "join ann") == name_taken
  })
}

test "only its code takes a seat back, whether it's empty or held" with scenarios {
  with_server(() => {
    codes = start_game(["ann", "bob"])
    (anns, bobs) = (codes["ann"], codes["bob"])
    close("ann")
    board = send("bob", "look")
    expect send("second", "join ann") == name_taken
    expect send("second", "join ann garage {bobs}") == name_taken
    expect receive("bob") == ""
    expect send("second", "join ann garage {anns.upper_ascii()}")
      == "ann is back.\n{board}{code_line("ann", "garage", anns)}"
    expect receive("bob") == "ann is back.\n"

    // These lines skip the pause in `send`, so that the clock can be read to the second.
    _ = receive("third")
    _ = send("bob", "pick 24")
    wait(90s)
    expect write_bytes("third", "join ann garage {anns}\n", 1s).contains("ann is back.\n")
    expect write_bytes("bob", "skip\n", 1s).bytes()
      == "ann is back.\nNo: they have 30 seconds left to think.\n"
    expect last_words("second").ends_with("your turn. Use pick or pass.\n{taken_back}")
    expect send("third", "pick 40").starts_with("ann picks gear 40.\n")
    expect receive("bob").starts_with("ann picks gear 40.\n")
  })
}

test "a code takes its seat back between games, and lasts from one game to the next"
    with scenarios {
  with_server(() => {
    code = seat(["ann"])["ann"]
    welcome = "ann is back.\nHere: ann. {how_to_start}\n{code_line("ann", "garage", code)}"
    expect send("second", "join ann garage {code}") == welcome
    expect last_words("ann") == taken_back

    expect send("second", "start" + "\npass".repeat(21)).contains("Game over.")
    expect send("third", "join ann garage {code}") == welcome
    expect last_words("second") == taken_back
  })
}

test "a code that's given with no room is taken for a room's name" with scenarios {
  with_server(() => {
    code = seat(["ann"])["ann"]
    expect join("second", "join ann {code}") == "ann joins {code}. Here: ann. {how_to_start}\n"
    expect receive("ann") == ""
  })
}

test "a code ends with its seat" with scenarios {
  with_server(() => {
    code = start_game(["ann"])["ann"]
    send_all([("ann", "quit")])
    reply = send("second", "join ann garage {code}")
    expect reply
      == "ann joins garage. Here: ann. {how_to_start}\n{code_line("ann", "garage", code_in(reply))}"
    expect code_in(reply) != code
  })
}

test "a connection whose seat is taken back can do nothing more with it" with scenarios {
  last_line = each("pick 40", "quit", "join bob garage CODE")
  with_server(() => {
    code = start_game(["bob", "ann"])["bob"]
    send_all([("ann", "pick 8")])
    _ = receive("bob")
    _ = receive("second")

    // The old connection may be partway through these lines when the new one joins.
    lines = "\n".repeat(5) + "{last_line.replace("CODE", code)}\n".repeat(20)
    replies = simulate(
      only: [],
      () => tasks.map(
        [("bob", lines), ("second", "join bob garage {code}\n")],
        ((client, bytes)) => write_bytes(client, bytes, 1s),
      ),
    )

    // Whatever the old connection did, it did before the seat was taken back.
    heard = receive("ann")
    expect heard.ends_with("bob is back.\n") and heard.count("bob is back.") == 1
    goodbye = if heard.contains("bob leaves") { "Bye.\n" } else { taken_back }
    expect replies[0].is_closed() and replies[0].bytes().ends_with(goodbye)
    expect send("second", "look").ends_with(" to move.\n")
  })
}

test "of three who claim a seat at once, one of those with its code is left holding it"
    with scenarios {
  was_cut_off = each(false, true)
  with_server(() => {
    code = start_game(["ann", "bob"])["bob"]
    if was_cut_off { close("bob") }
    _ = receive("ann")
    claims = [
      ("cy", "join bob garage {code}"),
      ("di", "join bob garage {code}"),
      ("eve", "join bob"),
    ]
    replies = simulate(only: [], () => tasks.map(claims, ((client, line)) => send(client, line)))
    expect replies[2] == name_taken
    expect receive("ann") == "bob is back.\n".repeat(2)

    heard = [replies[0] + receive("cy"), replies[1] + receive("di")]
    expect heard.count(text => text.contains(taken_back)) == 1
    holder = if heard[0].contains(taken_back) { "di" } else { "cy" }
    if was_cut_off { send_all([("ann", "pass"), ("ann", "pass")]) }
    expect send(holder, "pass").starts_with("bob passes.\n")
  })
}

test "a name can't hold a seat code, even for someone who is alone" with scenarios {
  with_server(() => {
    refusal = "No: a name can't hold a seat code.\n"
    code = seat(["ann"])["ann"]
    expect send("ann", "bot {code}") == refusal

    bobs = code_in(send("bob", "join bob"))
    expect send("ann", "bot xx{code.upper_ascii()}xx hard") == refusal
    for line in ["join {code}", "join {code} garage", "join {bobs}1234", "join 1234{bobs}"] {
      expect send("cy", line) == refusal
    }

    expect receive("bob") == "" and send("bob", "look") == "Here: ann, bob. {how_to_start}\n"
    expect join("cy", "join cy") == "cy joins garage. Here: ann, bob, cy. {how_to_start}\n"
    send_all([("ann", "start")])
    expect send("di", "join {code} garage")
      == "No: a game is already on in that room. {try_another}\n"
    expect send("ann", "bot {code}") == "No: a game is already on in that room.\n"
  })
}

test "a name is refused for a full room before a code, and only for its own room's whole codes"
    with scenarios {
  with_server(() => {
    code = seat(["ann", "bob"])["ann"]
    send_all([("ann", "bot {code[..7]}"), ("ann", "bot rex"), ("cy", "join {code} shed")])
    expect send("ann", "bot {code}") == "No: that room is full.\n"
    expect send("di", "join {code}") == "No: that room is full. {try_another}\n"
  })
}
