// The `hint` command.
import tasks
import server/scenarios { wait }
import /src/main { with_server }
import ./client { hinted_line, receive, seat, send, send_all, start_game }

test "a player who follows every hint is never refused, and scores" with scenarios {
  with_server(() => {
    seat(["ann"])
    expect send("ann", "hint") == "No: there's no game on. Type `start` when everyone is here.\n"
    expect send("ann", "standin") == "No: write that as `standin easy|hard|off`.\n"

    var reply = send("ann", "start")
    while not reply.contains("Game over.") {
      seen = send("ann", "look")
      line = hinted_line("ann")
      expect send("ann", "look") == seen
      reply = send("ann", line)
      expect reply.starts_with("ann ")
    }

    expect not reply.contains("Scores: ann 0.")
  })
}

test "the last hint gives the best score" with scenarios {
  with_server(() => {
    start_game(["ann"])
    for line in ["pick 24", "pick 12", "pick 8", "gear 24 c3", "gear 12 e5", "hang truck e5"] {
      send_all([("ann", line)])
    }

    for _ in 0..14 { send_all([("ann", "pass")]) }
    line = hinted_line("ann")
    expect line == "gear 8 e4" or line == "gear 8 d5"
    reply = send("ann", line)
    expect reply.contains("ann's truck rose to 1 1/3.\nGame over. Scores: ann 10 2/3.\n")
  })
}

test "a hint is refused just as `try pass` is" with scenarios {
  with_server(() => {
    for (client, line) in [
      ("bob", "join bob"),
      ("ann", "join ann"),
      ("ann", "start"),
      ("bob", "look"),
    ] {
      refusal = send("bob", "try pass")
      expect refusal.starts_with("No:") and send("bob", "hint") == refusal
      send_all([(client, line)])
    }
  })
}

test "a hint never arrives after a skip has ended its turn" with scenarios {
  with_server(() => {
    start_game(["ann", "bob"])
    _ = hinted_line("bob")
    wait(2m)
    lines = [("bob", "hint"), ("ann", "skip")]
    replies = simulate(only: [], () => tasks.map(lines, ((client, line)) => send(client, line)))
    after_skip = (replies[0] + receive("bob")).cut_text("bob passes.").1
    expect after_skip?.contains("Hint:") != true
    expect send("ann", hinted_line("ann")).starts_with("ann picks ")
  })
}
