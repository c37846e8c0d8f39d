// Seating, dismissing and playing against bots.
import tasks
import server/scenarios { close }
import /src/main { with_seed, with_server }
import ./client { finish_alone, how_to_start, join, receive, seat, send, send_all }

// Seats ann and an easy bot, and returns all that she's told as she passes through their game.
fn lose_to_rex(ann: Str) -> Text {
  send_all([(ann, "join ann"), (ann, "bot rex")])
  var heard = send(ann, "start")
  lines = heard.lines()
  expect lines.size == 4 and lines[0] == "The hamster is off! Playing: ann, rex (easy bot)."
  expect lines[1] == "rex picks gear 24."
    and lines[2] == "Tray: 8 12 24 24 40 belt belt. Hand: empty."
  expect lines[3] == "Round 1/3, draft 1/3: your turn. Use pick or pass."
  expect send(ann, "bot max") == "No: a game is already on in that room.\n"
  expect send(ann, "dismiss rex") == "No: a game is already on in that room.\n"

  for _ in 0..21 {
    if not heard.contains("Game over.") { heard.add(send(ann, "pass")) }
  }

  heard
}

test "a bot takes a seat and a name, which nobody can join under" with scenarios {
  with_server(() => {
    code = seat(["ann"])["ann"]
    expect send("ann", "bot rex") == "rex joins garage. Here: ann, rex (easy bot). {how_to_start}\n"
    expect send("ann", "bot REX hard") == "No: that name is taken.\n"
    expect send("ann", "bot ann") == "No: that name is taken.\n"
    expect send("ann", "bot zed medium") == "No: write that as `bot NAME [easy|hard]`.\n"
    expect send("ann", "bot z_d") == "No: a name is 1 to 12 letters or digits.\n"
    expect send("cy", "bot zed") == "No: you aren't in a room. Type `join NAME` first.\n"
    expect send("cy", "join rex") == "No: a bot has that name.\n"
    expect send("cy", "join rex garage {code}") == "No: a bot has that name.\n"

    send_all([("ann", "start")])
    expect send("cy", "join rex") == "No: a bot has that name.\n"
  })
}

test "bots fill a room, and anyone in it can dismiss one" with scenarios {
  with_server(() => {
    seat(["ann"])
    send_all([("ann", "bot rex"), ("ann", "bot max hard")])
    expect join("bob", "join bob")
      == "bob joins garage. Here: ann, rex (easy bot), max (hard bot), bob. {how_to_start}\n"
    expect send("bob", "bot zed") == "No: that room is full.\n"
    expect send("bob", "bot max") == "No: that name is taken.\n"
    expect send("bob", "dismiss ann") == "No: there's no bot of that name.\n"
    expect send("bob", "dismiss zed") == "No: there's no bot of that name.\n"

    _ = receive("ann")
    expect send("bob", "dismiss rex") == "rex leaves.\n" and receive("ann") == "rex leaves.\n"
    expect join("cy", "join rex")
      == "rex joins garage. Here: ann, max (hard bot), bob, rex. {how_to_start}\n"
  })
}

test "of three who ask for the last seat at once, one gets it" with scenarios {
  with_server(() => {
    seat(["ann", "bob"])
    send_all([("ann", "bot rex")])
    _ = receive("bob")
    _ = receive("cy")
    lines = [("ann", "bot max"), ("bob", "bot zed hard"), ("cy", "join cy")]
    replies = simulate(only: [], () => tasks.map(lines, ((client, line)) => send(client, line)))
    expect replies.count(reply => reply.contains("No: that room is full.")) == 2
    expect send("ann", "look").count(", ") == 3
  })
}

test "bots don't keep a room alive" with scenarios {
  is_playing = each(false, true)
  with_server(() => {
    seat(["ann"])
    send_all([("ann", "bot rex")])
    if is_playing { send_all([("ann", "start")]) }
    close("ann")
    expect join("cy", "join rex") == "rex joins garage. Here: rex. {how_to_start}\n"
  })
}

test "a bot moves at once, can win, stays for the next game and always plays the same way"
    with scenarios {
  with_server(() => {
    heard = lose_to_rex("ann")
    expect not heard.contains("JAM!") and not heard.contains("waiting for")
    expect not heard.contains("A bot moves") and heard.count("(easy bot)") == 1
    expect heard.contains("Game over. Scores: ann 0, rex ")
    expect heard.ends_with("\nrex wins! Type `start` for another game.\n")
    expect send("ann", "look") == "Here: ann, rex (easy bot). {how_to_start}\n"

    scenarios.start([])
    expect lose_to_rex("ann-again") == heard
  })
}

test "a hard bot takes a win on the game's last move" with scenarios {
  with_seed(13, () => {
    seat(["ann"])
    send_all([("ann", "bot bob hard"), ("ann", "bot cy hard"), ("ann", "start")])
    expect finish_alone("ann")
      .contains("Game over. Scores: ann 0, bob 34 2/3, cy 27 1/5.\nbob wins!")
  })
}
