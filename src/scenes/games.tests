// Learning the game, playing it and trying moves.
import tasks
import server/scenarios
import /src/main { with_server }
import ./client { receive, send, send_all, start_game, try_another }

// Sends each line for ann, and expects none to be refused.
fn ann_types(lines: [Str]) { send_all(lines.map(line => ("ann", line))) }

// Ann starts a game alone, and drafts a 24, a 12 and a belt.
fn ann_opens() {
  start_game(["ann"])
  ann_types(["pick 24", "pick 12", "pick belt"])
}

// In a game for two, ann drafts the same, and bob a 24, an 8 and a belt.
fn draft() {
  send_all([("bob", "pick 24"), ("ann", "pick 24"), ("ann", "pick 12")])
  send_all([("bob", "pick 8"), ("bob", "pick belt"), ("ann", "pick belt")])
}

test "the first game in README.md runs as it's shown" with scenarios {
  with_server(() => {
    ann_opens()
    ann_types(["gear 24 c4", "gear 12 b4"])
    expect send("ann", "hang van b4").trim_suffix("\n") == """
      ann hangs the van on b4.
      The hamster runs. The cars get 5 1/3 of its 12 work.
        ann's van rose to 1 1/3.
            a        b        c        d        e        f        g
      1     .        .        .        .        .        .        .
      2     .        .        .        .        .        .        .
      3     .        .        .        .        .        .        .
      4     .     12/->*    24/-<   ((16))>     .        .        .
      5     .        .        .        .        .        .        .
      6     .        .        .        .        .        .        .
      7     .        .        .        .        .        .        .
      Gears are low/high.  > clockwise, which lifts   < counterclockwise   * car
        b4  4/3 cw     ann's 12 low
        c4  2/3 ccw    ann's 24 low
        d4  1 cw       the hamster's 16 low
      ann: score 5 1/3, hand belt
        kart(2) not hung; van(4) on b4 at 1 1/3, asks 5 1/3; truck(8) not hung
      Round 1/3, build 4/4: your turn. Use gear, belt, hang, pull, pass or try.
      """
  })
}

test "a newcomer can read the commands and the rules" with scenarios {
  with_server(() => {
    expect send("ann", "help").contains("\nlook                     show the board\n")
    for form in [
      "bot NAME [easy|hard]",
      "dismiss NAME",
      "standin easy|hard|off",
      "hint",
      "say TEXT",
    ] {
      expect send("ann", "help").contains("\n{form} ")
    }

    expect send("ann", "rules").contains("(kart 2, van 4, truck 8)")
  })
}

test "two players draft, build and play to the end" with scenarios {
  with_server(() => {
    expect send("ann", "pass") == "No: you aren't in a room. Type `join NAME` first.\n"
    start_game(["ann", "bob"])
    expect receive("bob").ends_with(
      "Tray: 8 12 24 24 24 40 belt belt. Hand: empty.\nRound 1/3, draft 1/3: your turn. Use pick or pass.\n"
    )
    expect send("ann", "pick 8") == "No: it isn't your turn.\n"
    expect send("ann", "start") == "No: a game is already on in that room.\n"
    expect send("cy", "join cy") == "No: a game is already on in that room. {try_another}\n"

    draft()
    send_all([("ann", "gear 24 c4"), ("bob", "pass"), ("ann", "gear 12 b4"), ("bob", "pass")])
    expect send("ann", "hang van b4").contains("ann's van rose to 1 1/3.\n")
    expect receive("bob").contains("ann's van rose to 1 1/3.\n")
    expect send("ann", "look").ends_with("Round 1/3, build 3/4: bob to move.\n")

    _ = send("bob", "quit")
    for _ in 0..14 { send_all([("ann", "pass")]) }
    expect send("ann", "pass")
      .ends_with("Game over. Scores: ann 40, bob 0.\nann wins! Type `start` for another game.\n")
    expect send("ann", "start").starts_with("The hamster is off! Playing: ann.\n")
  })
}

test "three players can tie, even if two have left" with scenarios {
  with_server(() => {
    start_game(["ann", "bob", "cy"])
    send_all([("bob", "quit"), ("cy", "quit")])
    for _ in 0..20 { ann_types(["pass"]) }
    expect send("ann", "pass").ends_with(
      "Game over. Scores: ann 0, bob 0, cy 0.\nann and bob and cy tie! Type `start` for another game.\n"
    )
  })
}

test "players who all pick at once only ever pick in turn" with scenarios {
  with_server(() => {
    start_game(["ann", "bob"])
    _ = simulate(only: [], () => tasks.map(["ann", "bob"], player => send(player, "pick 40")))

    // There's one 40, and bob is first whichever line arrives first.
    seen = send("ann", "look")
    expect seen.contains("ann: score 0, hand empty\n") and seen.contains("bob: score 0, hand 40\n")
    expect seen.ends_with("Tray: 8 12 24 24 24 belt belt.\nRound 1/3, draft 1/3: ann to move.\n")
  })
}

test "a move is refused in the wrong phase, without its part, or on the hamster's peg"
    with scenarios {
  with_server(() => {
    start_game(["ann"])
    expect send("ann", "gear 24 c4") == "No: the draft isn't over. Use `pick`.\n"
    expect send("ann", "pick 16") == "No: that isn't in the tray.\n"

    ann_types(["pick 24", "pick 12", "pick belt"])
    expect send("ann", "pick 8") == "No: the draft is over. It's time to build.\n"
    expect send("ann", "gear 40 c4") == "No: that isn't in your hand.\n"
    expect send("ann", "gear 24 d4 high") == "No: the hamster's wheel takes up all of d4.\n"
  })
}

test "a move that doesn't fit the board is refused, with the reason" with scenarios {
  with_server(() => {
    ann_opens()
    ann_types(["gear 24 c4"])
    expect send("ann", "gear 12 c4") == "No: there's already a gear there.\n"
    expect send("ann", "belt d4 c4")
      == "No: a belt joins pegs that are 2 or 3 steps apart, along rows and columns.\n"
    expect send("ann", "belt d4 b4") == "No: a belt needs a gear at each end, at its own level.\n"
    expect send("ann", "hang van b4") == "No: you have no gear there.\n"
    expect send("ann", "pull d4") == "No: you have no gear there.\n"

    ann_types(["gear 12 b4", "hang van b4"])
    expect send("ann", "hang kart b4") == "No: a car already hangs there.\n"
  })
}

test "a loop that agrees doesn't jam, and winches a car onto the shelf" with scenarios {
  with_server(() => {
    ann_opens()
    ann_types(["gear 24 c4", "gear 12 b4", "hang van b4"])
    reply = send("ann", "belt d4 b4")
    expect not reply.contains("JAM!") and reply.contains("ann's van rose to 2 2/3.\n")

    ann_types(["pick belt", "pass", "pass"])
    expect send("ann", "belt b4 d4") == "No: those gears already share a belt.\n"
    for passes in 1..=9 {
      expect send("ann", "pass").contains("ann's van rose onto the shelf.\n") == (passes == 9)
    }

    expect send("ann", "hang van b4") == "No: that car is already on the shelf.\n"
  })
}

test "a high belt that disagrees jams the machine, and strips a gear" with scenarios {
  with_server(() => {
    ann_opens()
    ann_types(["gear 24 c4", "gear 12 c4 high", "pass", "pass", "pick 24", "pick 40", "pass"])
    ann_types(["gear 24 d3", "gear 40 d3 high"])
    told = [
      "JAM! Two routes disagree about d3:",
      "  d4-d3 demands 2/3 ccw.",
      "  d4-c4=d3(high) demands 1/5 ccw.",
      "Crunch! ann's gear 12 on c4 high is stripped.",
    ]
    expect send("ann", "belt c4 d3 high").contains(told.join("\n"))
  })
}

test "a jam's routes show which pegs they reach by high gears, as the rules explain"
    with scenarios {
  with_server(() => {
    start_game(["ann"])
    ann_types(["pick 24", "pick 12", "pick 8", "gear 24 c4", "gear 12 b4", "gear 8 c4 high"])
    ann_types(["pass", "pick 40", "pass", "pass"])
    told = [
      "JAM! Two routes disagree about b4:",
      "  d4-c4-b4 demands 4/3 cw.",
      "  d4-c4-b4(high) demands 2/15 cw.",
      "Crunch! ann's gear 8 on c4 high is stripped.",
    ]
    expect send("ann", "try gear 40 b4 high").contains(told.map(line => "If so: {line}\n").join(""))
    expect send("ann", "gear 40 b4 high").contains(told.join("\n"))
    for mark in ["-", "=", "(high)"] { expect send("ann", "rules").contains("`{mark}`") }
  })
}

test "a player can try a move, which changes nothing and is shown to nobody else" with scenarios {
  with_server(() => {
    start_game(["ann", "bob"])
    draft()
    seen = send("bob", "look")
    expect send("ann", "try gear 24 c4")
      == "If so: ann puts gear 24 on c4 low.\nIf so:   c4 is now 2/3 ccw.\n"
    expect receive("bob") == ""
    expect send("bob", "try gear 8 c4") == "No: it isn't your turn.\n"
    expect send("bob", "look") == seen
    expect send("ann", "gear 24 c4")
      .starts_with("ann puts gear 24 on c4 low.\n  c4 is now 2/3 ccw.\n")
  })
}

test "trying something that isn't a move doesn't advise doing it" with scenarios {
  with_server(() => {
    start_game(["ann"])
    for line in ["try quit", "try skip", "try look", "try try pass", "try xyzzy"] {
      expect send("ann", line) == "No: `try` takes a move: pick, gear, belt, hang, pull or pass.\n"
    }

    expect send("ann", "try") == "No: write that as `try MOVE`.\n"
    expect send("ann", "try gear") == "No: write that as `gear TEETH PEG [high]`.\n"
    expect send("ann", "look").ends_with("Round 1/3, draft 1/3: ann to move.\n")
  })
}
