// The `say` command.
import tasks
import server/scenarios { checkpoint, wait, write_bytes }
import /src/main { with_server }
import ./client { code_line, receive, seat, send, send_all }

const too_fast = "No: you're talking too fast.\n"
const holds_code = "No: a message can't hold a seat code.\n"

// The lines `say FIRST` to `say LAST`.
fn say_numbers(first: Int, last: Int) -> Text {
  List.filled_by(last - first + 1, i => "say {first + i}").join("\n")
}

// What a room is told when `name` says those numbers.
fn numbers_from(name: Str, first: Int, last: Int) -> Text {
  List.filled_by(last - first + 1, i => "{name} says: {first + i}\n").join("")
}

test "what a player says is told to their room, and to nobody else" with scenarios {
  with_server(() => {
    seat(["ann", "bob"])
    send_all([("cy", "join cy attic"), ("di", "help")])
    expect send("ann", "say Good luck, Bob!") == "ann says: Good luck, Bob!\n"
    expect receive("bob") == "ann says: Good luck, Bob!\n"
    expect receive("cy") == "" and receive("di") == ""
  })
}

test "a message arrives as it was typed, and is never taken for a command" with scenarios {
  with_server(() => {
    seat(["ann", "bob"])
    for (line, told) in [
      ("SAY   Mind  the 24 on C4.  ", "bob says: Mind  the 24 on C4.\n"),
      ("say quit", "bob says: quit\n"),
      ("say ann passes.", "bob says: ann passes.\n"),
    ] {
      expect send("bob", line) == told and receive("ann") == told
    }
  })
}

test "a message is refused for its text before its seat, and nobody else hears" with scenarios {
  with_server(() => {
    seat(["ann", "bob"])
    for client in ["ann", "cy"] {
      for line in ["say", "say   "] {
        expect send(client, line) == "No: write that as `say TEXT`.\n"
      }

      for line in ["say café", "say a\u{1b}[2Jb", "say a\tb", "say hi\rbob passes."] {
        expect send(client, line) == "No: a message can hold only plain ASCII text.\n"
      }
    }

    expect send("ann", "try say hi")
      == "No: `try` takes a move: pick, gear, belt, hang, pull or pass.\n"
    expect send("cy", "say hi") == "No: you aren't in a room. Type `join NAME` first.\n"
    expect receive("bob") == ""
  })
}

test "talking, in turn or out of it, leaves the game and its clock alone" with scenarios {
  with_server(() => {
    seat(["ann", "bob"])
    started_at = checkpoint().since
    _ = write_bytes("ann", "start\n", 1s)
    seen = send("bob", "look")
    wait(100s)
    expect send("bob", "say one moment") == "bob says: one moment\n"
    expect receive("ann") == "bob says: one moment\n"
    expect send("ann", "say hurry up") == "ann says: hurry up\n"
    expect receive("bob") == "ann says: hurry up\n"
    expect send("bob", "look") == seen

    wait(Duration.from_ms(started_at + 2m.ms() - checkpoint().since))
    expect write_bytes("ann", "skip\n", 1s)
      .bytes()
      .starts_with("ann tires of waiting for bob.\nbob passes.\n")
  })
}

test "bots take no notice of talk, and someone who is away isn't told later" with scenarios {
  with_server(() => {
    code = seat(["ann", "bob"])["bob"]
    send_all([("ann", "bot rex"), ("ann", "start"), ("bob", "quit")])
    expect send("ann", "say where did you go?") == "ann says: where did you go?\n"

    expect not receive("second").contains("says:")
    welcome = send("second", "join bob garage {code}")
    expect welcome.starts_with("bob is back.\n") and not welcome.contains("says:")
    expect send("ann", "say there you are") == "ann says: there you are\n"
    expect receive("second") == "ann says: there you are\n"
  })
}

test "a seat can say five things in ten seconds, even from a new connection" with scenarios {
  is_taken_back = each(false, true)
  with_server(() => {
    code = seat(["ann", "bob"])["ann"]
    _ = receive("second")

    // These lines skip the pause in `send`, so that the clock can be read to the second.
    began_at = checkpoint().since
    expect write_bytes("ann", "{say_numbers(1, 6)}\n", 1s).bytes()
      == numbers_from("ann", 1, 5) + too_fast
    expect write_bytes("bob", "say shh\n", 1s).bytes()
      == numbers_from("ann", 1, 5) + "bob says: shh\n"

    ann = if is_taken_back { "second" } else { "ann" }
    if is_taken_back { send_all([(ann, "join ann garage {code}")]) }
    _ = receive(ann)
    _ = receive("bob")
    wait(Duration.from_ms(began_at + 9s.ms() - checkpoint().since))
    expect write_bytes(ann, "say 7\n", 1s).bytes() == too_fast

    wait(3s)
    expect write_bytes(ann, "{say_numbers(8, 12)}\n", 1s).bytes() == numbers_from("ann", 8, 12)
    expect receive("bob") == numbers_from("ann", 8, 12)
  })
}

test "a message that's refused for its text is refused for that first, and isn't counted"
    with scenarios {
  with_server(() => {
    seat(["ann", "bob"])
    refusals = "No: write that as `say TEXT`.\nNo: a message can hold only plain ASCII text.\n"
    expect send("ann", "say\nsay é\n{say_numbers(1, 6)}\nsay\nsay é")
      == refusals + numbers_from("ann", 1, 5) + too_fast + refusals
  })
}

test "a seat's count outlasts a game, and stays with it when an earlier seat goes" with scenarios {
  with_server(() => {
    seat(["ann", "bob"])
    send_all([("bob", say_numbers(1, 5)), ("ann", "quit")])
    reply = send("bob", "start" + "\npass".repeat(21) + "\nsay 6")
    expect reply.ends_with("Type `start` for another game.\n{too_fast}")
  })
}

test "players who all talk at once are each heard five times, in one order for everyone"
    with scenarios {
  with_server(() => {
    players = ["ann", "bob", "cy"]
    seat(players)
    replies = simulate(
      only: [],
      () => tasks.map(players, name => write_bytes(name, "{say_numbers(1, 6)}\n", 1s)),
    )

    var transcripts = Set<Text>()
    for i, name in players {
      heard = replies[i].bytes().utf8_lossy() + receive(name)
      expect heard.count(too_fast) == 1 and heard.lines().size == 16
      own = heard.lines().filter(line => line.starts_with(name)).map(line => "{line}\n")
      expect own.join("") == numbers_from(name, 1, 5)
      transcripts.add(heard.replace(too_fast, ""))
    }

    expect transcripts.size == 1
  })
}

test "nobody is sent another's code, even in a message" with scenarios {
  with_server(() => {
    codes = seat(["ann", "bob"])
    (anns, bobs) = (codes["ann"], codes["bob"])
    send_all([("ann", "bot rex")])
    _ = receive("bob")
    for text in [
      anns,
      bobs,
      anns.upper_ascii(),
      "{anns} is mine",
      "x{anns}x",
      "join ann garage {anns}",
      code_line("ann", "garage", anns).trim(),
    ] {
      expect send("ann", "say {text}") == holds_code
    }

    expect receive("bob") == ""

    // Those weren't counted. Once a seat is talking too fast, it can't try guesses at a code.
    expect send("ann", "say {anns[..7]}\n{say_numbers(2, 5)}\nsay {bobs}")
      == "ann says: {anns[..7]}\n" + numbers_from("ann", 2, 5) + too_fast
  })
}

test "someone who is alone can say their own code, but not that of a player who is away"
    with scenarios {
  with_server(() => {
    codes = seat(["ann", "bob"])
    (anns, bobs) = (codes["ann"], codes["bob"])
    send_all([("ann", "bot rex"), ("ann", "start"), ("bob", "quit")])
    expect send("ann", "say {anns}") == "ann says: {anns}\n"
    expect send("ann", "say {bobs}") == holds_code
  })
}
