// These tests run the real main on a simulated network and clock.
import random
import tasks
import server/scenarios { checkpoint, send_sigterm, wait, write_bytes, write_bytes_until }
import ./scenes/client { code_line, last_words, receive, seat, send, send_all }

const too_fast = "No: you're talking too fast.\n"
const holds_code = "No: a message can't hold a seat code.\n"

pub fn with_server(scenario: fn()) { with_seed(4, scenario) }

pub fn with_seed(seed: Int, scenario: fn()) {
  scenarios.run(main, settings: ["--listen", "127.0.0.1:8090", "--seed", "{seed}"], scenario)
}

test "a shutdown doesn't wait for an idle player" with scenarios {
  with_server(() => {
    seat(["ann"])
    since = checkpoint()
    send_sigterm()
    expect since.exit_codes() == [0]
    expect checkpoint().at - since.at < 1000
  })
}

test "without a seed, games aren't all dealt the same tray" with scenarios {
  scenarios.run(main, settings: ["--listen", "127.0.0.1:8090"], () => {
    var openings = Set<Text>()
    for i in 0..5 {
      _ = send("client-{i}", "join ann room{i}")
      openings.add(send("client-{i}", "start"))
    }

    expect openings.size > 1
  })
}

test "what a player says is told to their room, and to nobody else" with scenarios {
  with_server(() => {
    seat(["ann", "bob"])
    send_all([("cy", "join cy attic"), ("di", "help")])
    expect send("ann", "say Good luck, Bob!") == "ann says: Good luck, Bob!\n"
    expect receive("bob") == "ann says: Good luck, Bob!\n"
    expect receive("cy") == "" and receive("di") == ""
  })
}

test "a message arrives as it was typed, and is never taken for a command" with scenarios {
  with_server(() => {
    seat(["ann", "bob"])
    for (line, told) in [
      ("SAY   Mind  the 24 on C4.  ", "bob says: Mind  the 24 on C4.\n"),
      ("say quit", "bob says: quit\n"),
      ("say ann passes.", "bob says: ann passes.\n"),
    ] {
      expect send("bob", line) == told and receive("ann") == told
    }
  })
}

test "a message is refused for its text before its seat, and nobody else hears" with scenarios {
  with_server(() => {
    seat(["ann", "bob"])
    for client in ["ann", "cy"] {
      for line in ["say", "say   "] {
        expect send(client, line) == "No: write that as `say TEXT`.\n"
      }

      for line in ["say café", "say a\u{1b}[2Jb", "say a\tb", "say hi\rbob passes."] {
        expect send(client, line) == "No: a message can hold only plain ASCII text.\n"
      }
    }

    expect send("ann", "try say hi")
      == "No: `try` takes a move: pick, gear, belt, hang, pull or pass.\n"
    expect send("cy", "say hi") == "No: you aren't in a room. Type `join NAME` first.\n"
    expect receive("bob") == ""
  })
}

test "talking, in turn or out of it, leaves the game and its clock alone" with scenarios {
  with_server(() => {
    seat(["ann", "bob"])
    started_at = checkpoint().since
    _ = write_bytes("ann", "start\n", 1s)
    seen = send("bob", "look")
    wait(100s)
    expect send("bob", "say one moment") == "bob says: one moment\n"
    expect receive("ann") == "bob says: one moment\n"
    expect send("ann", "say hurry up") == "ann says: hurry up\n"
    expect receive("bob") == "ann says: hurry up\n"
    expect send("bob", "look") == seen

    wait(Duration.from_ms(started_at + 2m.ms() - checkpoint().since))
    expect write_bytes("ann", "skip\n", 1s)
      .bytes()
      .starts_with("ann tires of waiting for bob.\nbob passes.\n")
  })
}

test "bots take no notice of talk, and someone who is away isn't told later" with scenarios {
  with_server(() => {
    code = seat(["ann", "bob"])["bob"]
    send_all([("ann", "bot rex"), ("ann", "start"), ("bob", "quit")])
    expect send("ann", "say where did you go?") == "ann says: where did you go?\n"

    expect not receive("second").contains("says:")
    welcome = send("second", "join bob garage {code}")
    expect welcome.starts_with("bob is back.\n") and not welcome.contains("says:")
    expect send("ann", "say there you are") == "ann says: there you are\n"
    expect receive("second") == "ann says: there you are\n"
  })
}

// The lines `say FIRST` to `say LAST`.
fn say_numbers(first: Int, last: Int) -> Text {
  List.filled_by(last - first + 1, i => "say {first + i}").join("\n")
}

// What a room is told when `name` says those numbers.
fn numbers_from(name: Str, first: Int, last: Int) -> Text {
  List.filled_by(last - first + 1, i => "{name} says: {first + i}\n").join("")
}

test "a seat can say five things in ten seconds, even from a new connection" with scenarios {
  is_taken_back = each(false, true)
  with_server(() => {
    code = seat(["ann", "bob"])["ann"]
    _ = receive("second")

    // These lines skip the pause in `send`, so that the clock can be read to the second.
    began_at = checkpoint().since
    expect write_bytes("ann", "{say_numbers(1, 6)}\n", 1s).bytes()
      == numbers_from("ann", 1, 5) + too_fast
    expect write_bytes("bob", "say shh\n", 1s).bytes()
      == numbers_from("ann", 1, 5) + "bob says: shh\n"

    ann = if is_taken_back { "second" } else { "ann" }
    if is_taken_back { send_all([(ann, "join ann garage {code}")]) }
    _ = receive(ann)
    _ = receive("bob")
    wait(Duration.from_ms(began_at + 9s.ms() - checkpoint().since))
    expect write_bytes(ann, "say 7\n", 1s).bytes() == too_fast

    wait(3s)
    expect write_bytes(ann, "{say_numbers(8, 12)}\n", 1s).bytes() == numbers_from("ann", 8, 12)
    expect receive("bob") == numbers_from("ann", 8, 12)
  })
}

test "a message that's refused for its text is refused for that first, and isn't counted"
    with scenarios {
  with_server(() => {
    seat(["ann", "bob"])
    refusals = "No: write that as `say TEXT`.\nNo: a message can hold only plain ASCII text.\n"
    expect send("ann", "say\nsay é\n{say_numbers(1, 6)}\nsay\nsay é")
      == refusals + numbers_from("ann", 1, 5) + too_fast + refusals
  })
}

test "a seat's count outlasts a game, and stays with it when an earlier seat goes" with scenarios {
  with_server(() => {
    seat(["ann", "bob"])
    send_all([("bob", say_numbers(1, 5)), ("ann", "quit")])
    reply = send("bob", "start" + "\npass".repeat(21) + "\nsay 6")
    expect reply.ends_with("Type `start` for another game.\n{too_fast}")
  })
}

test "players who all talk at once are each heard five times, in one order for everyone"
    with scenarios {
  with_server(() => {
    players = ["ann", "bob", "cy"]
    seat(players)
    replies = simulate(
      only: [],
      () => tasks.map(players, name => write_bytes(name, "{say_numbers(1, 6)}\n", 1s)),
    )

    var transcripts = Set<Text>()
    for i, name in players {
      heard = replies[i].bytes().utf8_lossy() + receive(name)
      expect heard.count(too_fast) == 1 and heard.lines().size == 16
      own = heard.lines().filter(line => line.starts_with(name)).map(line => "{line}\n")
      expect own.join("") == numbers_from(name, 1, 5)
      transcripts.add(heard.replace(too_fast, ""))
    }

    expect transcripts.size == 1
  })
}

test "nobody is sent another's code, even in a message" with scenarios {
  with_server(() => {
    codes = seat(["ann", "bob"])
    (anns, bobs) = (codes["ann"], codes["bob"])
    send_all([("ann", "bot rex")])
    _ = receive("bob")
    for text in [
      anns,
      bobs,
      anns.upper_ascii(),
      "{anns} is mine",
      "x{anns}x",
      "join ann garage {anns}",
      code_line("ann", "garage", anns).trim(),
    ] {
      expect send("ann", "say {text}") == holds_code
    }

    expect receive("bob") == ""

    // Those weren't counted. Once a seat is talking too fast, it can't try guesses at a code.
    expect send("ann", "say {anns[..7]}\n{say_numbers(2, 5)}\nsay {bobs}")
      == "ann says: {anns[..7]}\n" + numbers_from("ann", 2, 5) + too_fast
  })
}

test "someone who is alone can say their own code, but not that of a player who is away"
    with scenarios {
  with_server(() => {
    codes = seat(["ann", "bob"])
    (anns, bobs) = (codes["ann"], codes["bob"])
    send_all([("ann", "bot rex"), ("ann", "start"), ("bob", "quit")])
    expect send("ann", "say {anns}") == "ann says: {anns}\n"
    expect send("ann", "say {bobs}") == holds_code
  })
}

// Sends lines, and reads the replies until `last` comes or the server closes the connection.
fn send_until(connection: Str, lines: Str, last: Str) -> Text {
  reply = write_bytes_until(connection, "{lines}\n", 1m, reply => reply.bytes().contains(last))
  reply.bytes().utf8_lossy()
}

// Draws lines for a flood. Each kind can tell a room something, and some are repeated many times.
fn draw_flood(edit rng: random.Rng, most_repeats: Int) -> Text {
  bot = "rex{rng.below(2)}".pad_end(12, 'x')
  kinds: List<Text> = [
    "bot {bot}\ndismiss {bot}\n".repeat(1 + rng.below(most_repeats)),
    "say {"x".repeat(252)}\n".repeat(5),
    "pass\nskip\n".repeat(1 + rng.below(most_repeats)),
    "standin easy\n",
    "",
  ]
  List.filled_by(3, _ => copy kinds[rng.below(kinds.size)]).join("")
}

// Reads until there's a second of silence, and expects that 125 KB a second would have kept up.
fn keep_up(connection: Str) {
  var behind = 0, read_at = checkpoint().since
  while checkpoint().since - read_at < 1000 {
    reply = write_bytes(connection, "", 10ms)
    if reply.end is :gave_up { continue }
    now = checkpoint().since
    behind = max(behind + reply.bytes().size - 125 * (now - read_at), 0)
    read_at = now
    expect not reply.is_closed() and behind < 64_000
  }
}

test "whatever a crowd of connections sends, someone who reads 125 KB a second keeps up" (seed: Int)
    with scenarios {
  set_time_limit(120s)

  // A few connections send a lot, or many send a little.
  (crowd, most_repeats) = each((4, 1000), (150, 5))
  with_server(() => {
    var rng = random.new(seed)
    code = seat(["ann", "eve"])["eve"]
    if rng.below(4) == 0 { send_all([("eve", "start")]) }

    floods = List.filled_by(crowd, i => {
      who = if rng.below(4) == 0 { "eve garage {code}" } else { "rival{rng.below(i + 1)}" }
      "join {who}\n{draw_flood(edit rng, most_repeats)}quit"
    })

    gap = [0ms, 1ms, 1ms, 5ms][rng.below(4)]
    _ = tasks.all(
      () => keep_up("ann"),
      () => tasks.map_index(crowd, i => {
        wait(gap * i)
        send_until("rival-{i}", floods[i], "Bye.")
      }),
    )

    expect not send("ann", "look").starts_with("No:")
  })
}

// Tells the sender's room about 100 KB, and returns once it's all been obeyed.
fn flood_with_bots(connection: Str) {
  reply = send_until(connection, "bot rex\ndismiss rex\n".repeat(1000) + "help", "show this list")
  expect reply.count("rex leaves.") == 1000 and reply.contains("show this list")
}

fn is_answered_at_once(connection: Str, line: Str, answer: Str) -> Bool {
  reply = write_bytes_until(connection, "{line}\n", 5ms, reply => reply.bytes().contains(answer))
  reply.bytes().contains(answer)
}

test "a flood doesn't delay someone who types by hand" with scenarios {
  with_server(() => {
    seat(["ann", "eve"])
    _ = tasks.all(
      () => flood_with_bots("eve"),
      () => for i in 0..3 {
        wait(100ms)
        expect is_answered_at_once("ann", "say {i}", "ann says: {i}\n")
      },
    )
  })
}

test "a crowd with a seat's code all get that seat, and delay nobody who asks for another"
    with scenarios {
  with_server(() => {
    codes = seat(["ann", "bob"])
    (anns, bobs) = (codes["ann"], codes["bob"])
    _ = receive("second")
    _ = tasks.all(
      () => tasks.map_index(2000, i => {
        expect send_until("bob-{i}", "join bob garage {bobs}", "Your seat code")
          .contains("bob is back.\n")
      }),
      () => {
        wait(20ms)
        expect is_answered_at_once("second", "join ann garage {anns}", "ann is back.\n")
      },
    )
  })
}

test "someone who stops reading is dropped, and a flood takes no longer for them" with scenarios {
  with_server(() => {
    seat(["ann", "bob", "eve"])

    // The first 64 KB that ann doesn't read wait in the network.
    began_at = checkpoint().since
    _ = tasks.all(
      () => keep_up("bob"),
      () => {
        for _ in 0..2 { flood_with_bots("eve") }
        expect checkpoint().since - began_at < 2200
      },
    )

    heard = last_words("ann")
    expect heard.ends_with("\nYou fell too far behind.\n") and heard.size < 140_000
    expect receive("bob") == "ann leaves.\n"
  })
}

test "someone who is alone is never slowed" with scenarios {
  with_server(() => {
    seat(["eve"])
    began_at = checkpoint().since
    flood_with_bots("eve")
    expect checkpoint().since - began_at < 200
  })
}
