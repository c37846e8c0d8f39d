// Slowing a flood down, and dropping a client that doesn't read.
import random
import tasks
import server/scenarios { checkpoint, wait, write_bytes, write_bytes_until }
import /src/main { with_server }
import ./client { last_words, receive, seat, send, send_all }

// Sends lines, and reads the replies until `last` comes or the server closes the connection.
fn send_until(connection: Str, lines: Str, last: Str) -> Text {
  reply = write_bytes_until(connection, "{lines}\n", 1m, reply => reply.bytes().contains(last))
  reply.bytes().utf8_lossy()
}

// Reads until there's a second of silence, and expects that 125 KB a second would have kept up.
fn keep_up(connection: Str) {
  var behind = 0, read_at = checkpoint().since
  while checkpoint().since - read_at < 1000 {
    reply = write_bytes(connection, "", 10ms)
    if reply.end is :gave_up { continue }
    now = checkpoint().since
    behind = max(behind + reply.bytes().size - 125 * (now - read_at), 0)
    read_at = now
    expect not reply.is_closed() and behind < 64_000
  }
}

// Draws lines for a flood. Each kind can tell a room something, and some are repeated many times.
fn draw_flood(edit rng: random.Rng, most_repeats: Int) -> Text {
  bot = "rex{rng.below(2)}".pad_end(12, 'x')
  kinds: List<Text> = [
    "bot {bot}\ndismiss {bot}\n".repeat(1 + rng.below(most_repeats)),
    "say {"x".repeat(252)}\n".repeat(5),
    "pass\nskip\n".repeat(1 + rng.below(most_repeats)),
    "standin easy\n",
    "",
  ]
  List.filled_by(3, _ => copy kinds[rng.below(kinds.size)]).join("")
}

// Tells the sender's room about 100 KB, and returns once it's all been obeyed.
fn flood_with_bots(connection: Str) {
  reply = send_until(connection, "bot rex\ndismiss rex\n".repeat(1000) + "help", "show this list")
  expect reply.count("rex leaves.") == 1000 and reply.contains("show this list")
}

fn is_answered_at_once(connection: Str, line: Str, answer: Str) -> Bool {
  reply = write_bytes_until(connection, "{line}\n", 5ms, reply => reply.bytes().contains(answer))
  reply.bytes().contains(answer)
}

test "whatever a crowd of connections sends, someone who reads 125 KB a second keeps up" (seed: Int)
    with scenarios {
  set_time_limit(120s)

  // A few connections send a lot, or many send a little.
  (crowd, most_repeats) = each((4, 1000), (150, 5))
  with_server(() => {
    var rng = random.new(seed)
    code = seat(["ann", "eve"])["eve"]
    if rng.below(4) == 0 { send_all([("eve", "start")]) }

    floods = List.filled_by(crowd, i => {
      who = if rng.below(4) == 0 { "eve garage {code}" } else { "rival{rng.below(i + 1)}" }
      "join {who}\n{draw_flood(edit rng, most_repeats)}quit"
    })

    gap = [0ms, 1ms, 1ms, 5ms][rng.below(4)]
    _ = tasks.all(
      () => keep_up("ann"),
      () => tasks.map_index(crowd, i => {
        wait(gap * i)
        send_until("rival-{i}", floods[i], "Bye.")
      }),
    )

    expect not send("ann", "look").starts_with("No:")
  })
}

test "a flood doesn't delay someone who types by hand" with scenarios {
  with_server(() => {
    seat(["ann", "eve"])
    _ = tasks.all(
      () => flood_with_bots("eve"),
      () => for i in 0..3 {
        wait(100ms)
        expect is_answered_at_once("ann", "say {i}", "ann says: {i}\n")
      },
    )
  })
}

test "a crowd with a seat's code all get that seat, and delay nobody who asks for another"
    with scenarios {
  with_server(() => {
    codes = seat(["ann", "bob"])
    (anns, bobs) = (codes["ann"], codes["bob"])
    _ = receive("second")
    _ = tasks.all(
      () => tasks.map_index(2000, i => {
        expect send_until("bob-{i}", "join bob garage {bobs}", "Your seat code")
          .contains("bob is back.\n")
      }),
      () => {
        wait(20ms)
        expect is_answered_at_once("second", "join ann garage {anns}", "ann is back.\n")
      },
    )
  })
}

test "someone who stops reading is dropped, and a flood takes no longer for them" with scenarios {
  with_server(() => {
    seat(["ann", "bob", "eve"])

    // The first 64 KB that ann doesn't read wait in the network.
    began_at = checkpoint().since
    _ = tasks.all(
      () => keep_up("bob"),
      () => {
        for _ in 0..2 { flood_with_bots("eve") }
        expect checkpoint().since - began_at < 2200
      },
    )

    heard = last_words("ann")
    expect heard.ends_with("\nYou fell too far behind.\n") and heard.size < 140_000
    expect receive("bob") == "ann leaves.\n"
  })
}

test "someone who is alone is never slowed" with scenarios {
  with_server(() => {
    seat(["eve"])
    began_at = checkpoint().since
    flood_with_bots("eve")
    expect checkpoint().since - began_at < 200
  })
}
