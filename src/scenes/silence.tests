// Dropping a connection that has sent nothing for too long.
import random
import tasks
import server/scenarios { checkpoint, wait, write_bytes }
import /src/main { with_server }
import ./client { how_to_start, join, last_words, receive, seat, send, start_game, try_another }

const too_silent = "You were silent for too long.\n"

test "a client who never joins is dropped after 15 minutes of silence, and a player isn't"
    with scenarios {
  with_server(() => {
    seat(["ann"])
    _ = receive("bob")
    wait(15m - 2s)
    expect receive("bob") == ""
    wait(2s)
    expect receive("bob") == too_silent
    expect send("ann", "quit") == "Bye.\n"
  })
}

test "a player who walks away from a game blocks its room for only 30 minutes" with scenarios {
  with_server(() => {
    start_game(["sue"])
    wait(29m)
    refusal = send("cy", "join cy")
    wait(1m)
    expect last_words("sue") == too_silent
    expect refusal == "No: a game is already on in that room. {try_another}\n"
    expect join("cy", "join cy") == "cy joins garage. Here: cy. {how_to_start}\n"
  })
}

test "being sent things doesn't keep a silent player, and a blank line does" with scenarios {
  with_server(() => {
    code = start_game(["ann", "bob"])["ann"]
    wait(20m)
    _ = send("bob", "pick 24")
    wait(10m)
    expect last_words("ann").ends_with("your turn. Use pick or pass.\n{too_silent}")
    expect receive("bob").starts_with(
      "ann leaves, and will pass each turn until they join again.\nann passes.\nann passes.\n"
    )

    for _ in 0..8 {
      wait(15m)
      expect receive("bob") == "" and send("bob", "") == ""
    }

    expect send("second", "join ann garage {code}").starts_with("ann is back.\n")
    expect receive("bob") == "ann is back.\n"
  })
}

test "players whose 30 minutes end together are each told why" with scenarios {
  with_server(() => {
    players = ["ann", "bob", "cy", "di"]
    start_game(players)
    _ = tasks.map(players, name => write_bytes(name, "\n", 1s))
    wait(30m - 2s)

    // Each one's leaving is news to the others, just as their own time runs out.
    simulate(only: [], () => wait(3s))
    for name in players { expect last_words(name).ends_with(too_silent) }
    expect join("eve", "join eve") == "eve joins garage. Here: eve. {how_to_start}\n"
  })
}

test "whatever else happens, a player is dropped just 30 minutes after their last line" (seed: Int)
    with scenarios {
  with_server(() => {
    var rng = random.new(seed)
    _ = receive("sue")
    var last_line_at = checkpoint().since
    _ = write_bytes("sue", "join sue\n", 1s)
    if rng.below(2) == 0 { start_game(["bob"]) }

    for _ in 0..rng.below(8) {
      left_ms = last_line_at + 30m.ms() - checkpoint().since
      if left_ms < 10_000 { break }
      wait(Duration.from_ms(rng.below(left_ms - 9_000)))
      match rng.below(3) {
        0 => {
          last_line_at = checkpoint().since
          word = ["", "look", "help", "jion", "pass", "start", "join sue", "say hi"][rng.below(8)]
          line = word.pad_end([0, 0, 300][rng.below(3)])
          expect not write_bytes("sue", "{line}\n", 1s).is_closed()
        }
        1 => {
          part_of_line = " ".repeat([1, 300][rng.below(2)])
          expect not write_bytes("sue", part_of_line, 1s).is_closed()
        }
        else => {
          _ = send("bob", ["join bob", "pass", "skip", "say hi"][rng.below(4)])
          expect not write_bytes("sue", "", 1s).is_closed()
        }
      }
    }

    wait(Duration.from_ms(last_line_at + 30m.ms() - 2_000 - checkpoint().since))
    expect not write_bytes("sue", "", 1s).is_closed()
    wait(2s)
    expect last_words("sue").ends_with(too_silent)
  })
}
