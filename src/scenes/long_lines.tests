// Lines of over 256 bytes, and lines that never end.
import random
import server/scenarios { close, write_bytes }
import /src/main { with_server }
import ./client { receive, seat, send, send_all, start_game }

const too_long = "No: that line is too long.\n"

test "with no seat, a typo keeps the connection, and an overlong line ends it" with scenarios {
  with_server(() => {
    expect send("ann", "jion ann").starts_with("No: that isn't a command.")
    reply = write_bytes("ann", "{"x".repeat(257)}\n", 1s)
    expect reply.bytes() == "That line was too long.\n" and reply.is_closed()
  })
}

test "a player's overlong line is refused once, and costs them nothing" with scenarios {
  with_server(() => {
    seat(["ann"])
    send_all([("ann", "bot rex"), ("ann", "start")])
    seen = send("ann", "look")
    expect send("ann", "say {"x".repeat(252)}") == "ann says: {"x".repeat(252)}\n"
    for line in ["say {"x".repeat(253)}", "{" ".repeat(300)}pass", "x".repeat(1_000_000)] {
      expect send("ann", line) == too_long
    }

    expect send("ann", "look") == seen and seen.ends_with(": ann to move.\n")
    expect send("ann", "quit") == "Bye.\n"
  })
}

test "a player hears the room in the middle of an overlong line" with scenarios {
  with_server(() => {
    seat(["ann", "bob"])
    expect write_bytes("ann", "x".repeat(300), 1s).bytes() == ""
    expect send("bob", "say hello") == "bob says: hello\n"
    expect receive("ann") == "bob says: hello\n"
    expect send("ann", "") == too_long
    expect receive("ann") == "" and receive("bob") == ""
  })
}

test "a line of any size, in any pieces, is obeyed whole or refused once, and the next is obeyed" (
  seed: Int,
) with scenarios {
  with_server(() => {
    var rng = random.new(seed)
    start_game(["ann", "bob"])
    _ = receive("bob")
    seen = send("ann", "look")

    for _ in 0..4 {
      // Wherever the server cut this line, a piece of it could pass for a command.
      size = [250 + rng.below(12), 506 + rng.below(12), 257 + rng.below(70_000)][rng.below(3)]
      word = ["pass", "quit", "say hi", "GET / HTTP/1.1", "\rpass", "é"][rng.below(6)]
      at = [0, size - word.size, rng.below(size - word.size)][rng.below(3)]
      content = if size <= 256 {
        "look".pad_start(size)
      } else {
        " ".repeat(at) + word + " ".repeat(size - word.size - at)
      }

      line = concat([content, ["\n", "\r\n"][rng.below(2)]])

      // Until the line ends, bob hears only what ann says.
      cut = [line.size - 1, min(256, line.size - 1), rng.below(line.size)][rng.below(3)]
      expect write_bytes("bob", line[..cut], 3s).bytes() == ""
      expect send("ann", "say hm") == "ann says: hm\n" and receive("bob") == "ann says: hm\n"

      reply = write_bytes("bob", concat([line[cut..], "look\n"]), 1s)
      expect reply.bytes().utf8_lossy() == (if size > 256 { too_long } else { seen }) + seen
      expect not reply.is_closed() and receive("ann") == ""
    }
  })
}

test "a line that's unfinished when its connection closes isn't obeyed" with scenarios {
  with_server(() => {
    seat(["ann", "bob"])
    _ = write_bytes("bob", "say one\nsay two", 1s)
    close("bob")
    expect receive("ann") == "bob says: one\nbob leaves.\n"
  })
}
