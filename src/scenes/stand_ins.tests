// Stand-ins, who move for a player who is away or skipped.
import random
import server/scenarios { close, wait, write_bytes }
import /src/main { with_server }
import ./client { finish_alone, hinted_line, how_to_start, join, receive, seat, send, send_all }

const stand_in_takes_over = "ann leaves, and a bot will play until they join again.\n"

test "a stand-in plays only while its player is away, and lasts when the seat is taken back"
    with scenarios {
  with_server(() => {
    code = seat(["ann", "bob"])["ann"]
    expect send("ann", "standin hard") == "Your stand-in is hard.\n" and receive("bob") == ""
    expect send("ann", "look") == "Here: ann, bob. {how_to_start}\n"
    send_all([("ann", "start"), ("bob", "pick 24")])
    hinted = hinted_line("ann")
    expect hinted.starts_with("pick ") and hinted_line("ann") == hinted
    expect receive("bob") == "" and send("bob", "hint") == "No: it isn't your turn.\n"

    send_all([("ann", "quit")])
    heard = receive("bob")
    lines = heard.lines()
    expect lines.size == 7 and heard.starts_with(stand_in_takes_over)
    expect lines[1] == "A bot moves for ann." and lines[2].starts_with("ann picks ")
    expect lines[3] == "A bot moves for ann." and lines[4].starts_with("ann picks ")
    expect lines[6] == "Round 1/3, draft 2/3: your turn. Use pick or pass."

    seen = send("second", "join ann garage {code}")
    hand = (seen.cut_text("ann: score 0, hand ").1 else "").cut('\n').0.words().list()
    picked = [lines[2], lines[4]].map(line => line.trim_suffix(".").cut_last(' ').1 else "")
    expect hand.sorted() == picked.sorted() and hinted == "pick {picked[0]}"
    expect send("bob", "pass\npass")
      .ends_with("bob passes.\nRound 1/3, draft 3/3: waiting for ann.\n")

    close("second")
    expect receive("bob").starts_with("{stand_in_takes_over}A bot moves for ann.\nann picks ")
  })
}

test "a stand-in plays one turn for each skip, until it's turned off" with scenarios {
  with_server(() => {
    seat(["ann", "bob"])
    send_all([("ann", "standin easy"), ("ann", "start")])
    send_all([("bob", "pick 24")])
    expect send("bob", "skip").ends_with(" seconds left to think.\n")
    wait(2m)
    _ = receive("ann")
    told = "bob tires of waiting for ann.\nA bot moves for ann.\nann picks gear 24.\n"

    // These lines skip the pause in `send`, so that the clock can be read to the second.
    expect write_bytes("bob", "skip\n", 100ms).bytes()
      == "{told}Round 1/3, draft 2/3: waiting for ann.\n"
    heard = write_bytes("ann", "standin off\n", 100ms).bytes()
    expect heard.starts_with(told)
    expect heard.ends_with("your turn. Use pick or pass.\nYour stand-in is off.\n")
    expect write_bytes("bob", "skip\n", 100ms).bytes()
      == "No: they have 120 seconds left to think.\n"

    wait(2m)
    expect send("bob", "skip").starts_with("bob tires of waiting for ann.\nann passes.\n")
  })
}

test "a skip marks a player who has a stand-in, as it does any other" with scenarios {
  with_server(() => {
    seat(["ann", "bob"])
    send_all([("ann", "standin easy"), ("ann", "start")])
    send_all([("bob", "pick 24")])
    wait(2m)
    for _ in 0..2 {
      expect send("bob", "skip").count("A bot moves for ann.\n") == 1
    }
  })
}

test "a stand-in ends with its seat" with scenarios {
  with_server(() => {
    seat(["bob", "ann"])
    send_all([("ann", "standin easy"), ("bob", "start")])
    close("ann")
    expect finish_alone("bob").contains("\nann wins!")
    expect send("bob", "look") == "Here: bob. {how_to_start}\n"

    send_all([("second", "join ann"), ("bob", "start"), ("second", "quit")])
    expect receive("bob")
      .starts_with("ann leaves, and will pass each turn until they join again.\nann passes.\n")
  })
}

test "a stand-in doesn't keep a room alive" with scenarios {
  with_server(() => {
    seat(["ann"])
    send_all([("ann", "standin hard"), ("ann", "bot rex"), ("ann", "start")])
    send_all([("ann", "quit")])
    expect join("cy", "join cy") == "cy joins garage. Here: cy. {how_to_start}\n"
  })
}

// A plain model of one person at a table with bots.
data Sitter { name: Text, code: Text, stand_in: Text = "off", is_here: Bool = true }

// Checks who moved in what the host heard. `mover` typed a move, and `skipped` was skipped.
fn check_movers(heard: Str, sitters: [Sitter], mover: Str, skipped: Str) {
  expect not heard.contains("waiting for rex") and not heard.contains("JAM!")
  lines = heard.lines()
  for sitter in sitters {
    verbs = ["picks", "puts", "belts", "pulls", "hangs", "passes"]
    moves = lines.filter(line => verbs.any(verb => line.starts_with("{sitter.name} {verb}")))
    by_bot = lines.count(line => line == "A bot moves for {sitter.name}.")
    if sitter.is_here {
      expect moves.size == Int(sitter.name == mover or sitter.name == skipped)
    } else {
      expect not heard.contains("waiting for {sitter.name}")
    }

    if sitter.stand_in == "off" or sitter.name == mover {
      expect by_bot == 0 and moves.all(line => line == "{sitter.name} passes.")
    } else {
      expect by_bot == moves.size
    }
  }
}

test "whoever comes, goes or sleeps, a bot moves only for those who chose one and aren't playing" (
  seed: Int,
) with scenarios {
  set_time_limit(120s)
  with_server(() => {
    var rng = random.new(seed), sitters = List<Sitter>()
    for name, code in seat(["host", "ann", "bob"]) { sitters.push(Sitter { name, code }) }
    send_all([("host", "bot rex"), ("host", "start")])

    // The host never leaves, and thirty steps are too few to end the game.
    for _ in 0..30 {
      at = 1 + rng.below(2)
      Sitter { name, code, is_here, .. } = copy sitters[at]
      waited_for = send("host", "look").trim_suffix(" to move.\n").cut_last(' ').1 else ""
      var heard = "", mover = "", skipped = ""
      match rng.below(6) {
        0 | 1 if is_here => {
          sitters[at].stand_in = ["easy", "easy", "off"][rng.below(3)]
          send_all([(name, "standin {sitters[at].stand_in}")])
        }
        0..=2 => {
          if is_here { close(name) } else { send_all([(name, "join {name} garage {code}")]) }
          sitters[at].is_here = not is_here
        }
        3 if waited_for != "host" => {
          for each in sitters.filter(each => each.is_here) { _ = send(each.name, "") }
          wait(2m)
          (heard, skipped) = (send("host", "skip"), waited_for)
        }
        else => {
          reply = send(waited_for, "pass")
          if waited_for == "host" { heard = reply }
          mover = waited_for
        }
      }

      check_movers(heard + receive("host"), sitters, mover, skipped)
    }

    expect finish_alone("host").contains("Game over.")
  })
}
