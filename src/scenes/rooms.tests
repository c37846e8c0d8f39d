// Joining and leaving a room.
import tasks
import server/scenarios { close }
import /src/main { with_server }
import ./client { how_to_start, join, name_taken, receive, send, send_all, start_game, try_another }

test "a room hears who comes and goes, and other rooms don't" with scenarios {
  with_server(() => {
    expect receive("ann").starts_with("One Hamster, Many Cars.")
    expect join("ann", "join ann") == "ann joins garage. Here: ann. {how_to_start}\n"
    expect join("cy", "join ann shed") == "ann joins shed. Here: ann. {how_to_start}\n"
    expect send("bob", "join ann") == name_taken
    expect join("bob", "join bob\r") == "bob joins garage. Here: ann, bob. {how_to_start}\n"
    expect send("bob", "join bob shed") == "No: you're already in a room.\n"
    expect send("bob", "quit") == "Bye.\n"
    expect receive("ann") == "bob joins garage. Here: ann, bob. {how_to_start}\nbob leaves.\n"
    expect receive("cy") == ""

    close("ann")
    expect join("di", "join ann") == "ann joins garage. Here: ann. {how_to_start}\n"
  })
}

test "of six who join at once, four get seats" with scenarios {
  with_server(() => {
    replies = simulate(only: [], () => tasks.map_index(6, i => send("client-{i}", "join p{i}")))
    expect replies.count(reply => reply.contains(" joins garage.")) == 4
    expect replies.count(reply => reply == "No: that room is full. {try_another}\n") == 2
  })
}

test "someone who can't join a room is pointed to another" with scenarios {
  with_server(() => {
    for name in ["ann", "bob", "cy", "di"] { _ = join(name, "join {name} shed") }
    expect send("eve", "join eve shed") == "No: that room is full. {try_another}\n"
    send_all([("ann", "start")])
    expect send("bob", "start") == "No: a game is already on in that room.\n"
  })
}

test "a room that everyone has left starts afresh" with scenarios {
  with_server(() => {
    start_game(["ann", "bob"])
    close("ann")
    close("bob")
    expect join("cy", "join cy") == "cy joins garage. Here: cy. {how_to_start}\n"
  })
}
