// Compares random comings and goings with a plain model of who sits where.
import random
import server/scenarios { close }
import /src/main { with_server }
import ./client {
  code_in, code_line, finish_alone, how_to_start, last_words, name_taken, receive, send, taken_back,
  try_another,
}

// A plain model of who sits where. A place has no client while its player is away from a game.
data Place { room: Text, name: Text, code: Text, client: Text? }

// `codes` has every code that has been given out, even for a seat that's gone.
data Seating { places: List<Place> = [], playing: List<Text> = [], codes: List<Text> = [] }

fn Seating.place_of(self, client: Str) -> Place? {
  @places.first_where(place => place.client == client)
}

// Sends a `join`, with no code if `offered` is empty, and checks what comes of it.
fn Seating.check_join(edit self, client: Str, name: Str, room: Str, offered: Str) {
  reply = send(client, "join {name} {room} {offered}")
  if @place_of(client) is not none {
    expect reply == "No: you're already in a room.\n"
  } else if edit @places.first_where(each => each.room == room and each.name == name)
      is some(place) {
    if offered.lower_ascii() != place.code {
      expect reply == name_taken
      return
    }

    expect reply.starts_with("{name} is back.\n")
    expect reply.ends_with(code_line(name, room, place.code))
    if place.client is some(holder) {
      expect last_words(holder) == taken_back
      close(holder)
      _ = receive(holder)
    }

    place.client = client
    expect @codes.count(code => reply.contains(code)) == 1
  } else if @playing.has(room) {
    expect reply == "No: a game is already on in that room. {try_another}\n"
  } else {
    code = code_in(reply)
    expect not @codes.has(code)
    @codes.push(code)
    @places.push(Place { room, name, code, client })
    names = @names_in(room).join(", ")
    expect reply
      == "{name} joins {room}. Here: {names}. {how_to_start}\n{code_line(name, room, code)}"
  }
}

// The seat's code, in either case, or else none, nearly the right one, or any that was given out.
fn Seating.draw_code(self, edit rng: random.Rng, name: Str, room: Str) -> Text {
  right = @places.first_where(each => each.room == room and each.name == name)?.code else "k3x9q2mf"
  match rng.below(8) {
    0..=2 => right
    3 => right.upper_ascii()
    4 => ""
    5 => if rng.below(2) == 0 { right[..7] } else { "{right}!" }
    else => rng.choice(@codes) else right
  }
}

fn Seating.has_code_in(self, text: Str) -> Bool { @codes.any(code => text.contains(code)) }

fn Seating.start(edit self, client: Str) -> Text {
  room = copy (@place_of(client)?.room else return "No: you aren't in a room.")
  if @playing.has(room) { return "No: a game is already on in that room.\n" }
  @playing.push(room)
  "The hamster is off! Playing: {@names_in(room).join(", ")}.\n"
}

fn Seating.leave(edit self, client: Str) {
  for edit place in @places {
    if place.client == client { place.client = none }
  }

  @playing.retain(room => @places.any(place => place.room == room and place.client is not none))
  @places.retain(place => place.client is not none or @playing.has(place.room))
}

fn Seating.names_in(self, room: Str) -> List<Text> {
  @places.filter(place => place.room == room).map(place => place.name)
}

test "whoever comes, goes or sleeps, rooms stay apart, seats are safe and anyone can finish" (
  seed: Int,
) with scenarios {
  set_time_limit(120s)
  with_server(() => {
    clients: List<Text> = ["one", "two", "three", "four"]
    var rng = random.new(seed), seating = Seating {}
    for client in clients { _ = receive(client) }

    // Twenty steps are too few to end a game.
    for _ in 0..20 {
      client = clients[rng.below(4)]
      var room = copy seating.place_of(client)?.room
      match rng.below(10) {
        0..=4 => {
          (name, wanted) =
            (["ann", "bob", "cy"][rng.below(3)], ["barn", "barn", "shed"][rng.below(3)])
          seating.check_join(client, name, wanted, seating.draw_code(edit rng, name, wanted))
          room = copy seating.place_of(client)?.room
        }
        5 | 6 => {
          reply = send(client, "start")
          expect reply.starts_with(seating.start(client)) and not seating.has_code_in(reply)
        }
        7 | 8 => {
          close(client)
          seating.leave(client)
          _ = receive(client)
        }
        else => {
          reply = send(client, ["pass", "pick 24", "skip", "look", "say hi"][rng.below(5)])
          expect not seating.has_code_in(reply)
        }
      }

      for other in clients {
        heard = receive(other)
        expect not seating.has_code_in(heard)
        if room is none or seating.place_of(other)?.room != room { expect heard == "" }
      }
    }

    for room in seating.playing {
      present = seating.places.filter(place => place.room == room).filter_map(place => place.client)
      client = present[rng.below(present.size)]
      expect finish_alone(client).ends_with("Type `start` for another game.\n")

      // The seats of those who left are given up with the game.
      names = present.filter_map(each => seating.place_of(each)?.name)
      expect send(client, "look") == "Here: {names.join(", ")}. {how_to_start}\n"
    }
  })
}
