import random

// Ann is client 0, and bob is client 1.
fn room_for_two(now: MonotonicTime) -> Room {
  var room = Room("garage", now)
  _ = room.add_person(0, "ann", seat_code.draw())
  _ = room.add_person(1, "bob", seat_code.draw())
  room
}

test "a seat is refused just when five of its messages were heard in the last ten seconds" (
  seed: Int,
) {
  var rng = random.new(seed), now = Clock.monotonic()
  var room = room_for_two(now), heard = List<(ClientId, MonotonicTime)>()

  // These gaps often make a message exactly ten seconds old, or just short of it.
  gaps = [0s, 0s, 0s, 0s, 1us, 1s, 1s, 2s, 5s - 1us, 5s]
  for _ in 0..100 {
    now += if rng.below(50) == 0 { 24h * 365 } else { gaps[rng.below(gaps.size)] }
    client = rng.below(2)
    if heard.count(((speaker, at)) => speaker == client and now - at < 10s) >= 5 {
      expect room.say(client, "hi", now) fails :talking_too_fast
    } else {
      expect room.say(client, "hi", now).size == 2
      heard.push((client, now))
    }
  }
}
