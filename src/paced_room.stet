// Puts players' commands to a room, at a pace that its people can read. See pace.stet for the rule.
import ./command { Name, Request }
import ./outbox { ClientId }
import ./pace { Pace, Sender }
import ./refusal { Refusal }
import ./room { Arrival, Notice, Room }
import ./seat_code

pub type PacedRoom { room: Room, pace: Pace }

// The command wasn't obeyed, and has to be given again after this wait.
pub data TooSoon { delay: Duration }

pub fn PacedRoom.new(name: Name) -> PacedRoom {
  now = Clock.monotonic()
  PacedRoom { room: Room(name, now), pace: Pace(now) }
}

pub fn PacedRoom.join(edit self, client: ClientId, name: Name, code: Str?) -> Arrival {
  sender: Sender = if @room.has_member(name) { :seat(name) } else { :newcomer }
  var displaced: ClientId? = none
  notices = @at_pace(client, sender, (room, _) => {
    if not room.has_member(name) { return room.add_person(client, name, seat_code.draw()) }
    arrival = room.give_seat_back(client, name, code)
    displaced = arrival.displaced
    arrival.notices
  })

  Arrival { notices, displaced }
}

// `seed` is for the game that the request may start.
pub fn PacedRoom.request(edit self, client: ClientId, request: Request, seed: Int) -> List<Notice> {
  @at_pace(client, :seat(@room.name_of(client)), (room, now) => match request {
    :start => room.start(seed, now)
    :look => [Notice { client, lines: room.look() }]
    :play(move) => room.play(client, move, now)
    :preview(move) => [Notice { client, lines: room.preview(client, move) }]
    :hint => [Notice { client, lines: room.hint(client) }]
    :skip => room.skip(client, now)
    :add_bot(name, skill) => room.add_bot(name, skill)
    :dismiss(name) => room.dismiss(name)
    :stand_in(skill) => [Notice { client, lines: room.choose_stand_in(client, skill) }]
    :say(message) => room.say(client, message, now)
  })
}

// A leaving is charged for like any command, but it can't be made to wait.
pub fn PacedRoom.leave(edit self, client: ClientId) -> List<Notice> {
  sender = Sender.seat(@room.name_of(client))
  notices = @room.leave(client, Clock.monotonic())
  @charge(client, sender, notices)
  notices
}

pub fn PacedRoom.hear_from(edit self, client: ClientId) { @room.hear_from(client) }

pub fn PacedRoom.is_deserted(self) -> Bool { @room.is_deserted() }

// Obeys a command and charges its sender, or fails if the sender still has to wait.
fn PacedRoom.at_pace(
  edit self,
  client: ClientId,
  sender: Sender,
  obey: fn(edit Room, MonotonicTime) -> List<Notice> fails Refusal,
) -> List<Notice> {
  now = Clock.monotonic()
  if @pace.delay(sender, now) is some(delay) { fail TooSoon { delay } }

  notices = obey(edit @room, now)
  @charge(client, sender, notices)
  notices
}

// Charges for all that `client` has caused, but its own replies.
fn PacedRoom.charge(edit self, client: ClientId, sender: Sender, notices: [Notice]) {
  var sizes = Map<ClientId, Int>()
  for notice in notices {
    if notice.client != client {
      sizes.get_or_insert(notice.client, 0) += notice.lines.size + 1
    }
  }

  @pace.charge(sender, sizes.values().max() else 0, Clock.monotonic())
}
