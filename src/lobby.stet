// The state that all connections share: who is in which room, and what each has yet to be sent.
// A change runs on a draft, so one that's refused leaves the state as it was.
import shared_state { SharedState, Table, Tx, Visitor }
import ./command { Name, Request }
import ./outbox { ClientId, Outboxes }
import ./pace { Pace, Sender }
import ./refusal { Refusal }
import ./room { Notice, Room }
import ./seat_code

pub shared port Shared = SharedState<Lobby>

// A room lasts only while someone is connected to it, whatever bots it has, so the listener's limit
// on connections also limits the rooms.
pub type Lobby {
  pub outboxes: Outboxes = Outboxes(),
  rooms: Table<Text, Room> = Table(),
  paces: Table<Text, Pace> = Table(),  // one for each room
  room_names: Table<ClientId, Text> = Table(),
}

fn Lobby.visit_tables(edit self, edit visitor: Visitor) {
  @outboxes.visit(edit visitor)
  @rooms.visit(edit visitor)
  @paces.visit(edit visitor)
  @room_names.visit(edit visitor)
}

pub fn new() -> SharedState<Lobby> { shared_state.new(Lobby {}, Lobby.visit_tables) }

// Whether a command was obeyed, or has to be given again after a wait.
pub type Attempt = done | too_soon(Duration)

pub fn Lobby.join(
  edit self,
  edit tx: Tx,
  client: ClientId,
  name: Name,
  room_name: Name,
  code: Str?,
) -> Attempt {
  if @room_names.has(client) { fail Refusal.already_in_a_room }
  now = Clock.monotonic()
  edit room = @rooms.get_or_insert(room_name, Room(room_name, now))
  sender = room.sender_joining_as(name)
  if @paces.get_or_insert(room_name, Pace(now)).delay(sender, now) is some(delay) {
    return :too_soon(delay)
  }

  notices = if room.has_member(name) {
    comeback = room.give_seat_back(client, name, code)
    if comeback.displaced is some(holder) { @displace(edit tx, holder) }
    comeback.notices
  } else {
    room.add_person(client, name, seat_code.draw())
  }

  @room_names.put(client, room_name)
  @deliver(edit tx, room_name, client, sender, notices)
  :done
}

// The client is out of its room before it closes, so its closing isn't a leaving.
fn Lobby.displace(edit self, edit tx: Tx, client: ClientId) {
  @room_names.remove(client)
  @outboxes.hang_up(edit tx, client, "Your seat was taken back from another connection.")
}

// `seed` is for the game that the request may start.
pub fn Lobby.request(
  edit self,
  edit tx: Tx,
  client: ClientId,
  request: Request,
  seed: Int,
) -> Attempt {
  room_name = copy (@room_names.get(client) else fail Refusal.not_in_a_room)
  edit room = @rooms.at_to_edit(room_name)
  (sender, now) = (room.sender_of(client), Clock.monotonic())
  if @paces.at(room_name).delay(sender, now) is some(delay) { return :too_soon(delay) }

  notices: List<Notice> = match request {
    :start => room.start(seed, now)
    :look => [Notice { client, lines: room.look() }]
    :play(move) => room.play(client, move, now)
    :preview(move) => [Notice { client, lines: room.preview(client, move) }]
    :hint => [Notice { client, lines: room.hint(client) }]
    :skip => room.skip(client, now)
    :add_bot(name, skill) => room.add_bot(name, skill)
    :dismiss(name) => room.dismiss(name)
    :stand_in(skill) => [Notice { client, lines: room.choose_stand_in(client, skill) }]
    :say(message) => room.say(client, message, now)
  }

  @deliver(edit tx, room_name, client, sender, notices)
  :done
}

pub fn Lobby.hear_from(edit self, client: ClientId) {
  room_name = @room_names.get(client) else return
  @rooms.at_to_edit(room_name).hear_from(client)
}

// This is a cleanup, so it has to be safe to repeat.
pub fn Lobby.disconnect(edit self, edit tx: Tx, client: ClientId) {
  @outboxes.close(client)
  room_name = copy (@room_names.get(client) else return)
  @room_names.remove(client)

  edit room = @rooms.at_to_edit(room_name)
  sender = room.sender_of(client)
  notices = room.leave(client, Clock.monotonic())
  if room.is_deserted() {
    @rooms.remove(room_name)
    @paces.remove(room_name)
    return
  }

  @deliver(edit tx, room_name, client, sender, notices)
}

// Queues what `client` has caused, and charges it for all but its own replies.
fn Lobby.deliver(
  edit self,
  edit tx: Tx,
  room_name: Str,
  client: ClientId,
  sender: Sender,
  notices: [Notice],
) {
  var sizes = Map<ClientId, Int>()
  for notice in notices {
    @outboxes.tell(edit tx, notice.client, notice.lines)
    if notice.client != client {
      sizes.get_or_insert(notice.client, 0) += notice.lines.size + 1
    }
  }

  @paces.at_to_edit(room_name).charge(sender, sizes.values().max() else 0, Clock.monotonic())
}
