// The state that all connections share: who is in which room, and what each has yet to be sent.
// A change runs on a draft, so one that's refused or too soon leaves the state as it was.
import shared_state { SharedState, Table, Tx, Visitor }
import ./command { Name, Request }
import ./outbox { ClientId, Outboxes }
import ./paced_room { PacedRoom }
import ./refusal { Refusal }
import ./room { Notice }

pub shared port Shared = SharedState<Lobby>

// A room lasts only while someone is connected to it, whatever bots it has, so the listener's limit
// on connections also limits the rooms.
pub type Lobby {
  pub outboxes: Outboxes = Outboxes(),
  rooms: Table<Text, PacedRoom> = Table(),
  room_names: Table<ClientId, Text> = Table(),
}

fn Lobby.visit_tables(edit self, edit visitor: Visitor) {
  @outboxes.visit(edit visitor)
  @rooms.visit(edit visitor)
  @room_names.visit(edit visitor)
}

pub fn new() -> SharedState<Lobby> { shared_state.new(Lobby {}, Lobby.visit_tables) }

pub fn Lobby.join(
  edit self,
  edit tx: Tx,
  client: ClientId,
  name: Name,
  room_name: Name,
  code: Str?,
) {
  if @room_names.has(client) { fail Refusal.already_in_a_room }
  arrival = @rooms.get_or_insert(room_name, PacedRoom(room_name)).join(client, name, code)
  @room_names.put(client, room_name)
  @deliver(edit tx, arrival.notices)

  // It's out of the room before it closes, so its closing isn't a leaving.
  if arrival.displaced is some(holder) {
    @room_names.remove(holder)
    @outboxes.hang_up(edit tx, holder, "Your seat was taken back from another connection.")
  }
}

// `seed` is for the game that the request may start.
pub fn Lobby.request(edit self, edit tx: Tx, client: ClientId, request: Request, seed: Int) {
  room_name = @room_names.get(client) else fail Refusal.not_in_a_room
  notices = @rooms.at_to_edit(room_name).request(client, request, seed)
  @deliver(edit tx, notices)
}

pub fn Lobby.hear_from(edit self, client: ClientId) {
  room_name = @room_names.get(client) else return
  @rooms.at_to_edit(room_name).hear_from(client)
}

// This is a cleanup, so it has to be safe to repeat.
pub fn Lobby.disconnect(edit self, edit tx: Tx, client: ClientId) {
  @outboxes.close(client)
  room_name = copy (@room_names.get(client) else return)
  @room_names.remove(client)

  edit room = @rooms.at_to_edit(room_name)
  notices = room.leave(client)
  if room.is_deserted() { @rooms.remove(room_name) }
  @deliver(edit tx, notices)
}

fn Lobby.deliver(edit self, edit tx: Tx, notices: [Notice]) {
  for notice in notices { @outboxes.tell(edit tx, notice.client, notice.lines) }
}
