// The state that all connections share: who is in which room, and what each has yet to be sent.
// A change runs on a draft, so one that's refused leaves the state as it was.
import shared_state { SharedState, Table, Tx, Visitor }
import ./board { max_players }
import ./command { Name }
import ./outbox { ClientId, Outboxes }
import ./refusal { Refusal }

pub shared port Shared = SharedState<Lobby>

data Member { name: Name, client: ClientId }
data Room { members: List<Member> = [] }

// A room lasts only while someone is connected to it, so the listener's limit on connections also
// limits the rooms.
pub type Lobby {
  pub outboxes: Outboxes = Outboxes(),
  rooms: Table<Text, Room> = Table(),
  room_names: Table<ClientId, Text> = Table(),
}

fn Lobby.visit_tables(edit self, edit visitor: Visitor) {
  @outboxes.visit(edit visitor)
  @rooms.visit(edit visitor)
  @room_names.visit(edit visitor)
}

pub fn new() -> SharedState<Lobby> { shared_state.new(Lobby {}, Lobby.visit_tables) }

pub fn Lobby.join(edit self, edit tx: Tx, client: ClientId, name: Name, room_name: Name) {
  if @room_names.has(client) { fail Refusal.already_in_a_room }
  edit room = @rooms.get_or_insert(room_name, Room {})
  if room.members.any(member => member.name == name) { fail Refusal.name_taken }
  if room.members.size >= max_players { fail Refusal.room_full }

  room.members.push(Member { name, client })
  @room_names.put(client, room_name)
  names = room.members.map(member => member.name).join(", ")
  @announce(edit tx, room_name, "{name} joins {room_name}. Here: {names}.")
}

// This is a cleanup, so it has to be safe to repeat.
pub fn Lobby.disconnect(edit self, edit tx: Tx, client: ClientId) {
  @outboxes.close(client)
  room_name = copy (@room_names.get(client) else return)
  @room_names.remove(client)

  edit room = @rooms.at_to_edit(room_name)
  seat =
    room.members.find_where(member => member.client == client) else panic("a client is in its room")
  member = room.members.remove(seat)
  if room.members.is_empty() { return @rooms.remove(room_name) }
  @announce(edit tx, room_name, "{member.name} leaves.")
}

fn Lobby.announce(edit self, edit tx: Tx, room_name: Str, lines: Str) {
  for member in @rooms.at(room_name).members { @outboxes.tell(edit tx, member.client, lines) }
}
