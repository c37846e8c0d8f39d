// The players who share one hamster, and their game. Each change returns what they should be told.
part room_seats, room_turns, room_talk, room_laws

import rate_limit { WindowLimit }
import ./board { Seat, max_players }
import ./bot { Skill }
import ./command { Message, Name }
import ./commentary
import ./game { Game, Move }
import ./member { Member, Person }
import ./outbox { ClientId }
import ./refusal { Refusal }
import ./seat_code { SeatCode }
import ./view

pub data Notice { client: ClientId, lines: Text }

pub type Room {
  name: Name,
  members: List<Member> = [],  // A member's position is their seat.
  game: Game? = none,
  turn_began: MonotonicTime,

  // This turn's hint, once it's been asked for. Every room waits while a bot thinks, so asking
  // again mustn't make it think again.
  hinted: Move? = none,
}
  claim @members.size <= max_players
  claim if @game is some(current) { current.players == @members.size }

  // A name finds one seat.
  claim @has_distinct_names()

  // Everyone begins a game with their full time to think.
  claim if @game is none {
    every member in @members { not is_asleep(member) }
  }

  // A hint is never left over from an earlier turn.
  claim if @hinted is some(move) {
    @game is some(current) and current.turn() is not none and move == bot.choose(current, :hard)
  }

  // Only its own player gives a seat a stand-in, or changes it, and a bot keeps its level.
  claim every pub method except [add_person, add_bot, choose_stand_in] {
    @skills_come_from(old @members)
  }

  // A seat keeps its code, and only a `join` can put a client in it.
  claim every pub method except [add_person, add_bot, give_seat_back] {
    @seats_come_from(old @members)
  }

  // Everyone is shown the names, so none that's added holds the code of a seat that's here.
  claim every pub method { @adds_no_name_with_a_code(old @members) }

  // A seat ends only when its person has left or its bot is dismissed, and there's no game on.
  claim every pub method except [leave, dismiss] { @keeps_seats(old @members, none) }

pub fn Room.new(take name: Name, now: MonotonicTime) -> Room { Room { name, turn_began: now } }

pub fn Room.is_deserted(self) -> Bool {
  claim result == every seat in 0..@members.size { not @is_here(seat) }

  @members.all(member => member.client() is none)
}

pub fn Room.has_member(self, name: Name) -> Bool {
  claim result == any member in @members { member.name == name }

  @members.any(member => member.name == name)
}

pub fn Room.name_of(self, client: ClientId) -> Name { @members[@seat_of(client)].name }

// Any line shows that a player is awake. If it took a move, an opponent who skipped them as each
// turn began could keep them from ever making one.
pub fn Room.hear_from(edit self, client: ClientId) {
  claim @members == (old @members).map(member => {
    if member.role is :person(person) and person.client == client {
      with_person(member, Person { ..person, was_skipped: false })
    } else {
      member
    }
  })

  claim identical(self, Room { ..old self, members: @members })

  for edit member in @members {
    if edit member.role is :person(person) and person.client == client {
      person.was_skipped = false
    }
  }
}

pub fn Room.look(self) -> Text {
  current = @game else return @roll_call()
  turn = current.turn() else panic("a room drops its game when it ends")
  tray = if turn.phase is :draft { "Tray: {view.parts_text(current.tray)}.\n" } else { "" }
  "{view.picture(current, @names())}\n{tray}{commentary.stage(turn)}: {@members[turn.seat].name} to move."
}

fn Room.seat_to_move(self) -> Seat? { @game?.turn()?.seat }

fn Room.seat_of(self, client: ClientId) -> Seat {
  @members.find_where(member => member.client() == client) else panic("a client is in its room")
}

fn Room.names(self) -> List<Text> { @members.map(member => member.name) }

fn Room.roster(self) -> Text { @members.map(member => member.label()).join(", ") }

fn Room.roll_call(self) -> Text { "Here: {@roster()}. Type `start` when everyone is in." }

fn Room.to_all(self, lines: Str) -> List<Notice> {
  @members.filter_map(member => member.client()).map(client => Notice { client, lines })
}
