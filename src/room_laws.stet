// The terms that a room's claims use, said without the code that they check.
part of room

spec fn code_of(member: Member) -> SeatCode? {
  if member.role is :person(person) { person.code } else { none }
}

// The level of the bot that moves for a member who isn't playing, if one does.
spec fn skill_of(member: Member) -> Skill? {
  match member.role {
    :person(person) => person.stand_in
    :bot(skill) => skill
  }
}

spec fn is_asleep(member: Member) -> Bool { member.role is :person(person) and person.was_skipped }

spec fn with_person(member: Member, person: Person) -> Member {
  Member { ..member, role: :person(person) }
}

spec fn Room.has_distinct_names(self) -> Bool {
  every i, a in @members {
    every j, b in @members { i == j or a.name != b.name }
  }
}

spec fn Room.seats_come_from(self, earlier: [Member]) -> Bool {
  every member in @members {
    any was in earlier {
      was.name == member.name
        and code_of(was) == code_of(member)
        and (member.client() is none or member.client() == was.client())
    }
  }
}

spec fn Room.skills_come_from(self, earlier: [Member]) -> Bool {
  every member in @members {
    any was in earlier {
      was.name == member.name and skill_of(was) == skill_of(member)
    }
  }
}

spec fn Room.adds_no_name_with_a_code(self, earlier: [Member]) -> Bool {
  every member in @members {
    (any was in earlier { was.name == member.name }) or not has_a_code_of(earlier, member.name)
  }
}

spec fn has_a_code_of(members: [Member], text: Str) -> Bool {
  any owner in members { code_of(owner) is some(code) and code.appears_in(text) }
}

spec fn Room.keeps_seats(self, earlier: [Member], leaver: ClientId?) -> Bool {
  every was in earlier {
    (@game is none and not was.is_bot() and (was.client() is none or was.client() == leaver))
      or any member in @members { member.name == was.name }
  }
}

// Whether there's no game on, or it's the turn of someone who is connected.
spec fn Room.awaits_nobody_absent(self) -> Bool {
  current = @game else return true
  current.turn() is some(turn) and @is_here(turn.seat)
}

// Whether the room may make this move for a seat. It can only pass, unless the seat is a bot's or
// has a stand-in, and an easy one mustn't jam the machine.
spec fn Room.may_move_for(self, seat: Seat, current: Game, move: Move) -> Bool {
  member = @members.get(seat) else return move is :pass
  skill = skill_of(member) else return move is :pass
  skill is :hard or current.keeps_turning(seat, move)
}

// Whether the text has a seat's code in it, while someone in another seat is there to read it.
spec fn Room.shows_a_code(self, text: Str) -> Bool {
  any reader in @members {
    reader.client() is not none and any owner in @members {
      owner.name != reader.name and code_of(owner) is some(code) and code.appears_in(text)
    }
  }
}

spec fn Room.is_here(self, seat: Int) -> Bool { @members.get(seat)?.client() is not none }

spec fn Room.is_seat_of(self, seat: Int, client: ClientId) -> Bool {
  @members.get(seat)?.client() == client
}

spec fn Room.seats_held(self, client: ClientId) -> Int {
  @members.count(member => member.client() == client)
}
