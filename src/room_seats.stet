// Taking a seat, taking it back and giving it up.
part of room

// Gives a new seat, with this code, to someone whose name isn't in the room.
pub fn Room.add_person(edit self, client: ClientId, name: Name, code: SeatCode) -> List<Notice> {
  proved require not @has_member(name)
  claim if (old self).awaits_nobody_absent() { @awaits_nobody_absent() }

  // They get a free seat between games, if their name gives no code away.
  claim succeeds
    == (old @game is none and (old @members).size < 4 and not has_a_code_of(old @members, name))
  claim if succeeds {
    @members == old @members + [Member { name, role: :person(Person { code, client }) }]
  }

  // The others are told only that someone has come. So a code goes to nobody but its own client.
  claim if succeeds {
    every notice in result {
      notice.client == client or notice.lines == "{name} joins {@name}. {@roll_call()}"
    }
  }

  // The game and its clock are left alone, and a refusal changes nothing.
  claim identical(self, Room { ..old self, members: @members })
  claim if fails { identical(self, old self) }

  if @game is not none { fail Refusal.join_during_game }
  if @members.size >= max_players { fail Refusal.join_room_full }
  if @name_would_show_a_code(name) { fail Refusal.code_in_name }

  @members.push(Member { name, role: :person(Person { code, client }) })
  welcome = Notice { client, lines: code.reminder(name, @name) }
  @to_all("{name} joins {@name}. {@roll_call()}") + [welcome]
}

// `displaced` is the client that held the seat until now.
pub data Arrival { notices: List<Notice>, displaced: ClientId? }

// Moves the seat of that name to this client, if `offered` is its code.
pub fn Room.give_seat_back(edit self, client: ClientId, name: Name, offered: Str?) -> Arrival {
  proved require @has_member(name)
  claim if (old self).awaits_nobody_absent() { @awaits_nobody_absent() }

  // A seat's code always takes it, and nothing else does. Whoever held it is the one displaced.
  claim every seat, member in old @members {
    if member.name == name {
      succeeds == (code_of(member) is some(code) and code.matches(offered))
        and if succeeds and member.role is :person(was) {
          back = Person { ..was, client, was_skipped: false }
          @members == (old @members).with_item_at(seat, with_person(member, back))
            and result.displaced == was.client
        }
    }
  }

  // The others are told only that someone has come. So a code goes to nobody but its own client.
  claim if succeeds {
    every notice in result.notices { notice.client == client or notice.lines == "{name} is back." }
  }

  // The game and its clock are left alone, and a refusal changes nothing.
  claim identical(self, Room { ..old self, members: @members })
  claim if fails { identical(self, old self) }

  edit member = @members.first_where(each => each.name == name) else panic("the name is here")
  if member.is_bot() { fail Refusal.join_as_bot }
  edit person = member.as_person()
  if not person.code.matches(offered) { fail Refusal.join_name_taken }

  (reminder, displaced) = (person.code.reminder(name, @name), person.client)
  person = Person { ..person, client, was_skipped: false }
  welcome = Notice { client, lines: "{@look()}\n{reminder}" }
  Arrival { notices: @to_all("{name} is back.") + [welcome], displaced }
}

pub fn Room.add_bot(edit self, name: Name, skill: Skill) -> List<Notice> {
  // A bot gets a free seat between games, under a new name with no code in it, and nothing else
  // changes.
  claim succeeds
    == (old @game is none
      and (old @members).size < 4
      and not (old @members).any(member => member.name == name)
      and not has_a_code_of(old @members, name))
  claim @members
    == if succeeds { old @members + [Member { name, role: :bot(skill) }] } else { old @members }

  claim identical(self, Room { ..old self, members: @members })

  if @game is not none { fail Refusal.setup_during_game }
  if @has_member(name) { fail Refusal.bot_name_taken }
  if @members.size >= max_players { fail Refusal.bot_room_full }
  if @name_would_show_a_code(name) { fail Refusal.code_in_name }

  @members.push(Member { name, role: :bot(skill) })
  @to_all("{name} joins {@name}. {@roll_call()}")
}

pub fn Room.dismiss(edit self, name: Name) -> List<Notice> {
  // Only a bot can be dismissed, and only between games.
  claim succeeds
    == (old @game is none and (old @members).any(member => member.name == name and member.is_bot()))
  claim if succeeds {
    any seat, member in old @members {
      member.name == name and @members == (old @members).without(seat)
    }
  }

  claim if fails { identical(self, old self) }

  if @game is not none { fail Refusal.setup_during_game }
  seat = @members.find_where(member => member.name == name and member.is_bot())
    else fail Refusal.no_such_bot
  _ = @members.remove(seat)
  @to_all("{name} leaves.")
}

pub fn Room.choose_stand_in(edit self, client: ClientId, stand_in: Skill?) -> Text {
  // A client chooses for its own seat, and nothing else changes.
  claim any seat, member in old @members {
    member.role is :person(person)
      and person.client == client
      and @members
        == (old @members).with_item_at(seat, with_person(member, Person { ..person, stand_in }))
  }

  claim identical(self, Room { ..old self, members: @members })

  @members[@seat_of(client)].as_person().stand_in = stand_in
  "Your stand-in is {stand_in?.name else "off"}."
}

pub fn Room.leave(edit self, client: ClientId, now: MonotonicTime) -> List<Notice> {
  claim if (old self).awaits_nobody_absent() { @is_deserted() or @awaits_nobody_absent() }
  claim before Game.play(current, mover, move) {
    (old self).may_move_for(mover, current, move)
      and ((old self).is_seat_of(mover, client) or not (old self).is_here(mover))
  }

  // The client gives up its seat, and nobody else does.
  claim @keeps_seats(old @members, client)
  claim every each: ClientId {
    @seats_held(each) == (old self).seats_held(each) - Int(each == client)
  }

  // Leaving during someone else's turn leaves the game alone, and doesn't win them more time.
  claim if (old self).seat_to_move() is some(mover) and not (old self).is_seat_of(mover, client) {
    identical(@game, old @game) and @turn_began == old @turn_began
  }

  // Whoever is handed the turn has all of their time.
  claim if Game.play called { @turn_began == now }

  seat = @seat_of(client)
  if @game is none {
    member = @members.remove(seat)
    return @to_all("{member.name} leaves.")
  }

  edit person = @members[seat].as_person()
  person.client = none
  meanwhile = if person.stand_in is none { "will pass each turn" } else { "a bot will play" }
  notices = @to_all("{@members[seat].name} leaves, and {meanwhile} until they join again.")
  if @is_deserted() or @seat_to_move() != seat { notices } else { notices + @begin_turn(now) }
}

// A name is shown to whoever joins later too, so it doesn't matter who is here to read it.
fn Room.name_would_show_a_code(self, name: Name) -> Bool {
  @members.any(owner => owner.role is :person(person) and person.code.appears_in(name))
}
