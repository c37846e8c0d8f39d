// Passing on what a player says.
part of room

const talk_limit = WindowLimit { n: 5, per: 10s }  // for each seat

pub fn Room.say(edit self, client: ClientId, message: Message, now: MonotonicTime) -> List<Notice> {
  // Everyone who's connected here is told the message once, under the speaker's name, and nobody
  // else is told anything.
  claim if succeeds {
    result.map(notice => notice.client) == (old @members).filter_map(member => member.client())
      and any speaker in old @members {
        speaker.client() == client
          and every notice in result { notice.lines == "{speaker.name} says: {message}" }
      }
  }

  // Nobody can be sent a second line or a control character, or be shown another seat's code.
  claim if succeeds {
    every notice in result {
      every byte in notice.lines.bytes { 32 <= byte <= 126 }
    }
  }

  claim if succeeds { not (old self).shows_a_code(message) }

  // Nothing else stops a seat from talking but its own count, which is all that changes.
  claim any seat, speaker in old @members {
    speaker.role is :person(was)
      and was.client == client
      and succeeds
        == (was.talk.remaining(WindowLimit { n: 5, per: 10s }, now) != 0
          and not (old self).shows_a_code(message))
      and @members[seat].role is :person(person)
      and @members == (old @members).with_item_at(seat, with_person(speaker, Person {
        ..was,
        talk: person.talk,
      }))
  }

  // The game and its clock are left alone, and a refused message isn't counted.
  claim identical(self, Room { ..old self, members: @members })
  claim if fails { identical(self, old self) }

  seat = @seat_of(client)
  if @members[seat].as_person().talk.remaining(talk_limit, now) == 0 {
    fail Refusal.talking_too_fast
  }

  if @message_would_show_a_code(message) { fail Refusal.code_in_message }

  notices = @to_all("{@members[seat].name} says: {message}")
  _ = @members[seat].as_person().talk.try_take(talk_limit, now)
  notices
}

// A message is shown only to those who are here now, and a player may be shown their own code.
fn Room.message_would_show_a_code(self, message: Message) -> Bool {
  @members.any(owner => {
    owner.role is :person(person)
      and person.code.appears_in(message)
      and @members.any(other => other.name != owner.name and other.client() is not none)
  })
}
