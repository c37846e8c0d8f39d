// Whoever has a seat in a room, which is a person or a bot.
import rate_limit { Window }
import ./bot { Skill }
import ./command { Name }
import ./outbox { ClientId }
import ./seat_code { SeatCode }

pub data Member { name: Name, role: Role }

// A bot has no code and no client, so nobody can take its seat.
pub type Role = person(Person) | bot(Skill)

// One who leaves a game keeps their seat, with no client, until the end.
// One who was skipped can be skipped again at once, until they're next heard from.
pub data Person {
  code: SeatCode,
  client: ClientId?,
  stand_in: Skill? = none,
  was_skipped: Bool = false,
  talk: Window = Window(),  // when their latest messages were said
}

// This is for a member who has a client, or whom a game is waiting for.
pub fn Member.as_person(self) -> edit Person {
  if edit @role is :person(person) {
    person
  } else {
    panic("a bot has no client, and moves at once")
  }
}

pub fn Member.is_bot(self) -> Bool { @role is :bot(_) }

pub fn Member.client(self) -> ClientId? {
  // Nobody is ever connected to a bot's seat.
  claim match @role {
    :person(person) => result == person.client
    :bot(_) => result is none
  }

  if @role is :person(person) { person.client } else { none }
}

pub fn Member.label(self) -> Text {
  match @role {
    :person(_) => @name
    :bot(skill) => "{@name} ({skill.name} bot)"
  }
}
