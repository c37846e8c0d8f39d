// The players who share one hamster, and their game. Each change returns what they should be told.
part room_laws

import rate_limit { Window, WindowLimit }
import ./board { Seat, max_players }
import ./bot { Skill }
import ./command { Message, Name }
import ./commentary
import ./game { Game, Move }
import ./outbox { ClientId }
import ./pace { Sender }
import ./refusal { Refusal }
import ./seat_code { SeatCode }
import ./view

// How long a player has to move before the others may skip their turn.
const patience = 2m

const talk_limit = WindowLimit { n: 5, per: 10s }  // for each seat

// A member's position is their seat. One who leaves a game keeps it, with no client, until the end.
// One who was skipped can be skipped again at once, until they're next heard from.
data Member {
  name: Name,
  code: SeatCode?,  // A bot has none, so nobody can take its seat.
  client: ClientId?,
  skill: Skill? = none,  // a bot's own level, or that of a person's stand-in
  was_skipped: Bool = false,
  talk: Window = Window(),  // when the seat's latest messages were said
}

fn Member.is_bot(self) -> Bool { @code is none }

fn Member.label(self) -> Text {
  if @is_bot() and @skill is some(skill) { "{@name} ({skill.name} bot)" } else { @name }
}

pub data Notice { client: ClientId, lines: Text }

// `displaced` is the client that held the seat until now.
pub data Arrival { notices: List<Notice>, displaced: ClientId? }

pub type Room {
  name: Name,
  members: List<Member> = [],
  game: Game? = none,
  turn_began: MonotonicTime,

  // This turn's hint, once it's been asked for. Every room waits while a bot thinks, so asking
  // again mustn't make it think again.
  hinted: Move? = none,
}
  claim @members.size <= max_players
  claim if @game is some(current) { current.players == @members.size }

  // A name finds one seat.
  claim @has_distinct_names()

  // A bot has a level, and nobody is ever connected to its seat.
  claim @has_only_real_bots()

  // Everyone begins a game with their full time to think.
  claim if @game is none {
    every member in @members { not member.was_skipped }
  }

  // A hint is never left over from an earlier turn.
  claim if @hinted is some(move) {
    @game is some(current) and current.turn() is not none and move == bot.choose(current, :hard)
  }

  // Only its own player gives a seat a stand-in, or changes it, and a bot keeps its level.
  claim every pub method except [join, add_bot, choose_stand_in] { @skills_come_from(old @members) }

  // A seat keeps its code, and only `join` can put a client in it.
  claim every pub method except [join, add_bot] { @seats_come_from(old @members) }

  // Everyone is shown the names, so none that's added holds the code of a seat that's here.
  claim every pub method { @adds_no_name_with_a_code(old @members) }

  // A seat ends only when its person has left or its bot is dismissed, and there's no game on.
  claim every pub method except [leave, dismiss] { @keeps_seats(old @members, none) }

pub fn Room.new(take name: Name, now: MonotonicTime) -> Room { Room { name, turn_began: now } }

pub fn Room.is_deserted(self) -> Bool {
  claim result == every seat in 0..@members.size { not @is_here(seat) }

  @members.all(member => member.client is none)
}

pub fn Room.sender_of(self, client: ClientId) -> Sender { :seat(@members[@seat_of(client)].name) }

pub fn Room.sender_joining_as(self, name: Name) -> Sender {
  if @members.any(member => member.name == name) { :seat(name) } else { :newcomer }
}

// `offered` is the code that the client gave, and `fresh` is for the seat that it may be given.
pub fn Room.join(
  edit self,
  client: ClientId,
  name: Name,
  offered: Str?,
  fresh: SeatCode,
) -> Arrival {
  claim if (old self).awaits_nobody_absent() { @awaits_nobody_absent() }

  // A seat's code always takes it, and nothing else does. Whoever held it is the one displaced.
  claim every seat, member in old @members {
    if member.name == name {
      succeeds == (member.code is some(code) and code.matches(offered))
        and if succeeds {
          @members
              == (old @members).with_item_at(seat, Member { ..member, client, was_skipped: false })
            and result.displaced == member.client
        }
    }
  }

  // Any other name gets a new seat with a new code, whatever was offered, if there's room for it
  // and it gives no code away.
  claim if not (old @members).any(member => member.name == name) {
    succeeds
        == (old @game is none and (old @members).size < 4 and not has_a_code_of(old @members, name))
      and if succeeds {
        @members == old @members + [Member { name, code: fresh, client }]
          and result.displaced is none
      }
  }

  // The others are told only that someone has come. So a code goes to nobody but its own client.
  claim if succeeds {
    every notice in result.notices {
      notice.client == client
        or notice.lines == "{name} is back."
        or notice.lines == "{name} joins {@name}. {@roll_call()}"
    }
  }

  // The game and its clock are left alone, and a refusal changes nothing.
  claim identical(self, Room { ..old self, members: @members })
  claim if fails { identical(self, old self) }

  if edit @members.first_where(member => member.name == name) is some(member) {
    code = copy (member.code else fail Refusal.bots_name)
    if not code.matches(offered) { fail Refusal.name_taken }
    displaced = member.client
    member = Member { ..member, client, was_skipped: false }
    welcome = Notice { client, lines: "{@look()}\n{code.reminder(name, @name)}" }
    return Arrival { notices: @to_all("{name} is back.") + [welcome], displaced }
  }

  if @game is not none { fail Refusal.room_playing }
  if @members.size >= max_players { fail Refusal.room_full }
  if @name_would_show_a_code(name) { fail Refusal.code_in_name }

  @members.push(Member { name, code: fresh, client })
  welcome = Notice { client, lines: fresh.reminder(name, @name) }
  Arrival { notices: @to_all("{name} joins {@name}. {@roll_call()}") + [welcome], displaced: none }
}

pub fn Room.add_bot(edit self, name: Name, skill: Skill) -> List<Notice> {
  // A bot gets a free seat between games, under a new name with no code in it, and nothing else
  // changes.
  claim succeeds
    == (old @game is none
      and (old @members).size < 4
      and not (old @members).any(member => member.name == name)
      and not has_a_code_of(old @members, name))
  claim @members
    == if succeeds {
      old @members + [Member { name, code: none, client: none, skill }]
    } else {
      old @members
    }

  claim identical(self, Room { ..old self, members: @members })

  if @game is not none { fail Refusal.game_in_progress }
  if @members.any(member => member.name == name) { fail Refusal.name_in_use }
  if @members.size >= max_players { fail Refusal.no_seat_for_bot }
  if @name_would_show_a_code(name) { fail Refusal.code_in_name }

  @members.push(Member { name, code: none, client: none, skill })
  @to_all("{name} joins {@name}. {@roll_call()}")
}

pub fn Room.dismiss(edit self, name: Name) -> List<Notice> {
  // Only a bot can be dismissed, and only between games.
  claim succeeds
    == (old @game is none and (old @members).any(member => member.name == name and member.is_bot()))
  claim if succeeds {
    any seat, member in old @members {
      member.name == name and @members == (old @members).without(seat)
    }
  }

  claim if fails { identical(self, old self) }

  if @game is not none { fail Refusal.game_in_progress }
  seat = @members.find_where(member => member.name == name and member.is_bot())
    else fail Refusal.no_such_bot
  _ = @members.remove(seat)
  @to_all("{name} leaves.")
}

pub fn Room.choose_stand_in(edit self, client: ClientId, skill: Skill?) -> Text {
  // A client chooses for its own seat, and nothing else changes.
  claim any seat, member in old @members {
    member.client == client
      and @members == (old @members).with_item_at(seat, Member { ..member, skill })
  }

  claim identical(self, Room { ..old self, members: @members })

  @members[@seat_of(client)].skill = skill
  "Your stand-in is {skill?.name else "off"}."
}

pub fn Room.leave(edit self, client: ClientId, now: MonotonicTime) -> List<Notice> {
  claim if (old self).awaits_nobody_absent() { @is_deserted() or @awaits_nobody_absent() }
  claim before Game.play(current, mover, move) {
    (old self).may_move_for(mover, current, move)
      and ((old self).is_seat_of(mover, client) or not (old self).is_here(mover))
  }

  // The client gives up its seat, and nobody else does.
  claim @keeps_seats(old @members, client)
  claim every each: ClientId {
    @seats_held(each) == (old self).seats_held(each) - Int(each == client)
  }

  // Leaving during someone else's turn leaves the game alone, and doesn't win them more time.
  claim if (old self).seat_to_move() is some(mover) and not (old self).is_seat_of(mover, client) {
    identical(@game, old @game) and @turn_began == old @turn_began
  }

  // Whoever is handed the turn has all of their time.
  claim if Game.play called { @turn_began == now }

  seat = @seat_of(client)
  if @game is none {
    member = @members.remove(seat)
    return @to_all("{member.name} leaves.")
  }

  @members[seat].client = none
  meanwhile = if @members[seat].skill is none { "will pass each turn" } else { "a bot will play" }
  notices = @to_all("{@members[seat].name} leaves, and {meanwhile} until they join again.")
  if @is_deserted() or @seat_to_move() != seat { notices } else { notices + @begin_turn(now) }
}

pub fn Room.start(edit self, seed: Int, now: MonotonicTime) -> List<Notice> {
  claim if succeeds { @awaits_nobody_absent() and @turn_began == now }

  claim before Game.play(current, mover, move) {
    (old self).may_move_for(mover, current, move) and not (old self).is_here(mover)
  }

  // Nobody can wipe out a game by starting another.
  claim fails == (old @game is not none)
  claim if fails { identical(self, old self) }

  if @game is not none { fail Refusal.game_in_progress }
  @game = Game(@members.size, seed)
  @to_all("The hamster is off! Playing: {@roster()}.") + @begin_turn(now)
}

pub fn Room.play(edit self, client: ClientId, move: Move, now: MonotonicTime) -> List<Notice> {
  claim if succeeds { @awaits_nobody_absent() and @turn_began == now }

  // A client moves only for its own seat. Any other turn that's taken is a bot's, or an absent
  // player's.
  claim before Game.play(current, seat, played) {
    ((old self).is_seat_of(seat, client) and played == move)
      or ((old self).may_move_for(seat, current, played) and not (old self).is_here(seat))
  }

  // A move is taken only by playing it, and refused only by the game, if there is one.
  claim if succeeds { Game.play(move: move) returned _ }
  claim if fails and old @game is not none { Game.play(move: move) called }

  // A refused move costs nothing, and doesn't buy more time to think.
  claim if fails { identical(self, old self) }

  notices = @take_turn(@seat_of(client), move)
  notices + @begin_turn(now)
}

pub fn Room.preview(self, client: ClientId, move: Move) -> Text {
  before = @game else fail Refusal.no_game
  var after = copy before
  seat = @seat_of(client)
  run = after.play(seat, move)
  story = commentary.turn_text(before, after, seat, move, run, @names())
  story.lines().map(line => "If so: {line}").join("\n")
}

pub fn Room.hint(edit self, client: ClientId) -> Text {
  // A hint is a hard bot's move, and is only for the client whose turn it is.
  claim if succeeds {
    @hinted is not none and @seat_to_move() is some(seat) and @is_seat_of(seat, client)
  }

  // The game and its clock are left alone.
  claim identical(self, Room { ..old self, hinted: @hinted })

  current = @game else fail Refusal.no_game
  if @seat_to_move() != @seat_of(client) { fail Refusal.not_your_turn }

  move = @hinted else bot.choose(current, :hard)
  @hinted = move
  "Hint: `{command.line_for(move)}`"
}

// Passes, or has their stand-in move, for a player who is keeping the others waiting.
pub fn Room.skip(edit self, client: ClientId, now: MonotonicTime) -> List<Notice> {
  claim if succeeds { @awaits_nobody_absent() and @turn_began == now }
  claim if fails { identical(self, old self) }
  claim before Game.play(current, mover, move) {
    (old self).may_move_for(mover, current, move)
      and ((old self).seat_to_move() == mover or not (old self).is_here(mover))
  }

  // Two minutes are always enough, and less is enough only for someone who was skipped before.
  claim if (old self).seat_to_move() is some(seat) and not (old self).is_seat_of(seat, client) {
    succeeds == (now - old @turn_began >= 2m or (old @members)[seat].was_skipped)
  }

  // Nobody is marked but the player whose turn it was.
  claim every seat, member in @members {
    if member.was_skipped {
      (old @members)[seat].was_skipped or (old self).seat_to_move() == seat
    }
  }

  (asker, sleeper) = (@seat_of(client), @seat_to_move() else fail Refusal.no_game)
  if asker == sleeper { fail Refusal.own_turn }
  left = patience - (now - @turn_began)
  if left > 0s and not @members[sleeper].was_skipped {
    fail Refusal.still_thinking(left.ms().ceil_div(1000))
  }

  @members[sleeper].was_skipped = true
  var notices = @to_all("{@members[asker].name} tires of waiting for {@members[sleeper].name}.")
  notices.append(@move_for(sleeper))
  notices + @begin_turn(now)
}

pub fn Room.say(edit self, client: ClientId, message: Message, now: MonotonicTime) -> List<Notice> {
  // Everyone who's connected here is told the message once, under the speaker's name, and nobody
  // else is told anything.
  claim if succeeds {
    result.map(notice => notice.client) == (old @members).filter_map(member => member.client)
      and any speaker in old @members {
        speaker.client == client
          and every notice in result { notice.lines == "{speaker.name} says: {message}" }
      }
  }

  // Nobody can be sent a second line or a control character, or be shown another seat's code.
  claim if succeeds {
    every notice in result {
      every byte in notice.lines.bytes { 32 <= byte <= 126 }
    }
  }

  claim if succeeds { not (old self).shows_a_code(message) }

  // Nothing else stops a seat from talking but its own count, which is all that changes.
  claim any seat, speaker in old @members {
    speaker.client == client
      and succeeds
        == (speaker.talk.remaining(WindowLimit { n: 5, per: 10s }, now) != 0
          and not (old self).shows_a_code(message))
      and @members
        == (old @members).with_item_at(seat, Member { ..speaker, talk: @members[seat].talk })
  }

  // The game and its clock are left alone, and a refused message isn't counted.
  claim identical(self, Room { ..old self, members: @members })
  claim if fails { identical(self, old self) }

  seat = @seat_of(client)
  if @members[seat].talk.remaining(talk_limit, now) == 0 { fail Refusal.talking_too_fast }
  if @message_would_show_a_code(message) { fail Refusal.code_in_message }

  _ = @members[seat].talk.try_take(talk_limit, now)
  @to_all("{@members[seat].name} says: {message}")
}

// Any line shows that a player is awake. If it took a move, an opponent who skipped them as each
// turn began could keep them from ever making one.
pub fn Room.hear_from(edit self, client: ClientId) {
  claim @members == (old @members).map(member => {
    Member { ..member, was_skipped: member.was_skipped and member.client != client }
  })

  claim identical(self, Room { ..old self, members: @members })

  for edit member in @members {
    if member.client == client { member.was_skipped = false }
  }
}

pub fn Room.look(self) -> Text {
  current = @game else return @roll_call()
  turn = current.turn() else panic("a room drops its game when it ends")
  tray = if turn.phase is :draft { "Tray: {view.parts_text(current.tray)}.\n" } else { "" }
  "{view.picture(current, @names())}\n{tray}{commentary.stage(turn)}: {@members[turn.seat].name} to move."
}

fn Room.take_turn(edit self, seat: Seat, move: Move) -> List<Notice> {
  claim @members == old @members

  names = @names()
  edit current = @game else fail Refusal.no_game
  before = copy current
  run = current.play(seat, move)
  prove if run?.breakdown?.stripped.owner is some(owner) { owner < names.size }
  @hinted = none
  @to_all(commentary.turn_text(before, current, seat, move, run, names))
}

// Takes the turn of a seat that nobody is playing.
fn Room.move_for(edit self, seat: Seat) -> List<Notice> {
  current = @game else panic("a turn is part of a game")
  member = @members[seat]
  move = if member.skill is some(skill) { bot.choose(current, skill) } else { :pass }
  var notices = List<Notice>()
  if member.skill is not none and not member.is_bot() {
    notices = @to_all("A bot moves for {member.name}.")
  }

  notices + (@take_turn(seat, move) catch _ { panic("the mover can pass, or do as a bot would") })
}

// Moves for bots and absent players until it's the turn of someone who's here, or the game is over.
fn Room.begin_turn(edit self, now: MonotonicTime) -> List<Notice> {
  claim @awaits_nobody_absent() and @turn_began == now
  claim every each: ClientId { @seats_held(each) == (old self).seats_held(each) }
  claim @seats_come_from(old @members) and @keeps_seats(old @members, none)
  claim @skills_come_from(old @members)
  claim @game is none or @members == old @members

  @turn_began = now
  var notices = List<Notice>()
  while @seat_to_move() is some(seat) and @members[seat].client is none {
    notices.append(@move_for(seat))
  }

  current = @game else panic("a turn is part of a game")
  turn = current.turn() else return notices + @finish(commentary.final_score(current, @names()))
  for seat, member in @members {
    client = member.client else continue
    notices.push(Notice { client, lines: commentary.prompt(current, turn, seat, @names()) })
  }

  notices
}

fn Room.finish(edit self, result: Str) -> List<Notice> {
  proved require @seat_to_move() is none
  claim @has_distinct_names() and @has_only_real_bots()
  claim every member in @members { not member.was_skipped }

  @game = none
  @members.retain(member => member.client is not none or member.is_bot())
  for edit member in @members { member.was_skipped = false }
  @to_all("{result} Type `start` for another game.")
}

// A name is shown to whoever joins later too, so it doesn't matter who is here to read it.
fn Room.name_would_show_a_code(self, name: Name) -> Bool {
  @members.any(owner => owner.code is some(code) and code.appears_in(name))
}

// A message is shown only to those who are here now, and a player may be shown their own code.
fn Room.message_would_show_a_code(self, message: Message) -> Bool {
  @members.any(owner => {
    owner.code is some(code)
      and code.appears_in(message)
      and @members.any(other => other.name != owner.name and other.client is not none)
  })
}

fn Room.seat_to_move(self) -> Seat? { @game?.turn()?.seat }

fn Room.seat_of(self, client: ClientId) -> Seat {
  @members.find_where(member => member.client == client) else panic("a client is in its room")
}

fn Room.names(self) -> List<Text> { @members.map(member => member.name) }

fn Room.roster(self) -> Text { @members.map(member => member.label()).join(", ") }

fn Room.roll_call(self) -> Text { "Here: {@roster()}. Type `start` when everyone is in." }

fn Room.to_all(self, lines: Str) -> List<Notice> {
  @members.filter_map(member => member.client).map(client => Notice { client, lines })
}
