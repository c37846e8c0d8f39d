// Running a room's game: its people's moves, the turn's clock, and moves for bots and the absent.
part of room

// How long a player has to move before the others may skip their turn.
const patience = 2m

pub fn Room.start(edit self, seed: Int, now: MonotonicTime) -> List<Notice> {
  claim if succeeds { @awaits_nobody_absent() and @turn_began == now }

  claim before Game.play(current, mover, move) {
    (old self).may_move_for(mover, current, move) and not (old self).is_here(mover)
  }

  // Nobody can wipe out a game by starting another.
  claim fails == (old @game is not none)
  claim if fails { identical(self, old self) }

  if @game is not none { fail Refusal.setup_during_game }
  @game = Game(@members.size, seed)
  @to_all("The hamster is off! Playing: {@roster()}.") + @begin_turn(now)
}

pub fn Room.play(edit self, client: ClientId, move: Move, now: MonotonicTime) -> List<Notice> {
  claim if succeeds { @awaits_nobody_absent() and @turn_began == now }

  // A client moves only for its own seat. Any other turn that's taken is a bot's, or an absent
  // player's.
  claim before Game.play(current, seat, played) {
    ((old self).is_seat_of(seat, client) and played == move)
      or ((old self).may_move_for(seat, current, played) and not (old self).is_here(seat))
  }

  // A move is taken only by playing it, and refused only by the game, if there is one.
  claim if succeeds { Game.play(move: move) returned _ }
  claim if fails and old @game is not none { Game.play(move: move) called }

  // A refused move costs nothing, and doesn't buy more time to think.
  claim if fails { identical(self, old self) }

  notices = @take_turn(@seat_of(client), move)
  notices + @begin_turn(now)
}

pub fn Room.preview(self, client: ClientId, move: Move) -> Text {
  before = @game else fail Refusal.no_game
  var after = copy before
  seat = @seat_of(client)
  run = after.play(seat, move)
  story = commentary.turn_text(before, after, seat, move, run, @names())
  story.lines().map(line => "If so: {line}").join("\n")
}

pub fn Room.hint(edit self, client: ClientId) -> Text {
  // A hint is a hard bot's move, and is only for the client whose turn it is.
  claim if succeeds {
    @hinted is not none and @seat_to_move() is some(seat) and @is_seat_of(seat, client)
  }

  // The game and its clock are left alone.
  claim identical(self, Room { ..old self, hinted: @hinted })

  current = @game else fail Refusal.no_game
  if @seat_to_move() != @seat_of(client) { fail Refusal.not_your_turn }

  move = @hinted else bot.choose(current, :hard)
  @hinted = move
  "Hint: `{command.line_for(move)}`"
}

// Passes, or has their stand-in move, for a player who is keeping the others waiting.
pub fn Room.skip(edit self, client: ClientId, now: MonotonicTime) -> List<Notice> {
  claim if succeeds { @awaits_nobody_absent() and @turn_began == now }
  claim if fails { identical(self, old self) }
  claim before Game.play(current, mover, move) {
    (old self).may_move_for(mover, current, move)
      and ((old self).seat_to_move() == mover or not (old self).is_here(mover))
  }

  // Two minutes are always enough, and less is enough only for someone who was skipped before.
  claim if (old self).seat_to_move() is some(seat) and not (old self).is_seat_of(seat, client) {
    succeeds == (now - old @turn_began >= 2m or is_asleep((old @members)[seat]))
  }

  // Nobody is marked but the player whose turn it was.
  claim every seat, member in @members {
    if is_asleep(member) {
      is_asleep((old @members)[seat]) or (old self).seat_to_move() == seat
    }
  }

  (asker, sleeper) = (@seat_of(client), @seat_to_move() else fail Refusal.no_game)
  if asker == sleeper { fail Refusal.own_turn }
  left = patience - (now - @turn_began)
  edit person = @members[sleeper].as_person()
  if left > 0s and not person.was_skipped { fail Refusal.still_thinking(left.ms().ceil_div(1000)) }

  person.was_skipped = true
  var notices = @to_all("{@members[asker].name} tires of waiting for {@members[sleeper].name}.")
  notices.append(@move_for(sleeper))
  notices + @begin_turn(now)
}

fn Room.take_turn(edit self, seat: Seat, move: Move) -> List<Notice> {
  claim @members == old @members

  names = @names()
  edit current = @game else fail Refusal.no_game
  before = copy current
  run = current.play(seat, move)
  prove if run?.breakdown?.stripped.owner is some(owner) { owner < names.size }
  @hinted = none
  @to_all(commentary.turn_text(before, current, seat, move, run, names))
}

// Takes the turn of a seat that nobody is playing.
fn Room.move_for(edit self, seat: Seat) -> List<Notice> {
  current = @game else panic("a turn is part of a game")
  member = @members[seat]
  var notices = List<Notice>()
  move = match member.role {
    :bot(skill) => bot.choose(current, skill)
    :person(Person { stand_in: some(skill), .. }) => {
      notices = @to_all("A bot moves for {member.name}.")
      bot.choose(current, skill)
    }
    :person(_) => Move.pass
  }

  notices + (@take_turn(seat, move) catch _ { panic("the mover can pass, or do as a bot would") })
}

// Moves for bots and absent players until it's the turn of someone who's here, or the game is over.
fn Room.begin_turn(edit self, now: MonotonicTime) -> List<Notice> {
  claim @awaits_nobody_absent() and @turn_began == now
  claim every each: ClientId { @seats_held(each) == (old self).seats_held(each) }
  claim @seats_come_from(old @members) and @keeps_seats(old @members, none)
  claim @skills_come_from(old @members)
  claim @game is none or @members == old @members

  @turn_began = now
  var notices = List<Notice>()
  while @seat_to_move() is some(seat) and @members[seat].client() is none {
    notices.append(@move_for(seat))
  }

  current = @game else panic("a turn is part of a game")
  turn = current.turn() else return notices + @finish(commentary.final_score(current, @names()))
  for seat, member in @members {
    client = member.client() else continue
    notices.push(Notice { client, lines: commentary.prompt(current, turn, seat, @names()) })
  }

  notices
}

fn Room.finish(edit self, result: Str) -> List<Notice> {
  proved require @seat_to_move() is none
  claim @has_distinct_names()
  claim every member in @members { not is_asleep(member) }

  @game = none
  @members.retain(member => member.client() is not none or member.is_bot())
  for edit member in @members {
    if edit member.role is :person(person) { person.was_skipped = false }
  }

  @to_all("{result} Type `start` for another game.")
}
